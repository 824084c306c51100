import server/scenarios { wait }
import ../share/calendar { span }
import ./cast { Cast, move_home, name_during, name_for }
import ./main { play }

with scenarios

test "a holder who comes back serves in person, and can step back until it begins" {
  play(() => {
    Cast { rosa, ana, beto, topil, .. } = Cast()
    term = name_during(rosa, ana, topil, span("2027-03-02", "2028-03-01"))
    (offer, days) = (beto.offers(term), ana.days(term))
    expect each(beto, rosa).serves(term, days) fails e and e.kind is :forbidden
    ana.serves(term, days)
    expect beto.status_of(term, offer) == :ended(:superseded)

    stepping_back = Server.in_person.step_back(ana.term(term).stints[0].id)
    expect beto.client.send(stepping_back) fails e and e.kind is :forbidden
    ana.client.send(stepping_back)
    expect ana.servers_of(term).is_empty()

    ana.serves(term, days)
    wait(24h)
    expect ana.client.send(Server.in_person.step_back(ana.term(term).stints[0].id)) fails e
      and e.message.starts_with("The service has begun")
  })
}

test "a holder who lives in town can't step back, and has to be rested to serve" {
  play(() => {
    Cast { rosa, beto, topil, .. } = Cast()
    stepping_back =
      Server.in_person.step_back(beto.term(name_for(rosa, beto, topil, 2028)).stints[0].id)
    expect beto.client.send(stepping_back) fails e and e.kind is :forbidden
    move_home(beto, :abroad)
    next = name_for(rosa, beto, topil, 2029)
    move_home(beto, :in_town)
    expect rosa.serves(next, beto.days(next)) fails e and e.message.contains("resting")
  })
}
