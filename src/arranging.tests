import server/scenarios { wait }
import ../share/calendar { span, whole_year }
import ./account { signed_in }
import ./cast { Cast, actor, both_agree, move_home, name_during, name_for, set_rest, would_cover }
import ./links
import ./main { play }

with scenarios

test "an arrangement counts only once all three have agreed" {
  play(() => {
    Cast { rosa, ana, beto, topil, .. } = Cast()
    term = name_for(rosa, ana, topil, 2028)
    expect ana.asks(beto, term) fails e and e.message == "They aren't offering to cover this post."
    would_cover(beto, topil)
    id = ana.asks(beto, term)
    ana.agrees(id)
    expect rosa.approves(id) fails e and e.message.ends_with("both have to agree first.")
    expect rosa.agrees(id) fails e and e.kind is :forbidden
    beto.agrees(id)
    expect ana.approves(id) fails e and e.kind is :forbidden
    expect ana.servers_of(term).is_empty()
    rosa.approves(id)
    expect ana.servers_of(term) == ["Beto"] and ana.term(term).vacancies.is_empty()
  })
}

test "the rest falls on the stand-in, and not on the holder" {
  play(() => {
    Cast { rosa, ana, beto, topil, .. } = Cast()
    rosa.approves(both_agree(ana, beto, name_for(rosa, ana, topil, 2028)))
    expect name_for(rosa, beto, topil, 2029) fails e and e.message.contains("resting")
    move_home(ana, :in_town)
    expect ana.servers_of(name_for(rosa, ana, topil, 2029)) == ["Ana"]
  })
}

test "a secretary's own arrangement needs someone else's approval" {
  play(() => {
    Cast { rosa, ana, topil, .. } = Cast()
    term = name_for(rosa, ana, topil, 2028)
    id = both_agree(ana, rosa, term)
    expect rosa.card(term, id).steps == [:back_out]
    expect rosa.approves(id) fails e and e.message.starts_with("You can't decide on your own")
    expect rosa.client.send(Server.arranging.refuse(id, "")) fails e and e.kind is :forbidden
    signed_in("admin").send(Server.arranging.approve(id))
    expect ana.card(term, id).approver == "Admin"
  })
}

test "an outsider can't ask for, see or answer someone else's arrangement" {
  play(() => {
    Cast { rosa, ana, beto, cira, topil } = Cast()
    term = name_for(rosa, ana, topil, 2028)
    would_cover(beto, topil)
    expect cira.asks(beto, term) fails e and e.message == "That isn't your term."
    expect actor("Dani", :abroad).offers(term) fails e and e.kind is :forbidden
    id = ana.asks(beto, term)
    expect cira.client.send(Server.arrangements.for_term(term)).is_empty()
    expect cira.agrees(id) fails e and e.kind is :not_found
    backing_out = Server.arranging.back_out(Seen.of(ana.card(term, id).current), "")
    expect cira.client.send(backing_out) fails e and e.kind is :not_found
  })
}

test "one arrangement for the same days waits for the secretary, and approving it ends the others" {
  play(() => {
    Cast { rosa, ana, beto, cira, topil } = Cast()
    term = name_for(rosa, ana, topil, 2028)
    (ciras, betos) = (cira.offers(term), both_agree(ana, beto, term))
    expect cira.offers(term) fails e and e.message.contains("already have a request open")
    expect ana.agrees(ciras) fails e and e.message.starts_with("Another arrangement")
    rosa.approves(betos)
    expect cira.status_of(term, ciras) == :ended(:superseded)
    expect cira.offers(term) fails e and e.message == "That term is already covered."
  })
}

test "two people make at most five requests a day for one term, whoever makes them" {
  play(() => {
    Cast { rosa, ana, beto, cira, topil } = Cast()
    (term, later) = (name_for(rosa, ana, topil, 2028), name_for(rosa, ana, topil, 2030))
    would_cover(beto, topil)
    for _ in 0..3 { beto.backs_out(term, beto.offers(term)) }
    for _ in 0..2 { ana.backs_out(term, ana.asks(beto, term)) }
    expect beto.offers(term) fails e and e.message.ends_with("Try again tomorrow.")
    expect ana.asks(beto, term) fails e and e.message.ends_with("Try again tomorrow.")

    // That holds up no other resident, and no other term.
    _ = (cira.offers(term), beto.offers(later))

    // A scene starts at 03:00 in Oaxaca.
    wait(20h)
    expect beto.offers(term) fails e and e.message.ends_with("Try again tomorrow.")
    wait(1h)
    rosa.approves(both_agree(ana, beto, term))
  })
}

test "either side can back out until the service begins, which frees the stand-in" {
  play(() => {
    Cast { rosa, ana, beto, topil, .. } = Cast()
    term = name_during(rosa, ana, topil, span("2027-03-02", "2028-03-01"))
    first_try = both_agree(ana, beto, term)
    rosa.approves(first_try)
    if each(true, false) { ana.backs_out(term, first_try) } else { beto.backs_out(term, first_try) }
    expect ana.servers_of(term).is_empty()
    expect rosa.approves(first_try) fails e and e.message.contains("pulled out")

    second_try = both_agree(ana, beto, term)
    rosa.approves(second_try)
    wait(24h)
    expect beto.card(term, second_try).steps.is_empty()
    expect beto.backs_out(term, second_try) fails e
      and e.message.starts_with("The service has begun")
  })
}

test "someone who hasn't seen the approval doesn't undo it by withdrawing" {
  play(() => {
    Cast { rosa, ana, beto, topil, .. } = Cast()
    term = name_for(rosa, ana, topil, 2028)
    id = both_agree(ana, beto, term)
    withdrawing = Server.arranging.back_out(Seen.of(ana.card(term, id).current), "")
    rosa.approves(id)
    expect ana.client.send(withdrawing) fails e and e.code == "changed_elsewhere"
    expect rosa.client.send(Server.arranging.refuse(id, "")) fails e
      and e.message == "It has already been approved."
  })
}

test "a late approval starts the service that day, and one after the term is refused" {
  play(() => {
    Cast { rosa, ana, beto, cira, topil } = Cast()
    dani = actor("Dani", :abroad)
    days = span("2027-03-02", "2027-03-04")
    (anas, danis) = (name_during(rosa, ana, topil, days), name_during(rosa, dani, topil, days))
    (late, too_late) = (both_agree(ana, beto, anas), both_agree(dani, cira, danis))
    wait(48h)
    rosa.approves(late)
    expect ana.term(anas).stints[0].span == span("2027-03-03", "2027-03-04")
    wait(48h)
    expect rosa.approves(too_late) fails e and e.message == "Those days have already passed."
    expect dani.status_of(danis, too_late) is :lapsed
    expect dani.backs_out(danis, too_late) fails e
      and e.message == "Those days have already passed."
    expect rosa.offers(danis) fails e and e.message == "That term has ended."
  })
}

test "approval looks again at whatever has changed since both sides agreed" {
  play(() => {
    Cast { rosa, ana, beto, topil, .. } = Cast()
    _ = name_for(rosa, beto, topil, 2030)
    id = both_agree(ana, beto, name_for(rosa, ana, topil, 2028))
    refusal = each("couldn't rest", "lives in town", "lives abroad", "no longer that person's")
    match refusal {
      "couldn't rest" => set_rest(rosa, 13)
      "lives in town" => move_home(beto, :abroad)
      "lives abroad" => move_home(ana, :in_town)
      else => rosa.client.send(Server.links.unlink(ana.account_id))
    }

    expect rosa.approves(id) fails e and e.message.contains(refusal)
  })
}

test "someone whose own term needs a server isn't free to stand in during it" {
  play(() => {
    Cast { rosa, ana, topil, .. } = Cast()
    dani = actor("Dani", :abroad)
    (anas, _) = (name_for(rosa, ana, topil, 2028), name_for(rosa, dani, topil, 2028))
    move_home(dani, :in_town)
    expect dani.offers(anas) fails e and e.message.contains("a term of their own")
  })
}

test "an offer for days that aren't those that need someone is refused" {
  play(() => {
    Cast { rosa, ana, beto, topil, .. } = Cast()
    term = name_for(rosa, ana, topil, 2028)
    expect beto.client.send(Server.arranging.offer(term, whole_year(2029), "")) fails e
      and e.message == "Choose days that are within the term."
  })
}
