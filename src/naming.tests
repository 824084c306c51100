import calls { Seen }
import server/scenarios
import ../share/calendar { day, span }
import ./cast { Cast, actor, add_post, move_home, name_during, name_for, the_admin }
import ./main { play }
import ./posts
import ./links
import ./roll
import ./history

with scenarios

test "a resident is named only when they have rested, before or after their other term" {
  play(() => {
    Cast { rosa, beto, topil, .. } = Cast()
    _ = name_for(rosa, beto, topil, 2030)
    expect name_for(rosa, beto, topil, 2031) fails e
      and e.message == "Beto won't have finished resting by then."
    expect name_for(rosa, beto, topil, 2029) fails e
      and e.message == "Beto has promised another term, and couldn't rest before it."
    _ = name_for(rosa, beto, topil, each(2028, 2032))
  })
}

test "nobody holds two posts at once, though two people may hold one" {
  play(() => {
    Cast { rosa, ana, beto, topil, .. } = Cast()
    _ = (name_for(rosa, ana, topil, 2028), name_for(rosa, beto, topil, 2028))
    expect name_during(
      rosa,
      ana,
      add_post(rosa, "Mayordomo"),
      span("2028-12-31", "2029-06-30"),
    ) fails e and e.message == "Ana already holds a post on some of those days."
  })
}

test "a term that has ended or runs backwards is refused" {
  play(() => {
    Cast { rosa, ana, topil, .. } = Cast()
    expect name_during(rosa, ana, topil, span("2026-03-01", "2027-02-28")) fails e
      and e.message.starts_with("That term has ended.")
    backwards = Naming {
      post_id: topil,
      holder_id: ana.id,
      first: day("2028-01-02"),
      last: day("2028-01-01"),
    }

    expect rosa.client.send(Server.naming.name_holder(backwards)) fails e and e.field == "last"
    _ = name_during(rosa, ana, topil, span("2026-03-02", "2027-03-01"))
  })
}

test "a secretary can't name herself to a term whose first day has passed, and the admin can" {
  play(() => {
    Cast { rosa, topil, .. } = Cast()
    late = span("2027-02-28", "2027-12-31")
    move_home(rosa, each(:in_town, :abroad))
    expect name_during(rosa, rosa, topil, late) fails e
      and e.kind is :forbidden
      and e.message.ends_with("Another secretary or an admin has to.")
    move_home(rosa, :in_town)
    expect rosa.term(name_during(the_admin(), rosa, topil, late)).stints.map(it => it.span)
      == [late]
  })
}

test "she can name herself to a term that begins today" {
  play(() => {
    Cast { rosa, topil, .. } = Cast()
    term = name_during(rosa, rosa, topil, span("2027-03-01", "2027-12-31"))
    expect rosa.servers_of(term) == ["Rosa"]
  })
}

test "nobody is named until the rest period has been entered" {
  play(() => {
    rosa = actor("Rosa", :in_town, :secretary)
    expect name_for(rosa, rosa, add_post(rosa, "Topil"), 2028) fails e
      and e.message.contains("rest period first")
  })
}

test "a post and a person stay once they're in the records" {
  play(() => {
    Cast { rosa, ana, topil, .. } = Cast()
    office = rosa.client
    _ = name_for(rosa, ana, topil, 2028)
    post = copy office.send(Server.posts.list())[0].post
    expect office.send(Server.posts.remove(Seen.of(post))) fails e and e.message.contains("stays")
    office.send(Server.links.unlink(ana.account_id))
    expect office.send(
      Server.roll.remove(Seen.of(office.send(Server.history.of_person(ana.id)).member.entry))
    ) fails e and e.message.contains("stay on the roll")
  })
}

test "a town that was saved without a start day gets one with its next term, and keeps it" {
  var db = State { town: Town { name: "Yalina", rest_months: 12 } }
  for today in [day("2027-06-01"), day("2027-06-02")] {
    expect settle_start_day(edit db, today) == day("2027-06-01")
  }

  expect db.town == Town { name: "Yalina", rest_months: 12, start_day: day("2027-06-01") }
}
