import calls { Seen }
import server/scenarios { Checkpoint, checkpoint, kill, last_as_reply, start, wait }
import ../share/calendar { whole_year }
import ./cast { Actor, Cast, both_agree, copy_from_book, mailed, move_home, name_for, would_cover }
import ./corrections
import ./in_person
import ./links
import ./main { play }
import ./people

with scenarios

test "each step mails whoever has to know, and not whoever took it" {
  play(() => {
    Cast { rosa, ana, beto, topil, .. } = Cast()
    would_cover(beto, topil)
    var since = checkpoint()
    term = name_for(rosa, ana, topil, 2028)
    expect mailed(since) == ["ana"]

    since = checkpoint()
    id = ana.asks(beto, term, "4,000 pesos")
    expect mailed(since) == ["beto"]
    body = last_as_reply(since.outgoing_calls("MAIL beto@example.com")).body
    expect body.contains("https://app.example/terms/{term}") and not body.contains("pesos")

    since = checkpoint()
    beto.agrees(id)
    expect mailed(since) == ["admin", "ana", "rosa"]

    since = checkpoint()
    rosa.approves(id)
    expect mailed(since) == ["ana", "beto"]

    since = checkpoint()
    beto.backs_out(term, id)
    expect mailed(since) == ["ana"]
  })
}

test "a resident whose offer is passed over is told, as is one whose service is struck out" {
  play(() => {
    Cast { rosa, ana, beto, cira, topil } = Cast()
    term = name_for(rosa, ana, topil, 2028)
    (_, id) = (cira.offers(term), both_agree(ana, beto, term))
    wait(30s)
    var since = checkpoint()
    rosa.approves(id)
    expect mailed(since) == ["ana", "beto", "cira"]

    since = checkpoint()
    rosa.client.send(Server.corrections.strike_service(Seen.of(rosa.term(term).stints[0]), "Ill"))
    expect mailed(since) == ["ana", "beto"]

    _ = cira.offers(term)
    wait(30s)
    since = checkpoint()
    rosa.client.send(Server.corrections.strike_term(term, "The assembly took it back"))
    expect mailed(since) == ["ana", "cira"]
  })
}

test "a holder is told when the secretary puts them down to serve in person" {
  play(() => {
    Cast { rosa, ana, topil, .. } = Cast()
    term = name_for(rosa, ana, topil, 2028)
    move_home(ana, :in_town)
    wait(30s)
    since = checkpoint()
    rosa.serves(term, rosa.days(term))
    expect mailed(since) == ["ana"]
  })
}

test "the secretary and the admin are told when a holder abroad says that they're serving" {
  play(() => {
    var cast = Cast()
    term = name_for(cast.rosa, cast.ana, cast.topil, 2028)
    cast.wait_until("2028-12-31")
    wait(30s)
    since = checkpoint()
    cast.ana.serves(term, cast.ana.days(term))
    expect mailed(since) == ["admin", "rosa"]
  })
}

// Serves in person, and then steps back.
fn waver(holder: Actor, term: Str) {
  holder.serves(term, holder.days(term))
  holder.client.send(Server.in_person.step_back(holder.term(term).stints[0].id))
}

test "they're told once a day for each term, and a secretary isn't told of their own" {
  play(() => {
    Cast { rosa, topil, .. } = Cast()
    move_home(rosa, :abroad)
    (first, second) = (name_for(rosa, rosa, topil, 2028), name_for(rosa, rosa, topil, 2030))
    var since = checkpoint()
    for term in [copy first, copy second, copy first] { waver(rosa, term) }
    expect mailed(since) == ["admin", "admin"]

    // It's now past midnight in UTC, but not in Oaxaca.
    kill()
    start([])
    wait(20h)
    since = checkpoint()
    waver(rosa, first)
    expect mailed(since).is_empty()

    wait(1h)
    waver(rosa, first)
    expect mailed(since) == ["admin"]
  })
}

test "an unlinked account is told so in both languages, even if it's disabled next" {
  play(() => {
    Cast { rosa, ana, .. } = Cast()
    since = checkpoint()
    rosa.client.send(Server.links.unlink(ana.account_id))
    rosa.client.send(Server.people.set_disabled(ana.account_id, true))
    expect mailed(since) == ["ana"]
    expect last_as_reply(since.outgoing_calls("MAIL ana@example.com")).body.lines()[..2] == [
      "Tu cuenta se desvinculó del padrón.",
      "Your account has been unlinked from the town's roll.",
    ]
  })
}

test "a stand-in from the book is told when their service goes with its term" {
  play(() => {
    Cast { rosa, ana, beto, topil, .. } = Cast()
    term = copy_from_book(rosa, ana, beto, topil, whole_year(2026))
    since = checkpoint()
    rosa.client.send(Server.corrections.strike_term(term, "The wrong year", warned_of: 365))
    expect mailed(since) == ["ana", "beto"]
  })
}
