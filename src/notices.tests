import calls { Seen }
import server/scenarios { Checkpoint, checkpoint, last_as_reply, wait }
import ../share/calendar { whole_year }
import ./cast { Cast, both_agree, copy_from_book, move_home, name_for, would_cover }
import ./main { play }
import ./corrections
import ./in_person

with scenarios

// Who has been mailed since then, once for each mail.
pub fn mailed(since: Checkpoint) -> List<Text> {
  wait(30s)
  ["admin", "ana", "beto", "cira", "rosa"].flat_map(name => {
    since.outgoing_calls("MAIL {name}@example.com").map(_ => Text(name))
  })
}

test "each step mails whoever has to know, and not whoever took it" {
  play(() => {
    Cast { rosa, ana, beto, topil, .. } = Cast()
    would_cover(beto, topil)
    var since = checkpoint()
    term = name_for(rosa, ana, topil, 2028)
    expect mailed(since) == ["ana"]

    since = checkpoint()
    id = ana.asks(beto, term, "4,000 pesos")
    expect mailed(since) == ["beto"]
    body = last_as_reply(since.outgoing_calls("MAIL beto@example.com")).body
    expect body.contains("https://app.example/terms/{term}") and not body.contains("pesos")

    since = checkpoint()
    beto.agrees(id)
    expect mailed(since) == ["admin", "ana", "rosa"]

    since = checkpoint()
    rosa.approves(id)
    expect mailed(since) == ["ana", "beto"]

    since = checkpoint()
    beto.backs_out(term, id)
    expect mailed(since) == ["ana"]
  })
}

test "a resident whose offer is passed over is told, as is one whose service is struck out" {
  play(() => {
    Cast { rosa, ana, beto, cira, topil } = Cast()
    term = name_for(rosa, ana, topil, 2028)
    (_, id) = (cira.offers(term), both_agree(ana, beto, term))
    wait(30s)
    var since = checkpoint()
    rosa.approves(id)
    expect mailed(since) == ["ana", "beto", "cira"]

    since = checkpoint()
    rosa.client.send(Server.corrections.strike_service(Seen.of(rosa.term(term).stints[0]), "Ill"))
    expect mailed(since) == ["ana", "beto"]

    _ = cira.offers(term)
    wait(30s)
    since = checkpoint()
    rosa.client.send(Server.corrections.strike_term(term, "The assembly took it back"))
    expect mailed(since) == ["ana", "cira"]
  })
}

test "a holder is told when the secretary puts them down to serve in person" {
  play(() => {
    Cast { rosa, ana, topil, .. } = Cast()
    term = name_for(rosa, ana, topil, 2028)
    move_home(ana, :in_town)
    wait(30s)
    since = checkpoint()
    rosa.client.send(Server.in_person.serve(term, rosa.days(term)))
    expect mailed(since) == ["ana"]
  })
}

test "a stand-in from the book is told when their service goes with its term" {
  play(() => {
    Cast { rosa, ana, beto, topil, .. } = Cast()
    term = copy_from_book(rosa, ana, beto, topil, whole_year(2026))
    since = checkpoint()
    rosa.client.send(Server.corrections.strike_term(term, "The wrong year"))
    expect mailed(since) == ["ana", "beto"]
  })
}
