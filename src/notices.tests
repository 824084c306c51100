import calls { Seen }
import server/scenarios { Checkpoint, checkpoint, last_as_reply, wait }
import ./cast { Cast, both_agree, name_for, would_cover }
import ./main { play }
import ./corrections

with scenarios

// Who has been mailed since then, once for each mail.
pub fn mailed(since: Checkpoint) -> List<Text> {
  wait(30s)
  ["admin", "ana", "beto", "cira", "rosa"].flat_map(name => {
    since.outgoing_calls("MAIL {name}@example.com").map(_ => Text(name))
  })
}

test "each step mails whoever has to know, and not whoever took it" {
  play(() => {
    Cast { rosa, ana, beto, topil, .. } = Cast()
    would_cover(beto, topil)
    var since = checkpoint()
    term = name_for(rosa, ana, topil, 2028)
    expect mailed(since) == ["ana"]

    since = checkpoint()
    id = ana.asks(beto, term, "4,000 pesos")
    expect mailed(since) == ["beto"]
    body = last_as_reply(since.outgoing_calls("MAIL beto@example.com")).body
    expect body.contains("https://app.example/terms/{term}") and not body.contains("pesos")

    since = checkpoint()
    beto.agrees(id)
    expect mailed(since) == ["admin", "ana", "rosa"]

    since = checkpoint()
    rosa.approves(id)
    expect mailed(since) == ["ana", "beto"]

    since = checkpoint()
    beto.backs_out(term, id)
    expect mailed(since) == ["ana"]
  })
}

test "a resident whose offer is passed over is told, as is one whose service is struck out" {
  play(() => {
    Cast { rosa, ana, beto, cira, topil } = Cast()
    term = name_for(rosa, ana, topil, 2028)
    (_, id) = (cira.offers(term), both_agree(ana, beto, term))
    wait(30s)
    var since = checkpoint()
    rosa.approves(id)
    expect mailed(since) == ["ana", "beto", "cira"]

    since = checkpoint()
    rosa.client.send(Server.corrections.strike_service(Seen.of(rosa.term(term).stints[0]), "Ill"))
    expect mailed(since) == ["ana", "beto"]

    _ = cira.offers(term)
    wait(30s)
    since = checkpoint()
    rosa.client.send(Server.corrections.strike_term(term, "The assembly took it back"))
    expect mailed(since) == ["ana", "cira"]
  })
}
