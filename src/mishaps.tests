// What happens between people: acting at once, old screens, lost replies and crashes.
import calls { ExportCall, Seen }
import tasks
import test_tabs { becomes_true, css }
import server/scenarios { TestClient, checkpoint, kill, start, wait }
import ../share/calendar { day }
import ./account { signed_in }
import ./arranging
import ./cast {
  Cast, actor, anas_term, both_agree, in_2028, mailed, name_for, the_admin, would_cover,
}
import ./corrections
import ./in_person
import ./links
import ./main { play }
import ./people { id_of, invited }

with scenarios

// Sends the calls at the same moment, and returns each one's status.
fn at_once(sends: [(TestClient, ExportCall<()>)]) -> List<Int> {
  tasks.map_index(sends.size, i => Int(sends[i].0.post_call(sends[i].1).status()))
}

test "two secretaries approve one stand-in for overlapping terms at once, and one is refused" {
  play(() => {
    Cast { rosa, ana, beto, topil, .. } = Cast()
    (admin, dani) = (signed_in("admin"), actor("Dani", :abroad))
    (anas, danis) =
      (name_for(rosa, ana, topil, 2028), name_for(rosa, dani, topil, each(2028, 2029)))
    (first, second) = (both_agree(ana, beto, anas), both_agree(dani, beto, danis))
    statuses = simulate(only: [], () => at_once([
      (copy rosa.client, Server.arranging.approve(first)),
      (copy admin, Server.arranging.approve(second)),
    ]))
    expect statuses.sorted() == [200, 400]
    expect ana.servers_of(anas) + ana.servers_of(danis) == ["Beto"]
  })
}

test "of two residents who accept at once, one goes on to the secretary" {
  play(() => {
    Cast { rosa, ana, beto, cira, topil } = Cast()
    term = name_for(rosa, ana, topil, 2028)
    for resident in [copy beto, copy cira] { would_cover(resident, topil) }
    (betos, ciras) = (ana.asks(beto, term), ana.asks(cira, term))
    statuses = simulate(only: [], () => at_once([
      (copy beto.client, Server.arranging.agree(betos)),
      (copy cira.client, Server.arranging.agree(ciras)),
    ]))
    expect statuses.sorted() == [200, 400]
  })
}

test "of three who accept at once, the two whose days overlap don't both go on" {
  play(() => {
    (Cast { ana, beto, cira, .. }, dani, term) = anas_term()
    sends = [(beto, "01-01", "06-30"), (cira, "06-30", "09-30"), (dani, "10-01", "12-31")].map(
      ((resident, first, last)) => {
        id = ana.asks(resident, term, part: in_2028(first, last))
        (copy resident.client, Server.arranging.agree(id))
      }
    )

    statuses = simulate(only: [], () => at_once(sends))
    expect statuses[..2].sorted() == [200, 400] and statuses[2] == 200
  })
}

test "an approval races a withdrawal and the holder's return, and the term has one server" {
  play(() => {
    Cast { rosa, ana, beto, topil, .. } = Cast()
    term = name_for(rosa, ana, topil, 2028)
    id = both_agree(ana, beto, term)
    (seen, days) = (Seen.of(beto.card(term, id).current), ana.days(term))
    statuses = simulate(only: [], () => at_once([
      (copy rosa.client, Server.arranging.approve(id)),
      (copy beto.client, Server.arranging.back_out(seen, "")),
      (copy ana.client, Server.in_person.serve(term, days)),
    ]))
    if statuses[0] == 200 {
      expect ana.servers_of(term) == ["Beto"] and statuses[1] != 200 and statuses[2] != 200
    } else {
      expect ana.servers_of(term) == ["Ana"]
    }
  })
}

test "of two secretaries who move one handover at once, one is refused" {
  play(() => {
    Cast { rosa, beto, topil, .. } = Cast()
    (term, days) = (name_for(rosa, beto, topil, 2028), [day("2029-01-15"), day("2029-01-31")])
    admin = the_admin()
    sends = [
      (copy rosa.client, rosa.moving(term, days[0])),
      (copy admin.client, admin.moving(term, days[1])),
    ]
    statuses = simulate(only: [], () => at_once(sends))
    expect statuses.sorted() == [200, 400] and rosa.client.send(Server.corrections.list()).size == 1
    expect rosa.term(term).stints.map(it => it.span.last)
      == [days[if statuses[0] == 200 { 0 } else { 1 }]]
  })
}

test "a move races an approval that it leaves no rest for, and one is refused" {
  play(() => {
    Cast { rosa, ana, beto, topil, .. } = Cast()
    (betos, anas) = (name_for(rosa, beto, topil, 2028), name_for(rosa, ana, topil, 2030))
    sends = [
      (copy rosa.client, rosa.moving(betos, day("2029-01-15"))),
      (signed_in("admin"), Server.arranging.approve(both_agree(ana, beto, anas))),
    ]
    statuses = simulate(only: [], () => at_once(sends))
    expect statuses.sorted() == [200, 400]
    expect ana.servers_of(anas).is_empty() == (rosa.term(betos).span.last == day("2029-01-15"))
  })
}

test "an account that's unlinked and disabled at once is listed once, and mailed once" {
  play(() => {
    Cast { rosa, ana, cira, .. } = Cast()
    (admin, since) = (signed_in("admin"), checkpoint())
    statuses = simulate(only: [], () => at_once([
      (copy rosa.client, Server.links.unlink(ana.account_id)),
      (copy admin, Server.people.set_disabled(ana.account_id, true)),
    ]))
    expect statuses == [200, 200] and mailed(since) == ["ana"]
    expect cira.client.send(Server.corrections.list()).map(it => it.entry)
      == [:amendment(:unlinked("Ana"))]
  })
}

test "of two admins who unlink or disable each other at once, one is left" {
  play(() => {
    ((ann, ann_id), (bo, bo_id)) = (invited("ann", :admin), invited("bo", :admin))
    ann.send(Server.people.set_role(id_of(ann, "admin"), :member))
    against_ann = each(Server.links.unlink(ann_id), Server.people.set_disabled(ann_id, true))
    statuses = simulate(only: [], () => at_once([
      (copy ann, Server.links.unlink(bo_id)),
      (copy bo, against_ann),
    ]))
    expect statuses.count(it => it == 200) == 1
    (winner, name) = if statuses[0] == 200 { (ann, "ann") } else { (bo, "bo") }
    expect winner.send(Server.people.list()).filter(it => it.role is :admin).map(it => it.name)
      == [name]
  })
}

test "an approval is saved once and whole, even if the server crashes or its disk fails" {
  set_time_limit(3m)
  play(() => {
    Cast { rosa, ana, beto, topil, .. } = Cast()
    term = name_for(rosa, ana, topil, 2028)
    id = both_agree(ana, beto, term)
    same_call = rosa.client.with_header("idempotency-key", "approval")
    _ = simulate(() => same_call.post_call(Server.arranging.approve(id)))
    same_call.send(Server.arranging.approve(id))
    expect ana.servers_of(term) == ["Beto"] and ana.status_of(term, id) is :approved
  })
}

test "after a restart, a stand-in is still resting and a request's message is still there" {
  play(() => {
    Cast { rosa, ana, beto, cira, topil } = Cast()
    would_cover(cira, topil)
    rosa.approves(both_agree(ana, beto, name_for(rosa, ana, topil, 2028)))
    next = name_for(rosa, ana, topil, 2029)
    id = ana.asks(cira, next, "Please?")
    kill()
    start([])
    expect beto.offers(next) fails e and e.message.contains("resting")
    expect cira.card(next, id).message == "Please?"
  })
}

test "an offer is made once, whatever the network does" with test_tabs {
  play(() => {
    Cast { rosa, ana, beto, topil, .. } = Cast()
    tab = beto.client.open_tab("/terms/{name_for(rosa, ana, topil, 2028)}")
    tab.click("Offer to stand in")
    tab.set_network(each(:lost_request(1), :lost_reply(1), :repeat(5s)))
    tab.click("Send the offer")
    wait(45s)
    expect tab.texts(css(".arrangement .badge")) == ["Waiting for Ana"]
    expect tab.count(css("dialog")) == 0
  })
}

test "a secretary whose approval is overtaken by a withdrawal is told so" with test_tabs {
  play(() => {
    Cast { rosa, ana, beto, topil, .. } = Cast()
    term = name_for(rosa, ana, topil, 2028)
    id = both_agree(ana, beto, term)
    office = rosa.client.open_tab("/")
    office.set_network(:late_request(2s))
    office.click("Approve")
    beto.backs_out(term, id)
    expect becomes_true(
      10s,
      () => office.is_visible("The stand-in has pulled out of this arrangement."),
    )
    expect ana.servers_of(term).is_empty()
  })
}
