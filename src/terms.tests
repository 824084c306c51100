import calls { Seen }
import test_tabs { css }
import server/scenarios { wait }
import ../share/calendar { day, span }
import ./cast { Cast, both_agree, name_during, name_for }
import ./corrections
import ./main { play }

with scenarios, test_tabs

test "the list has the terms that haven't ended, soonest first, and how each is covered" {
  play(() => {
    Cast { rosa, ana, beto, cira, topil } = Cast()
    _ = name_for(rosa, ana, topil, 2028)
    _ = name_for(rosa, beto, topil, 2027)
    _ = name_during(rosa, cira, topil, span("2026-03-02", "2027-03-01"))
    expect cira.client.send(Server.terms.current()).size == 3
    wait(24h)
    tab = cira.client.open_tab("/terms")
    expect tab.texts(css(".timeline li a")) == ["Topil · Beto", "Topil · Ana"]
    expect tab.texts(css(".timeline .badge")) == ["In person", "Needs a stand-in"]
    expect tab.is_visible("All (2)") and not tab.is_visible("Name someone")
    tab.click("Not covered (1)")
    expect tab.texts(css(".timeline li a")) == ["Topil · Ana"]
  })
}

test "a term's screen lists every uncovered stretch from today on" {
  play(() => {
    Cast { rosa, ana, beto, cira, topil } = Cast()
    term = name_for(rosa, ana, topil, 2027)
    rosa.approves(both_agree(ana, beto, term))
    rosa.cuts_short(term, day("2027-04-30"))
    rosa.approves(both_agree(ana, cira, term))
    stints = rosa.term(term).stints
    rosa.client.send(Server.corrections.cut_short(Seen.of(stints[1]), day("2027-09-30"), "Ill"))
    rosa.client.send(Server.corrections.strike_service(Seen.of(stints[0]), "Ill"))
    expect ana.client.open_tab("/terms/{term}").texts(css(".vacancy p"))
      == ["Someone is needed for Mar 1, 2027 – Apr 30, 2027 and Oct 1, 2027 – Dec 31, 2027."]
  })
}

test "a bar is drawn where its days fall" {
  play(() => {
    Cast { rosa, beto, topil, .. } = Cast()

    // These are the 74th to the 219th of the year's 365 days.
    _ = name_during(rosa, beto, topil, span("2027-03-15", "2027-08-07"))
    tab = beto.client.open_tab("/terms")
    expect tab.texts(css(".years span")) == ["2027"]
    style = tab.attribute(css(".track .in-person"), "style") else ""
    expect style.contains("left: 20%") and style.contains("width: 40%")
  })
}
