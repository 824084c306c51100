import calls { Seen }
import test_tabs { css }
import server/scenarios { wait }
import ../share/calendar { day, span }
import ./cast { Cast, both_agree, name_during, name_for }
import ./corrections
import ./main { play }

with scenarios, test_tabs

test "the secretary names a resident, who is then down to serve and to rest" {
  play(() => {
    office = Cast().rosa.client.open_tab("/terms")
    expect office.is_visible("Nobody has been named to a coming term.")
    office.click("Name someone")
    office.type("Post", "Topil")
    office.type("Who was named", "Beto")
    office.type("First day", "2028-01-01")
    expect office.value("Last day") == "2028-12-31"
    office.click("Record the naming")
    expect office.texts(css(".stint small"))
      == ["Jan 1, 2028 – Dec 31, 2028", "Then rests through Dec 31, 2029."]
  })
}

test "the list has the terms that haven't ended, soonest first, and how each is covered" {
  play(() => {
    Cast { rosa, ana, beto, cira, topil } = Cast()
    _ = name_for(rosa, ana, topil, 2028)
    _ = name_for(rosa, beto, topil, 2027)
    _ = name_during(rosa, cira, topil, span("2026-03-02", "2027-03-01"))
    expect cira.client.send(Server.terms.current()).size == 3
    wait(24h)
    tab = cira.client.open_tab("/terms")
    expect tab.texts(css(".timeline li a")) == ["Topil · Beto", "Topil · Ana"]
    expect tab.texts(css(".timeline .badge")) == ["In person", "Needs a stand-in"]
    expect tab.is_visible("All (2)") and not tab.is_visible("Name someone")
    tab.click("Not covered (1)")
    expect tab.texts(css(".timeline li a")) == ["Topil · Ana"]
  })
}

test "a term's screen lists every uncovered stretch from today on" {
  play(() => {
    Cast { rosa, ana, beto, cira, topil } = Cast()
    term = name_for(rosa, ana, topil, 2027)
    rosa.approves(both_agree(ana, beto, term))
    rosa.cuts_short(term, day("2027-04-30"))
    rosa.approves(both_agree(ana, cira, term))
    stints = rosa.term(term).stints
    rosa.client.send(Server.corrections.cut_short(Seen.of(stints[1]), day("2027-09-30"), "Ill"))
    rosa.client.send(Server.corrections.strike_service(Seen.of(stints[0]), "Ill"))
    expect ana.client.open_tab("/terms/{term}").texts(css(".vacancy p"))
      == ["Someone is needed for Mar 1, 2027 – Apr 30, 2027 and Oct 1, 2027 – Dec 31, 2027."]
  })
}

test "a bar is drawn where its days fall" {
  play(() => {
    Cast { rosa, beto, topil, .. } = Cast()

    // These are the 74th to the 219th of the year's 365 days.
    _ = name_during(rosa, beto, topil, span("2027-03-15", "2027-08-07"))
    tab = beto.client.open_tab("/terms")
    expect tab.texts(css(".years span")) == ["2027"]
    style = tab.attribute(css(".track .in-person"), "style") else ""
    expect style.contains("left: 20%") and style.contains("width: 40%")
  })
}

test "the page and the server's refusals can be read in Spanish" {
  play(() => {
    Cast { rosa, beto, topil, .. } = Cast()
    _ = name_for(rosa, beto, topil, 2027)
    office = rosa.client.open_tab("/terms")
    office.click("Español")
    office.click("Nombrar a alguien")
    office.type("Cargo", "Topil")
    office.type("A quién se nombró", "Beto")
    office.type("Primer día", "2028-01-01")
    office.click("Registrar el nombramiento")
    expect office.is_visible("Beto no habrá terminado su descanso para entonces.")
  })
}
