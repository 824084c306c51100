import calls { Seen }
import test_tabs { BrowserTab, css }
import server/scenarios { wait }
import ../share/calendar { day, span, whole_year }
import ./cast { Actor, Cast, both_agree, copy_from_book, name_during, name_for }
import ./corrections
import ./main { play }

with scenarios

test "the holder gets the credit once the term ends, and the stand-in gets the rest" {
  play(() => {
    Cast { rosa, ana, beto, topil, .. } = Cast()
    rosa.approves(
      both_agree(ana, beto, name_during(rosa, ana, topil, span("2027-03-01", "2027-03-02")))
    )
    wait(24h)
    expect ana.member().credits == 0 and beto.member().standing is :serving
    wait(24h)
    expect ana.member().credits == 1 and ana.member().standing is :free
    expect beto.member().credits == 0 and beto.member().standing is :resting
    expect beto.member().until == day("2028-03-02")
  })
}

test "there's no credit for a term that nobody served, or that was only half served" {
  play(() => {
    Cast { rosa, ana, beto, topil, .. } = Cast()
    days = span("2027-03-01", "2027-03-02")
    (anas, betos) = (name_during(rosa, ana, topil, days), name_during(rosa, beto, topil, days))
    _ = both_agree(ana, rosa, anas)
    stint = Seen.of(rosa.term(betos).stints[0])
    rosa.client.send(Server.corrections.cut_short(stint, days.first, "He left."))
    wait(48h)
    expect ana.member().credits == 0 and beto.member().credits == 0
  })
}

// ## Through the page

test "the history shows who was named and who served, newest first, and each correction"
    with test_tabs {
  set_time_limit(2m)  // This runs in Chromium.
  play(() => {
    Cast { rosa, ana, beto, cira, topil } = Cast()
    office = rosa.client.open_tab("/history")
    expect office.is_visible("No term has begun yet.")
    for (holder, stand_in, first) in [("Ana", "Beto", "2024-01-01"), ("Cira", "", "2025-01-01")] {
      office.click("Copy from the book")
      office.type(css("dialog select"), "Topil")
      office.type("Who was named", holder)
      office.type("First day", first)
      office.type("Who stood in, if anyone", stand_in)
      office.click("Add to the history")
    }

    rosa.approves(both_agree(ana, beto, name_for(rosa, ana, topil, 2027)))
    rosa.client.send(
      Server.corrections.strike_term(name_for(rosa, cira, topil, 2028), "Wrong year")
    )
    _ = name_for(rosa, cira, topil, 2029)
    tab = cira.client.open_tab("/history")
    expect tab.texts(css("tbody tr")) == [
      "Topil Jan 1, 2027 – Dec 31, 2027 Ana Beto Stand-in Mar 1, 2027 – Dec 31, 2027 Under way",
      "Topil Jan 1, 2025 – Dec 31, 2025 Cira Cira From the book Credited",
      "Topil Jan 1, 2024 – Dec 31, 2024 Ana Beto Stand-in From the book Credited",
    ]
    expect tab.texts(css(".corrections li")) == [
      "Topil · Cira · Jan 1, 2028 – Dec 31, 2028 The term was struck out. “Wrong year” Rosa, Mar 1, 2027",
    ]
  })
}

test "the roll and each person's screen show their credit and their rest" with test_tabs {
  play(() => {
    Cast { rosa, ana, beto, cira, topil } = Cast()
    _ = copy_from_book(rosa, ana, beto, topil, whole_year(2026))
    _ = copy_from_book(rosa, ana, cira, topil, whole_year(2024))
    _ = copy_from_book(rosa, beto, beto, topil, whole_year(2022))
    _ = name_for(rosa, cira, topil, 2027)
    rosa.approves(both_agree(ana, beto, name_for(rosa, ana, topil, 2028)))
    tab = ana.client.open_tab("/roll")
    expect tab.texts(css("tbody .name")) == ["Ana", "Beto", "Cira", "Rosa"]
    expect tab.texts(css("tbody .status"))
      == ["Free", "Resting through Dec 31, 2027", "Serving through Dec 31, 2027", "Free"]
    expect tab.texts(css("tbody td:last-child")) == ["2", "1", "0", "0"]

    tab.click("Beto")
    expect tab.texts(css(".stats dd")) == ["Resting", "through Dec 31, 2027", "1", "1"]
    expect tab.texts(css(".held li")) == ["Topil Jan 1, 2022 – Dec 31, 2022 In person Credited"]
    expect tab.texts(css(".served a")) == ["Topil, for Ana", "Topil, for Ana", "Topil, in person"]
    expect tab.texts(css(".years span")) == ["2022", "2024", "2026", "2028"]
  })
}

// Where a bar starts and how wide it is, in whole percents.
fn place_of(tab: BrowserTab, selector: Str) -> List<Int> {
  style = tab.attribute(css(selector), "style") else ""
  style.split(';').list().filter_map(part => {
    percent = try (try part.cut(':').1).trim().strip_suffix("%")
    (try percent.to_float()).round().to_int()
  })
}

test "a stand-in's timeline shows their service, the rest after it, and today" with test_tabs {
  set_time_limit(2m)  // This runs in Chromium.
  play(() => {
    Cast { rosa, ana, beto, topil, .. } = Cast()
    _ = copy_from_book(rosa, ana, beto, topil, whole_year(2024))

    // The scale is the four years from 2024 to 2027, and the rest is drawn under the service.
    tab = beto.client.open_tab("/roll/{beto.id}")
    expect place_of(tab, ".track .stand-in") == [0, 25] and place_of(tab, ".track .rest") == [0, 50]
    expect place_of(tab, ".track .today") == [79]
  })
}

test "a term that ended unserved says so, and earns no credit" with test_tabs {
  play(() => {
    Cast { rosa, ana, topil, .. } = Cast()
    _ = name_during(rosa, ana, topil, span("2027-03-01", "2027-03-01"))
    wait(24h)
    tab = ana.client.open_tab("/history")
    expect tab.texts(css("tbody tr"))
      == ["Topil Mar 1, 2027 – Mar 1, 2027 Ana Nobody No credit 0 of 1 day served"]
    tab.click("Topil")
    expect tab.texts(css("main .badge")) == ["Nobody served", "No credit"]
  })
}
