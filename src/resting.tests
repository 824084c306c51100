// The days on which someone's service and their rest are shown to end, when they serve in parts.
import test_tabs { css, in_row }
import server/scenarios
import ../share/calendar { day, span }
import ./arrangements
import ./cast {
  Actor, Cast, actor, anas_term, both_agree, copy_from_book, in_2028, name_during, name_for,
  set_rest,
}
import ./main { play }
import ./screens { reads }
import ./terms

with scenarios, test_tabs

// Beto serves Ana's term for January to March, and July to December. Returns the id of Efrén's
// term too, which is for May and June.
fn two_parts(rest_months: Int) -> (Cast, Text) {
  (cast, _, term) = anas_term()
  set_rest(cast.rosa, rest_months)
  for part in [in_2028("01-01", "03-31"), in_2028("07-01", "12-31")] {
    cast.rosa.approves(both_agree(cast.ana, cast.beto, term, part: part))
  }

  efrens = name_during(cast.rosa, actor("Efren", :abroad), cast.topil, in_2028("05-01", "06-30"))
  (cast, efrens)
}

// What People, Beto's own screen and his first screen say of him.
fn expect_standing(beto: Actor, words: Str) {
  tab = beto.client.open_tab("/roll")
  expect tab.texts(in_row("Beto", css(".status"))) == [words]
  tab.visit("/roll/{beto.id}")
  expect tab.texts(css(".stats > :first-child dd")).join(" ") == words
  tab.visit("/")
  expect (tab.texts(css(".own-standing .status")).first() else "Free") == words
  tab.close()
}

fn why_busy(secretary: Actor, term: Str) -> List<Text> {
  reads(secretary, "/terms/{term}", ".busy small")
}

test "a rest counts from a later part that begins during it, or on the day after it" {
  play(() => {
    (rest_months, words) =
      each((12, "Resting through Dec 31, 2029"), (3, "Resting through Mar 31, 2029"))
    (town, efrens) = two_parts(rest_months)
    var cast = town
    cast.wait_until("2028-02-01")
    expect_standing(cast.beto, "Serving through Mar 31, 2028")
    cast.wait_until("2028-05-01")
    expect_standing(cast.beto, words)
    expect why_busy(cast.rosa, efrens) == [words]
  })
}

test "a rest that's over before the next part ends when it did" {
  play(() => {
    (town, efrens) = two_parts(1)
    var cast = town
    cast.wait_until("2028-04-15")
    expect_standing(cast.beto, "Resting through Apr 30, 2028")
    cast.wait_until("2028-05-01")
    expect_standing(cast.beto, "Free")
    expect cast.rosa.client.open_tab("/terms/{efrens}").texts(css(".free-days"))
      == ["Free for May 1, 2028 – May 31, 2028"]
  })
}

test "a rest runs on through several parts, in whatever order they were approved" {
  play(() => {
    var (cast, _, term) = anas_term()
    set_rest(cast.rosa, 1)
    for month in ["05", "01", "03"] {
      part = in_2028("{month}-01", "{month}-31")
      cast.rosa.approves(both_agree(cast.ana, cast.beto, term, part: part))
    }

    cast.wait_until("2028-02-10")
    expect_standing(cast.beto, "Resting through Jun 30, 2028")
  })
}

test "a card and a term's screen give the rest after the last part, and People the present one" {
  play(() => {
    var (cast, _, term) = anas_term()
    set_rest(cast.rosa, 1)
    cast.rosa.approves(both_agree(cast.ana, cast.beto, term, part: in_2028("07-01", "12-31")))
    _ = both_agree(cast.ana, cast.beto, term, part: in_2028("01-01", "03-31"))
    office = cast.rosa.client.open_tab("/terms/{term}")
    expect office.is_visible("Beto would then rest through Jan 31, 2029.")
    office.click("Approve")
    office.close()

    cast.wait_until("2028-04-15")
    expect_standing(cast.beto, "Resting through Apr 30, 2028")
    expect cast.rosa.client.open_tab("/terms/{term}").texts(css(".stint small")) == [
      "Jan 1, 2028 – Mar 31, 2028",
      "Jul 1, 2028 – Dec 31, 2028",
      "Then rests through Jan 31, 2029.",
    ]
  })
}

test "in a town with no rest period, neither a card nor a term's screen speaks of a rest" {
  play(() => {
    var (cast, _, term) = anas_term()
    set_rest(cast.rosa, 0)
    ids = [in_2028("01-01", "06-30"), in_2028("07-01", "12-31")].map(
      part => both_agree(cast.ana, cast.beto, term, part: part)
    )
    office = cast.rosa.client.open_tab("/terms/{term}")
    cards = office.texts(css(".arrangement"))
    expect cards.size == 2 and cards.all(card => not card.contains("rest"))

    for id in ids { cast.rosa.approves(id) }
    office.reload()
    expect office.texts(css(".stint small"))
      == ["Jan 1, 2028 – Jun 30, 2028", "Jul 1, 2028 – Dec 31, 2028"]
    office.close()
    cast.wait_until("2029-01-01")
    expect_standing(cast.beto, "Free")
  })
}

test "a candidate who is resting, and has also promised a term, is shown as resting" {
  play(() => {
    (Cast { rosa, ana, beto, topil, .. }, _, term) = anas_term()
    _ = name_during(rosa, beto, topil, span("2029-03-01", "2029-12-31"))
    _ = copy_from_book(rosa, beto, beto, topil, span("2026-03-01", "2027-02-28"))
    expect ana.client.open_tab("/terms/{term}").texts(css(".busy h2, .busy .name, .busy small"))
      == ["Willing, but not free", "Beto", "Resting through Feb 29, 2028"]
  })
}

test "a service runs on across parts that have no day between them" {
  play(() => {
    (first, last) = each(("2029-01-01", "Jan 15, 2029"), ("2029-01-02", "Dec 31, 2028"))
    (town, _, term) = anas_term()
    var cast = town
    cast.rosa.approves(both_agree(cast.ana, cast.beto, term))
    cast.rosa.moves(term, day("2029-01-15"))
    cast.rosa.approves(both_agree(cast.ana, cast.beto, term, part: span(first, "2029-01-15")))
    efrens = name_during(cast.rosa, actor("Efren", :abroad), cast.topil, in_2028("12-01", "12-20"))
    cast.wait_until("2028-12-01")
    expect_standing(cast.beto, "Serving through {last}")
    expect why_busy(cast.rosa, efrens) == ["Serving another term, through {last}"]
  })
}

test "of two rests that a longer rest period has made overlap, the one that ends later is shown" {
  play(() => {
    var cast = Cast()
    set_rest(cast.rosa, 0)
    anas = name_for(cast.rosa, cast.ana, cast.topil, 2027)
    for part in [span("2027-03-01", "2027-03-05"), span("2027-06-01", "2027-06-30")] {
      cast.rosa.approves(both_agree(cast.ana, cast.beto, anas, part: part))
    }

    _ = name_during(cast.rosa, cast.beto, cast.topil, span("2027-03-10", "2027-03-20"))
    set_rest(cast.rosa, 3)
    cast.wait_until("2027-04-01")
    expect_standing(cast.beto, "Resting through Sep 30, 2027")
  })
}

test "neither runs on into another term" {
  play(() => {
    var cast = Cast()
    set_rest(cast.rosa, 0)
    for days in [span("2027-03-01", "2027-03-31"), span("2027-04-01", "2027-04-30")] {
      _ = name_during(cast.rosa, cast.beto, cast.topil, days)
    }

    expect_standing(cast.beto, "Serving through Mar 31, 2027")
    set_rest(cast.rosa, 1)
    _ = name_during(cast.rosa, cast.beto, cast.topil, span("2027-06-01", "2027-06-30"))
    cast.wait_until("2027-05-15")
    expect_standing(cast.beto, "Resting through May 31, 2027")
  })
}

test "a part and a card both send their end of a rest as rests_until" {
  play(() => {
    (cast, _, term) = anas_term()
    set_rest(cast.rosa, 1)
    for part in [in_2028("01-01", "03-31"), in_2028("07-01", "12-31")] {
      cast.rosa.approves(both_agree(cast.ana, cast.beto, term, part: part))
    }

    (parts, cards) = (
      cast.ana.client.post_call(Server.terms.one(term)),
      cast.ana.client.post_call(Server.arrangements.for_term(term)),
    )
    (running_on, after_the_last) = (`"rests_until":"2028-04-30"`, `"rests_until":"2029-01-31"`)
    expect parts.contains(running_on) and parts.contains(after_the_last)
    expect not cards.contains(running_on) and cards.contains(after_the_last)
  })
}
