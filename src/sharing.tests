// A term that's shared out in parts. Ana holds Topil for 2028, which Beto, Cira and Dani would
// cover.
import test_tabs { BrowserTab, css }
import server/scenarios
import ../share/calendar { Span, span }
import ./cast { Actor, Cast, actor, both_agree, name_for, would_cover }
import ./main { play }

with scenarios, test_tabs

// Returns the cast, Dani and the term's id.
pub fn anas_term() -> (Cast, Actor, Text) {
  (cast, dani) = (Cast(), actor("Dani", :in_town))
  for resident in [copy cast.beto, copy cast.cira, copy dani] { would_cover(resident, cast.topil) }
  term = name_for(cast.rosa, cast.ana, cast.topil, 2028)
  (cast, dani, term)
}

pub fn in_2028(first: Str, last: Str) -> Span { span("2028-{first}", "2028-{last}") }

pub fn choose_days(tab: BrowserTab, first: Str, last: Str) {
  tab.type("First day", first)
  tab.type("Last day", last)
}

test "asking, offering and serving in person each take a first and a last day" {
  play(() => {
    (Cast { rosa, ana, beto, .. }, _, term) = anas_term()
    holder = ana.client.open_tab("/terms/{term}")
    holder.click("Serve in person")
    choose_days(holder, "2028-07-01", "2028-09-30")
    holder.click(css("dialog button", text: "Serve in person"))
    expect rosa.term(term).stints.map(it => it.span) == [in_2028("07-01", "09-30")]

    holder.click("Ask Cira")
    choose_days(holder, "2028-10-02", "2028-12-30")
    holder.click("Send the request")
    resident = beto.client.open_tab("/terms/{term}")
    resident.click("Offer to stand in")
    choose_days(resident, "2028-02-29", "2028-02-29")
    resident.click("Send the offer")
    expect rosa.client.open_tab("/terms/{term}").texts(css(".arrangement hgroup")) == [
      "Beto for Ana Topil · Feb 29, 2028 – Feb 29, 2028",
      "Cira for Ana Topil · Oct 2, 2028 – Dec 30, 2028",
    ]
  })
}

test "days that aren't a part are refused with the reason, and never trimmed" {
  play(() => {
    (Cast { ana, .. }, _, term) = anas_term()
    ana.serves(term, in_2028("07-01", "09-30"))
    holder = ana.client.open_tab("/terms/{term}")
    holder.click("Ask Beto")
    for (first, last, reason) in [
      ("2028-06-01", "2028-10-31", "Some of those days are already covered."),
      ("2027-12-31", "2028-01-31", "Choose days that are within the term."),
      ("2028-03-02", "2028-03-01", "The last day can't be before the first."),
      ("2028-12-01", "2029-01-01", "Choose days that are within the term."),
      ("2028-09-30", "2028-10-31", "Some of those days are already covered."),
    ] {
      choose_days(holder, first, last)
      holder.click("Send the request")
      expect holder.is_visible(reason)
    }

    expect holder.count(css(".arrangement")) == 0
  })
}

test "a part can begin today, and not before" {
  play(() => {
    var (cast, _, term) = anas_term()
    cast.wait_until("2028-12-23")
    (late, refusal) = (in_2028("12-22", "12-31"), "The first day can't be before today.")
    expect cast.ana.asks(cast.cira, term, part: late) fails e and e.message == refusal
    expect cast.cira.offers(term, part: late) fails e and e.message == refusal
    expect cast.ana.serves(term, late) fails e and e.message == refusal
    _ = cast.ana.asks(cast.cira, term, part: in_2028("12-23", "12-31"))
  })
}

test "a form keeps its days when someone else covers some of them, and is then refused" {
  play(() => {
    (Cast { rosa, ana, beto, cira, .. }, _, term) = anas_term()
    resident = beto.client.open_tab("/terms/{term}")
    resident.click("Offer to stand in")
    rosa.approves(both_agree(ana, cira, term, part: in_2028("01-01", "01-31")))
    expect test_tabs.becomes_true(15s, () => resident.has_text(css(".servers"), "Cira"))
    resident.click("Send the offer")
    expect resident.is_visible("Some of those days are already covered.")
  })
}
