// Arrangements, through the page.
import test_tabs { becomes_true, css }
import server/scenarios { wait }
import ../share/calendar { span, whole_year }
import ./cast { Cast, both_agree, copy_from_book, name_during, name_for, set_rest, would_cover }
import ./main { play }

with scenarios, test_tabs

test "a holder asks, the resident agrees and the secretary approves, each on their own screen" {
  play(() => {
    Cast { rosa, ana, beto, cira, topil } = Cast()
    for resident in [copy beto, copy cira] { would_cover(resident, topil) }
    _ = name_for(rosa, cira, topil, 2027)
    address = "/terms/{name_for(rosa, ana, topil, 2028)}"
    holder = ana.client.open_tab(address)
    expect holder.texts(css(".free .name")) == ["Beto"]
    expect holder.texts(css(".busy small")) == ["Resting through Dec 31, 2028"]
    holder.click("Ask Beto")
    holder.type("A message (optional)", "I can send 4,000 pesos a month.")
    holder.click("Send the request")
    expect holder.is_visible("Waiting for Beto") and not holder.is_visible("Agree")

    resident = beto.client.open_tab(address)
    expect resident.is_visible("I can send 4,000 pesos a month.")
    expect resident.is_visible("Beto would then rest through Dec 31, 2029.")
    resident.click("Agree")
    expect resident.texts(css(".seals li")) == [
      "Holder Ana Agreed Mar 1, 2027",
      "Stand-in Beto Agreed Mar 1, 2027",
      "Secretary — Hasn't agreed",
    ]

    rosa.client.open_tab(address).click("Approve")
    expect becomes_true(15s, () => holder.is_visible("Stand-in: Beto"))
    expect holder.texts(css(".holder .name")) == ["Ana"]
    expect holder.texts(css(".servers .name")) == ["Beto"]
  })
}

test "a resident offers, and reads why the holder declined" {
  play(() => {
    Cast { rosa, ana, beto, topil, .. } = Cast()
    address = "/terms/{name_for(rosa, ana, topil, 2028)}"
    resident = beto.client.open_tab(address)
    resident.click("Offer to stand in")
    resident.click("Send the offer")
    expect resident.is_visible("Waiting for Ana") and not resident.is_visible("Offer to stand in")

    holder = ana.client.open_tab(address)
    holder.click("Decline")
    holder.type("Why? (optional)", "My cousin will do it.")
    holder.click(css("dialog button", text: "Decline"))
    expect becomes_true(15s, () => resident.is_visible("Ana said no"))
    expect resident.is_visible("Reason: My cousin will do it.")
  })
}

test "the secretary is shown what has come up since both agreed, and turns it down" {
  play(() => {
    Cast { rosa, ana, beto, topil, .. } = Cast()
    _ = name_for(rosa, beto, topil, 2027)
    term = name_for(rosa, ana, topil, 2029)
    id = both_agree(ana, beto, term)
    set_rest(rosa, 18)
    office = rosa.client.open_tab("/terms/{term}")
    expect office.is_visible("Beto can't serve as things stand. Resting through Jun 30, 2029.")
    expect office.is_disabled("Approve")
    office.click("Turn down")
    office.click(css("dialog button", text: "Turn down"))
    expect beto.status_of(term, id) == :ended(:by_secretary)
    resident = beto.client.open_tab("/terms/{term}")
    expect resident.has_text(css(".vacancy"), "You could stand in for Jul 1, 2029 – Dec 31, 2029.")
    set_rest(rosa, 24)
    resident.reload()
    expect resident.has_text(css(".vacancy"), "You can't stand in. Resting through Dec 31, 2029.")
    expect not resident.is_visible("Offer to stand in")
  })
}

test "a holder says that they'll serve in person, and then that they can't" {
  play(() => {
    Cast { rosa, ana, topil, .. } = Cast()
    holder = ana.client.open_tab("/terms/{name_for(rosa, ana, topil, 2028)}")
    holder.click("Serve in person")
    holder.click(css("dialog button", text: "Serve in person"))
    expect holder.is_visible("In person")
    holder.click("I need a stand-in after all")
    expect holder.is_visible("Someone is needed for Jan 1, 2028 – Dec 31, 2028.")
  })
}

test "each candidate is described by their own record, and each seal has its own day" {
  play(() => {
    Cast { rosa, ana, beto, cira, topil } = Cast()
    for resident in [copy beto, copy cira, copy rosa] { would_cover(resident, topil) }
    _ = copy_from_book(rosa, ana, beto, topil, whole_year(2024))
    _ = name_during(rosa, cira, topil, span("2028-07-01", "2029-06-30"))
    _ = name_for(rosa, rosa, topil, 2029)
    term = name_for(rosa, ana, topil, 2028)
    id = beto.offers(term)
    wait(24h)
    ana.agrees(id)
    holder = ana.client.open_tab("/terms/{term}")
    expect holder.texts(css(".free li div")) == ["Beto Knows the post Last served in December 2024"]
    expect holder.texts(css(".busy li div")) == [
      "Cira Serving another term, through Jun 30, 2029",
      "Rosa Serves from Jan 1, 2029, with no time to rest first",
    ]
    expect holder.texts(css(".seals .signed"))
      == ["Holder Ana Agreed Mar 2, 2027", "Stand-in Beto Agreed Mar 1, 2027"]
  })
}

test "a card's id and status are sent as its standing" {
  play(() => {
    Cast { rosa, ana, beto, topil, .. } = Cast()
    term = name_for(rosa, ana, topil, 2028)
    _ = beto.offers(term)
    expect ana.client.post_call(Server.arrangements.for_term(term)).contains(`"standing":{"id":`)
  })
}
