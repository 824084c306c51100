import test_tabs { css }
import server/scenarios { wait }
import ../share/calendar { day, span }
import ./cast {
  Actor, Cast, both_agree, name_during, name_for, replace_account, save_phone, would_cover,
}
import ./main { play }

with scenarios, test_tabs

test "you see someone's phone once they have agreed, and until it's called off" {
  play(() => {
    Cast { rosa, ana, beto, topil, .. } = Cast()
    settings = ana.client.open_tab("/account")
    settings.type("Phone or WhatsApp", "+1 213 555 0101")
    settings.type("Your city or neighborhood", "Los Angeles")
    settings.click("Save")
    save_phone(beto, "951 555 0102")
    would_cover(beto, topil)
    term = name_for(rosa, ana, topil, 2028)
    id = ana.asks(beto, term)
    expect beto.client.open_tab("/terms/{term}").texts(css(".contact"))
      == ["+1 213 555 0101 Los Angeles"]
    expect ana.card(term, id).stand_in_contact.phone == ""
    beto.agrees(id)
    expect ana.card(term, id).stand_in_contact.phone == "951 555 0102"
    beto.backs_out(term, id)
    expect ana.card(term, id).stand_in_contact.phone == ""
    expect beto.card(term, id).holder_contact.phone == ""
  })
}

test "a phone isn't shown once the arrangement's days are over, except to the secretary" {
  play(() => {
    Cast { rosa, ana, beto, topil, .. } = Cast()
    save_phone(ana, "+1 213 555 0101")
    term = name_during(rosa, ana, topil, span("2027-03-01", "2027-03-01"))
    id = both_agree(ana, beto, term)
    rosa.approves(id)
    wait(24h)
    expect beto.card(term, id).holder_contact.phone == ""
    expect rosa.client.open_tab("/roll/{ana.id}").is_visible("+1 213 555 0101")
  })
}

test "a stand-in whose service is cut short sees the holder's phone until their new last day" {
  play(() => {
    Cast { rosa, ana, beto, cira, topil } = Cast()
    save_phone(ana, "+1 213 555 0101")
    save_phone(beto, "951 555 0102")
    term = name_during(rosa, ana, topil, span("2027-03-01", "2028-12-31"))
    betos = both_agree(ana, beto, term)
    rosa.approves(betos)
    rosa.cuts_short(term, day("2027-03-01"))
    expect beto.card(term, betos).holder_contact.phone == "+1 213 555 0101"

    wait(48h)
    ciras = both_agree(ana, cira, term)
    rosa.approves(ciras)
    expect beto.card(term, betos).holder_contact.phone == ""
    expect ana.card(term, betos).stand_in_contact.phone == ""
    expect cira.card(term, ciras).holder_contact.phone == "+1 213 555 0101"
  })
}

test "an unlinked account's phone is shown neither to the next account nor to the other side" {
  play(() => {
    Cast { rosa, ana, cira, topil, .. } = Cast()
    save_phone(ana, "+1 213 555 0101")
    save_phone(cira, "951 555 0103")
    term = name_for(rosa, ana, topil, 2028)
    id = both_agree(ana, cira, term)
    is_approved = each(false, true)
    if is_approved { rosa.approves(id) }
    expect ana.card(term, id).stand_in_contact.phone == "951 555 0103"

    second = replace_account(rosa, cira, "second")
    save_phone(second, "951 555 0104")
    expect second.card(term, id).stand_in_contact.phone == ""
    expect ana.card(term, id).stand_in_contact.phone == ""

    // A request can't be approved any more, but an approved service is still Cira's.
    expect second.card(term, id).holder_contact.phone
      == if is_approved { "+1 213 555 0101" } else { "" }
  })
}
