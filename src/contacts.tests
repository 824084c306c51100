import test_tabs { css }
import server/scenarios { wait }
import ../share/calendar { span }
import ./cast { Actor, Cast, both_agree, name_during, name_for, would_cover }
import ./main { play }

with scenarios, test_tabs

pub fn save_phone(someone: Actor, phone: Str) {
  _ = someone.client.send(Server.contacts.save(Edit.of(Details {}, Details { phone })))
}

test "you see someone's phone once they have agreed, and until it's called off" {
  play(() => {
    Cast { rosa, ana, beto, topil, .. } = Cast()
    settings = ana.client.open_tab("/account")
    settings.type("Phone or WhatsApp", "+1 213 555 0101")
    settings.type("Your city or neighborhood", "Los Angeles")
    settings.click("Save")
    save_phone(beto, "951 555 0102")
    would_cover(beto, topil)
    term = name_for(rosa, ana, topil, 2028)
    id = ana.asks(beto, term)
    expect beto.client.open_tab("/terms/{term}").texts(css(".contact"))
      == ["+1 213 555 0101 Los Angeles"]
    expect ana.card(term, id).stand_in_contact.phone == ""
    beto.agrees(id)
    expect ana.card(term, id).stand_in_contact.phone == "951 555 0102"
    beto.backs_out(term, id)
    expect ana.card(term, id).stand_in_contact.phone == ""
    expect beto.card(term, id).holder_contact.phone == ""
  })
}

test "a phone isn't shown once the arrangement's days are over, except to the secretary" {
  play(() => {
    Cast { rosa, ana, beto, topil, .. } = Cast()
    save_phone(ana, "+1 213 555 0101")
    term = name_during(rosa, ana, topil, span("2027-03-01", "2027-03-01"))
    id = both_agree(ana, beto, term)
    rosa.approves(id)
    wait(24h)
    expect beto.card(term, id).holder_contact.phone == ""
    expect rosa.client.open_tab("/roll/{ana.id}").is_visible("+1 213 555 0101")
  })
}
