// The second step of a correction that takes away served days, or that adds many.
import test_tabs { BrowserTab, css }
import server/scenarios { checkpoint, wait }
import ../share/calendar { day, span, whole_year }
import ./cast {
  Actor, Cast, anas_term, both_agree, copy_from_book, in_2028, mailed, name_during, name_for,
}
import ./corrections
import ./main { play }
import ./screens { correct }

with scenarios, test_tabs

const second_step = "dialog:not(.form-dialog)"

fn warns_of(office: BrowserTab, days: Str) -> Bool {
  office.count(css(second_step)) == 1
    and office.has_text(css(second_step), days)
    and office.has_text(css(second_step), "A correction can't be undone.")
}

fn answer(office: BrowserTab, button: Str) {
  office.click(css("{second_step} button", text: button))
}

fn corrections_made(someone: Actor) -> Int { someone.client.send(Server.corrections.list()).size }

test "cutting short or striking out a service warns of the served days, if it takes any" {
  play(() => {
    (town, _, term) = anas_term()
    var cast = town
    cast.rosa.approves(both_agree(cast.ana, cast.beto, term))
    wait(30s)
    cast.wait_until("2028-11-01")
    (office, since) = (cast.rosa.client.open_tab("/terms/{term}"), checkpoint())
    correct(office, "Beto stops early", [("Their last day", "2028-01-31")])
    expect warns_of(office, "Take away 274 days that have been served?")
    answer(office, "Cancel")
    expect office.value("Reason") == "A slip" and office.value("Their last day") == "2028-01-31"
    expect corrections_made(cast.cira) == 0 and mailed(since).is_empty()

    office.type("Their last day", "2028-10-31")
    office.click("Record the correction")
    expect office.count(css("dialog")) == 0 and corrections_made(cast.cira) == 1
    expect cast.ana.term(term).stints.map(it => it.span) == [in_2028("01-01", "10-31")]
    office.close()

    cast.wait_until("2029-01-10")
    later = cast.rosa.client.open_tab("/terms/{term}")
    correct(later, "Beto doesn't serve at all")
    expect warns_of(later, "Take away 305 days that have been served?")
    answer(later, "Record it anyway")
    expect later.count(css("dialog")) == 0 and corrections_made(cast.cira) == 2
    expect cast.ana.servers_of(term).is_empty()
  })
}

test "striking out a term that was served warns of its days, and canceling keeps the credit" {
  play(() => {
    var cast = Cast()
    term = name_for(cast.rosa, cast.beto, cast.topil, 2028)
    cast.wait_until("2029-01-10")
    office = cast.rosa.client.open_tab("/terms/{term}")
    correct(office, "Strike out this term")
    expect warns_of(office, "Take away 366 days that have been served?")
    if each(true, false) { answer(office, "Cancel") } else { office.press("escape") }
    expect cast.beto.member().credits == 1 and corrections_made(cast.cira) == 0
    expect office.value("Reason") == "A slip"
  })
}

test "a term is struck out on its first day with no second step" {
  play(() => {
    var cast = Cast()
    term = name_for(cast.rosa, cast.beto, cast.topil, 2028)
    cast.wait_until("2028-01-01")
    office = cast.rosa.client.open_tab("/terms/{term}")
    correct(office, "Strike out this term")
    expect office.address() == "/terms" and corrections_made(cast.cira) == 1
  })
}

test "a move warns of the added days if there are more than 90" {
  play(() => {
    Cast { rosa, beto, cira, topil, .. } = Cast()
    term = name_for(rosa, beto, topil, 2028)
    office = rosa.client.open_tab("/terms/{term}")
    correct(office, "Move the last day", [("The new last day", "2092-01-15")])
    expect warns_of(office, "Add 23,025 days to this term?")
    answer(office, "Cancel")
    office.type("The new last day", "2029-04-01")
    office.click("Record the correction")
    expect warns_of(office, "Add 91 days to this term?")
    answer(office, "Cancel")
    office.type("The new last day", "2029-03-31")
    office.click("Record the correction")
    expect office.count(css("dialog")) == 0 and corrections_made(cira) == 1
    expect cira.term(term).span.last == day("2029-03-31")
  })
}

test "a page that was left open overnight warns of the days as they are now" {
  set_time_limit(2m)
  play(() => {
    Cast { rosa, beto, cira, topil, .. } = Cast()
    term = name_during(rosa, beto, topil, span("2027-03-01", "2027-12-31"))
    office = rosa.client.open_tab("/terms/{term}")
    wait(24h)
    correct(office, "Strike out this term")
    expect warns_of(office, "Take away 1 day that has been served?")
    wait(24h)
    answer(office, "Record it anyway")
    expect warns_of(office, "Take away 2 days that have been served?")
    expect corrections_made(cira) == 0
    answer(office, "Record it anyway")
    expect office.address() == "/terms" and corrections_made(cira) == 1
  })
}

test "a correction that was confirmed is recorded once, whatever the network does" {
  play(() => {
    Cast { rosa, ana, beto, topil, .. } = Cast()
    term = copy_from_book(rosa, ana, beto, topil, whole_year(2020))
    office = rosa.client.open_tab("/terms/{term}")
    correct(office, "Beto stops early", [("Their last day", "2020-06-30")])
    office.set_network(each(:lost_request(1), :lost_reply(1), :repeat(5s)))
    answer(office, "Record it anyway")
    wait(45s)
    expect office.count(css("dialog")) == 0 and corrections_made(ana) == 1
  })
}

test "pressing Enter twice doesn't confirm a correction" {
  play(() => {
    Cast { rosa, beto, topil, .. } = Cast()
    office = rosa.client.open_tab("/terms/{name_for(rosa, beto, topil, 2028)}")
    office.click("Move the last day")
    office.type("Reason", "A slip")
    office.type("The new last day", "2092-01-15")
    office.press_in("Record the correction", "enter")
    expect warns_of(office, "23,025 days")
    office.press("enter")
    expect corrections_made(rosa) == 0
  })
}

test "a correction that would be refused gives its reason, and no warning" {
  play(() => {
    Cast { rosa, ana, beto, cira, topil } = Cast()
    anas = name_for(rosa, ana, topil, 2027)
    rosa.approves(both_agree(ana, beto, anas))
    ciras = name_for(rosa, cira, topil, 2028)
    rosa.approves(both_agree(ana, cira, name_for(rosa, ana, topil, 2030)))
    wait(48h)
    striking = rosa.client.open_tab("/terms/{anas}")
    correct(striking, "Strike out this term")
    expect striking.has_text(css("dialog"), "Strike out their service first.")
    moving = rosa.client.open_tab("/terms/{ciras}")
    correct(moving, "Move the last day", [("The new last day", "2029-12-31")])
    expect moving.has_text(css("dialog"), "Cira has promised another term")
    expect striking.count(css(second_step)) + moving.count(css(second_step)) == 0
  })
}

test "the warnings can be read in Spanish" {
  play(() => {
    Cast { rosa, ana, beto, topil, .. } = Cast()
    striking = rosa.client.open_tab(
      "/terms/{copy_from_book(rosa, ana, beto, topil, whole_year(2020))}?lang=es"
    )
    striking.click("Anular este periodo")
    moving = rosa.client.open_tab("/terms/{name_for(rosa, beto, topil, 2028)}?lang=es")
    moving.click("Posponer el último día")
    moving.type("Nuevo último día", "2029-04-01")
    for (office, question) in [
      (striking, "¿Quitar 366 días que ya se sirvieron?"),
      (moving, "¿Agregar 91 días a este periodo?"),
    ] {
      office.type("Motivo", "Un error")
      office.click("Registrar la corrección")
      expect office.has_text(css(second_step), question)
      expect office.has_text(css(second_step), "Una corrección no se puede deshacer.")
      expect office.texts(css("{second_step} button")) == ["Cancelar", "Registrarla de todos modos"]
      answer(office, "Registrarla de todos modos")
    }

    expect corrections_made(ana) == 2
  })
}
