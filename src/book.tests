// Copying from the book, which is only for terms from before the start day. That's 2027-03-01.
import test_tabs { css }
import server/scenarios { checkpoint, wait }
import ../share/calendar { span, whole_year }
import ./cast { Cast, copy_from_book, mailed, name_during, name_for, set_rest }
import ./corrections
import ./history
import ./main { play }

with scenarios

test "a term that nobody served can't be struck out and copied back as served" {
  play(() => {
    var cast = Cast()
    days = span("2027-03-02", "2027-03-10")
    term = name_during(cast.rosa, cast.ana, cast.topil, days)
    cast.wait_until("2027-03-11")
    Cast { rosa, ana, beto, topil, .. } = take cast
    rosa.client.send(Server.corrections.strike_term(term, "A slip"))
    expect copy_from_book(rosa, ana, beto, topil, days) fails e and e.kind is :invalid
    expect ana.client.send(Server.history.members())
      .all(it => it.credits == 0 and it.standing is :free)
  })
}

test "the book takes a term that began before the start day, and its two people are mailed" {
  play(() => {
    var cast = Cast()
    cast.wait_until("2027-03-11")
    set_rest(cast.rosa, 6)
    cast.wait_until("2027-03-12")
    Cast { rosa, ana, beto, topil, .. } = take cast
    since = checkpoint()
    expect copy_from_book(rosa, ana, beto, topil, span("2027-03-01", "2027-03-10")) fails e
      and e.message.contains("March 1, 2027")
    _ = copy_from_book(rosa, ana, beto, topil, span("2027-02-28", "2027-03-10"))
    expect mailed(since) == ["ana", "beto"]
  })
}

test "a holder who served their own term from the book is mailed once" {
  play(() => {
    Cast { rosa, beto, topil, .. } = Cast()
    since = checkpoint()
    _ = copy_from_book(rosa, beto, beto, topil, whole_year(2026))
    expect mailed(since) == ["beto"]
  })
}

test "a term from the book gives credit and rest, which ends on the right day" {
  play(() => {
    Cast { rosa, ana, beto, topil, .. } = Cast()
    _ = copy_from_book(rosa, ana, beto, topil, span("2025-03-02", "2026-03-01"))
    expect ana.member().credits == 1 and beto.member().standing is :resting
    wait(24h)
    expect beto.member().standing is :free
  })
}

test "the book can't be used for a term that hasn't ended, or to have someone serve twice" {
  play(() => {
    Cast { rosa, ana, beto, cira, topil } = Cast()
    expect copy_from_book(rosa, ana, beto, topil, span("2026-03-02", "2027-03-01")) fails e
      and e.field == "last"
    _ = copy_from_book(rosa, ana, beto, topil, span("2025-01-01", "2025-12-31"))
    expect copy_from_book(rosa, cira, beto, topil, span("2025-12-31", "2026-12-31")) fails e
      and e.message == "Beto is already serving on some of those days."
  })
}

test "the book says what happened, and a term that it leaves short of rest is marked" {
  play(() => {
    Cast { rosa, ana, beto, topil, .. } = Cast()
    term = name_for(rosa, beto, topil, 2027)
    expect not rosa.term(term).stints[0].is_short_of_rest
    earlier = copy_from_book(rosa, ana, beto, topil, span("2026-01-01", "2026-12-31"))
    expect rosa.term(term).stints[0].is_short_of_rest
    expect not rosa.term(earlier).stints[0].is_short_of_rest
  })
}

test "the refusal gives the start day in the reader's language" with test_tabs {
  play(() => {
    var cast = Cast()
    cast.wait_until("2027-03-12")
    office = cast.rosa.client.open_tab("/history")
    office.click("Español")
    office.click("Copiar del libro")
    office.type(css("dialog select"), "Topil")
    office.type("A quién se nombró", "Ana")
    office.type("Primer día", "2027-03-01")
    office.type("Último día", "2027-03-10")
    office.click("Agregar al historial")
    expect office.is_visible(
      "Solo se puede copiar del libro un periodo que ya terminó y que empezó antes del 1 de marzo de 2027."
    )
  })
}

test "a secretary who names someone to an ended term is sent to the book only if it would take it" {
  play(() => {
    var cast = Cast()
    cast.wait_until("2027-03-12")
    (first, is_for_the_book) = each(("2027-02-28", true), ("2027-03-01", false))
    expect name_during(cast.rosa, cast.ana, cast.topil, span(first, "2027-03-10")) fails e
      and e.message.starts_with("That term has ended.")
      and e.message.contains("book") == is_for_the_book
  })
}
