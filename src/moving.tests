// Moving a handover to a later day. The terms are for Topil in 2028, unless a test says otherwise.
import test_tabs { BrowserTab, css }
import server/scenarios { checkpoint, last_as_reply, wait }
import ../share/calendar { Span, day, span, whole_year }
import ./cast {
  Actor, Cast, anas_term, both_agree, copy_from_book, in_2028, mailed, name_during, name_for,
  set_rest, the_admin, would_cover,
}
import ./main { play }
import ./matching
import ./screens { progress, reads, send_correction, still_needed }

with scenarios, test_tabs

fn parts_of(someone: Actor, term: Str) -> List<Span> {
  someone.term(term).stints.map(it => it.span)
}

fn corrections_read_by(someone: Actor) -> List<Text> {
  reads(someone, "/history", ".corrections li")
}

test "a holder who is down for the last day stays on, and rests and is credited after the new one" {
  play(() => {
    var cast = Cast()
    term = name_for(cast.rosa, cast.beto, cast.topil, 2028)
    wait(30s)
    since = checkpoint()
    cast.rosa.moves(term, day("2029-01-15"))
    expect mailed(since) == ["beto"]
    expect last_as_reply(since.outgoing_calls("MAIL beto@example.com")).body.lines()[..2] == [
      "Se pospuso el último día de un periodo tuyo: Topil.",
      "The last day of a term of yours has been put off: Topil.",
    ]
    expect reads(cast.cira, "/terms/{term}", ".stint small, .progress") == [
      "Jan 1, 2028 – Jan 15, 2029",
      "Then rests through Jan 15, 2030.",
      "381 of 381 days covered.",
    ]
    expect corrections_read_by(cast.cira) == [
      "Topil · Beto · Jan 1, 2028 – Dec 31, 2028 The term's last day was moved from Dec 31, 2028 to Jan 15, 2029. “The fiesta was put off” Rosa, Mar 1, 2027",
    ]

    cast.wait_until("2029-01-15")
    member = cast.beto.member()
    expect member.standing is :serving and member.credits == 0
    cast.wait_until("2029-01-16")
    expect cast.beto.member().credits == 1
  })
}

test "an arrangement that's waiting keeps its days, and the added ones can be asked for" {
  play(() => {
    (Cast { rosa, ana, beto, cira, .. }, _, term) = anas_term()
    id = both_agree(ana, beto, term, part: in_2028("01-01", "06-30"))
    rosa.moves(term, day("2029-01-31"))
    expect progress(ana, term) == ["0 of 397 days covered. 199 more are needed for the credit."]
    rosa.approves(id)
    expect parts_of(ana, term) == [in_2028("01-01", "06-30")]
    expect progress(ana, term) == ["182 of 397 days covered. 17 more are needed for the credit."]
    asked = ana.asks(cira, term, part: span("2028-07-01", "2029-01-31"))
    expect cira.status_of(term, asked) is :awaits_stand_in
  })
}

test "the added days count toward the credit, and an earlier part is left as it was" {
  play(() => {
    (Cast { rosa, ana, cira, .. }, _, term) = anas_term()
    rosa.approves(both_agree(ana, cira, term, part: in_2028("01-01", "07-02")))
    expect progress(ana, term) == ["184 of 366 days covered."]
    wait(30s)
    (stints, since) = (ana.term(term).stints, checkpoint())
    rosa.moves(term, day("2029-01-02"))
    expect mailed(since) == ["ana"] and ana.term(term).stints == stints
    expect progress(ana, term) == ["184 of 368 days covered. 1 more is needed for the credit."]
    expect still_needed(ana) == ["Someone is still needed for Jul 3, 2028 – Jan 2, 2029."]
  })
}

test "a move needs a later day, a reason and a secretary, and a refusal changes nothing" {
  play(() => {
    Cast { rosa, beto, cira, topil, .. } = Cast()
    term = name_for(rosa, beto, topil, 2028)
    wait(30s)
    (before, since) = (rosa.term(term), checkpoint())
    for last in ["2028-12-31", "2028-12-30"] {
      expect rosa.moves(term, day(last)) fails e
        and e.message == "Choose a day after the term's last day."
    }

    expect cira.moves(term, day("2029-01-15")) fails e and e.kind is :forbidden
    expect rosa.term(term) == before and corrections_read_by(cira).is_empty()
    expect mailed(since).is_empty()
  })
}

test "a term can be moved on its last day, and not after it" {
  play(() => {
    var cast = Cast()
    term = name_for(cast.rosa, cast.beto, cast.topil, 2028)
    if each(true, false) {
      cast.wait_until("2028-12-31")
      cast.rosa.moves(term, day("2029-01-01"))
      expect parts_of(cast.rosa, term) == [span("2028-01-01", "2029-01-01")]
    } else {
      cast.wait_until("2029-01-01")
      for last in ["2029-01-01", "2029-01-15"] {
        expect cast.rosa.moves(term, day(last)) fails e and e.message == "That term has ended."
      }
    }
  })
}

test "staying on closes just the requests for other terms that the longer rest rules out" {
  play(() => {
    Cast { rosa, ana, beto, topil, .. } = Cast()
    would_cover(beto, topil)
    (betos, anas) = (name_for(rosa, beto, topil, 2028), name_for(rosa, ana, topil, 2030))
    first = beto.offers(anas, part: span("2030-01-15", "2030-06-30"))
    second = beto.offers(anas, part: span("2030-07-01", "2030-12-31"))
    wait(30s)
    since = checkpoint()
    rosa.moves(betos, day("2029-01-15"))

    // Beto has one mail about the move, and one about his offer.
    expect mailed(since) == ["ana", "beto", "beto"]
    expect ana.status_of(anas, first) == :ended(:not_free)
    expect ana.status_of(anas, second) is :awaits_holder
    expect (ana.client.send(Server.matching.options(anas)).candidates else []).map(it => it.runs)
      == [[span("2030-01-16", "2030-12-31")]]
  })
}

test "a move from a screen with an outdated last day is refused" {
  play(() => {
    Cast { rosa, beto, cira, topil, .. } = Cast()
    (term, admin) = (name_for(rosa, beto, topil, 2028), the_admin())
    from_old_screen = admin.moving(term, day("2029-01-31"))
    rosa.moves(term, day("2029-01-15"))
    expect admin.client.send(from_old_screen) fails e and e.code == "changed_elsewhere"
    admin.moves(term, day("2029-01-31"))
    expect corrections_read_by(cira) == [
      "Topil · Beto · Jan 1, 2028 – Jan 15, 2029 The term's last day was moved from Jan 15, 2029 to Jan 31, 2029. “The fiesta was put off” Admin, Mar 1, 2027",
      "Topil · Beto · Jan 1, 2028 – Dec 31, 2028 The term's last day was moved from Dec 31, 2028 to Jan 15, 2029. “The fiesta was put off” Rosa, Mar 1, 2027",
    ]
    expect cira.term(term).stints.map(it => it.rest_runs_through) == [day("2030-01-31")]
  })
}

test "a service that was cut short stays so, and its correction reads as it did" {
  play(() => {
    Cast { rosa, beto, cira, topil, .. } = Cast()
    term = name_for(rosa, beto, topil, 2028)
    rosa.cuts_short(term, day("2028-10-31"))
    rosa.moves(term, day("2029-01-15"))
    expect parts_of(cira, term) == [in_2028("01-01", "10-31")]
    expect reads(cira, "/terms/{term}", ".progress, .vacancy p")
      == ["305 of 381 days covered.", "Someone is needed for Nov 1, 2028 – Jan 15, 2029."]
    expect corrections_read_by(cira)[1]
      == "Topil · Beto · Jan 1, 2028 – Dec 31, 2028 The last day for Beto was changed to Oct 31, 2028. “They left.” Rosa, Mar 1, 2027"
  })
}

test "a holder abroad stays on too, in just the part that ends with the term" {
  play(() => {
    (Cast { rosa, ana, .. }, _, term) = anas_term()
    for part in [in_2028("01-01", "01-31"), in_2028("12-31", "12-31")] { ana.serves(term, part) }
    wait(30s)
    since = checkpoint()
    rosa.moves(term, day("2029-01-15"))
    expect mailed(since) == ["ana"]
    expect parts_of(ana, term) == [in_2028("01-01", "01-31"), span("2028-12-31", "2029-01-15")]
  })
}

test "a rest that was lengthened since holds up no move, and the move closes no request for that" {
  play(() => {
    Cast { rosa, ana, beto, topil, .. } = Cast()
    set_rest(rosa, 1)
    _ = copy_from_book(rosa, beto, beto, topil, span("2026-03-01", "2027-02-28"))
    (betos, anas) = (name_for(rosa, beto, topil, 2028), name_for(rosa, ana, topil, 2027))
    offer = beto.offers(anas, part: span("2027-06-01", "2027-06-30"))
    set_rest(rosa, 12)
    rosa.moves(betos, day("2029-01-15"))
    expect parts_of(rosa, betos) == [span("2028-01-01", "2029-01-15")]
    expect ana.status_of(anas, offer) is :awaits_holder

    // The added days themselves are now within his rest.
    set_rest(rosa, 23)
    expect rosa.moves(betos, day("2029-01-31")) fails e
      and e.message == "Beto won't have finished resting by then."
  })
}

// ## The form

test "the form says why it's refused, and then moves the term" {
  play(() => {
    Cast { rosa, beto, cira, topil, .. } = Cast()
    term = name_for(rosa, beto, topil, 2028)
    expect not cira.client.open_tab("/terms/{term}").is_visible("Move the last day")
    wait(30s)
    (office, since) = (rosa.client.open_tab("/terms/{term}"), checkpoint())
    office.click("Move the last day")
    send_correction(office, [("The new last day", "2028-12-31")])
    expect office.is_visible("Choose a day after the term's last day.")
    send_correction(office, [("The new last day", "2029-01-15")], reason: "  ")
    expect office.is_visible("Give a reason, in up to 1,000 characters.")
    expect corrections_read_by(cira).is_empty() and mailed(since).is_empty()

    send_correction(office, [("The new last day", "2029-01-15")])
    expect office.count(css("dialog")) == 0
    expect office.texts(css("main > header hgroup")) == ["Topil Jan 1, 2028 – Jan 15, 2029"]
    expect office.is_visible("Then rests through Jan 15, 2030.")
  })
}

test "the form says who will stay on, and a term that has ended has none" {
  play(() => {
    (Cast { rosa, ana, beto, cira, topil }, _, shared) = anas_term()
    rosa.approves(both_agree(ana, beto, shared, part: in_2028("01-01", "12-30")))
    stood_in = name_for(rosa, ana, topil, 2031)
    rosa.approves(both_agree(ana, beto, stood_in))
    for (term, words) in [
      (name_for(rosa, cira, topil, 2028), "Cira stays on through the new last day"),
      (stood_in, "Beto stands in for just the days that were agreed"),
      (shared, "Nobody is down for the last day"),
    ] {
      office = rosa.client.open_tab("/terms/{term}")
      office.click("Move the last day")
      expect office.texts(css("dialog > p"))[0].starts_with(words)
    }

    ended = copy_from_book(rosa, ana, ana, topil, whole_year(2026))
    expect reads(rosa, "/terms/{ended}", ".fixes button")
      == ["Ana stops early", "Ana doesn't serve at all", "Strike out this term"]
  })
}

test "a form that was open during someone else's move is stopped once" {
  play(() => {
    Cast { rosa, beto, topil, .. } = Cast()
    term = name_for(rosa, beto, topil, 2028)
    office = the_admin().client.open_tab("/terms/{term}")
    office.click("Move the last day")
    rosa.moves(term, day("2029-01-15"))
    wait(30s)
    send_correction(office, [("The new last day", "2029-01-31")])
    expect office.has_text(css("dialog"), "changed")
    expect office.has_text(css("dialog"), "The term now ends on Jan 15, 2029.")
    expect rosa.term(term).span.last == day("2029-01-15")
    office.click("Record the correction")
    expect rosa.term(term).span.last == day("2029-01-31")
  })
}

test "a move can be made and read in Spanish" {
  play(() => {
    Cast { rosa, beto, topil, .. } = Cast()
    office = rosa.client.open_tab("/terms/{name_for(rosa, beto, topil, 2028)}?lang=es")
    office.click("Posponer el último día")
    expect office.has_text(css("dialog"), "Beto sigue sirviendo hasta el nuevo último día")
    office.type("Motivo", "Se pospuso la fiesta")
    office.type("Nuevo último día", "2028-12-31")
    office.click("Registrar la corrección")
    expect office.is_visible("Elige un día posterior al último día del periodo.")
    office.type("Nuevo último día", "2029-01-15")
    office.click("Registrar la corrección")
    office.click("Historial")
    expect office.texts(css(".corrections .reason")) == [
      "El último día del periodo se pospuso del 31 dic 2028 al 15 ene 2029. “Se pospuso la fiesta”",
    ]
  })
}

// ## Where a rule that must always hold comes first

test "a stand-in isn't put down for days that weren't agreed, but is told, and can arrange them" {
  play(() => {
    (Cast { rosa, ana, beto, .. }, _, term) = anas_term()
    id = both_agree(ana, beto, term)
    rosa.approves(id)
    wait(30s)
    (card, stints, since) = (beto.card(term, id), ana.term(term).stints, checkpoint())
    rosa.moves(term, day("2029-01-15"))
    expect mailed(since) == ["ana", "beto"]
    expect beto.card(term, id) == card and ana.term(term).stints == stints

    added = span("2029-01-01", "2029-01-15")
    expect ana.term(term).vacancies == [added]
    rosa.approves(both_agree(ana, beto, term))
    expect parts_of(ana, term) == [whole_year(2028), added]
  })
}

test "a move is refused if whoever would stay on couldn't rest before their next term" {
  play(() => {
    Cast { rosa, ana, beto, topil, .. } = Cast()
    (betos, anas) = (name_for(rosa, beto, topil, 2028), name_for(rosa, ana, topil, 2030))
    rosa.approves(both_agree(ana, beto, anas, part: span("2030-01-16", "2030-12-31")))
    wait(30s)
    (before, since) = (rosa.term(betos), checkpoint())
    for (last, reason) in [
      ("2029-01-16", "Beto has promised another term, and couldn't rest before it."),
      ("2030-01-16", "Beto is already serving on some of those days."),
    ] {
      expect rosa.moves(betos, day(last)) fails e and e.message == reason
    }

    expect rosa.term(betos) == before and corrections_read_by(rosa).is_empty()
    expect mailed(since).is_empty()
    rosa.moves(betos, day("2029-01-15"))
  })
}

test "a term isn't moved onto another of its holder's" {
  play(() => {
    (Cast { rosa, ana, topil, .. }, _, term) = anas_term()
    _ = name_during(rosa, ana, topil, span("2029-01-16", "2029-01-20"))
    expect rosa.moves(term, day(each("2029-01-16", "2029-01-21"))) fails e
      and e.message == "Ana already holds a post on some of those days."
    rosa.moves(term, day("2029-01-15"))
  })
}

test "a secretary doesn't move a term that she holds or serves, and the admin can" {
  play(() => {
    Cast { rosa, ana, topil, .. } = Cast()
    (admin, holder) = (the_admin(), each(rosa, ana))
    term = name_for(rosa, holder, topil, 2028)
    if holder.id == ana.id {
      admin.approves(both_agree(ana, rosa, term, part: in_2028("01-01", "01-31")))
    }

    expect rosa.moves(term, day("2029-01-15")) fails e and e.kind is :forbidden
    admin.moves(term, day("2029-01-15"))
  })
}
