// A term that's shared out in parts. Ana holds Topil for 2028, which Beto, Cira and Dani would
// cover.
import test_tabs { BrowserTab, css }
import server/scenarios { checkpoint, wait }
import ../share/calendar { Span, day, span }
import ./agenda
import ./cast {
  Actor, Cast, actor, anas_term, both_agree, copy_from_book, in_2028, leave_two_partly_free, mailed,
  move_home, name_during, name_for, save_phone, set_rest, would_cover,
}
import ./history
import ./in_person
import ./main { play }
import ./matching
import ./screens { progress }
import ./terms { Stint }

with scenarios, test_tabs

fn choose_days(tab: BrowserTab, first: Str, last: Str) {
  tab.type("First day", first)
  tab.type("Last day", last)
}

test "asking, offering and serving in person each take a first and a last day" {
  play(() => {
    (Cast { rosa, ana, beto, .. }, _, term) = anas_term()
    holder = ana.client.open_tab("/terms/{term}")
    holder.click("Serve in person")
    choose_days(holder, "2028-07-01", "2028-09-30")
    holder.click(css("dialog button", text: "Serve in person"))
    expect rosa.term(term).stints.map(it => it.span) == [in_2028("07-01", "09-30")]

    holder.click("Ask Cira")
    choose_days(holder, "2028-10-02", "2028-12-30")
    holder.click("Send the request")
    resident = beto.client.open_tab("/terms/{term}")
    resident.click("Offer to stand in")
    choose_days(resident, "2028-02-29", "2028-02-29")
    resident.click("Send the offer")
    expect rosa.client.open_tab("/terms/{term}").texts(css(".arrangement hgroup")) == [
      "Beto for Ana Topil · Feb 29, 2028 – Feb 29, 2028",
      "Cira for Ana Topil · Oct 2, 2028 – Dec 30, 2028",
    ]
  })
}

test "days that aren't a part are refused with the reason, and never trimmed" {
  play(() => {
    (Cast { ana, .. }, _, term) = anas_term()
    ana.serves(term, in_2028("07-01", "09-30"))
    holder = ana.client.open_tab("/terms/{term}")
    holder.click("Ask Beto")
    for (first, last, reason) in [
      ("2028-06-01", "2028-10-31", "Some of those days are already covered."),
      ("2027-12-31", "2028-01-31", "Choose days that are within the term."),
      ("2028-03-02", "2028-03-01", "The last day can't be before the first."),
      ("2028-12-01", "2029-01-01", "Choose days that are within the term."),
      ("2028-09-30", "2028-10-31", "Some of those days are already covered."),
    ] {
      choose_days(holder, first, last)
      holder.click("Send the request")
      expect holder.is_visible(reason)
    }

    expect holder.count(css(".arrangement")) == 0
  })
}

test "a part can begin today, and not before" {
  play(() => {
    var (cast, _, term) = anas_term()
    cast.wait_until("2028-12-23")
    (late, refusal) = (in_2028("12-22", "12-31"), "The first day can't be before today.")
    expect cast.ana.asks(cast.cira, term, part: late) fails e and e.message == refusal
    expect cast.cira.offers(term, part: late) fails e and e.message == refusal
    expect cast.ana.serves(term, late) fails e and e.message == refusal
    _ = cast.ana.asks(cast.cira, term, part: in_2028("12-23", "12-31"))
  })
}

test "a form keeps its days when someone else covers some of them, and is then refused" {
  play(() => {
    (Cast { rosa, ana, beto, cira, .. }, _, term) = anas_term()
    resident = beto.client.open_tab("/terms/{term}")
    resident.click("Offer to stand in")
    rosa.approves(both_agree(ana, cira, term, part: in_2028("01-01", "01-31")))
    expect test_tabs.becomes_true(15s, () => resident.has_text(css(".servers"), "Cira"))
    resident.click("Send the offer")
    expect resident.is_visible("Some of those days are already covered.")
  })
}

// ## Several parts for one person

test "a stand-in serves both sides of the holder's part, and backs out of one alone" {
  play(() => {
    var (cast, _, term) = anas_term()
    (spring, summer, autumn) =
      (in_2028("01-01", "06-30"), in_2028("07-01", "09-30"), in_2028("10-01", "12-31"))
    cast.ana.serves(term, summer)
    expect cast.ana.term(term).vacancies == [spring, autumn]
    ids = [spring, autumn].map(part => cast.ana.asks(cast.beto, term, part: part))
    for id in ids { cast.beto.agrees(id) }
    for id in ids { cast.rosa.approves(id) }

    cast.wait_until("2028-08-01")
    before = cast.ana.term(term).stints
    expect cast.ana.client.open_tab("/terms/{term}").count(css(".step-back")) == 0
    expect cast.ana.client.send(Server.in_person.step_back(before[1].id)) fails e
      and e.message.starts_with("The service has begun")
    cast.beto.backs_out(term, ids[1])
    after = cast.ana.term(term)
    expect after.tally.served == 274 and before[0].rest_runs_through == day("2029-12-31")
    expect after.stints
      == [Stint { ..before[0], rest_runs_through: day("2029-06-30") }, copy before[1]]
    expect cast.beto.status_of(term, ids[0]) is :approved
  })
}

test "a holder has at most five parts to come, and gives up each separately" {
  play(() => {
    (Cast { ana, .. }, _, term) = anas_term()
    wait(30s)
    since = checkpoint()
    for month in 1..=5 { ana.serves(term, first_of(month)) }
    expect mailed(since) == ["admin", "rosa"]
    expect ana.serves(term, first_of(6)) fails e and e.message.contains("at most five")

    holder = ana.client.open_tab("/terms/{term}")
    expect holder.count(css(".step-back button")) == 5
    holder.click("Give up Mar 1, 2028 – Mar 1, 2028")
    expect ana.term(term).stints.map(it => it.span) == [1, 2, 4, 5].map(first_of)
    ana.serves(term, first_of(6))
  })
}

fn first_of(month: Int) -> Span { in_2028("{month.zero_pad(2)}-01", "{month.zero_pad(2)}-01") }

test "a part that has begun, or a stand-in's, isn't one of the five" {
  play(() => {
    var (cast, _, term) = anas_term()
    cast.rosa.approves(both_agree(cast.ana, cast.beto, term, part: first_of(12)))
    for month in 2..=6 { cast.ana.serves(term, first_of(month)) }
    cast.wait_until("2028-01-01")
    cast.ana.serves(term, first_of(1))
    expect cast.ana.serves(term, first_of(7)) fails e and e.message.contains("at most five")
    cast.wait_until("2028-02-01")
    cast.ana.serves(term, first_of(7))
  })
}

// ## Requests side by side

test "arrangements wait together if they share no day, and an approval closes just those that do" {
  play(() => {
    (Cast { rosa, ana, beto, cira, .. }, dani, term) = anas_term()
    betos = both_agree(ana, beto, term, part: in_2028("01-01", "06-30"))
    ciras = cira.offers(term, part: in_2028("06-30", "12-31"))
    expect ana.agrees(ciras) fails e
      and e.message == "Another arrangement for this term is already waiting for the secretary."
    danis = dani.offers(term, part: in_2028("07-01", "12-31"))
    has_agreed = each(false, true)
    if has_agreed { ana.agrees(danis) }
    wait(30s)

    since = checkpoint()
    rosa.approves(betos)
    expect mailed(since) == ["ana", "beto", "cira"]
    expect cira.client.open_tab("/terms/{term}").texts(css(".arrangement .badge"))
      == ["Some days covered in another way"]
    expect dani.status_of(term, danis)
      == if has_agreed { :awaits_secretary } else { :awaits_holder }
  })
}

test "two people may have several requests open if those share no day, and five a day" {
  play(() => {
    (Cast { ana, beto, .. }, _, term) = anas_term()
    _ = ana.asks(beto, term, part: in_2028("01-01", "01-31"))
    expect beto.offers(term, part: in_2028("01-31", "02-29")) fails e
      and e.message == "The two of you already have a request open for some of those days."
    for month in ["02", "03", "04", "05"] {
      _ = beto.offers(term, part: in_2028("{month}-01", "{month}-28"))
    }

    expect ana.asks(beto, term, part: in_2028("06-01", "06-30")) fails e
      and e.message.ends_with("Try again tomorrow.")
  })
}

test "a holder's own part closes the requests that share a day with it, and no lapsed one" {
  play(() => {
    var (cast, dani, term) = anas_term()
    lapsed = dani.offers(term, part: in_2028("01-01", "01-31"))
    cast.wait_until("2028-02-01")
    betos = cast.beto.offers(term, part: in_2028("02-01", "07-01"))
    ciras = cast.cira.offers(term, part: in_2028("10-01", "12-31"))
    wait(30s)
    since = checkpoint()
    cast.ana.serves(term, in_2028("07-01", "09-30"))
    expect mailed(since) == ["admin", "beto", "rosa"]
    expect [lapsed, betos, ciras].map(id => cast.ana.status_of(term, id))
      == [:lapsed, :ended(:superseded), :awaits_holder]
  })
}

test "an approval closes the stand-in's requests for other terms that it leaves no rest for" {
  play(() => {
    (Cast { rosa, ana, beto, cira, topil }, _, term) = anas_term()
    efren = actor("Efren", :abroad)
    (sooner, later) = (name_for(rosa, efren, topil, 2028), name_for(rosa, efren, topil, 2029))
    agreed = both_agree(efren, beto, sooner, part: in_2028("10-01", "12-31"))
    offered = beto.offers(later, part: span("2029-04-01", "2029-12-31"))
    expect ana.client.open_tab("/terms/{term}").texts(css(".free .name"))
      == ["Beto", "Cira", "Dani"]
    anas = both_agree(ana, beto, term, part: in_2028("01-01", "03-31"))
    wait(30s)

    since = checkpoint()
    rosa.approves(anas)
    expect mailed(since) == ["ana", "beto", "beto", "efren"]
    expect efren.client.open_tab("/terms/{sooner}").texts(css(".arrangement .badge"))
      == ["Beto is no longer free"]
    expect rosa.approves(agreed) fails e and e.message.contains("no longer free and rested")
    expect efren.status_of(later, offered) is :awaits_holder
    rosa.approves(both_agree(efren, cira, sooner, part: in_2028("10-01", "12-31")))
  })
}

test "so does being named, or serving in person, and nobody is mailed about their own step" {
  play(() => {
    (Cast { rosa, beto, topil, .. }, _, term) = anas_term()
    rested = beto.offers(term, part: in_2028("01-01", "06-30"))
    too_close = beto.offers(term, part: in_2028("07-01", "07-01"))
    days = span("2029-07-01", "2029-12-31")
    is_named_abroad = each(false, true)
    if is_named_abroad { move_home(beto, :abroad) }
    wait(30s)

    var since = checkpoint()
    own = name_during(rosa, beto, topil, days)
    if is_named_abroad {
      expect mailed(since) == ["beto"] and beto.status_of(term, too_close) is :awaits_holder
      since = checkpoint()
      beto.serves(own, days)
      expect mailed(since) == ["admin", "ana", "rosa"]
    } else {
      expect mailed(since) == ["ana", "beto", "beto"]
    }

    expect beto.status_of(term, too_close) == :ended(:not_free)
    expect beto.status_of(term, rested) is :awaits_holder
  })
}

test "a request that something else is holding up isn't closed by a part that it doesn't clash with" {
  play(() => {
    (Cast { rosa, ana, beto, topil, .. }, _, term) = anas_term()
    _ = name_during(rosa, beto, topil, span("2027-03-01", "2027-03-31"))
    id = both_agree(ana, beto, term, part: in_2028("04-01", "06-30"))
    set_rest(rosa, 13)
    rosa.approves(both_agree(ana, beto, name_for(rosa, ana, topil, 2031)))
    expect rosa.card(term, id).obstacle is not none
    set_rest(rosa, 12)
    rosa.approves(id)
  })
}

// ## Who is free

fn days_in_form(tab: BrowserTab) -> List<Text> { [tab.value("First day"), tab.value("Last day")] }

test "someone who is free for some of the days is shown with each run, and is asked for no more" {
  play(() => {
    (cast, dani, term) = anas_term()
    leave_two_partly_free(cast)
    Cast { rosa, ana, beto, cira, .. } = cast
    holder = ana.client.open_tab("/terms/{term}")
    expect holder.texts(css(".free .name")) == ["Dani"]
    expect holder.texts(css(".partly-free .name, .free-days")) == [
      "Cira",
      "Free for Jan 1, 2028 – Jun 30, 2028",
      "Beto",
      "Free for Feb 1, 2028 – Dec 31, 2028",
    ]
    expect ana.asks(beto, term, part: in_2028("01-31", "12-31")) fails e
      and e.message.contains("resting")
    expect ana.asks(cira, term, part: in_2028("01-01", "07-01")) fails e
      and e.message.contains("couldn't rest")

    rosa.approves(both_agree(ana, dani, term, part: in_2028("03-01", "10-31")))
    holder.reload()
    expect holder.texts(css(".free .name")) == ["Dani"]
    expect holder.texts(css(".free-days")) == [
      "Free for Jan 1, 2028 – Feb 29, 2028",
      "Free for Feb 1, 2028 – Feb 29, 2028 and Nov 1, 2028 – Dec 31, 2028",
    ]
    holder.click("Ask Beto")
    expect days_in_form(holder) == ["2028-11-01", "2028-12-31"]
    holder.click("Cancel")
    holder.click("Ask Cira")
    expect days_in_form(holder) == ["2028-01-01", "2028-02-29"]
    holder.click("Send the request")
    expect holder.is_visible("Waiting for Cira")
  })
}

test "the forms to offer and to serve start with their server's longest run, or the earlier of two" {
  play(() => {
    (cast, dani, term) = anas_term()
    leave_two_partly_free(cast)
    cast.rosa.approves(both_agree(cast.ana, dani, term, part: in_2028("03-01", "11-01")))
    resident = cast.beto.client.open_tab("/terms/{term}")
    expect resident.has_text(
      css(".vacancy"),
      "You could stand in for Feb 1, 2028 – Feb 29, 2028 and Nov 2",
    )
    resident.click("Offer to stand in")
    expect days_in_form(resident) == ["2028-11-02", "2028-12-31"]

    // Both stretches have 60 days.
    holder = cast.ana.client.open_tab("/terms/{term}")
    holder.click("Serve in person")
    expect days_in_form(holder) == ["2028-01-01", "2028-02-29"]
  })
}

test "someone whose own term needs a server is free only outside those days" {
  play(() => {
    (Cast { rosa, ana, beto, topil, .. }, _, term) = anas_term()
    move_home(beto, :abroad)
    own = name_during(rosa, beto, topil, in_2028("03-01", "08-31"))
    rosa.approves(both_agree(beto, actor("Eva", :in_town), own, part: in_2028("05-01", "05-31")))
    move_home(beto, :in_town)
    found = ana.client.send(Server.matching.options(term)).candidates else []
    expect found[0].runs
      == [in_2028("01-01", "02-29"), in_2028("05-01", "05-31"), in_2028("09-01", "12-31")]
  })
}

test "an open request leaves a resident free, and they can be asked until all their days have one" {
  play(() => {
    (Cast { ana, beto, .. }, _, term) = anas_term()
    for (part, has_days_left) in [
      (in_2028("01-01", "06-30"), true), (in_2028("07-01", "12-31"), false),
    ] {
      _ = ana.asks(beto, term, part: part)
      holder = ana.client.open_tab("/terms/{term}")
      expect holder.texts(css(".free .name, .free .badge"))
        == ["Beto", "Request open", "Cira", "Dani"]
      expect holder.is_visible("Ask Beto") == has_days_left
      expect beto.client.open_tab("/terms/{term}").is_visible("Offer to stand in") == has_days_left
    }
  })
}

// ## What the screens say of parts

test "two neighbors serve half a year each, and neither sees the other's card or phone" {
  play(() => {
    var (cast, _, term) = anas_term()
    save_phone(cast.beto, "555 0101")
    save_phone(cast.cira, "555 0202")
    betos = cast.ana.asks(cast.beto, term, part: in_2028("01-01", "06-30"))
    ciras = cast.ana.asks(cast.cira, term, part: in_2028("07-01", "12-31"))
    cast.beto.agrees(betos)
    cast.cira.agrees(ciras)
    expect cast.rosa.client.send(Server.agenda.mine()).my_turn.map(it => it.current.id)
      == [betos, ciras]
    cast.rosa.approves(betos)
    expect progress(cast.ana, term)
      == ["182 of 366 days covered. 2 more are needed for the credit."]
    expect cast.cira.status_of(term, ciras) is :awaits_secretary
    cast.rosa.approves(ciras)
    for (resident, title, phone) in [
      (copy cast.beto, "Beto for Ana", "555 0101"),
      (copy cast.cira, "Cira for Ana", "555 0202"),
    ] {
      tab = resident.client.open_tab("/terms/{term}")
      expect tab.texts(css(".arrangement h3, .contact, .service-days")) == [title, phone]
      tab.close()
    }

    cast.wait_until("2029-01-01")
    members = cast.ana.client.send(Server.history.members()).sorted_by(it => it.entry.name[..])
    expect members[..3].map(it => (it.credits, it.until))
      == [(1, none), (0, day("2029-06-30")), (0, day("2029-12-31"))]
    expect cast.ana.client.open_tab("/history").texts(css(".server"))
      == ["Beto Stand-in Jan 1, 2028 – Jun 30, 2028", "Cira Stand-in Jul 1, 2028 – Dec 31, 2028"]
  })
}

test "a card gives the days of its service beside those that were agreed" {
  play(() => {
    var (cast, _, term) = anas_term()
    id = both_agree(cast.ana, cast.beto, term, part: in_2028("03-01", "08-31"))
    cast.wait_until("2028-03-11")
    cast.rosa.approves(id)
    tab = cast.beto.client.open_tab("/terms/{term}")
    expect tab.texts(css(".arrangement hgroup p"))
      == ["Topil · Mar 1, 2028 – Aug 31, 2028", "Days of service: Mar 11, 2028 – Aug 31, 2028"]
    cast.rosa.cuts_short(term, day("2028-04-30"))
    tab.reload()
    expect tab.is_visible("Days of service: Mar 11, 2028 – Apr 30, 2028")
  })
}

test "someone who serves two parts is named once, and rests after the second" {
  play(() => {
    (Cast { rosa, ana, beto, .. }, _, term) = anas_term()
    rosa.approves(both_agree(ana, beto, term, part: in_2028("07-01", "12-31")))
    _ = both_agree(ana, beto, term)
    office = rosa.client.open_tab("/terms/{term}")
    expect office.is_visible("Beto would then rest through Dec 31, 2029.")
    office.click("Approve")
    expect office.is_visible("Stand-in: Beto")
    expect office.texts(css(".stint small")) == [
      "Jan 1, 2028 – Jun 30, 2028",
      "Jul 1, 2028 – Dec 31, 2028",
      "Then rests through Dec 31, 2029.",
    ]
  })
}

test "a shared term and a part's refusals can be read in Spanish" {
  play(() => {
    (cast, _, term) = anas_term()
    leave_two_partly_free(cast)
    cast.ana.serves(term, in_2028("04-01", "04-30"))
    cast.ana.serves(term, in_2028("07-01", "08-31"))
    holder = cast.ana.client.open_tab("/terms/{term}")
    expect holder.texts(css(".vacancy p")) == [
      "Someone is needed for Jan 1, 2028 – Mar 31, 2028; May 1, 2028 – Jun 30, 2028; Sep 1, 2028 – Dec 31, 2028.",
    ]
    holder.click("Español")
    expect holder.is_visible(
      "92 de 366 días cubiertos. Faltan 92 más para que cuente como cargo cumplido."
    )
    expect holder.is_visible("Libres para algunas fechas")
    holder.click("Pedirle a Beto")
    for (first, last, reason) in [
      ("2028-06-01", "2028-10-31", "Algunos de esos días ya están cubiertos."),
      ("2027-12-31", "2028-01-31", "Elige días que estén dentro del periodo."),
      ("2028-03-02", "2028-03-01", "El último día no puede ser anterior al primero."),
    ] {
      holder.type("Primer día", first)
      holder.type("Último día", last)
      holder.click("Enviar la solicitud")
      expect holder.is_visible(reason)
    }
  })
}
