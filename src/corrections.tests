import test_tabs { css }
import server/scenarios { checkpoint, wait }
import ../share/calendar { day, span, whole_year }
import ./account { signed_in }
import ./arranging
import ./cast {
  Actor, Cast, actor, add_post, anas_term, both_agree, copy_from_book, in_2028, mailed, move_home,
  name_for, replace_account, set_rest, the_admin,
}
import ./history
import ./links
import ./main { play }
import ./people
import ./posts
import ./roll
import ./screens { correct }

with scenarios, test_tabs

fn change_of(listed: ListRow) -> CorrectionKind? {
  if listed.entry is :of_term(correction) { correction.change } else { none }
}

test "a stand-in stops early, rests from then, and someone else serves what's left" {
  play(() => {
    Cast { rosa, ana, beto, cira, topil } = Cast()
    term = name_for(rosa, ana, topil, 2028)
    rosa.approves(both_agree(ana, beto, term))
    office = rosa.client.open_tab("/terms/{term}")
    office.click("Beto stops early")
    office.type("Their last day", each("2027-12-31", "2028-12-31"))
    office.type("Reason", "He is leaving for the harvest.")
    office.click("Record the correction")
    expect office.is_visible("Choose a day of their service, before its last.")
    office.type("Their last day", "2028-06-30")
    office.click("Record the correction")
    expect office.is_visible("Then rests through Jun 30, 2029.")

    rosa.approves(both_agree(ana, cira, term))
    expect ana.term(term).stints.map(it => it.span)
      == [span("2028-01-01", "2028-06-30"), span("2028-07-01", "2028-12-31")]
    made = copy cira.client.send(Server.corrections.list())[0]
    expect change_of(made) == :cut_short("Beto", day("2028-06-30")) and made.author == "Rosa"
  })
}

test "someone who stopped early may go back to the same term" {
  play(() => {
    Cast { rosa, beto, topil, .. } = Cast()
    term = name_for(rosa, beto, topil, 2028)
    seen = Seen.of(rosa.term(term).stints[0])
    rosa.client.send(Server.corrections.cut_short(seen, day("2028-06-30"), "A slip"))
    expect rosa.client.send(Server.corrections.strike_service(seen, "From an old screen")) fails e
      and e.code == "changed_elsewhere"
    beto.serves(term, beto.days(term))
    expect beto.term(term).vacancies.is_empty()
  })
}

test "striking out one of someone's parts says which, and leaves the other" {
  play(() => {
    (Cast { rosa, ana, beto, .. }, _, term) = anas_term()
    (spring, autumn) = (in_2028("01-01", "06-30"), in_2028("10-01", "12-31"))
    for part in [spring, autumn] { rosa.approves(both_agree(ana, beto, term, part: part)) }
    office = rosa.client.open_tab("/terms/{term}")
    correct(office, "Beto (Oct 1, 2028 – Dec 31, 2028) doesn't serve at all", reason: "The harvest")
    expect ana.term(term).stints.map(it => it.span) == [spring]
    expect ana.client.open_tab("/history").texts(css(".corrections .reason"))
      == ["The service of Beto for Oct 1, 2028 – Dec 31, 2028 was struck out. “The harvest”"]
  })
}

test "a term with a stand-in is struck out only after their service is, which frees them" {
  play(() => {
    Cast { rosa, ana, beto, topil, .. } = Cast()
    term = name_for(rosa, ana, topil, 2028)
    id = both_agree(ana, beto, term)
    rosa.approves(id)
    striking = Server.corrections.strike_term(term, "The wrong year")
    expect ana.client.send(striking) fails e and e.kind is :forbidden
    expect rosa.client.send(striking) fails e and e.message.ends_with("their service first.")
    expect rosa.client.send(Server.corrections.list()).is_empty()

    office = rosa.client.open_tab("/terms/{term}")
    for button in ["Beto doesn't serve at all", "Strike out this term"] {
      correct(office, button, reason: "The wrong year")
    }

    expect office.is_visible("Nobody has been named to a coming term.")
    expect ana.client.send(Server.corrections.list()).filter_map(change_of)
      == [:term_struck, :service_struck("Beto")]
    _ = name_for(rosa, beto, topil, 2028)
  })
}

test "striking out a term takes its parts and its requests, and mails each person once" {
  play(() => {
    var (cast, _, term) = anas_term()
    for part in [in_2028("01-01", "01-31"), in_2028("03-01", "03-31")] {
      cast.ana.serves(term, part)
    }

    _ = cast.cira.offers(term, part: in_2028("07-01", "12-31"))
    wait(30s)
    cast.wait_until("2028-03-11")
    Cast { rosa, ana, cira, .. } = take cast
    expect cira.client.open_tab("/").count(css(".arrangement")) == 1

    since = checkpoint()
    expect rosa.insists(days => Server.corrections.strike_term(term, "A slip", warned_of: days))
      == 41
    expect mailed(since) == ["ana", "cira"]
    expect cira.client.send(Server.corrections.list()).map(change_of) == [:term_struck]
    expect ana.member().standing is :free
    expect cira.client.open_tab("/").count(css(".arrangement")) == 0
  })
}

test "a term that can't be struck out keeps its requests, and nobody is mailed" {
  play(() => {
    (Cast { rosa, ana, beto, cira, .. }, _, term) = anas_term()
    _ = cira.offers(term, part: in_2028("07-01", "12-31"))
    rosa.approves(both_agree(ana, beto, term, part: in_2028("01-01", "06-30")))
    wait(30s)
    since = checkpoint()
    expect rosa.client.send(Server.corrections.strike_term(term, "A slip")) fails e
      and e.message == "A stand-in has been approved for this term. Strike out their service first."
    expect rosa.client.send(Server.corrections.list()).is_empty() and mailed(since).is_empty()
    expect cira.client.open_tab("/terms/{term}").texts(css(".arrangement .badge"))
      == ["Waiting for Ana"]
  })
}

test "a secretary's corrections and approvals stay hers when the office's account is handed on" {
  play(() => {
    Cast { rosa, ana, beto, topil, .. } = Cast()
    term = name_for(rosa, ana, topil, 2028)
    id = both_agree(ana, beto, term)
    rosa.approves(id)
    rosa.cuts_short(term, day("2028-06-30"))

    admin = signed_in("admin")
    admin.send(Server.links.unlink(rosa.account_id))
    admin.send(Server.links.enroll(rosa.account_id, roll.Details { name: "Eva", home: :in_town }))
    expect ana.client.send(Server.corrections.list()).map(it => it.author) == ["Admin", "Rosa"]
    expect ana.card(term, id).approver == "Rosa"
  })
}

test "a secretary can't copy or correct a term that she held or served, and the admin can" {
  play(() => {
    Cast { rosa, ana, beto, topil, .. } = Cast()
    admin = the_admin()
    (holder, server) = each((rosa, rosa), (rosa, beto), (ana, rosa))
    expect copy_from_book(rosa, holder, server, topil, whole_year(2026)) fails e
      and needs_another(e)
    term = copy_from_book(admin, holder, server, topil, whole_year(2026))
    expect not rosa.client.open_tab("/terms/{term}").is_visible("Correct the record")
    expect admin.client.open_tab("/terms/{term}").is_visible("Correct the record")

    expect rosa.cuts_short(term, day("2026-06-30")) fails e and needs_another(e)
    admin.cuts_short(term, day("2026-06-30"))
    striking_service = Server.corrections.strike_service(
      Seen.of(rosa.term(term).stints[0]),
      "A slip",
      warned_of: 181,
    )
    strikes = [striking_service, Server.corrections.strike_term(term, "A slip")]
    for strike in strikes { expect rosa.client.send(strike) fails e and needs_another(e) }
    for strike in strikes { admin.client.send(strike) }
  })
}

fn needs_another(error: calls.CallError) -> Bool {
  error.kind is :forbidden and error.message.ends_with("Another secretary or an admin has to.")
}

test "a secretary who serves part of a term can't correct someone else's part, but can back out" {
  play(() => {
    Cast { rosa, ana, beto, topil, .. } = Cast()
    term = name_for(rosa, ana, topil, 2028)
    rosa.approves(both_agree(ana, beto, term))
    rosa.cuts_short(term, day("2028-06-30"))
    id = both_agree(ana, rosa, term)
    signed_in("admin").send(Server.arranging.approve(id))
    expect rosa.cuts_short(term, day("2028-05-31")) fails e and needs_another(e)
    rosa.backs_out(term, id)
    rosa.cuts_short(term, day("2028-05-31"))
  })
}

test "renaming is listed for a person or a post that has a term, with both names" {
  play(() => {
    Cast { rosa, ana, beto, cira, topil } = Cast()
    rosa.approves(both_agree(ana, beto, name_for(rosa, ana, topil, 2028)))
    rosa.renames(beto, "Alberto")
    rosa.renames(cira, "Cirila")
    rosa.renames_post(add_post(rosa, "Mayordomo"), "Fiscal")
    rosa.renames_post(topil, "Topil")
    move_home(beto, :abroad)
    rosa.client.send(Server.corrections.strike_term(name_for(rosa, ana, topil, 2030), "A slip"))
    rosa.renames_post(topil, "Topil mayor")
    rosa.renames(ana, "Aná")
    _ = name_for(rosa, rosa, topil, 2028)
    rosa.renames(rosa, "Rosalba")
    expect cira.client.open_tab("/history").texts(css(".corrections li")) == [
      "The name of Rosa was changed to Rosalba. Rosa, Mar 1, 2027",
      "The name of Ana was changed to Aná. Rosa, Mar 1, 2027",
      "The name of the post Topil was changed to Topil mayor. Rosa, Mar 1, 2027",
      "Topil · Ana · Jan 1, 2030 – Dec 31, 2030 The term was struck out. “A slip” Rosa, Mar 1, 2027",
      "The name of Beto was changed to Alberto. Rosa, Mar 1, 2027",
    ]
  })
}

test "someone who only ever offered is renamed unlisted, but stays on the roll" {
  play(() => {
    (Cast { rosa, ana, cira, .. }, _, term) = anas_term()
    cira.backs_out(term, cira.offers(term))
    rosa.renames(cira, "Cirila")
    rosa.client.send(Server.links.unlink(cira.account_id))
    entry = rosa.client.send(Server.history.of_person(cira.id)).member.entry
    expect rosa.client.send(Server.roll.remove(Seen.of(entry))) fails e
      and e.message == "They're in the town's records, so they stay on the roll."
    expect ana.client.open_tab("/history").texts(css(".corrections .reason"))
      == ["The account of Cirila was unlinked."]
  })
}

// What an admin can do afterwards to anything that a correction mentions.
type Later = rename | rename_post | unlink | hand_on | new_account | disable | demote | change_rest

fn happen(later: Later, someone: Actor) {
  admin = the_admin()
  (client, account_id) = (copy admin.client, copy someone.account_id)
  match later {
    :rename => admin.renames(someone, "Eva")
    :rename_post => admin.renames_post(client.send(Server.posts.list())[0].post.id, "Mayordomo")
    :unlink => client.send(Server.links.unlink(account_id))
    :hand_on => {
      client.send(Server.links.unlink(account_id))
      client.send(Server.links.enroll(account_id, roll.Details { name: "Eva", home: :in_town }))
    }
    :new_account => _ = replace_account(admin, someone, "second")
    :disable => client.send(Server.people.set_disabled(account_id, true))
    :demote => client.send(Server.people.set_role(account_id, :member))
    :change_rest => set_rest(admin, 1)
  }
}

test "the corrections, and who approved, read the same whatever happens afterwards" {
  set_time_limit(2m)
  play(() => {
    Cast { rosa, ana, beto, cira, topil } = Cast()
    term = name_for(rosa, ana, topil, 2028)
    id = both_agree(ana, beto, term)
    rosa.approves(id)
    rosa.cuts_short(term, day("2028-06-30"))
    rosa.client.send(Server.corrections.strike_service(Seen.of(rosa.term(term).stints[0]), "Ill"))
    rosa.client.send(Server.corrections.strike_term(name_for(rosa, ana, topil, 2030), "A slip"))
    rosa.client.send(Server.links.unlink(actor("Dani", :abroad).account_id))
    at_first = cira.client.send(Server.corrections.list())
    expect at_first.map(it => it.author) == ["Rosa", "Rosa", "Rosa", "Rosa"]

    (later, someone) = (each(Later.all), each(rosa, ana, beto))
    happen(later, someone)

    // Of the three, only Ana still has a term.
    added = match later {
      :demote | :change_rest => 0
      :rename if someone.id != ana.id => 0
      else => 1
    }

    expect cira.client.send(Server.corrections.list())[added..] == at_first
    office = Actor { ..rosa, client: signed_in("admin") }
    expect office.card(term, id).approver == "Rosa"
  })
}
