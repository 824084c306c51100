// As in permission_rules.tests, these break each rule on purpose.
import ../share/calendar { Span, day, span, whole_year }
import ./records { CorrectionKind, Signature }
import ./sample_town { Loss, lose, refusal, refusal_from, sample, saying, truth_about, yalina }

fn moved(from: Str, to: Str) -> CorrectionKind { :moved(day(from), day(to)) }

// Gives Beto's term these days, and says so truthfully.
fn move_to(edit db: State, days: Span) {
  _ = db.terms.update("betos", term => { term.span = days })
  db.corrections.put(("betos", "1"), saying(:moved(day("2028-12-31"), days.last)))
}

fn serve_during(edit db: State, days: Span) {
  _ = db.services.update("1", service => { service.span = days })
}

fn longer() -> Span { span("2028-01-01", "2029-01-15") }

test "no last day is moved without a correction that gives both days" {
  expect refusal("sec", db => move_to(edit db, longer())) == ""
  expect refusal("sec", db => _ = db.terms.update("betos", term => { term.span = longer() }))
    .contains("both days")
  wrong = each(moved("2028-12-30", "2029-01-15"), moved("2028-12-31", "2029-01-16"), :term_struck)
  expect refusal("sec", db => {
    move_to(edit db, longer())
    db.corrections.put(("betos", "1"), saying(wrong))
  }).contains("both days")
}

test "there's no correction of a move that didn't happen" {
  made_up = saying(moved("2028-12-31", each("2028-12-31", "2029-01-15")))
  expect refusal("sec", db => db.corrections.put(("betos", "1"), made_up))
    .contains("just what happened")
}

test "a term keeps its first day, its holder and its post, and never ends sooner" {
  days = each(span("2028-01-01", "2028-12-30"), span("2027-12-31", "2029-01-15"))
  expect refusal("sec", db => move_to(edit db, days)).contains("never changes")
  (holder_id, post_id) = each(("cira", "topil"), ("beto", "mayordomo"))
  expect refusal("sec", db => {
    move_to(edit db, longer())
    db.terms.put("betos", records.Term { post_id, holder_id, span: longer() })
  }).contains("never changes")
}

test "a term isn't given to someone else" {
  expect refusal("sec", db => _ = db.terms.update("anas", term => { term.holder_id = "cira" }))
    .contains("never changes")
}

test "a move takes no day from anyone's service, even with a correction that says so" {
  loss = each(Loss.whole_service, Loss.second_half)
  expect refusal("sec", db => {
    move_to(edit db, longer())
    lose(edit db, loss)
    db.corrections.put(("betos", "2"), saying(truth_about(loss)))
  }).contains("takes no day")
}

test "a service only grows from its term's old last day to its new one" {
  var cut = sample()
  lose(edit cut, :second_half)
  expect refusal_from(cut, "sec", db => serve_during(edit db, whole_year(2028)))
    .contains("without a correction")
  for (before, days, is_allowed) in [
    (sample(), longer(), true),
    (sample(), span("2028-01-01", "2029-01-14"), false),
    (cut, longer(), false),
  ] {
    refused = refusal_from(before, "sec", db => {
      move_to(edit db, longer())
      serve_during(edit db, days)
    })

    expect if is_allowed { refused == "" } else { refused.contains("without a correction") }
  }
}

test "the added days have to leave a rest, and can't be a stand-in's without an agreement" {
  var promised = sample(), stood_in = sample()
  promised.services.put("2", Service {
    term_id: "later",
    server_id: "beto",
    span: span("2030-01-15", "2030-12-31"),
    basis: :in_person,
  })

  _ = stood_in.services.update("1", it => { (it.server_id, it.basis) = ("cira", :agreed) })
  yes = Signature { account_id: "sec", at: Moment.epoch() }
  stood_in.arrangements.put("1", records.Arrangement {
    term_id: "betos",
    stand_in_id: "cira",
    span: whole_year(2028),
    holder_yes: Signature { ..yes, account_id: "beto" },
    stand_in_yes: Signature { ..yes, account_id: "cira" },
    approval: yes,
  })

  for (before, rule) in [(promised, "gets to rest"), (stood_in, "unless it was agreed")] {
    expect refusal_from(before, "sec", db => {
      move_to(edit db, longer())
      serve_during(edit db, longer())
    }).contains(rule)
  }
}

test "a town that was saved with no start day can move a handover" {
  older = State { ..sample(), town: records.Town { ..yalina(), start_day: none } }
  expect refusal_from(older, "sec", db => move_to(edit db, longer())) == ""
}
