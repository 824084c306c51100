// As in permission_rules.tests, these break each rule on purpose. The arrangement "deal" is for
// Ana's term.
import ../share/calendar { span, whole_year }
import ./records { Service }
import ./sample_town { refusal_from, sample }

fn yes(account_id: Str) -> Signature? { Signature { account_id, at: Moment.epoch() } }

fn proposed(stand_in_id: Str = "cira") -> Arrangement {
  Arrangement { term_id: "anas", stand_in_id, span: whole_year(2028), holder_yes: yes("ana") }
}

fn accepted(stand_in_id: Str = "cira") -> Arrangement {
  Arrangement { ..proposed(stand_in_id), stand_in_yes: yes(stand_in_id) }
}

fn approved() -> Arrangement { Arrangement { ..accepted(), approval: yes("sec") } }

fn with_deal(deal: Arrangement) -> State {
  var db = sample()
  db.arrangements.put("deal", deal)
  db
}

fn refusal_of(was: Arrangement, account_id: Str, now: Arrangement) -> Text {
  refusal_from(with_deal(was), account_id, db => db.arrangements.put("deal", now))
}

fn serve(edit db: State, server_id: Str) {
  db.services.put("deal", Service {
    term_id: "anas",
    server_id,
    span: whole_year(2028),
    basis: :agreed,
  })
}

test "a stand-in serves only by an arrangement that all three have agreed to" {
  expect refusal_from(with_deal(approved()), "sec", db => serve(edit db, "cira")) == ""
  expect refusal_from(with_deal(approved()), "sec", db => serve(edit db, "sec")).contains("agreed")
  falls_short = each(
    Arrangement { ..approved(), holder_yes: none },
    Arrangement { ..approved(), stand_in_yes: none },
    Arrangement { ..approved(), approval: none },
    Arrangement { ..approved(), approval: yes("ana") },
    Arrangement { ..approved(), approval: yes("cira") },
    Arrangement { ..approved(), stand_in_yes: yes("ana") },
    Arrangement { ..approved(), ending: :by_holder },
    Arrangement { ..approved(), span: span("2028-06-01", "2028-12-31") },
  )
  expect refusal_from(with_deal(falls_short), "sec", db => serve(edit db, "cira"))
    .contains("agreed")
}

test "nobody agrees for someone else" {
  expect refusal_of(proposed(), "cira", accepted()) == ""
  impostor = each("ana", "beto", "sec")
  expect refusal_of(proposed(), impostor, accepted()).contains("someone else")
  in_own_name = Arrangement { ..proposed(), stand_in_yes: yes(impostor) }
  expect refusal_of(proposed(), impostor, in_own_name).contains("someone else")
  expect refusal_from(sample(), "cira", db => db.arrangements.put("deal", accepted()))
    .contains("someone else")
}

test "only a secretary who is neither side approves" {
  expect refusal_of(accepted(), "sec", approved()) == ""
  by_a_member = Arrangement { ..accepted(), approval: yes("beto") }
  expect refusal_of(accepted(), "beto", by_a_member).contains("someone else")
  their_own = Arrangement { ..accepted("sec"), approval: yes("sec") }
  expect refusal_of(accepted("sec"), "sec", their_own).contains("someone else")
}

test "nothing is approved before both sides agree, or once either's account is unlinked" {
  early = Arrangement { ..proposed(), approval: yes("sec") }
  expect refusal_of(proposed(), "sec", early).contains("can't be approved")
  var unlinked = with_deal(accepted())
  unlinked.links.remove(each("ana", "cira"))
  expect refusal_from(unlinked, "sec", db => db.arrangements.put("deal", approved()))
    .contains("can't be approved")
}

test "no two arrangements that wait for the secretary share a day" {
  for (last, is_allowed) in [("2028-06-30", true), ("2028-07-01", false)] {
    second_half = Arrangement { ..proposed(), span: span("2028-07-01", "2028-12-31") }
    var before = with_deal(second_half)
    before.arrangements.put("other", Arrangement {
      ..accepted("beto"),
      span: span("2028-01-01", last),
    })

    agreed = Arrangement { ..second_half, stand_in_yes: yes("cira") }
    refusal = refusal_from(before, "cira", db => db.arrangements.put("deal", agreed))
    expect if is_allowed { refusal == "" } else { refusal.contains("share a day") }
  }
}

test "an outsider can't end an arrangement" {
  ended = Arrangement { ..accepted(), ending: :by_holder }
  expect refusal_of(accepted(), "ana", ended) == ""
  expect refusal_of(accepted(), "beto", ended).contains("someone else")
}

test "what was agreed never changes, and what has ended stays ended" {
  changed = each(
    Arrangement { ..accepted(), stand_in_id: "beto" },
    Arrangement { ..accepted(), term_id: "later" },
    Arrangement { ..accepted(), span: whole_year(2029) },
  )
  expect refusal_of(accepted(), "sec", changed).contains("never changes")
  ended = Arrangement { ..accepted(), ending: :by_stand_in }
  expect refusal_of(ended, "ana", accepted()).contains("never changes")
}

test "a stand-in's service goes when its arrangement does" {
  var before = with_deal(approved())
  serve(edit before, "cira")
  ended = Arrangement { ..approved(), ending: :by_holder }
  expect refusal_from(before, "ana", db => db.arrangements.put("deal", ended)).contains("goes when")
}
