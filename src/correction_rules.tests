// As in permission_rules.tests, these break each rule on purpose.
import ../share/calendar { day, span, whole_year }
import ./records { Correction }
import ./sample_town { Loss, lose, refusal, refusal_from, sample, saying, truth_about }

fn cut_short_to(last: Str) -> CorrectionKind { :cut_short("beto", day(last)) }

fn refusal_of(loss: Loss, correction: Correction, account_id: Str = "sec") -> Text {
  refusal(account_id, db => {
    lose(edit db, loss)
    db.corrections.put(("betos", "1"), correction)
  })
}

test "nothing is struck out or cut short without a correction" {
  expect refusal("sec", db => db.terms.remove("anas")).contains("without a correction")
  expect refusal(each("sec", "cira"), db => lose(edit db, :whole_service))
    .contains("without a correction")
  expect refusal(each("sec", "beto"), db => lose(edit db, :second_half))
    .contains("without a correction")
}

test "the correction that strikes out a part gives its days" {
  var before = sample()
  lose(edit before, :second_half)
  for (change, is_allowed) in [
    (CorrectionKind.part_struck("beto", span("2028-01-01", "2028-06-30")), true),
    (CorrectionKind.part_struck("beto", span("2028-07-01", "2028-12-31")), false),
    (CorrectionKind.service_struck("beto"), false),
  ] {
    refused = refusal_from(before, "sec", db => {
      lose(edit db, :whole_service)
      db.corrections.put(("betos", "1"), saying(change))
    })

    expect if is_allowed { refused == "" } else { refused.contains("that says so") }
  }
}

test "a server can give up a service on their own only before it begins" {
  expect refusal("beto", db => db.services.remove("1")) == ""

  // These rules run at the start of 1970.
  var begun = sample()
  days = span("1969-12-31", "1970-12-31")
  begun.services.put("new", Service {
    term_id: "anas",
    server_id: "ana",
    span: days,
    basis: :in_person,
  })

  expect refusal_from(begun, "ana", db => db.services.remove("new"))
    .contains("without a correction")
}

test "the correction has to be of the right kind" {
  (loss, said) = (each(Loss.all), each(Loss.all))
  expect (refusal_of(loss, saying(truth_about(said))) == "") == (said == loss)
}

test "the correction has to name the right server, and their right last day" {
  expect refusal_of(:whole_service, saying(:service_struck("cira"))).contains("that says so")
  wrong = each(cut_short_to("2028-07-01"), :cut_short("cira", day("2028-06-30")))
  expect refusal_of(:second_half, saying(wrong)).contains("that says so")
}

test "the correction has to name the right term, and whoever made it" {
  loss = each(Loss.all)
  right = saying(truth_about(loss))
  wrong = each(
    Correction { ..right, post: "Mayordomo" },
    Correction { ..right, holder: "ana" },
    Correction { ..right, span: whole_year(2029) },
    Correction { ..right, signature: Signature { ..right.signature, account_id: "cira" } },
    Correction { ..right, signature: Signature { ..right.signature, name: "cira" } },
    Correction { ..right, signature: Signature { ..right.signature, name: none } },
    Correction { ..right, signature: Signature { ..right.signature, at: Moment.epoch() - 24h } },
  )
  expect refusal_of(loss, wrong).contains("just what happened")
}

test "neither an earlier correction nor another term's will do" {
  var corrected = sample()
  corrected.corrections.put(("betos", "1"), saying(:service_struck("beto")))
  expect refusal_from(corrected, "sec", db => {
    lose(edit db, :whole_service)
    db.corrections.put(("anas", "2"), saying(:service_struck("beto")))
  }).contains("without a correction")
}

test "a correction doesn't let a service begin later" {
  expect refusal("sec", db => {
    _ = db.services.update("1", service => { service.span = span("2028-02-01", "2028-06-30") })
    db.corrections.put(("betos", "1"), saying(cut_short_to("2028-06-30")))
  }).contains("without a correction")
}

test "there's no correction of something that didn't happen" {
  made_up = saying(each(Loss.all.map(truth_about)))
  expect refusal("sec", db => db.corrections.put(("betos", "1"), made_up))
    .contains("just what happened")
}

test "only the secretary makes a correction, and it's never changed" {
  made = saying(:service_struck("beto"))
  expect refusal_of(:whole_service, made, account_id: "beto").contains("the town's records")
  var corrected = sample()
  corrected.corrections.put(("betos", "1"), made)
  expect refusal_from(corrected, "sec", db => db.corrections.remove(("betos", "1")))
    .contains("never changed")
}

test "a secretary doesn't correct a term that they hold or serve, or copy one from the book" {
  (holder_id, server_id) = each(("sec", "cira"), ("ana", "sec"))
  days = whole_year(1968)
  term = records.Term { post_id: "topil", holder_id, span: days }
  service = Service { term_id: "old", server_id, span: days, basis: :from_book }
  var copied = sample()
  copied.terms.put("old", term)
  copied.services.put("2", service)
  expect refusal("sec", db => { db = copy copied }).contains("of their own")
  expect refusal_from(copied, "sec", db => {
    db.services.remove("2")
    db.corrections.put(("old", "1"), Correction {
      ..saying(:service_struck(server_id)),
      holder: holder_id,
      span: days,
    })
  }).contains("of their own")
}
