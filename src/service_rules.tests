// As in rules.tests, these break each rule on purpose.
import ../share/calendar { Span, span, whole_year }
import ./records { Basis, Correction, Signature, Term, Town }
import ./rules { refusal, refusal_from, sample }

fn serve(edit db: State, server_id: Str, term_id: Str, days: Span, basis: Basis = :in_person) {
  db.services.put("new", Service { term_id, server_id, span: days, basis })
}

test "nobody serves overlapping terms, even by a day" {
  one_day_over = span("2028-12-31", "2029-12-31")
  expect refusal("sec", db => serve(edit db, "beto", "later", one_day_over)).contains("overlapping")
}

test "no term has two servers on one day" {
  last_day = span("2028-12-31", "2028-12-31")
  expect refusal("sec", db => serve(edit db, "cira", "betos", last_day)).contains("two servers")
}

test "whoever serves gets to rest, for as long as the assembly has chosen" {
  expect refusal("sec", db => serve(edit db, "beto", "later", whole_year(2029))).contains("rest")
  without_rest = refusal("sec", db => {
    db.town = Town { name: "Yalina", rest_months: 0 }
    serve(edit db, "beto", "later", whole_year(2029))
  })

  expect without_rest == ""
}

test "only a holder serves in person, within their term, and by their word or the secretary's" {
  year = whole_year(2028)
  expect refusal(each("ana", "sec"), db => serve(edit db, "ana", "anas", year)) == ""
  expect refusal("cira", db => serve(edit db, "ana", "anas", year)).contains("agreed")
  expect refusal("sec", db => serve(edit db, "cira", "anas", year)).contains("agreed")
  expect refusal("sec", db => serve(edit db, "ana", "anas", whole_year(2030))).contains("agreed")
}

fn correct(edit db: State, term_id: Str) {
  db.corrections.put((term_id, "1"), Correction {
    post: "Topil",
    holder: "Beto",
    span: whole_year(2028),
    change: :term_struck,
    reason: "A slip",
    signature: Signature { account_id: "sec", at: Moment.epoch() },
  })
}

test "nothing is struck out or cut short without a correction" {
  expect refusal("sec", db => db.terms.remove("anas")).contains("without a correction")
  expect refusal(each("sec", "cira"), db => db.services.remove("1"))
    .contains("without a correction")
  cutting = refusal(each("sec", "beto"), db => {
    _ = db.services.update("1", service => { service.span = span("2028-01-01", "2028-06-30") })
  })

  expect cutting.contains("without a correction")
}

test "a server can give up a service on their own only before it begins" {
  expect refusal("beto", db => db.services.remove("1")) == ""

  // These rules run at the start of 1970.
  var begun = sample()
  serve(edit begun, "ana", "anas", span("1969-12-31", "1970-12-31"))
  expect refusal_from(begun, "ana", db => db.services.remove("new"))
    .contains("without a correction")
}

test "only the secretary makes a correction, and it's never changed" {
  expect refusal("sec", db => correct(edit db, "betos")) == ""
  expect refusal("beto", db => correct(edit db, "betos")).contains("the town's records")
  var corrected = sample()
  correct(edit corrected, "betos")
  expect refusal_from(corrected, "sec", db => db.corrections.remove(("betos", "1")))
    .contains("never changed")
}

test "the book is only for a term that has ended, as the secretary enters it" {
  expect refusal("sec", db => copy_term(edit db, 1968)) == ""
  expect refusal("sec", db => copy_term(edit db, 1970)).contains("agreed")
  var entered = sample()
  entered.terms.put("old", Term { post_id: "topil", holder_id: "ana", span: whole_year(1968) })
  expect refusal_from(entered, "sec", db => copy_term(edit db, 1968)).contains("agreed")
}

fn copy_term(edit db: State, year: Int) {
  db.terms.put("old", Term { post_id: "topil", holder_id: "ana", span: whole_year(year) })
  serve(edit db, "cira", "old", whole_year(year), basis: :from_book)
}
