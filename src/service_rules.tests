// As in permission_rules.tests, these break each rule on purpose.
import ../share/calendar { Span, span, whole_year }
import ./records { Basis, Term, Town }
import ./sample_town { refusal, refusal_from, sample, yalina }

fn serve(edit db: State, server_id: Str, term_id: Str, days: Span, basis: Basis = :in_person) {
  db.services.put("new", Service { term_id, server_id, span: days, basis })
}

test "nobody serves overlapping terms, even by a day" {
  one_day_over = span("2028-12-31", "2029-12-31")
  expect refusal("sec", db => serve(edit db, "beto", "later", one_day_over)).contains("overlapping")
}

test "no term has two servers on one day" {
  last_day = span("2028-12-31", "2028-12-31")
  expect refusal("sec", db => serve(edit db, "cira", "betos", last_day)).contains("two servers")
}

test "whoever serves gets to rest, for as long as the assembly has chosen" {
  expect refusal("sec", db => serve(edit db, "beto", "later", whole_year(2029))).contains("rest")
  without_rest = refusal("sec", db => {
    db.town = Town { ..yalina(), rest_months: 0 }
    serve(edit db, "beto", "later", whole_year(2029))
  })

  expect without_rest == ""
}

test "only a holder serves in person, within their term, and by their word or the secretary's" {
  year = whole_year(2028)
  expect refusal(each("ana", "sec"), db => serve(edit db, "ana", "anas", year)) == ""
  expect refusal("cira", db => serve(edit db, "ana", "anas", year)).contains("agreed")
  expect refusal("sec", db => serve(edit db, "cira", "anas", year)).contains("agreed")
  expect refusal("sec", db => serve(edit db, "ana", "anas", whole_year(2030))).contains("agreed")
}

test "the book is only for a term that has ended, as the secretary enters it" {
  expect refusal("sec", db => copy_term(edit db, whole_year(1968))) == ""
  expect refusal("sec", db => copy_term(edit db, span("1968-12-31", "1969-12-31")))
    .contains("agreed")
  var entered = sample()
  entered.terms.put("old", Term { post_id: "topil", holder_id: "ana", span: whole_year(1968) })
  expect refusal_from(entered, "sec", db => copy_term(edit db, whole_year(1968))).contains("agreed")
}

test "the book is only for a term that began before the start day" {
  expect refusal("sec", db => copy_term(edit db, span("1968-12-31", "1969-06-30"))) == ""
  expect refusal("sec", db => copy_term(edit db, span("1969-01-01", "1969-06-30")))
    .contains("agreed")
}

fn copy_term(edit db: State, days: Span) {
  db.terms.put("old", Term { post_id: "topil", holder_id: "ana", span: days })
  serve(edit db, "cira", "old", days, basis: :from_book)
}
