// The secretary records whom the assembly has named to each term.
import calls
import time { Date }
import server/backend { Staff, Tx }
import ../share/calendar { Span }
import ./access
import ./notices
import ./records { Service, Term, Town }
import ./schedule
import ./serving
import ./state { State }

pub data Naming { post_id: Text, holder_id: Text, first: Date, last: Date }

// Returns the term's id. A holder who lives in town is put down to serve it in person.
export mutation name_holder(staff: Staff, edit db: State, edit tx: Tx, naming: Naming) -> Text {
  today = calendar.today(tx.now)
  start_day = settle_start_day(edit db, today)
  term = checked_term(db, naming)
  if term.span.last < today {
    if start_day <= term.span.first { fail calls.invalid("That term has ended.", field: "last") }
    fail calls.invalid("That term has ended. Copy it from the book, under History.", field: "last")
  }

  access.check_may_name(access.secretary(db, staff, tx), term, today)
  term_id = tx.new_id()
  db.terms.insert(term_id, term)
  if db.lives_in_town(term.holder_id) {
    service = Service { term_id, server_id: term.holder_id, span: term.span, basis: :in_person }
    serving.settle_part(edit db, edit tx, tx.new_id(), service)
  }

  notices.tell(db, edit tx, term.holder_id, :named, term_id)
  term_id
}

// Records a term that began before the app. `server_id` is none if the holder served it. The book
// says what happened, so today's rest period isn't held against it.
export mutation copy_from_book(
  staff: Staff,
  edit db: State,
  edit tx: Tx,
  naming: Naming,
  server_id: Text?,
) -> Text {
  today = calendar.today(tx.now)
  start_day = settle_start_day(edit db, today)
  term = checked_term(db, naming)
  if start_day <= term.span.first { fail too_late_for_the_book(start_day, "first") }
  if today <= term.span.last { fail too_late_for_the_book(start_day, "last") }

  (term_id, served_by) = (tx.new_id(), server_id else term.holder_id)
  _ = access.person(db, served_by)
  access.check_may_copy(access.secretary(db, staff, tx), term.holder_id, served_by)
  db.terms.insert(term_id, term)
  service = Service { term_id, server_id: served_by, span: term.span, basis: :from_book }
  serving.add_from_book(edit db, tx.new_id(), service)
  notices.tell(db, edit tx, term.holder_id, :copied, term_id)
  if served_by != term.holder_id { notices.tell(db, edit tx, served_by, :copied, term_id) }
  term_id
}

// The page says this in its own words, since its catalog can't translate a date.
fn too_late_for_the_book(start_day: Date, field: Str) -> calls.CallError {
  day: Text = "{time.month_names[start_day.month - 1]} {start_day.day}, {start_day.year}"
  calls.invalid(
    "The book only takes a term that has ended, and that began before {day}.",
    field: field,
  ).with_code("too_late_for_the_book")
}

// Returns the town's start day. One that was saved without it starts today.
fn settle_start_day(edit db: State, today: Date) -> Date {
  town = db.town else fail calls.invalid("Enter the rest period first, under Posts.")
  start_day = town.start_day else today
  db.town = Town { ..town, start_day }
  start_day
}

fn checked_term(db: State, naming: Naming) -> Term {
  Naming { post_id, holder_id, first, last } = naming
  _ = access.post(db, post_id)
  _ = access.person(db, holder_id)
  if last < first {
    fail calls.invalid("The last day can't be before the first.", field: "last")
  }

  span = Span { first, last }
  schedule.check_holds_no_term(db, holder_id, span)
  Term { post_id, holder_id, span }
}
