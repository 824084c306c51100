// Which days of a term are uncovered, who is free and rested for them, and the refusals that follow
// from that. It changes nothing. serving.stet puts people down for days.
import calls
import time { Date }
import ../share/calendar { Span }
import ./access
import ./availability
import ./ends
import ./records { Service, Term }
import ./state { State }
import ./true_ends

// What keeps someone from serving.
pub type Obstacle =
  | abroad                    // They can't stand in from there.
  | serving(span: Span)       // They serve on some of the same days.
  | resting(until: Date)      // Their rest isn't over by the first day.
  | serves_soon(first: Date)  // They couldn't rest before a term that they have promised.
  | named(span: Span)         // A term of their own still needs someone to serve it.

// Returns why this person can't serve these days of a term, or none if they're free and rested.
pub fn obstacle(db: State, person_id: Str, term_id: Str, span: Span) -> Obstacle? {
  claim (result is none) == availability.is_free_and_rested(db, person_id, term_id, span)
  claim true_ends.has_true_end(db, person_id, result)

  if reason_for(db, clashes(db, person_id, term_id, span), span) is some(found) { return found }
  held = db.terms_held_by(person_id)
  prove every id: Text {
    if db.terms.row(id) is some(own) and own.holder_id == person_id { held.has((id, own)) }
  }

  for done, (id, term) in held {
    invariant every (earlier_id, earlier) in held[..done] {
      earlier_id == term_id or not availability.needs_someone_during(db, earlier_id, earlier, span)
    }

    if id != term_id and has_uncovered_day(db, id, term, span) { return :named(term.span) }
  }

  none
}

// This person's services that share a day with `days`, or leave no time to rest on one side.
fn clashes(db: State, person_id: Str, term_id: Str, days: Span) -> List<(Text, Service)> {
  // Nobody is offered days that overlap their own or cut into a rest, and nobody else is held back.
  claim result.is_empty() == availability.has_time_to_rest(db, person_id, term_id, days)
  claim every (id, own) in result { db.services.row(id) == own and own.server_id == person_id }

  db.services_by(person_id).filter(((_, own)) => {
    own.span.overlaps(days)
      or (own.term_id != term_id and not calendar.leave_a_rest(own.span, days, db.rest_months()))
  })
}

// The one reason to show for these clashes: a service on the same days, or else the rest that ends
// last, or else a term that they have promised.
fn reason_for(db: State, clashing: [(Text, Service)], days: Span) -> Obstacle? {
  claim (result is none) == clashing.is_empty()

  if clashing.first_where(row => row.1.span.overlaps(days)) is some((_, own)) {
    return :serving(Span { ..own.span, last: ends.serves_through(db, own) })
  }

  earlier = clashing.filter(row => row.1.span.last < days.first)
  if ends.rests_run_through(db, earlier) is some(last) { return :resting(last) }
  (_, promised) = try clashing.first()
  :serves_soon(promised.span.first)
}

fn has_uncovered_day(db: State, term_id: Str, term: Term, during: Span) -> Bool {
  claim result == availability.needs_someone_during(db, term_id, term, during)

  if not term.span.overlaps(during) { return false }
  vacancies(db, term_id, term, during.first).any(gap => gap.overlaps(during))
}

// The stretches of a term, from `from` on, that nobody is down to serve.
pub fn vacancies(db: State, term_id: Str, term: Term, from: Date) -> List<Span> {
  claim every day: Date {
    result.any(gap => gap.has(day)) == availability.is_uncovered(db, term_id, term, from, day)
  }

  claim calendar.are_separate(result)

  covered = db.services_in(term_id).map(((_, service)) => service.span)
  calendar.gaps(term.span.from(from) else return [], covered)
}

// Each unbroken run of a term's uncovered days on which this person is free and rested.
pub fn free_runs(db: State, person_id: Str, term_id: Str, term: Term, today: Date) -> List<Span> {
  claim availability.are_free_runs(db, person_id, term_id, term, today, result)

  covered = db.services_in(term_id).map(((_, service)) => service.span)
  prove every day: Date {
    covered.any(it => it.has(day)) == availability.is_served_on(db, term_id, day)
  }

  prove every day: Date {
    every id: Text {
      if db.terms.row(id) is some(own) {
        availability.needs_someone_during(db, id, own, Span { first: day, last: day })
          == (own.span.has(day) and not availability.is_served_on(db, id, day))
      }
    }
  }

  taken = covered
    + serving_or_resting(db, person_id, term_id)
    + own_vacancies(db, person_id, term_id, today)
  calendar.gaps(term.span.from(today) else return [], taken)
}

// The days of a term that this person's services rule out. Its own parts need no rest between them.
fn serving_or_resting(db: State, person_id: Str, term_id: Str) -> List<Span> {
  claim every day: Date {
    result.any(it => it.has(day))
      == not availability.has_time_to_rest(db, person_id, term_id, Span { first: day, last: day })
  }

  db.services_by(person_id).map(((_, other)) => {
    if other.term_id == term_id {
      other.span
    } else {
      calendar.with_rests(other.span, db.rest_months())
    }
  })
}

// The days for which this person's other terms still need someone.
fn own_vacancies(db: State, person_id: Str, term_id: Str, today: Date) -> List<Span> {
  claim every day: Date {
    result.any(it => it.has(day)) == any id: Text {
      id != term_id
        and db.terms.row(id) is some(own)
        and own.holder_id == person_id
        and availability.is_uncovered(db, id, own, today, day)
    }
  }

  var found = List<Span>()
  held = db.terms_held_by(person_id)
  prove every id: Text {
    if db.terms.row(id) is some(own) and own.holder_id == person_id { held.has((id, own)) }
  }

  for done, (id, term) in held {
    invariant every day: Date {
      found.any(it => it.has(day)) == held[..done].any(((earlier_id, earlier)) => {
        earlier_id != term_id and availability.is_uncovered(db, earlier_id, earlier, today, day)
      })
    }

    if id != term_id { found.append(vacancies(db, id, term, today)) }
  }

  found
}

// What keeps this person from the first of these stretches that they can't serve all of.
pub fn first_obstacle(db: State, person_id: Str, term_id: Str, stretches: [Span]) -> Obstacle? {
  claim (result is none) == every days in stretches {
    availability.is_free_and_rested(db, person_id, term_id, days)
  }

  claim true_ends.has_true_end(db, person_id, result)

  for days in stretches {
    if obstacle(db, person_id, term_id, days) is some(found) { return found }
  }

  none
}

// Fails with the reason unless the term needs someone for every one of these days.
pub fn check_is_uncovered(db: State, term_id: Str, days: Span, today: Date) {
  claim succeeds
    == (db.terms.row(term_id) is some(held) and every day: Date {
      if days.has(day) { availability.is_uncovered(db, term_id, held, today, day) }
    })

  term = access.term(db, term_id)
  if term.span.last < today { fail calls.invalid("That term has ended.") }
  if not days.is_within(term.span) { fail calls.invalid("Choose days that are within the term.") }
  if days.first < today { fail calls.invalid("The first day can't be before today.") }
  if vacancies(db, term_id, term, today).is_empty() {
    fail calls.invalid("That term is already covered.")
  }

  if db.services_in(term_id).any(((_, other)) => other.span.overlaps(days)) {
    fail calls.invalid("Some of those days are already covered.")
  }
}

// Fails with the reason if there's an obstacle.
pub fn check_is_free(db: State, person_id: Str, term_id: Str, span: Span) {
  claim succeeds == availability.is_free_and_rested(db, person_id, term_id, span)

  if obstacle(db, person_id, term_id, span) is some(found) { fail refusal(db, person_id, found) }
}

// Unlike `check_is_free`, this asks for no rest.
pub fn check_is_not_serving(db: State, person_id: Str, days: Span) {
  if db.services_by(person_id).any(((_, other)) => other.span.overlaps(days)) {
    fail refusal(db, person_id, :serving(days))
  }
}

fn refusal(db: State, person_id: Str, found: Obstacle) -> calls.CallError {
  error = match found {
    :abroad => calls.invalid(`{name} lives abroad.`)
    :serving(_) => calls.invalid(`{name} is already serving on some of those days.`)
    :resting(_) => calls.invalid(`{name} won't have finished resting by then.`)
    :serves_soon(_) =>
      calls.invalid(`{name} has promised another term, and couldn't rest before it.`)
    :named(_) => calls.invalid(`{name} has been named to a term of their own on those days.`)
  }

  error.with_value("name", db.name_of(person_id))
}

pub fn check_holds_no_term(db: State, person_id: Str, days: Span) {
  claim succeeds == every id: Text {
    if db.terms.row(id) is some(own) and own.holder_id == person_id {
      own.span.last < days.first or days.last < own.span.first
    }
  }

  if db.terms_held_by(person_id).any(((_, other)) => other.span.overlaps(days)) {
    fail calls.invalid(`{name} already holds a post on some of those days.`)
      .with_value("name", db.name_of(person_id))
  }
}

// Whether it begins before its server has rested. That's never so when it's settled, but the
// assembly may then lengthen the rest, or an earlier term may be copied from the book.
pub fn is_short_of_rest(db: State, service: Service) -> Bool {
  db.services_by(service.server_id).any(((_, other)) => {
    other.term_id != service.term_id
      and other.span.last < service.span.first
      and service.span.first <= calendar.last_day_of_rest(other.span, db.rest_months())
  })
}
