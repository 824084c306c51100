// What it means to earn a credit, for claims. It looks at each day in turn, and calls nothing in
// terms.stet or lookups.stet, so that one slip can't change both.
import time { Date }
import ./availability
import ./records { Term }
import ./state { State }

pub spec fn has_earned_credit(db: State, term_id: Str, term: Term, today: Date) -> Bool {
  opaque
  term.span.last < today and 2 * days_served(db, term_id, term) > days_counted(db, term_id, term)
}

pub spec fn days_served(db: State, term_id: Str, term: Term) -> Int {
  term.span.first.through(term.span.last).count(day => availability.is_served_on(db, term_id, day))
}

// A term that was under way on the start day leaves out the earlier days that nobody is down for.
pub spec fn days_counted(db: State, term_id: Str, term: Term) -> Int {
  term.span.first.through(term.span.last).count(day => {
    availability.is_served_on(db, term_id, day)
      or not (db.town?.start_day is some(start) and term.span.has(start) and day < start)
  })
}

// Whether it would earn the credit if so many more of its days were covered.
pub spec fn would_earn_with(db: State, term_id: Str, term: Term, more: Int) -> Bool {
  2 * (days_served(db, term_id, term) + more) > days_counted(db, term_id, term)
}

// The days that could still be covered.
pub spec fn days_left(db: State, term_id: Str, term: Term, today: Date) -> Int {
  term.span.first.through(term.span.last)
    .count(day => availability.is_uncovered(db, term_id, term, today, day))
}

// Whatever the start day, an empty term earns nothing, and one that was served throughout does.
pub proof fn credit_follows_service(db: State, term_id: Str, term: Term, today: Date) {
  claim if has_earned_credit(db, term_id, term, today) {
    any day: Date {
      term.span.has(day) and availability.is_served_on(db, term_id, day)
    }
  }

  claim if term.span.last < today
      and (every day: Date {
        if term.span.has(day) { availability.is_served_on(db, term_id, day) }
      }) {
    has_earned_credit(db, term_id, term, today)
  }
}
