// What the claims mean by who could serve a term: which of its days are uncovered, who is free and
// rested, who would cover its post, and when each last served. It reads the rows themselves, and
// calls nothing in schedule.stet, matching.stet or lookups.stet, so that one slip can't change
// both.
import time { Date }
import ../share/calendar { Span }
import ../share/months
import ./records { Term }
import ./state { State }

pub spec fn is_free_and_rested(db: State, person_id: Str, term_id: Str, days: Span) -> Bool {
  has_time_to_rest(db, person_id, term_id, days) and every id: Text {
    if id != term_id and db.terms.row(id) is some(own) and own.holder_id == person_id {
      not needs_someone_during(db, id, own, days)
    }
  }
}

// They serve on none of these days, and a whole rest lies between them and any other term's.
pub spec fn has_time_to_rest(db: State, person_id: Str, term_id: Str, days: Span) -> Bool {
  every id: Text {
    if db.services.row(id) is some(other) and other.server_id == person_id {
      not other.span.overlaps(days)
        and (other.term_id == term_id
          or months.has_rested(other.span.last, rest_months(db), days.first)
          or months.has_rested(days.last, rest_months(db), other.span.first))
    }
  }
}

pub spec fn rest_months(db: State) -> Int { db.town?.rest_months else 0 }

pub spec fn needs_someone_during(db: State, term_id: Str, term: Term, days: Span) -> Bool {
  opaque
  any day: Date {
    days.has(day) and term.span.has(day) and not is_served_on(db, term_id, day)
  }
}

// The runs have just those uncovered days on which they're free and rested, and none could be
// joined to the next.
pub spec fn are_free_runs(
  db: State,
  person_id: Str,
  term_id: Str,
  term: Term,
  today: Date,
  runs: [Span],
) -> Bool {
  calendar.are_separate(runs) and every day: Date {
    runs.any(run => run.has(day))
      == (is_uncovered(db, term_id, term, today, day)
        and is_free_and_rested(db, person_id, term_id, Span { first: day, last: day }))
  }
}

// So nobody is shown days that they're then refused, or given days that they weren't shown.
pub proof fn freedom_goes_by_the_day(db: State, person_id: Str, term_id: Str, days: Span) {
  claim is_free_and_rested(db, person_id, term_id, days) == every day: Date {
    if days.has(day) {
      is_free_and_rested(db, person_id, term_id, Span { first: day, last: day })
    }
  }
}

// It's a day of the term, from `today` on, that nobody is down to serve.
pub spec fn is_uncovered(db: State, term_id: Str, term: Term, today: Date, day: Date) -> Bool {
  today <= day and term.span.has(day) and not is_served_on(db, term_id, day)
}

pub spec fn is_served_on(db: State, term_id: Str, day: Date) -> Bool {
  any id: Text {
    db.services.row(id) is some(service) and service.term_id == term_id and service.span.has(day)
  }
}

// Whether `last` is the latest day, up to today, on which they served. It's none if they never
// have.
pub spec fn is_last_day_served(db: State, person_id: Str, today: Date, last: Date?) -> Bool {
  (if last is some(day) { day <= today and serves_on(db, person_id, day) }) and every day: Date {
    if day <= today and serves_on(db, person_id, day) { last is some(latest) and day <= latest }
  }
}

spec fn serves_on(db: State, person_id: Str, day: Date) -> Bool {
  any id: Text {
    db.services.row(id) is some(service)
      and service.server_id == person_id
      and service.span.has(day)
  }
}

// They have ticked the post, live in town, and have an account to answer by.
pub spec fn would_cover(db: State, person_id: Text, post_id: Text) -> Bool {
  db.willing.row((post_id, person_id)) is not none
    and db.roll.row(person_id)?.home == :in_town
    and any account_id: Text { db.links.row(account_id) == person_id }
}
