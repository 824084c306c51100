// The days on which a service and a rest are shown to end, when someone may have several parts of
// a term. A rest has two ends, which answer different questions. With a rest of one month, and
// parts for January to March and July to December:
// - `rest_runs_through` says when they're next free. For the first part that's after April 30.
// - `rest_after_last_part` says when they're done with the term. That's after January 31.
import time { Date }
import ../share/calendar { Span }
import ./records { Arrangement, Service }
import ./state { State }
import ./true_ends

// The last day that its server serves, running on through any parts of theirs that follow at once.
pub fn serves_through(db: State, service: Service) -> Date {
  claim true_ends.is_end_of_service(db, service, result)

  calendar.end_of_run(service.span.last, own_parts(db, service.term_id, service.server_id))
}

// The last day of the rest after it. That counts from a later part of theirs in the same term, if
// one begins during the rest or on the day after.
pub fn rest_runs_through(db: State, service: Service) -> Date {
  claim true_ends.is_end_of_rest(db, service, result)
  claim calendar.last_day_of_rest(service.span, db.rest_months()) <= result

  with_rests = own_parts(db, service.term_id, service.server_id)
    .map(part => Span { ..part, last: calendar.last_day_of_rest(part, db.rest_months()) })
  prove every day: Date {
    with_rests.any(it => it.has(day)) == true_ends.serves_or_rests_on(db, service, day)
  }

  calendar.end_of_run(calendar.last_day_of_rest(service.span, db.rest_months()), with_rests)
}

// The latest day through which the rest after any of these runs.
pub fn rests_run_through(db: State, services: [(Text, Service)]) -> Date? {
  claim (result is none) == services.is_empty()
  claim if result is some(last) {
    (any (_, service) in services { true_ends.is_end_of_rest(db, service, last) })
      and every (_, service) in services {
        calendar.last_day_of_rest(service.span, db.rest_months()) <= last
      }
  }

  services.map(row => rest_runs_through(db, row.1)).max()
}

// The last day of the rest that a stand-in would have after all of their parts of the term, if they
// served this one too. It's none if the town has no rest.
pub fn rest_after_last_part(db: State, arrangement: Arrangement) -> Date? {
  parts = own_parts(db, arrangement.term_id, arrangement.stand_in_id) + [arrangement.span]
  last_part = try parts.max_by(span => span.last)
  until = calendar.last_day_of_rest(last_part, db.rest_months())
  if last_part.last < until { until } else { none }
}

fn own_parts(db: State, term_id: Str, person_id: Str) -> List<Span> {
  db.services_in(term_id).filter(row => row.1.server_id == person_id).map(row => row.1.span)
}
