// What the true end of a service or a rest means, for claims. It reads the rows themselves, and
// calls nothing in ends.stet or lookups.stet, so that one slip can't change both.
import time { Date }
import ../share/months
import ./availability
import ./records { Service }
import ./schedule { Obstacle }
import ./state { State }

// This service's term has its server serving on every day from then through `last`, and not on the
// day after.
pub spec fn is_end_of_service(db: State, service: Service, last: Date) -> Bool {
  opaque
  service.span.last <= last and every day: Date {
    if service.span.last < day and time.days_between(last, day) <= 1 {
      (day <= last) == any id: Text {
        db.services.row(id) is some(part) and is_alike(part, service) and part.span.has(day)
      }
    }
  }
}

// The rest after this service is over by `last`. If it's over sooner, the term has its server
// serving or resting on every day from then through `last`. On the day after, it has them do
// neither.
pub spec fn is_end_of_rest(db: State, service: Service, last: Date) -> Bool {
  opaque
  every day: Date {
    if months.has_rested(service.span.last, availability.rest_months(db), day) {
      if time.days_between(last, day) <= 1 { (day <= last) == serves_or_rests_on(db, service, day) }
    } else {
      day <= last
    }
  }
}

pub spec fn serves_or_rests_on(db: State, service: Service, day: Date) -> Bool {
  any id: Text {
    db.services.row(id) is some(part)
      and is_alike(part, service)
      and part.span.first <= day
      and not months.has_rested(part.span.last, availability.rest_months(db), day)
  }
}

spec fn is_alike(a: Service, b: Service) -> Bool {
  a.term_id == b.term_id and a.server_id == b.server_id
}

// If it says that they're serving or resting, it gives the true end of a service or a rest of
// theirs.
pub spec fn has_true_end(db: State, person_id: Str, obstacle: Obstacle?) -> Bool {
  match obstacle {
    some(:serving(days)) => any id: Text {
      db.services.row(id) is some(own)
        and own.server_id == person_id
        and is_end_of_service(db, own, days.last)
    }
    some(:resting(last)) => any id: Text {
      db.services.row(id) is some(own)
        and own.server_id == person_id
        and is_end_of_rest(db, own, last)
    }
    else => true
  }
}
