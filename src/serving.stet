// Puts people down to serve. Every day of service is added by one of the three public functions
// here, so each is checked against the schedule as it is then.
import calls
import time { Date }
import server/backend { Tx }
import ../share/calendar { Span }
import ./access
import ./notices
import ./records { Arrangement, Ending, Service }
import ./schedule
import ./settling
import ./state { State }

// Puts its server down for a part, and closes the requests that this rules out.
pub fn settle_part(edit db: State, edit tx: Tx, id: Str, part: Service) {
  schedule.check_is_free(db, part.server_id, part.term_id, part.span)
  insert(edit db, id, part)
  close_requests(edit db, edit tx, part)
}

// The same, for days that are added to the end of a part. Only those are checked, since the others
// are settled, even if the rest has been lengthened since.
pub fn settle_added_days(edit db: State, edit tx: Tx, id: Str, part: Service, added: Span) {
  proved require time.days_between(part.span.last, added.first) == 1
  claim if succeeds {
    db.services.differs_only_at((old db).services, id)
      and db.services.row(id) is some(longer)
      and Service { ..longer, span: part.span } == part
      and longer.span.first == part.span.first
      and longer.span.last == added.last
  }

  // It runs into no other service of its server's or its term's.
  claim if succeeds {
    every key: Text {
      if (old db).services.row(key) is some(other)
          and (other.server_id == part.server_id or other.term_id == part.term_id) {
        other.span.last <= part.span.last or added.last < other.span.first
      }
    }
  }

  // And it leaves them a rest on either side.
  claim if succeeds {
    every key: Text {
      if (old db).services.row(key) is some(other)
          and other.server_id == part.server_id
          and other.term_id != part.term_id {
        calendar.leave_a_rest(other.span, added, db.rest_months())
      }
    }
  }

  // It closes just the requests that the added days rule out.
  claim if succeeds {
    every key: Text {
      db.arrangements.row(key) == settling.outcome(
        (old db).arrangements.row(key),
        Service { ..part, span: added },
        db.rest_months(),
        calendar.today(tx.now),
      )
    }
  }

  schedule.check_is_free(db, part.server_id, part.term_id, added)
  check_term_has_room(db, Service { ..part, span: added })
  db.services.put(id, Service { ..part, span: Span { ..part.span, last: added.last } })
  close_requests(edit db, edit tx, Service { ..part, span: added })
}

// The book says what happened, so this asks for no rest, and closes no request.
pub fn add_from_book(edit db: State, id: Str, service: Service) {
  schedule.check_is_not_serving(db, service.server_id, service.span)
  insert(edit db, id, service)
}

fn insert(edit db: State, id: Str, service: Service) {
  check_term_has_room(db, service)
  db.services.insert(id, service)
}

fn check_term_has_room(db: State, service: Service) {
  if not service.span.is_within(access.term(db, service.term_id).span) {
    panic("a service's days come from its term")
  }

  if db.services_in(service.term_id).any(((_, other)) => other.span.overlaps(service.span)) {
    fail calls.invalid("Someone else is already down to serve those days.")
  }
}

// Closes the requests that a part has made impossible, now that it's settled.
fn close_requests(edit db: State, edit tx: Tx, part: Service) {
  claim if succeeds {
    every key: Text {
      db.arrangements.row(key) == settling.outcome(
        (old db).arrangements.row(key),
        part,
        db.rest_months(),
        calendar.today(tx.now),
      )
    }
  }

  (today, rest_months) = (calendar.today(tx.now), db.rest_months())
  rows = requests_touched_by(db, part)
  for done, (id, request) in rows {
    invariant every key: Text {
      db.arrangements.row(key) == (old db).arrangements.row(key)
        or db.arrangements.row(key)
          == settling.outcome((old db).arrangements.row(key), part, rest_months, today)
    }

    invariant every (earlier_id, earlier) in rows[..done] {
      db.arrangements.row(earlier_id) == settling.outcome(earlier, part, rest_months, today)
    }

    ending = reason_to_close(request, part, rest_months, today) else continue
    db.arrangements.put(id, Arrangement { ..request, ending })
    if ending is :not_free {
      notices.tell_sides(db, edit tx, request, :ended)
    } else {
      notices.tell(db, edit tx, request.stand_in_id, :ended, request.term_id)
    }
  }
}

// Those for its term, and its server's for other terms.
fn requests_touched_by(db: State, part: Service) -> List<(Text, Arrangement)> {
  claim every (id, request) in result { db.arrangements.row(id) == request }
  claim every id: Text {
    if db.arrangements.row(id) is some(request)
        and (request.term_id == part.term_id or request.stand_in_id == part.server_id) {
      result.has((id, request))
    }
  }

  db.arrangements_for(part.term_id)
    + db.arrangements_with_stand_in(part.server_id).filter(row => row.1.term_id != part.term_id)
}

fn reason_to_close(request: Arrangement, part: Service, rest_months: Size, today: Date) -> Ending? {
  claim settling.outcome(request, part, rest_months, today)
    == if result is none { request } else { Arrangement { ..request, ending: result } }

  if not request.is_pending() { return none }
  days_left = try request.span.from(today)
  if request.term_id == part.term_id {
    if request.span.overlaps(part.span) { return :superseded }
  } else if request.stand_in_id == part.server_id {
    if not calendar.leave_a_rest(part.span, days_left, rest_months) { return :not_free }
  }

  none
}
