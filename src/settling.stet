// What settling a part or moving a handover may do, for claims. It reads the rows themselves, and
// calls nothing in serving.stet or lookups.stet, so that one slip can't change both.
import time { Date }
import ../share/calendar { Span }
import ../share/months
import ./availability
import ./records { Arrangement, Service, Term }
import ./state { State }

// What becomes of an arrangement when someone is put down for `part`.
pub spec fn outcome(
  was: Arrangement?,
  part: Service,
  rest_months: Int,
  today: Date,
) -> Arrangement? {
  request = try was
  if request.approval is not none or request.ending is not none or request.span.last < today {
    return request
  }

  if request.term_id == part.term_id {
    shares_a_day = request.span.first <= part.span.last and part.span.first <= request.span.last
    return if shares_a_day { Arrangement { ..request, ending: :superseded } } else { request }
  }

  first = if request.span.first < today { today } else { request.span.first }
  can_serve_both = request.stand_in_id != part.server_id
    or months.has_rested(part.span.last, rest_months, first)
    or months.has_rested(request.span.last, rest_months, part.span.first)
  if can_serve_both { request } else { Arrangement { ..request, ending: :not_free } }
}

// A change that settles a part leaves every other service as it was, and every other arrangement
// too, unless it's a request that the part rules out.
pub spec fn is_exact(before: State, after: State, today: Date) -> Bool {
  every id: Text {
    if before.services.row(id) is none
        and after.services.row(id) is some(part)
        and part.basis is not :from_book {
      every other: Text {
        (other == id or after.services.row(other) == before.services.row(other))
          and ((other == id and part.basis is :agreed)
            or after.arrangements.row(other) == outcome(
              before.arrangements.row(other),
              part,
              availability.rest_months(after),
              today,
            ))
      }
    }
  }
}

// Only a term that hasn't ended is moved. Whoever is down in person for its old last day stays on,
// which settles the added days. No other service changes, and no other arrangement.
pub spec fn moves_are_exact(before: State, after: State, today: Date) -> Bool {
  every term_id: Text {
    if before.terms.row(term_id) is some(was)
        and after.terms.row(term_id) is some(now)
        and now != was {
      today <= was.span.last
        and calendar.days_after(was.span.last, now.span.last) is some(added)
        and (every id: Text {
          if before.services.row(id) is some(own) and stays_on(own, term_id, was) {
            after.services.row(id) is some(longer)
              and Service { ..longer, span: own.span } == own
              and longer.span.first == own.span.first
              and longer.span.last == now.span.last
              and every key: Text {
                after.arrangements.row(key) == outcome(
                  before.arrangements.row(key),
                  Service { ..own, span: added },
                  availability.rest_months(after),
                  today,
                )
              }
          } else {
            after.services.row(id) == before.services.row(id)
          }
        })
        and ((any id: Text {
          before.services.row(id) is some(own) and stays_on(own, term_id, was)
        }) or every key: Text { after.arrangements.row(key) == before.arrangements.row(key) })
    }
  }
}

spec fn stays_on(service: Service, term_id: Str, term: Term) -> Bool {
  service.term_id == term_id and service.basis is :in_person and service.span.has(term.span.last)
}

// A request for another term that could have gone ahead is closed just if it no longer can.
pub proof fn closes_just_the_impossible(
  before: State,
  after: State,
  id: Text,
  part: Service,
  request: Arrangement,
  today: Date,
  days_left: Span,
) {
  require after.town == before.town
    and before.services.row(id) is none
    and after.services.row(id) == part
  require every other: Text {
    other == id or after.services.row(other) == before.services.row(other)
  }

  require request.is_pending()
    and request.term_id != part.term_id
    and request.span.from(today) == days_left
  require availability.has_time_to_rest(before, request.stand_in_id, request.term_id, days_left)
  claim (outcome(request, part, availability.rest_months(after), today) == request)
    == availability.has_time_to_rest(after, request.stand_in_id, request.term_id, days_left)
}
