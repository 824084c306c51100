// The rules about who serves when. They share no checks with schedule.stet or serving.stet, so that
// one slip can't get past both.
import time { Date }
import ../share/calendar
import ./records { Service }
import ./state { State }

// Whether `rule` is true of each service that puts its server down for a day that it didn't before.
// If one has only come to end later, `rule` is given just the added days.
inline fn all_new_days(before: State, after: State, rule: fn(Text, Service) -> Bool) -> Bool {
  after.services.all_changes(before.services, (id, old_service, new_service) => {
    service = new_service else return true
    was = old_service else return rule(id, service)
    is_part_of(service, was) or rule(id, added_days(was, service) else service)
  })
}

pub fn is_part_of(service: Service, whole: Service) -> Bool {
  service.span.is_within(whole.span) and Service { ..service, span: whole.span } == whole
}

fn added_days(was: Service, now: Service) -> Service? {
  if now.span.first != was.span.first or Service { ..now, span: was.span } != was { return none }
  Service { ..now, span: try calendar.days_after(was.span.last, now.span.last) }
}

pub fn nobody_serves_twice(before: State, after: State) -> Bool {
  all_new_days(before, after, (id, service) => {
    after.services_by(service.server_id)
      .all(((other_id, other)) => { other_id == id or are_apart(service, other) })
  })
}

pub fn no_term_is_served_twice(before: State, after: State) -> Bool {
  all_new_days(before, after, (id, service) => {
    after.services_in(service.term_id)
      .all(((other_id, other)) => { other_id == id or are_apart(service, other) })
  })
}

fn are_apart(a: Service, b: Service) -> Bool {
  a.span.last < b.span.first or b.span.last < a.span.first
}

pub fn servers_rest(before: State, after: State) -> Bool {
  all_new_days(before, after, (_, service) => {
    if service.basis is :from_book { return true }
    after.services_by(service.server_id).all(((_, other)) => {
      other.term_id == service.term_id
        or calendar.leave_a_rest(other.span, service.span, after.rest_months())
    })
  })
}

// `is_secretary` and `account_id` say who made the change.
pub fn services_are_agreed(
  before: State,
  after: State,
  account_id: Str,
  is_secretary: Bool,
  today: Date,
) -> Bool {
  all_new_days(before, after, (id, service) => {
    term = after.terms.get(service.term_id) else return false
    service.span.is_within(term.span) and match service.basis {
      :in_person => service.server_id == term.holder_id
        and (is_secretary or before.links.get(account_id) == term.holder_id)
      :from_book => is_secretary
        and term.span.last < today
        and not before.terms.has(service.term_id)
        and after.town?.start_day is some(start_day)
        and term.span.first < start_day
      :agreed => after.arrangements.get(id) is some(arrangement)
        and arrangement.counts()
        and arrangement.term_id == service.term_id
        and arrangement.stand_in_id == service.server_id
        and service.span.is_within(arrangement.span)
    }
  })
}
