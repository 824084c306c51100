// The rules about moving a handover, which is the only way in which a term changes.
import ./correction_rules
import ./records { Service, Term }
import ./service_rules
import ./state { State }

// A term keeps its post, its holder and its first day.
pub fn terms_only_end_later(before: State, after: State) -> Bool {
  after.terms.all_changes(before.terms, (_, previous, changed) => {
    (some(was), some(now)) = (previous, changed) else return true
    was.span.last < now.span.last
      and now.span.first == was.span.first
      and Term { ..now, span: was.span } == was
  })
}

pub fn moves_are_recorded(before: State, after: State) -> Bool {
  after.terms.all_changes(before.terms, (id, previous, changed) => {
    (some(was), some(now)) = (previous, changed) else return true
    was.span.last == now.span.last
      or correction_rules.is_announced(before, after, id, :moved(was.span.last, now.span.last))
  })
}

pub fn moves_take_no_day(before: State, after: State) -> Bool {
  after.terms.all_changes(before.terms, (_, was, now) => was is none or now is none)
    or after.services.all_changes(before.services, (_, previous, changed) => {
      was = previous else return true
      changed is some(now) and service_rules.is_part_of(was, now)
    })
}

// Whether a service that ended with its term still does, now that the term ends later. The move's
// correction covers that, so it needs none of its own.
pub fn stays_on(before: State, after: State, was: Service, now: Service) -> Bool {
  before.terms.get(was.term_id)?.span.last == was.span.last
    and after.terms.get(was.term_id)?.span.last == now.span.last
    and was.span.last < now.span.last
    and was.span.first == now.span.first
    and Service { ..now, span: was.span } == was
}
