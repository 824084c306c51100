// Nothing undoes a correction, so one that would cost much waits until the secretary has been told
// how many days it's about. Its mutation takes that number as `warned_of`.
import time { Date }
import ./state { State }

// ## What the claims mean by a warning

// The secretary was told just how many of the term's served days this took, if it took any.
pub spec fn was_warned(
  before: State,
  after: State,
  term_id: Str,
  today: Date,
  warned_of: Int,
) -> Bool {
  term = before.terms.row(term_id) else return false
  taken = term.span.first.through(term.span.last)
    .count(day => day < today and is_taken(before, after, day))
  taken == 0 or taken == warned_of
}

// Somebody was down for this day, and no longer is.
spec fn is_taken(before: State, after: State, day: Date) -> Bool {
  any id: Text {
    before.services.row(id) is some(was)
      and was.span.has(day)
      and not (after.services.row(id) is some(now) and now.span.has(day))
  }
}
