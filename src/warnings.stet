// Nothing undoes a correction, so one that would cost much waits until the secretary has been told
// how many days it's about. Its mutation takes that number as `warned_of`.
import time { Date }
import ../share/calendar { Span }
import ../share/warning
import ./records { Term }
import ./state { State }

const most_days_added_unasked = 90

// Call these last, so that nobody is asked about a correction that would then be refused.
pub fn check_taking(term: Term, taken: [Span], today: Date, warned_of: Int) {
  spec count = term.span.first.through(term.span.last)
    .count(day => day < today and taken.any(span => span.has(day)))
  claim succeeds == (count == 0 or count == warned_of)

  served = calendar.days_covered(term.span, taken.filter_map(span => span.before(today)))
  if served > 0 and served != warned_of { fail warning.refusal(served) }
}

pub fn check_adding(added: Span, warned_of: Int) {
  count = added.day_count()
  if count > most_days_added_unasked and count != warned_of { fail warning.refusal(count) }
}

// ## What the claims mean by a warning

// The secretary was told just how many of the term's served days this took, if it took any.
pub spec fn was_warned(
  before: State,
  after: State,
  term_id: Str,
  today: Date,
  warned_of: Int,
) -> Bool {
  term = before.terms.row(term_id) else return false
  taken = term.span.first.through(term.span.last)
    .count(day => day < today and is_taken(before, after, day))
  taken == 0 or taken == warned_of
}

// Somebody was down for this day, and no longer is.
pub spec fn is_taken(before: State, after: State, day: Date) -> Bool {
  any id: Text {
    before.services.row(id) is some(was)
      and was.span.has(day)
      and not (after.services.row(id) is some(now) and now.span.has(day))
  }
}
