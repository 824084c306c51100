// Says what keeps someone from serving.
import messages
import time { Date }
import ../../src/arrangements { Obstacle }

table Say                  | text: Literal? {
  abroad                   | `Now lives abroad`
  serving(last: Date)      | `Serving another term, through {last, date, medium}`
  resting(last: Date)      | `Resting through {last, date, medium}`
  serves_soon(first: Date) | `Serves from {first, date, medium}, with no time to rest first`
  named(last: Date)        | `Named to a term of their own, through {last, date, medium}`
}

Say is translated

pub fn text(obstacle: Obstacle) -> Text {
  match obstacle {
    :abroad => say(:abroad)
    :serving(span) => say(:serving(span.last))
    :resting(until) => say(:resting(until))
    :serves_soon(first) => say(:serves_soon(first))
    :named(span) => say(:named(span.last))
  }
}
