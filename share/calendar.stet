// Days, spans of days and rests, as both the server and the page count them.
import time { Date }
import ./months

// Includes its first day and its last.
pub data Span { first: Date, last: Date }
  where first <= last, "The last day can't be before the first."

// The date in Oaxaca, which is six hours behind UTC all year.
pub fn today(now: Moment) -> Date { time.date(now - 6h) }

pub fn Span.has(self, day: Date) -> Bool { @first <= day and day <= @last }

pub fn Span.overlaps(self, other: Span) -> Bool {
  // Two spans overlap just when some day is in both.
  claim result == (any day: Date { @has(day) and other.has(day) })

  @has(other.first) or other.has(@first)
}

pub fn Span.is_within(self, other: Span) -> Bool {
  claim result == (every day: Date {
    if @has(day) { other.has(day) }
  })

  other.has(@first) and other.has(@last)
}

pub fn Span.day_count(self) -> Int { time.days_between(@first, @last) + 1 }

// What's left of it from `day` on.
pub fn Span.from(self, day: Date) -> Span? {
  claim (result is none) == (@last < day)
  claim if result is some(rest) {
    rest.is_within(self) and day <= rest.first and rest.last == @last
  }

  if @last < day { return none }
  Span { first: if day < @first { @first } else { day }, last: @last }
}

// The days of it that come before `day`.
pub fn Span.before(self, day: Date) -> Span? {
  claim every other: Date {
    (result is some(days) and days.has(other)) == (@has(other) and other < day)
  }

  if day <= @first { return none }
  Span { first: @first, last: min(@last, day.plus_days(-1) else panic("a day comes before it")) }
}

// The days that come after `day`, through `last`.
pub fn days_after(day: Date, last: Date) -> Span? {
  claim (result is none) == (last <= day)
  claim if result is some(days) {
    days.last == last and time.days_between(day, days.first) == 1
  }

  if last <= day { return none }
  Span { first: day.plus_days(1) else panic("a day comes after it"), last }
}

const start_of_calendar = Date { year: 0, month: 1, day: 1 }
const end_of_calendar = Date { year: 9999, month: 12, day: 31 }

// The last day of so many months that begin on `first`.
pub fn last_day_of(count: Size, first: Date) -> Date {
  claim if count > 0 or first != start_of_calendar {
    every day: Date { (result < day) == months.have_passed(first, count, day) }
  } by {
    months.dates_are_in_order(result)
  }

  next = first.plus_months(count) else return end_of_calendar
  proof months.steps_by_a_day(next)

  // A month that begins on January 31 has no February 31 to stop short of, so it runs to the end.
  if next.day < first.day { next } else { next.plus_days(-1) else next }
}

// The last day on which someone rests after serving `served`. With no rest, it's their last day.
pub fn last_day_of_rest(served: Span, rest_months: Size) -> Date {
  claim every day: Date {
    (result < day) == months.has_rested(served.last, rest_months, day)
  }

  claim served.last <= result

  proof months.steps_by_a_day(served.last)
  last_day_of(rest_months, served.last.plus_days(1) else return end_of_calendar)
}

// Whether one person can serve both, with a whole rest after whichever comes first.
pub fn leave_a_rest(a: Span, b: Span, rest_months: Size) -> Bool {
  claim result
    == (months.has_rested(a.last, rest_months, b.first)
      or months.has_rested(b.last, rest_months, a.first))

  last_day_of_rest(a, rest_months) < b.first or last_day_of_rest(b, rest_months) < a.first
}

// The days on which whoever serves `served` can't serve another term. Before it, they couldn't rest
// in time, and after it they're resting.
pub fn with_rests(served: Span, rest_months: Size) -> Span {
  claim every day: Date {
    result.has(day)
      == not (months.has_rested(served.last, rest_months, day)
        or months.has_rested(day, rest_months, served.first))
  }

  Span {
    first: served.first.plus_months(-rest_months) else start_of_calendar,
    last: last_day_of_rest(served, rest_months),
  }
}

// The last of the days that `spans` cover without a break after `day`, or else `day` itself.
pub fn end_of_run(day: Date, spans: [Span]) -> Date {
  claim day <= result and every later: Date {
    if day < later and time.days_between(result, later) <= 1 {
      (later <= result) == spans.any(span => span.has(later))
    }
  }

  var last = day
  in_order = spans.sorted_by(span => span.first)
  for done, span in in_order {
    invariant day <= last and every earlier in in_order[..done] { earlier.last <= last }
    invariant every later: Date {
      if day < later and later <= last { spans.any(it => it.has(later)) }
    }

    if time.days_between(last, span.first) > 1 { return last }
    last = max(last, span.last)
  }

  last
}

// The earliest one, if there's a tie.
pub fn longest(spans: [Span]) -> Span? {
  claim (result is none) == spans.is_empty()
  claim if result is some(found) {
    spans.has(found) and every other in spans {
      other.day_count() < found.day_count()
        or (other.day_count() == found.day_count() and found.first <= other.first)
    }
  }

  spans.min_by(span => (-span.day_count(), span.first))
}

// Each is over, with at least a day to spare, before the next begins.
pub spec fn are_separate(spans: [Span]) -> Bool {
  every later in 0..spans.size {
    every earlier in 0..later {
      time.days_between(spans[earlier].last, spans[later].first) > 1
    }
  }
}

// The unbroken stretches of `whole` that none of `covered` touches, in order.
pub fn gaps(whole: Span, covered: [Span]) -> List<Span> {
  claim every day: Date {
    result.any(gap => gap.has(day)) == (whole.has(day) and not covered.any(span => span.has(day)))
  }

  claim are_separate(result)

  var found = List<Span>(), rest = whole
  in_order = covered.sorted_by(span => span.first)
  for done, span in in_order {
    invariant rest.is_within(whole) and rest.last == whole.last
    invariant every gap in found {
      gap.is_within(whole) and covered.all(it => not it.overlaps(gap))
    }

    invariant every day: Date {
      if whole.has(day) and day < rest.first {
        found.any(gap => gap.has(day)) or covered.any(it => it.has(day))
      }
    }

    invariant every earlier in in_order[..done] { not earlier.overlaps(rest) }
    invariant are_separate(found)
    invariant every gap in found { time.days_between(gap.last, rest.first) > 1 }

    if not span.overlaps(rest) { continue }
    if rest.first < span.first {
      last = span.first.plus_days(-1) else panic("a day comes before it")
      prove every other in in_order {
        other.last < rest.first or rest.last < other.first or span.first <= other.first
      }

      found.push(Span { first: rest.first, last })
    }

    if rest.last <= span.last { return found }
    first = span.last.plus_days(1) else panic("a day comes after it")
    rest = Span { first, last: rest.last }
  }

  prove covered.all(it => not it.overlaps(rest))
  found.push(rest)
  found
}

// How many days of `whole` are in any of `covered`.
pub fn days_covered(whole: Span, covered: [Span]) -> Int {
  spec days = whole.first.through(whole.last)
  claim result == days.count(day => covered.any(span => span.has(day)))

  // `next`, `from` and `to` are positions among its days.
  var count = 0, next = 0
  size = whole.day_count()
  in_order = covered.sorted_by(span => span.first)
  for done, span in in_order {
    invariant 0 <= next <= size
    invariant count == days[..next].count(day => covered.any(it => it.has(day)))
    invariant every earlier in in_order[..done] {
      next == size or time.days_between(whole.first, earlier.last) < next
    }

    from = time.days_between(whole.first, span.first).clamp(next, size)
    to = (time.days_between(whole.first, span.last) + 1).clamp(from, size)
    prove days[next..from].count(day => covered.any(it => it.has(day))) == 0
    prove days[from..to].count(day => covered.any(it => it.has(day))) == to - from
    count += to - from
    next = to
  }

  prove days[next..].count(day => covered.any(it => it.has(day))) == 0
  count
}
