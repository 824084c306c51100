pub fn day(text: Str) -> Date { Date.parse(text) else panic("not a date") }
pub fn span(first: Str, last: Str) -> Span { Span { first: day(first), last: day(last) } }
pub fn whole_year(year: Int) -> Span { span("{year}-01-01", "{year}-12-31") }

test "the day changes at midnight in Oaxaca" {
  midnight = day("2027-03-02").start_of_day() + 6h
  expect today(midnight - 1ms) == day("2027-03-01") and today(midnight) == day("2027-03-02")
}

test "a rest is whole months, from the day after the last one served" {
  expect last_day_of_rest(span("2026-01-01", "2026-12-31"), 12) == day("2027-12-31")
  expect last_day_of_rest(span("2026-01-01", "2026-12-31"), 0) == day("2026-12-31")
  expect last_day_of_rest(span("2026-01-01", "2026-06-15"), 2) == day("2026-08-15")
  expect last_day_of_rest(span("2026-03-01", "2027-02-28"), 12) == day("2028-02-29")
  expect last_day_of_rest(span("2027-01-01", "2027-01-30"), 1) == day("2027-02-28")
  expect last_day_of_rest(span("9999-01-01", each("9999-06-30", "9999-12-31")), 12).month == 12
}

test "a term can begin on the day after a rest, and not on its last day" {
  served = span("2026-01-01", "2026-12-31")
  (rested, early) = (span("2028-01-01", "2028-12-31"), span("2027-12-31", "2028-12-31"))
  expect leave_a_rest(served, rested, 12) and leave_a_rest(rested, served, 12)
  expect not leave_a_rest(served, early, 12) and not leave_a_rest(early, served, 12)
}

test "a rest never ends before the service did, and a longer one never ends sooner" (
  served: Span,
  count: u8,
) {
  expect served.last <= last_day_of_rest(served, count)
  expect last_day_of_rest(served, count) <= last_day_of_rest(served, Int(count) + 1)
}

// This counts days, so it would notice a slip that the code shared with months.stet.
test "a month of rest has 28 to 31 days, and a year of it has 365 or 366" {
  for last in day("2027-01-01").through(day("2029-01-01")) {
    for (count, fewest, most) in [(0, 0, 0), (1, 28, 31), (12, 365, 366), (48, 1_461, 1_461)] {
      rested = time.days_between(last, last_day_of_rest(Span { first: last, last }, count))
      expect fewest <= rested <= most
    }
  }
}

test "a service and its rests take just the days that would leave no rest, at any month's end" {
  for first in day("2028-01-27").through(day("2028-04-02")) {
    served = Span { first, last: first }
    for count in [0, 1, 2, 12] {
      taken = with_rests(served, count)
      for edge in [taken.first, taken.last] {
        for date in [-1, 0, 1].filter_map(offset => edge.plus_days(offset)) {
          expect taken.has(date)
            == not leave_a_rest(served, Span { first: date, last: date }, count)
        }
      }
    }
  }

  expect with_rests(span("0001-01-01", "9999-01-01"), 240) == span("0000-01-01", "9999-12-31")
}

test "the longest span is the earliest of those that tie" {
  (january, february, march) = (
    span("2028-01-01", "2028-01-31"),
    span("2028-02-01", "2028-02-29"),
    span("2028-03-01", "2028-03-31"),
  )
  expect longest([february, march]) == march and longest([march, february, january]) == january
}

type DayOfMarch = Int where 1 <= it <= 20

fn in_march(ends: (DayOfMarch, DayOfMarch)) -> Span {
  first = day("2027-03-01")
  Span { first: first.with_day(min(ends.0, ends.1)), last: first.with_day(max(ends.0, ends.1)) }
}

test "the gaps are those that are found a day at a time" (
  whole_ends: (DayOfMarch, DayOfMarch),
  covered_ends: List<(DayOfMarch, DayOfMarch)>,
) {
  (whole, covered) = (in_march(whole_ends), covered_ends.map(in_march))
  var found = List<Span>(), was_free = false
  for date in whole.first.through(whole.last) {
    is_free = not covered.any(it => it.first <= date and date <= it.last)
    if is_free {
      first = if was_free { found.remove(found.size - 1).first } else { date }
      found.push(Span { first, last: date })
    }

    was_free = is_free
  }

  expect gaps(whole, covered) == found
}

test "a gap can reach either end of the calendar" {
  always = span("0000-01-01", "9999-12-31")
  expect gaps(always, [always]).is_empty()
  expect gaps(always, [span("0000-01-02", "9999-12-30")])
    == [span("0000-01-01", "0000-01-01"), span("9999-12-31", "9999-12-31")]
}
