// What a number of whole months means, for claims. It reads dates off the calendar, and shares no
// arithmetic with calendar.stet, whose claims are held against it.
import time { Date }

// Whether someone whose last day was `last` has had so many months of rest before `day`. With 2
// months, June 15 gives a rest through August 15, and the end of June one through all of August.
pub spec fn has_rested(last: Date, months: Int, day: Date) -> Bool {
  months_on = month_number(day) - month_number(last)
  months_on > months or (months_on == months and day.day > last.day and not ends_a_month(last))
}

// Whether so many months that begin on `first` are over before `day`.
pub spec fn have_passed(first: Date, months: Int, day: Date) -> Bool {
  months_on = month_number(day) - month_number(first)
  months_on > months or (months_on == months and day.day >= first.day)
}

spec fn month_number(day: Date) -> Int { day.year * 12 + day.month }
spec fn ends_a_month(day: Date) -> Bool { day.day == time.days_in_month(day.year, day.month) }

// ## How std's count of days relates to the calendar

pub proof fn dates_are_in_order(a: Date) {
  claim every b: Date {
    (a < b)
      == (month_number(a) < month_number(b)
        or (month_number(a) == month_number(b) and a.day < b.day))
  } by {
    time.epoch_day_is_monotonic(a, b)
  }
}

pub proof fn steps_by_a_day(day: Date) {
  claim if day.plus_days(1) is some(next) {
    is_day_after(next, day)
  } else {
    day == Date { year: 9999, month: 12, day: 31 }
  }

  claim if day.plus_days(-1) is some(previous) {
    is_day_after(day, previous)
  } else {
    day == Date { year: 0, month: 1, day: 1 }
  }
}

spec fn is_day_after(next: Date, day: Date) -> Bool {
  if ends_a_month(day) {
    month_number(next) == month_number(day) + 1 and next.day == 1
  } else {
    month_number(next) == month_number(day) and next.day == day.day + 1
  }
}
