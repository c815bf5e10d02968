// Days are counted from 1 January 1970, so that the rules can do plain arithmetic on them.
import time

pub type Day = Int

// The years that can be entered. A date outside them is almost always a slip of the keys.
pub type EnteredDay = Int where 10_957 <= it <= 47_481, "must be in the years 2000 to 2099"

// A run of days, which includes both of its ends.
pub data Span { first: Day, last: Day } where first <= last

pub fn date_of(day: Day) -> time.Date { time.Date.from_day_number(day) }

// The help desk works from Monday to Friday. Day 0 was a Thursday.
pub fn is_workday(day: Day) -> Bool { (day + 3).floor_mod(7) < 5 }

// Numbers the working days in order. A weekend gets the number of the Monday after it.
pub fn workday_number(day: Day) -> Int {
  (day + 3).floor_div(7) * 5 + min((day + 3).floor_mod(7), 5)
}

pub fn numbered_workday(number: Int) -> Day {
  claim is_workday(result) and workday_number(result) == number

  number.floor_div(5) * 7 + number.floor_mod(5) - 3
}

pub fn Span.between(a: Day, b: Day) -> Span { Span { first: min(a, b), last: max(a, b) } }

pub fn Span.length(self) -> Int { @last - @first + 1 }

pub fn Span.has(self, day: Day) -> Bool { @first <= day <= @last }

pub fn Span.covers(self, other: Span) -> Bool { @first <= other.first and other.last <= @last }

pub fn Span.overlaps(self, other: Span) -> Bool { @first <= other.last and other.first <= @last }

pub fn Span.shifted(self, days: Int) -> Span { Span { first: @first + days, last: @last + days } }

pub fn Span.workdays(self) -> Int { workday_number(@last + 1) - workday_number(@first) }

// The part of this span that lies from `first` to `last`, if there is any.
pub fn Span.part(self, first: Day, last: Day) -> Span? {
  (from, to) = (max(first, @first), min(last, @last))
  if from <= to { Span { first: from, last: to } } else { none }
}

pub fn plus_months(day: Day, months: Int) -> Day {
  date = date_of(day).plus_months(months) else panic("a plan's dates are far from the year 9999")
  date.day_number()
}

// The first day of the month, quarter or other run of `months` months that a day is in.
pub fn period_start(day: Day, months: Int) -> Day {
  date = date_of(day)
  plus_months(date.with_day(1).day_number(), -((date.month - 1) % months))
}

// Cuts a span into calendar periods of `months` months. The first and last may be partial.
pub fn Span.periods(self, months: Int) -> List<Span> {
  var periods = List<Span>(), first = @first
  while first <= @last {
    next = plus_months(period_start(first, months), months)
    periods.push(Span { first, last: min(next - 1, @last) })
    first = next
  }

  periods
}

// How many months it is from one day to another, where a part of a month counts as a whole one.
pub fn months_until(from: Day, to: Day) -> Int {
  if to <= from { return 0 }
  (start, end) = (date_of(from), date_of(to))
  months = (end.year - start.year) * 12 + end.month - start.month
  if end.day > start.day { months + 1 } else { months }
}
