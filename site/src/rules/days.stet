// Days are counted from 1 January 1970, so that the rules can do plain arithmetic on them.
//
// Three kinds of day have names, and each is a part of the one before:
// - A weekday is Monday to Friday.
// - A desk day is a weekday on which the help desk isn't closed. desk.stet numbers them.
// - A department's working day is a desk day outside its own freezes. See special_days.stet.
import time

pub type Day = Int

// The years that can be entered. A date outside them is almost always a slip of the keys.
pub type EnteredDay = Int where 10_957 <= it <= 47_481, "must be in the years 2000 to 2099"

// The months in a period, which is a month or a quarter.
pub type PeriodLength = Int where it == 1 or it == 3

// A run of days, which includes both of its ends.
pub data Span { first: Day, last: Day } where first <= last

pub fn date_of(day: Day) -> time.Date { time.Date.from_day_number(day) }

// Day 0 was a Thursday.
pub fn is_weekday(day: Day) -> Bool {
  claim result == is_monday_to_friday(day)

  (day.floor_mod(7) + 3) % 7 < 5
}

pub spec fn is_monday_to_friday(day: Int) -> Bool { day.floor_mod(7) is not (2 | 3) }

pub proof fn weekdays_follow_the_calendar(day: EnteredDay) {
  claim is_monday_to_friday(day) == (time.weekday_of(time.date_of_epoch_day(day)) <= 5)
}

// Numbers the weekdays in order. A weekend gets the number of the Monday after it.
pub fn weekday_number(day: Day) -> Int {
  (day + 3).floor_div(7) * 5 + min((day + 3).floor_mod(7), 5)
}

pub fn numbered_weekday(number: Int) -> Day {
  claim is_weekday(result) and weekday_number(result) == number

  number.floor_div(5) * 7 + number.floor_mod(5) - 3
}

pub fn Span.between(a: Day, b: Day) -> Span { Span { first: min(a, b), last: max(a, b) } }

pub fn Span.length(self) -> Int { @last - @first + 1 }

pub fn Span.has(self, day: Day) -> Bool { @first <= day <= @last }

pub fn Span.covers(self, other: Span) -> Bool { @first <= other.first and other.last <= @last }

pub fn Span.overlaps(self, other: Span) -> Bool { @first <= other.last and other.first <= @last }

pub fn Span.shifted(self, days: Int) -> Span { Span { first: @first + days, last: @last + days } }

pub fn Span.weekdays(self) -> Int {
  claim result == count_weekdays(@first, @last)

  proof weekdays_come_by_the_week(@first, @last)
  weekday_number(@last + 1) - weekday_number(@first)
}

pub spec fn count_weekdays(first: Int, last: Int) -> Int {
  range_list(first, last + 1).count(is_monday_to_friday)
}

proof fn weekdays_come_by_the_week(first: Int, last: Int) {
  require first <= last + 1
  decreases last + 1 - first
  claim count_weekdays(first, last) == weekdays_before(last + 1) - weekdays_before(first)

  if first <= last { weekdays_come_by_the_week(first, last - 1) }
}

spec fn weekdays_before(day: Int) -> Int {
  (day + 3).floor_div(7) * 5 + min((day + 3).floor_mod(7), 5)
}

// The part of this span that lies from `first` to `last`, if there is any.
pub fn Span.part(self, first: Day, last: Day) -> Span? {
  (from, to) = (max(first, @first), min(last, @last))
  if from <= to { Span { first: from, last: to } } else { none }
}

spec fn month_number(day: Day) -> Int {
  date = time.date_of_epoch_day(day)
  date.year * 12 + date.month - 1
}

spec fn day_of_month(day: Day) -> Int { time.date_of_epoch_day(day).day }

pub fn plus_months(day: Day, months: Int) -> Day {
  date = date_of(day).plus_months(months) else panic("a plan's dates are far from the year 9999")
  date.day_number()
}

// The first day of the month or quarter that a day is in.
pub fn period_start(day: Day, months: PeriodLength) -> Day {
  claim day_of_month(result) == 1 and month_number(result) == period_number(day, months) * months

  date = date_of(day)
  plus_months(date.with_day(1).day_number(), -((date.month - 1) % months))
}

pub spec fn period_number(day: Day, months: PeriodLength) -> Int { month_number(day) / months }

pub spec fn is_in_period(span: Span, number: Int, months: PeriodLength) -> Bool {
  period_number(span.first, months) == number and period_number(span.last, months) == number
}

// Whether some parts follow each other through a whole span, with no gap and no overlap.
pub spec fn is_cut_into(whole: Span, parts: [Span]) -> Bool {
  parts.size > 0
    and parts[0].first == whole.first
    and parts[parts.size - 1].last == whole.last
    and every i in 1..parts.size { parts[i].first == parts[i - 1].last + 1 }
}

// Cuts a span into calendar periods of `months` months. The first and last may be partial.
pub fn Span.periods(self, months: PeriodLength) -> List<Span> {
  claim is_cut_into(self, result)

  // Each starts and ends in one month or quarter, which is the one after the last.
  claim every index, period in result {
    is_in_period(period, period_number(@first, months) + index, months)
  }

  var periods = List<Span>(), first = @first
  while first <= @last {
    invariant if periods.is_empty() {
      first == @first
    } else {
      @first < first and is_cut_into(Span { first: @first, last: min(first - 1, @last) }, periods)
    }

    invariant if first <= @last {
      period_number(first, months) == period_number(@first, months) + periods.size
    }

    invariant every index, period in periods {
      is_in_period(period, period_number(@first, months) + index, months)
    }

    next = plus_months(period_start(first, months), months)
    periods.push(Span { first, last: min(next - 1, @last) })
    first = next
  }

  periods
}

// How many months it is from one day to another, where a part of a month counts as a whole one.
pub fn months_until(from: Day, to: Day) -> Int {
  claim result == months_left(from, to)

  if to <= from { return 0 }
  (start, end) = (date_of(from), date_of(to))
  months = (end.year - start.year) * 12 + end.month - start.month
  if end.day > start.day { months + 1 } else { months }
}

// Pads every month to 31 days, and rounds up.
pub spec fn months_left(from: Day, to: Day) -> Int {
  if to <= from { return 0 }
  padded = (month_number(to) - month_number(from)) * 31 + day_of_month(to) - day_of_month(from)
  padded.ceil_div(31)
}

pub proof fn months_are_the_fewest_that_reach(from: EnteredDay, to: EnteredDay) {
  require from < to

  spec months = months_left(from, to)
  claim months > 0 and plus_months(from, months - 1) < to <= plus_months(from, months)
}
