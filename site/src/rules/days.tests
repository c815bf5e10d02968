import ./fixtures { day, span }

test "weekdays are those that the calendar calls Monday to Friday" (first: EnteredDay, more: u8) {
  dates = date_of(first).through(date_of(first + more))
  expect is_weekday(first) == (date_of(first).weekday() <= 5)
  expect Span { first, last: first + more }.weekdays() == dates.count(date => date.weekday() <= 5)
}

test "a span is cut at the turn of each quarter" {
  expect span("2027-11-15", "2028-04-01").periods(3) == [
    span("2027-11-15", "2027-12-31"),
    span("2028-01-01", "2028-03-31"),
    span("2028-04-01", "2028-04-01"),
  ]
}

test "a part of a month counts as a whole one" {
  end = day("2028-03-15")
  expect months_until(day("2028-03-16"), end) == 0
  expect months_until(day("2028-03-15"), end) == 0
  expect months_until(day("2028-03-14"), end) == 1
  expect months_until(day("2028-02-15"), end) == 1
  expect months_until(day("2027-12-14"), end) == 4
  expect months_until(day("2027-01-31"), day("2027-02-28")) == 1
}

test "the months until a day are the fewest that reach it" (from: EnteredDay, more: u8) {
  months = months_until(from, from + more)
  expect plus_months(from, months - 1) < from + more <= plus_months(from, months)
}

expect EnteredDay.of(day("1999-12-31")) is none and EnteredDay.of(day("2000-01-01")) is not none
expect EnteredDay.of(day("2100-01-01")) is none and EnteredDay.of(day("2099-12-31")) is not none
