import time
import ./days { Day, Span }

pub fn day(text: Str) -> Day {
  date = time.Date.parse(text) else panic("{text} isn't a date")
  date.day_number()
}

pub fn span(first: Str, last: Str) -> Span { Span { first: day(first), last: day(last) } }
