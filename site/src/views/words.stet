// How the page writes dates, money and counts.
import locale
import ../rules/days { Day, Span }
import ../rules/fleet { Money }
import ../rules/outcome { Shortfall }
import ../rules/special_days { Effect }
import ../state/saved

pub fn date(day: Day) -> Text { locale.date(days.date_of(day)) }

pub fn dates(span: Span) -> Text {
  if span.first == span.last { return date(span.first) }
  first = days.date_of(span.first)
  is_one_year = first.year == days.date_of(span.last).year
  "{locale.date(first, if is_one_year { :month_and_day } else { :medium })} – {date(span.last)}"
}

pub fn quarter(day: Day) -> Text {
  found = days.date_of(day)
  "Q{(found.month + 2) / 3} {found.year}"
}

// Cents show only if there are some, so that nothing is ever rounded.
pub fn money(amount: Money) -> Text {
  locale.money(
    amount,
    saved.current.settings.currency.code,
    decimals: if amount.units % 100 == 0 { 0 } else { 2 },
  )
}

pub fn phones(count: Int) -> Text { count.with_noun("phone", "phones") }

pub fn phone_days(count: Int) -> Text { count.with_noun("phone-day", "phone-days") }

pub fn shortfall(found: Shortfall) -> Text {
  match found {
    :desk_is_full(count) => "The help desk has no room for {phones(count)}."
    :no_phones_left(count) => "It asks for {phones(count)} more than the department has left."
    :no_working_day(_) => "This wave has no working day."
  }
}

pub fn effect(of: Effect) -> Text {
  match of {
    :desk_limit(0) => "Desk closed"
    :desk_limit(limit) => "{limit.with_commas()} a day"
    :freeze(department) => "{department} frozen"
  }
}
