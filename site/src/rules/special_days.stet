// Days on which the help desk has another limit, or a department gets no handovers.
import ./days { Day, EnteredDay, Span, is_monday_to_friday, is_weekday }

pub type DeskLimit = Int where 0 <= it <= 1000, "must be from 0 to 1,000"
pub type EntryName = Text where not it.is_blank(), "must not be blank"

// A limit takes the place of the usual one, and 0 closes the desk.
pub type Effect = desk_limit(DeskLimit) | freeze(department: Text)

pub data Entry {
  key id: Int,
  name: EntryName,
  first_day: EnteredDay,
  last_day: EnteredDay,
  effect: Effect,
} where first_day <= last_day, "must not end before it starts"

pub fn Entry.span(self) -> Span { Span { first: @first_day, last: @last_day } }

pub fn Entry.freezes(self, department: Str) -> Bool {
  @effect is :freeze(frozen) and frozen == department
}

pub fn Entry.frozen_department(self) -> Text? {
  if @effect is :freeze(department) { department } else { none }
}

// The limit that takes the place of the usual one on a day, if there is one.
pub fn lowest_limit(entries: [Entry], day: Day) -> DeskLimit? {
  claim every entry in entries {
    if entry.first_day <= day <= entry.last_day and entry.effect is :desk_limit(limit) {
      result is some(lowest) and lowest <= limit
    }
  }

  claim if result is some(lowest) {
    any it in entries {
      it.first_day <= day <= it.last_day and it.effect == :desk_limit(lowest)
    }
  }

  var lowest: DeskLimit? = none
  for entry in entries {
    if entry.first_day <= day <= entry.last_day and entry.effect is :desk_limit(limit) {
      lowest = min(limit, lowest else limit)
    }
  }

  lowest
}

// Whether a department can have handovers on a day. It's a weekday, the desk isn't closed and the
// department isn't frozen.
pub fn is_working_day(entries: [Entry], department: Str, day: Day) -> Bool {
  claim result == works_on(entries, department, day)

  is_weekday(day)
    and not entries.any(
      it => it.first_day <= day <= it.last_day
        and (it.effect is :desk_limit(0) or it.freezes(department))
    )
}

// This is what the claims mean by a working day.
pub spec fn works_on(entries: [Entry], department: Str, day: Int) -> Bool {
  is_monday_to_friday(day) and every entry in entries {
    day < entry.first_day or day > entry.last_day or match entry.effect {
      :desk_limit(limit) => limit > 0
      :freeze(frozen) => frozen != department
    }
  }
}

pub spec fn count_working_days(entries: [Entry], department: Str, first: Int, last: Int) -> Int {
  range_list(first, last + 1).count(day => works_on(entries, department, day))
}

// Without special days, a department's working days are just the weekdays.
pub proof fn weekdays_are_the_default(department: Str, first: Int, last: Int) {
  claim count_working_days([], department, first, last) == days.count_weekdays(first, last)
}
