// Days on which the help desk has another limit, or a department gets no handovers.
import ./days { Day, EnteredDay, Span }

pub type DeskLimit = Int where 0 <= it <= 1000, "must be from 0 to 1,000"
pub type EntryName = Text where not it.is_blank(), "must not be blank"

// A limit takes the place of the usual one, and 0 closes the desk.
pub type Effect = desk_limit(DeskLimit) | freeze(department: Text)

pub data Entry {
  key id: Int,
  name: EntryName,
  first_day: EnteredDay,
  last_day: EnteredDay,
  effect: Effect,
} where first_day <= last_day, "must not end before it starts"

pub fn Entry.span(self) -> Span { Span { first: @first_day, last: @last_day } }

pub fn Entry.freezes(self, department: Str) -> Bool {
  @effect is :freeze(frozen) and frozen == department
}
