// The plan as it's saved in the browser.
import locale
import storage
import ../rules/days { Day }
import ../rules/example

pub var today: Day =
  (locale.local_date(Clock.now()) else panic("the clock has no date")).day_number()

live slot = storage.slot("plan", example.example_plan(@today))

pub live plan = @slot.value
