// Adding, editing and deleting special days.
import widgets/toasts
import ../rules/losses
import ../rules/special_days { Entry }
import ./saved
import ./waves

pub type Form = closed | adding | editing(Entry)

pub var form = Form.closed

pub fn show_form(next: Form) { @form = next }

pub fn save(entry: Entry) {
  saved.catch_up()
  before = copy saved.current
  saved.change((edit plan) => plan.put_entry(entry))
  waves.warn_of(losses.dropped(before, saved.current), "waves")
  @form = :closed
}

pub fn remove(entry: Entry) {
  saved.catch_up()
  before = copy saved.current
  saved.change((edit plan) => plan.remove_entry(entry.id))
  toasts.show("{entry.name} was deleted. Undo brings it back.")
  waves.warn_of(losses.dropped(before, saved.current), "waves")
  @form = :closed
}
