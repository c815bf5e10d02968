// Adding, editing and deleting special days.
import ../rules/special_days { Entry }
import ./changes

pub type Form = closed | adding | editing(Entry)

pub var form = Form.closed

pub fn show_form(next: Form) { @form = next }

pub fn save(entry: Entry) {
  changes.make(:special_days, (edit plan) => plan.put_entry(entry))
  @form = :closed
}

pub fn remove(entry: Entry) {
  news = "{entry.name} was deleted. Undo brings it back."
  changes.make(:special_days, (edit plan) => plan.remove_entry(entry.id), news: news)
  @form = :closed
}
