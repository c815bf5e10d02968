// Adding, editing and deleting batches.
import ../rules/fleet { Batch }
import ./changes

pub type Form = closed | adding | editing(Batch)

pub var form = Form.closed

pub fn show_form(next: Form) { @form = next }

pub fn save(batch: Batch) {
  changes.make(:saved_batch(batch.id), (edit plan) => plan.put_batch(batch))
  @form = :closed
}

pub fn remove(batch: Batch) {
  news = "{batch.model} was deleted. Undo brings it back."
  changes.make(:deleted_batch, (edit plan) => plan.remove_batch(batch.id), news: news)
  @form = :closed
}
