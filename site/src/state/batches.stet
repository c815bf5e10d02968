// Adding, editing and deleting batches.
import widgets/toasts
import ../rules/fleet { Batch }
import ./saved

pub type Form = closed | adding | editing(Batch)

pub var form = Form.closed

pub fn show_form(next: Form) { @form = next }

pub fn save(batch: Batch) {
  before = copy saved.current.waves
  saved.change((edit plan) => plan.put_batch(batch))
  if before.first_where(it => saved.current.wave(it.id) is none) is some(lost) {
    toasts.show(
      "{lost.department} has no phones left, so its waves were deleted. Undo brings them back.",
      kind: :warning,
    )
  }

  @form = :closed
}

pub fn remove(batch: Batch) {
  saved.change((edit plan) => plan.remove_batch(batch.id))
  toasts.show("{batch.model} was deleted. Undo brings it back.")
  @form = :closed
}
