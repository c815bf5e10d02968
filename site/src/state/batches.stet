// Adding, editing and deleting batches.
import widgets/toasts
import ../rules/fleet { Batch }
import ./saved

pub type Form = closed | adding | editing(Batch)

pub var form = Form.closed

pub fn show_form(next: Form) { @form = next }

pub fn save(batch: Batch) {
  saved.catch_up()
  before = copy saved.current
  saved.change((edit plan) => plan.put_batch(batch))

  var lost = List<Str>()
  if saved.current.waves.size < before.waves.size { lost.push("waves") }
  if saved.current.special_days.size < before.special_days.size { lost.push("freezes") }
  if before.batches.first_where(it => it.id == batch.id) is some(former) and not lost.is_empty() {
    toasts.show(
      "{former.department} has no phones left, so its {lost.join(" and ")} were deleted. "
        + "Undo brings them back.",
      kind: :warning,
    )
  }

  @form = :closed
}

pub fn remove(batch: Batch) {
  saved.change((edit plan) => plan.remove_batch(batch.id))
  toasts.show("{batch.model} was deleted. Undo brings it back.")
  @form = :closed
}
