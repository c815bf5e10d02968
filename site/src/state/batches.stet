// Adding, editing and deleting batches.
import widgets/toasts
import ../rules/fleet { Batch }
import ../rules/plan { Plan }
import ../rules/recount { Matching }
import ../rules/schedule
import ./saved

pub type Form = closed | adding | editing(Batch)

pub var form = Form.closed

pub fn show_form(next: Form) { @form = next }

pub fn save(batch: Batch) {
  saved.catch_up()
  before = copy saved.current
  saved.change((edit plan) => plan.put_batch(batch))

  var lost = List<Str>()
  if saved.current.waves.size < before.waves.size { lost.push("waves") }
  if saved.current.special_days.size < before.special_days.size { lost.push("freezes") }
  if before.batches.first_where(it => it.id == batch.id) is some(former) and not lost.is_empty() {
    toasts.show(
      "{former.department} has no phones left, so its {lost.join(" and ")} were deleted. "
        + "Undo brings them back.",
      kind: :warning,
    )
  }

  warn_of_recount(before, :by_id)
  @form = :closed
}

pub fn remove(batch: Batch) {
  saved.catch_up()
  before = copy saved.current
  saved.change((edit plan) => plan.remove_batch(batch.id))
  toasts.show("{batch.model} was deleted. Undo brings it back.")
  warn_of_recount(before, :by_id)
  @form = :closed
}

// Call this after any change to the batches, with the plan as it was.
pub fn warn_of_recount(before: Plan, matching: Matching) {
  (was, now) = (schedule.roll_out(before), schedule.roll_out(saved.current))
  gained = recount.newly_replaced(was, now, saved.today, matching)
  if gained == 0 { return }

  toasts.show(
    "That counts {gained.with_noun("more phone", "more phones")} as replaced before today. "
      + "Check the waves that have begun, or Undo.",
    kind: :warning,
    duration: 8s,
  )
}
