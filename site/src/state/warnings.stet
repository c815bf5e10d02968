// What the page says when a change did more than was asked. Each says nothing if there's no need.
import widgets/toasts
import ../rules/losses { Loss }
import ../rules/plan { Plan }

// `several` is what to call the waves, if more than one has lost phones.
pub fn of_losses(plan: Plan, lost: [Loss], several: Str) {
  if lost.is_empty() { return }

  phones = lost.sum(it => it.phones).with_noun("phone", "phones")
  (losers, pronoun) = if lost is [only] {
    (plan.wave_name(only.wave), "it")
  } else {
    ("{lost.size.with_commas()} {several}", "them")
  }

  ask_to_check("That drops {phones} from {losers}", pronoun)
}

pub fn of_recount(gained: Int) {
  if gained == 0 { return }

  phones = gained.with_noun("more phone", "more phones")
  ask_to_check("That counts {phones} as replaced before today", "the waves that have begun")
}

pub fn of_columns(left_out: [Text]) {
  if left_out.is_empty() { return }

  names = left_out.join(", ")
  if left_out.size == 1 {
    ask_to_check("This column was left out: {names}", "its heading")
  } else {
    ask_to_check("These columns were left out: {names}", "their headings")
  }
}

// The batch with this id may have been the last of its department, and have moved to another.
pub fn of_emptied_department(before: Plan, after: Plan, batch_id: Int) {
  var lost = List<Str>()
  if after.waves.size < before.waves.size { lost.push("waves") }
  if after.special_days.size < before.special_days.size { lost.push("freezes") }
  if lost.is_empty() { return }

  former = before.batches.first_where(it => it.id == batch_id) else return
  toasts.show(
    "{former.department} has no phones left, so its {lost.join(" and ")} were deleted. "
      + "Undo brings them back.",
    kind: :warning,
  )
}

fn ask_to_check(what_happened: Str, what_to_check: Str) {
  toasts.show("{what_happened}. Check {what_to_check}, or Undo.", kind: :warning, duration: 8s)
}
