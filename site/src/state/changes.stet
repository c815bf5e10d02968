// Changes to the batches and the special days. They can alter what the waves do, so they all go
// through `make`, which compares the plan before and after.
import widgets/toasts
import ../rules/losses
import ../rules/plan { Plan }
import ../rules/recount { Matching }
import ../rules/schedule
import ./saved
import ./warnings

// The kind of change decides which warnings it may need.
pub type Kind = saved_batch(id: Int) | deleted_batch | opened_sheet | special_days

// Saves a change, says its `news` and then gives its warnings. One that fails does none of those.
pub fn make<E>(kind: Kind, make_change: fn(edit Plan) fails E, news: Text? = none) {
  saved.catch_up()
  before = copy saved.current
  saved.change(make_change)
  if news is some(text) { toasts.show(text) }

  after = saved.current
  match kind {
    :saved_batch(id) => {
      warnings.of_emptied_department(before, after, id)
      warnings.of_recount(newly_replaced(before, after, :by_id))
    }
    :deleted_batch => warnings.of_recount(newly_replaced(before, after, :by_id))
    :opened_sheet => warnings.of_recount(newly_replaced(before, after, :by_description))
    :special_days => warnings.of_losses(after, losses.dropped(before, after), "waves")
  }
}

fn newly_replaced(before: Plan, after: Plan, matching: Matching) -> Int {
  recount.newly_replaced(schedule.roll_out(before), schedule.roll_out(after), saved.today, matching)
}
