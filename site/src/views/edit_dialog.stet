// The dialog around a batch's or an entry's fields.
import widgets/dialog
import ../rules/fleet { Batch }
import ../rules/plan { Plan }
import ../rules/special_days { Entry }
import ../state/saved

// What's being edited, as it was when the dialog opened.
pub type Original = batch(Batch) | entry(Entry)

table Original.noun(self) -> Str {
  :batch(_) => "batch"
  :entry(_) => "entry"
}

fn Original.is_in(self, plan: Plan) -> Bool {
  match self {
    :batch(it) => plan.batches.has(it)
    :entry(it) => plan.special_days.has(it)
  }
}

// It asks for no save or deletion once another tab has changed the `original`, which is none for
// something new.
pub view EditDialog(
  title: Str,
  original: Original?,
  edit problem: Text,
  on.save,
  on.delete,
  on.close,
  children: view(),
  ...form,
) {
  // By now, the original's id may even belong to something else.
  fn check_unchanged() -> Bool {
    saved.catch_up()
    opened = original else return true
    if opened.is_in(saved.current) { return true }
    @problem = "This {opened.noun()} was changed in another tab. Cancel, and open it again."
    false
  }

  // This kind of dialog ignores a stray click outside it, which would lose what was typed.
  <dialog.AlertDialog aria-label={title} on.close={on.close()}>
    <form class="fields" on.submit={if check_unchanged() { on.save() }} ...>
      <h2>{title}</h2>
      children()
      if not @problem.is_empty() { <p class="problem" role="alert">{@problem}</p> }
      <footer class="row">
        if original is some(it) {
          <button
            type="button"
            class="ghost danger"
            on.click={if check_unchanged() { on.delete() }}
          >
            "Delete {it.noun()}"
          </button>
        }
        <button type="button" class="end" on.click={on.close()}>"Cancel"</button>
        <button class="primary">"Save"</button>
      </footer>
    </form>
  </dialog.AlertDialog>
}
