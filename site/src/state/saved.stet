// The plan as it's saved in the browser. Every change goes through here, so each can be undone.
import locale
import storage
import extra/undo
import ../rules/days { Day }
import ../rules/example
import ../rules/plan { Plan }

pub var today: Day = day_on_clock()

var history = undo.History<Plan>.new(max_steps: 200)

// Once another tab has saved, an Undo here would erase its work.
live slot = storage.slot("plan", example.example_plan(@today), on.outside_change: @history.clear())

pub live current = @slot.value
pub live is_example = @slot.found is none
pub live is_unreadable = @slot.is_unreadable
pub live can_undo = @history.can_undo()
pub live can_redo = @history.can_redo()

// The page may stay open for days, while waves begin.
task follow_date {
  loop {
    await sleep(1m)
    @today = day_on_clock()
  }
}

// A tab that was busy or asleep may not have heard of the date, or of another tab's save. So call
// this before reading either to decide on a change.
pub fn catch_up() {
  @today = day_on_clock()
  @slot.read_again()
}

fn day_on_clock() -> Day {
  (locale.local_date(Clock.now()) else panic("the clock has no date")).day_number()
}

// A change that fails is dropped whole.
pub fn change<E>(make_change: fn(edit Plan) fails E) {
  catch_up()
  var next = copy @current
  @history.change(edit next, make_change)
  if next != @current { @slot.set(next) }
}

pub fn undo_change() {
  catch_up()
  var earlier = copy @current
  if @history.undo(edit earlier) { @slot.set(earlier) }
}

pub fn redo_change() {
  catch_up()
  var later = copy @current
  if @history.redo(edit later) { @slot.set(later) }
}
