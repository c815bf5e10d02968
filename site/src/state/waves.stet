// Which wave is selected, and what can be done to waves.
import widgets/toasts
import ../rules/adding
import ../rules/dragging { Grip }
import ../rules/fleet { Wave }
import ../rules/losses
import ../rules/stretching
import ../rules/suggestion
import ../rules/timing
import ./saved
import ./warnings

var selected_id: Int? = none

pub live selected = if @selected_id is some(id) { saved.current.wave(id) } else { none }

pub fn select(id: Int?) { @selected_id = id }

// Saves a wave and selects it, or else says why it can't be saved.
pub fn put(wave: Wave) {
  saved.change((edit plan) => plan.put_wave(wave)) catch refusal {
    return toasts.show(refusal.reason, kind: :warning)
  }

  select(wave.id)
}

pub fn add(department: Str) {
  saved.catch_up()
  match adding.proposed(saved.current, department, saved.today) {
    some(wave) => put_and_warn(wave)
    none => toasts.show("{department} has no room for a wave from today on.", kind: :warning)
  }
}

pub fn nudge(wave: Wave, grip: Grip, weekdays: Int) {
  put(dragging.dragged(saved.current, wave, grip, weekdays))
}

pub fn remove(id: Int) { saved.change((edit plan) => plan.remove_wave(id)) }

pub fn stretch_to_fit(wave: Wave) {
  saved.catch_up()
  if not saved.current.waves.has(wave) {
    return toasts.show("This wave was changed in another tab.", kind: :warning)
  }

  longer = stretching.stretched_to_fit(saved.current, wave, saved.today) else return toasts.show(
    "There's no room to stretch it. Move it, or ask for fewer phones.",
    kind: :warning,
  )

  put_and_warn(longer)
}

// A wave whose dates the page chose may crowd out another department's.
fn put_and_warn(wave: Wave) {
  lost = losses.crowded_out(saved.current, wave)
  put(wave)
  warnings.of_losses(saved.current, lost, "other waves")
}

pub fn make_move(moved: Wave) {
  saved.catch_up()
  today = saved.today
  saved.change((edit plan) => timing.make_move(edit plan, moved, today)) catch refusal {
    toasts.show(refusal.reason, kind: :warning)
  }
}

pub fn suggest() {
  saved.catch_up()
  today = saved.today
  saved.change((edit plan) => suggestion.redraw(edit plan, today))
  select(none)
  toasts.show(
    "The waves are redrawn for security first, then for fees. Check the budget, or Undo.",
    duration: 8s,
  )
}
