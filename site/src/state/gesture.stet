// A drag on the calendar. It only makes a draft, and nothing is saved until the pointer is let go.
import ../rules/days { Day, weekday_number }
import ../rules/fleet { Wave }
import ../rules/dragging { Grip }
import ./saved
import ./waves

// A hand wobbles by this many pixels in a click.
const slack = 3.0

pub type Target = empty(department: Text) | wave(wave: Wave, grip: Grip)

data Press { pointer: Int, target: Target, day: Day, x: F64, has_moved: Bool = false }

var press: Press? = none
pub var draft: Wave? = none

pub live is_active = @press is not none

pub fn begin(target: Target, event: PointerEvent) {
  if event.button != 0 or (@press is some(other) and other.pointer != event.id) { return }
  @press = Press { pointer: event.id, target, day: day_under(event), x: event.x }
  @draft = none
}

pub fn follow(event: PointerEvent) {
  held = copy (@press else return)
  if held.pointer != event.id { return }
  if not held.has_moved and (event.x - held.x).abs() <= slack { return }

  @press = Press { ..held, has_moved: true }
  day = day_under(event)
  match held.target {
    :empty(department) => @draft = dragging.drawn(saved.current, department, held.day, day)
    :wave(wave, grip) => {
      @draft =
        dragging.dragged(saved.current, wave, grip, weekday_number(day) - weekday_number(held.day))
      waves.select(wave.id)
    }
  }
}

pub fn finish(event: PointerEvent) {
  held = copy (@press else return)
  if held.pointer != event.id { return }

  match (@draft, held.target) {
    (some(wave), _) => waves.put(wave)
    (none, :wave(wave, _)) => waves.select(wave.id)
    (none, :empty(_)) => waves.select(none)
  }

  cancel()
}

pub fn cancel() {
  @press = none
  @draft = none
}

fn day_under(event: PointerEvent) -> Day {
  calendar = saved.current.settings.calendar()
  offset = (event.x / event.width * F64(calendar.length())).floor()
  calendar.first + offset.to_int_clamped(0, calendar.length() - 1)
}

// A drag is dropped if the plan changes under it, or if the window loses the focus.
task drop_stale_drag {
  restart on saved.current

  loop {
    cancel()
    await Window.wait_for(["blur"])
  }
}
