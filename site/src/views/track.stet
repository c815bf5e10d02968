// The strip in which a department's waves are drawn, moved and stretched.
import ../rules/days { Day, Span }
import ../rules/fleet { Wave }
import ../rules/dragging { Grip }
import ../state/figures
import ../state/gesture { Target }
import ../state/waves
import ./rows { During }
import ./words

const weekdays_in_week = 5

pub view Track(department: Str) {
  // A press on a wave is noted here, and then bubbles to the track, which knows the day.
  var pressed: Target? = none

  own = figures.plan.waves_of(department)

  <div
    class="track"
    on.pointerdown={gesture.begin(@pressed.take() else :empty(department), event)}
    on.pointermove={gesture.follow(event)}
    on.pointerup={gesture.finish(event)}
    on.pointercancel={gesture.cancel()}
  >
    if own.is_empty() {
      <span class="hint">"Drag here to draw a wave, or press +"</span>
    }
    for index, wave in figures.plan.waves {
      if wave.department != department { continue }
      next = own.first_where(it => it.span.first > wave.span.last)
      <Bar
        wave={wave}
        replaced={figures.wave_bills[index].replaced}
        previous={own.last_where(it => it.span.last < wave.span.first)?.span}
        free_until={next?.span.first else figures.calendar.last + 1}
        on.press={@pressed = :wave(wave, value)}
      />
    }
  </div>
}

// A narrow wave has its size beside it, if that fits before the day `free_until`. Its grips keep
// clear of the wave that starts then, and of the `previous` one.
view Bar(wave: Wave, replaced: Int, previous: Span?, free_until: Day, on.press: Grip) {
  fn press_key(event: KeyEvent) {
    if gesture.is_active or event.alt or event.ctrl or event.meta { return }
    grip = if event.shift { Grip.end } else { Grip.whole }
    match event.key {
      "ArrowLeft" => waves.nudge(wave, grip, -weekdays_in_week)
      "ArrowRight" => waves.nudge(wave, grip, weekdays_in_week)
      "Delete" | "Backspace" => waves.remove(wave.id)
      else => return
    }

    event.prevent_default()
  }

  label = if replaced < wave.size { "{replaced}/{wave.size}" } else { "{replaced}" }
  length = F64(wave.span.length())

  <During
    span={wave.span}
    class="wave"
    class.short={replaced < wave.size}
    style.--characters={label.size}
    style.--reach={F64(free_until - wave.span.first) / length}
    style.--since-start={previous.map(it => F64(wave.span.first - it.first) / length)}
    style.--since-end={previous.map(it => F64(wave.span.first - it.last - 1) / length)}
  >
    <button
      class="plain"
      aria-label={figures.plan.wave_name(wave)}
      aria-description="{words.dates(wave.span)}, {replaced} of {words.phones(wave.size)}"
      aria-pressed={waves.selected?.id == wave.id}
      on.pointerdown={if event.target_is_self { on.press(:whole) }}
      on.click={waves.select(wave.id)}
      on.keydown={press_key(event)}
    >
      <span class="grip from" on.pointerdown={on.press(:start)}></span>
      <span class="room"><span class="count">{label}</span></span>
      <span class="grip to" on.pointerdown={on.press(:end)}></span>
    </button>
    if gesture.draft?.id == wave.id { <Readout wave={wave} missing={wave.size - replaced}/> }
  </During>
}

// It's on whichever side of the wave has more room.
view Readout(wave: Wave, missing: Int) {
  is_before = wave.span.first - figures.calendar.first > figures.calendar.last - wave.span.last

  <span class="readout" class.before={is_before}>
    {words.dates(wave.span)}
    if figures.plan.daily_need(wave) is some(need) { " · {need} a day" }
    if missing > 0 { " · {missing} short" }
  </span>
}
