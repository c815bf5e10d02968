// What it would cost to move the selected wave, week by week.
import widgets/list_keys
import ../rules/fleet { Money, Wave }
import ../rules/timing { Shift, weeks_each_way }
import ../state/figures
import ../state/gesture
import ../state/saved
import ../state/waves
import ./shapes
import ./words { money }

pub view EarlyOrLate(wave: Wave) {
  <div class="part" class.stale={gesture.draft is not none}>
    <h3>"The price of going early or late"</h3>
    if wave.has_begun(saved.today) {
      <small class="muted">"This wave has already begun, so its moves aren't priced."</small>
    } else {
      <Moves wave={wave}/>
    }
  </div>
}

// This plays the plan through some fifty times, so it follows the saved plan and not a drag.
view Moves(wave: Wave) {
  live shifts = timing.shifts(saved.current, wave, saved.today)

  <Curve shifts={@shifts}/>
  <ul class="legend">
    <li class="phase-contract">"Exit fees"</li>
    <li class="phase-unsupported">
      "Risk, at {money(saved.current.settings.daily_risk)} a phone-day"
    </li>
    if @shifts.any(it => it.phones_lost > 0) {
      <li class="crowded">
        "Desk too busy" if not saved.current.special_days.is_empty() { ", closed or frozen" }
      </li>
    }
  </ul>
  <div class="moves">
    for shift in @shifts key shift.weeks {
      if shift.weeks.abs() != 4 { continue }
      <button class="small" on.click={waves.make_move(shift.wave)}>
        {distance(shift)} <b>{price(shift)}</b>
      </button>
    }
  </div>
  if timing.cheapest(wave, @shifts, saved.today) is some(best) {
    <button class="primary" on.click={waves.make_move(best.wave)}>
      "Go {distance(best)} and save {money(-best.extra_cost)}"
    </button>
    // A saving in fees can be paid for in security, which the sum alone would hide.
    added_days = best.bill.unsupported_days - figures.total.unsupported_days
    if added_days > 0 {
      <small class="late">"That adds {words.phone_days(added_days)} without updates."</small>
    }
  } else {
    <small class="muted">"No better week is open within half a year of this one."</small>
  }
}

// What the plan costs wherever this wave goes is taken off, to leave the part that a move changes.
view Curve(shifts: [Shift]) {
  // Tab comes to the planned week, and the arrow keys go to the others.
  fn press_key(event: KeyEvent, from: Size) {
    if event.alt or event.ctrl or event.meta { return }
    move = list_keys.move_for(event.key, :row) else return
    next = list_keys.item_after(move, from, shifts.size, :stop, _ => true) else return
    Window.focus("week-{shifts[next].weeks}")
    event.prevent_default()
  }

  fn choose(shift: Shift) {
    waves.make_move(shift.wave)
    Window.focus("week-0")
  }

  settings = saved.current.settings
  fees = above_least(shifts.map(it => it.bill.exit_fees))
  risks = above_least(shifts.map(it => it.bill.risk(settings)))
  top = List.filled_by(shifts.size, i => fees[i] + risks[i]).max() else 0

  <div>
    <div class="curve" role="group" aria-label="Weeks to move to">
      for index, shift in shifts key shift.weeks {
        label = if shift.weeks == 0 { "As planned" } else { "{distance(shift)}: {price(shift)}" }
        <button
          class="plain week"
          class.now={shift.weeks == 0}
          class.crowded={shift.phones_lost > 0}
          id="week-{shift.weeks}"
          tabindex={if shift.weeks == 0 { 0 } else { -1 }}
          aria-label={label}
          data-tip={label}
          style.left="{shapes.percent(shift.weeks + weeks_each_way, weeks_each_way * 2 + 1)}%"
          style.width="{shapes.percent(1, weeks_each_way * 2 + 1)}%"
          on.click={choose(shift)}
          on.keydown={press_key(event, index)}
        >
          <span
            class="phase-unsupported"
            style.height="{shapes.percent(risks[index], top)}%"
          ></span>
          <span class="phase-contract" style.height="{shapes.percent(fees[index], top)}%"></span>
        </button>
      }
    </div>
    <div class="ends"><span>"← Earlier"</span><b>"As planned"</b><span>"Later →"</span></div>
  </div>
}

fn above_least(amounts: [Money]) -> List<Int> {
  least = amounts.min() else return []
  amounts.map(amount => (amount - least).units)
}

fn distance(shift: Shift) -> Text {
  weeks = shift.weeks.abs().with_noun("week", "weeks")
  if shift.weeks < 0 { "{weeks} earlier" } else { "{weeks} later" }
}

fn price(shift: Shift) -> Text {
  loss = if shift.phones_lost > 0 { ", drops {words.phones(shift.phones_lost)}" } else { "" }
  if shift.extra_cost > 0 { return "{money(shift.extra_cost)} more{loss}" }
  if shift.extra_cost < 0 { return "{money(-shift.extra_cost)} less{loss}" }
  "same cost{loss}"
}
