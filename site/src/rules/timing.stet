// Prices going early or late, by playing the whole plan through with one wave moved.
import ./costs { Bill }
import ./days { Day }
import ./fleet { Money, Settings, Wave }
import ./past { have_same_past, leaves_the_past }
import ./plan { Plan }
import ./schedule

pub const weeks_each_way = 26

// `bill` is the whole plan's. `extra_cost` is what the move adds to its exit fees and its risk, and
// `phones_lost` counts the phones that are replaced now, and then wouldn't be.
pub data Shift { weeks: Int, wave: Wave, bill: Bill, extra_cost: Money, phones_lost: Int }

// Weeks at which the wave would start before today, leave the calendar or overlap another are left
// out. A wave that has begun has no moves.
pub fn shifts(plan: Plan, wave: Wave, today: Day) -> List<Shift> {
  claim every shift in result {
    is_quoted(shift, wave, costs.total(schedule.roll_out(plan)), plan.settings)
  }

  claim every shift in result { is_borne_out(shift, plan) }

  // No move that's priced starts a wave before today, or adds, drops or changes a handover before
  // it.
  claim every shift in result { leaves_the_past(plan, shift.wave, today) }
  claim every shift in result { have_same_past(plan, plan.with_draft(shift.wave), today) } by {
    past.no_past_handover_changes(plan, shift.wave, today)
  }

  before = schedule.roll_out(plan)
  now = costs.total(before)
  var found = List<Shift>()
  for weeks in -weeks_each_way..=weeks_each_way {
    invariant every shift in found { is_borne_out(shift, plan) }
    invariant every shift in found { leaves_the_past(plan, shift.wave, today) }

    moved = Wave { ..wave, span: wave.span.shifted(weeks * 7) }
    if not is_still_possible(plan, moved, today) { continue }
    trial = plan.with_draft(moved)
    if not trial.waves.has(moved) { continue }

    after = schedule.roll_out(trial)
    bill = costs.total(after)
    extra_cost = bill.timing_cost(plan.settings) - now.timing_cost(plan.settings)
    phones_lost = count_lost(before.replaced, after.replaced)
    found.push(Shift { weeks, wave: moved, bill, extra_cost, phones_lost })
  }

  found
}

fn is_still_possible(plan: Plan, moved: Wave, today: Day) -> Bool {
  claim result == leaves_the_past(plan, moved, today)

  not moved.has_begun(today) and plan.wave(moved.id)?.has_begun(today) != true
}

// One batch's gain doesn't make up for another's loss.
fn count_lost(before: [Int], after: [Int]) -> Int {
  require before.size == after.size
  claim result == range_list(0, before.size).sum(batch => max(before[batch] - after[batch], 0))
  claim (result <= 0) == every batch, count in before { after[batch] >= count }

  var lost = 0
  for batch, count in before { lost += max(count - after[batch], 0) }
  lost
}

// A move changes only its wave's dates, and its price is the difference between two bills.
spec fn is_quoted(shift: Shift, wave: Wave, now: Bill, settings: Settings) -> Bool {
  added_fees = shift.bill.exit_fees.units - now.exit_fees.units
  added_days = shift.bill.unsupported_days - now.unsupported_days
  shift.wave == Wave { ..wave, span: shift.wave.span }
    and shift.wave.span.first - wave.span.first == shift.weeks * 7
    and shift.wave.span.last - wave.span.last == shift.weeks * 7
    and shift.extra_cost.units == added_fees + settings.daily_risk.units * added_days
}

// Once a move is made, the plan has the bill that was quoted. And the move says that it loses no
// phones just if no batch then has fewer replaced.
spec fn is_borne_out(shift: Shift, plan: Plan) -> Bool {
  (before, after) = (schedule.roll_out(plan), schedule.roll_out(plan.with_draft(shift.wave)))
  keeps_all = every batch, count in before.replaced {
    after.replaced.get(batch) is some(it) and it >= count
  }

  after.plan.waves.has(shift.wave)
    and shift.bill == costs.total(after)
    and shift.phones_lost == count_lost(before.replaced, after.replaced)
    and (shift.phones_lost <= 0) == keeps_all
}

// The nearest of a wave's moves that save the most, if any saves at all.
pub fn cheapest(wave: Wave, options: [Shift], today: Day) -> Shift? {
  // The advice never costs money, saves it by dropping phones, or sends a wave into the past.
  claim if result is some(best) {
    best.extra_cost < 0 and best.phones_lost <= 0 and best.wave.span.first >= today
  }

  // Nor does it take a wave out of the past.
  claim if wave.span.first < today { result is none }

  // Otherwise it's one of the options, and none that keeps those rules saves more.
  claim if result is some(best) { options.has(best) }
  claim every it in options {
    if min(wave.span.first, it.wave.span.first) >= today and it.phones_lost <= 0 {
      (result?.extra_cost else 0) <= it.extra_cost
    }
  }

  if wave.has_begun(today) { return none }
  savings =
    options.filter(it => it.extra_cost < 0 and it.phones_lost <= 0 and it.wave.span.first >= today)
  savings.min_by(it => (it.extra_cost.units, it.weeks.abs()))
}

// Makes a priced move, unless the date has overtaken it since it was offered.
pub fn make_move(edit plan: Plan, moved: Wave, today: Day) {
  claim have_same_past(old plan, plan, today) by {
    past.later_waves_leave_the_past(old plan, plan, today)
  }

  spec is_in_time = moved.span.first >= today
    and every it in old plan.waves { it.id != moved.id or it.span.first >= today }
  claim if is_in_time { fails or plan.waves.has(moved) } else { identical(plan, old plan) }

  if is_still_possible(plan, moved, today) { plan.put_wave(moved) }
}
