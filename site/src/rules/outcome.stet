// What one wave achieves, and how to mend it if it falls short.
import ./costs { Bill }
import ./days { Day, Span, workday_number }
import ./fleet { Batch, Wave }
import ./placing { Grip }
import ./plan { Plan }
import ./rollout { Rollout, replaced_by }
import ./schedule

pub data Pick { batch: Batch, dates: Span, bill: Bill }

pub data Loss { wave: Wave, phones: Int }

// Each case has the number of phones that the wave asked for and didn't get.
pub type Shortfall = desk_is_full(Int) | no_phones_left(Int) | no_working_day(Int)

// Whether a longer wave could mend it.
pub fn Shortfall.needs_days(self) -> Bool { self is not :no_phones_left(_) }

// The batches that a wave takes phones from, in the order that they go.
pub fn picks(rollout: Rollout, wave: Wave) -> List<Pick> {
  index = rollout.plan.waves.find(wave) else return []
  var by_batch = Map<Size, List<costs.Line>>()
  for line in costs.lines(rollout) {
    if line.wave == index { by_batch.get_or_insert(line.batch, []).push(line) }
  }

  by_batch.map((batch, lines) => {
    dates = lines.filter_map(line => line.day)
    Pick {
      batch: rollout.plan.batches[batch],
      dates: Span { first: dates[0], last: dates[dates.size - 1] },
      bill: costs.add_up(rollout, lines, rollout.plan.settings.calendar()),
    }
  })
}

pub fn shortfall(rollout: Rollout, wave: Wave) -> Shortfall? {
  plan = rollout.plan
  so_far = rollout.handovers.filter(
    it => it.day <= wave.span.last and plan.waves[it.wave].department == wave.department
  )
  missing = wave.size - so_far.filter(it => wave.span.has(it.day)).sum(it => it.count)
  if missing == 0 { return none }
  if plan.daily_need(wave) is none { return :no_working_day(missing) }

  owned = plan.batches.filter(it => it.department == wave.department).sum(it => it.count)
  if so_far.sum(it => it.count) == owned {
    :no_phones_left(missing)
  } else {
    :desk_is_full(missing)
  }
}

// Lengthens a wave until the desk can manage it, first at its end and then at its start. It's none
// if the wave runs out of room before that, or has begun, since a new pace would change its past.
pub fn stretched_to_fit(plan: Plan, wave: Wave, today: Day) -> Wave? {
  claim if plan.waves.has(wave) and result is some(it) { placing.leaves_the_past(plan, it, today) }

  if wave.has_begun(today) { return none }
  var longer = wave
  for grip in [Grip.end, Grip.start] {
    invariant longer.id == wave.id and longer.span.first >= today

    reach = plan.settings.calendar().length()
    widest = placing.dragged(plan, longer, grip, if grip == :end { reach } else { -reach })
    open_days = plan.working_days(wave.department, widest.span).filter(it => it >= today)
    loop {
      // Each try plays the whole plan through, so the steps grow with the wave.
      step = 1 + open_days.count(it => longer.span.has(it)) / 25
      distance = weekdays_to_gain(step, longer.span, grip, open_days) else break
      next = placing.dragged(plan, longer, grip, distance)
      if next.span.workdays() <= longer.span.workdays() or next.has_begun(today) { break }
      rollout = schedule.roll_out(placing.with_draft(plan, next))
      if shortfall(rollout, next)?.needs_days() != true { return next }
      longer = next
    }
  }

  none
}

// How far to drag one end of a span so that it gains `count` of the open days, or as many as there
// are on that side.
fn weekdays_to_gain(count: Size, span: Span, grip: Grip, open_days: [Day]) -> Int? {
  (edge, beyond) = if grip == :end {
    (workday_number(span.last + 1) - 1, open_days.filter(it => it > span.last))
  } else {
    (workday_number(span.first), open_days.filter(it => it < span.first).reversed())
  }

  workday_number(try beyond[..min(count, beyond.size)].last()) - edge
}

// The waves of other departments that replace fewer phones once a wave is added or stretched.
pub fn crowded_out(plan: Plan, wave: Wave) -> List<Loss> {
  after = schedule.roll_out(placing.with_draft(plan, wave))
  losses_outside(wave.department, schedule.roll_out(plan), after)
}

// The waves that replace fewer phones once the special days have changed.
pub fn dropped(before: Plan, after: Plan) -> List<Loss> {
  losses_outside(none, schedule.roll_out(before), schedule.roll_out(after))
}

// This matches waves by their places in the list, which no new wave, stretch or entry changes.
fn losses_outside(department: Str?, before: Rollout, after: Rollout) -> List<Loss> {
  spec places = range_list(0, before.plan.waves.size)
  claim result.size == places.count(index => loss_of(department, before, after, index) > 0)
  claim result.sum(it => it.phones)
    == places.sum(index => loss_of(department, before, after, index))

  // No wave loses phones without being named.
  claim every index, wave in before.plan.waves {
    loss_of(department, before, after, index) == 0 or any it in result { it.wave == wave }
  }

  var losses = List<Loss>()
  for index, wave in before.plan.waves {
    phones = replaced_in(before, index) - replaced_in(after, index)
    if phones > 0 and wave.department != department { losses.push(Loss { wave, phones }) }
  }

  losses
}

// A wave's gain makes up for no other's loss.
spec fn loss_of(left_out: Str?, before: Rollout, after: Rollout, index: Int) -> Int {
  if before.plan.waves.get(index) is some(wave) and wave.department == left_out { return 0 }
  max(replaced_by(before.handovers, index) - replaced_by(after.handovers, index), 0)
}

fn replaced_in(rollout: Rollout, wave: Size) -> Int {
  claim result == replaced_by(rollout.handovers, wave)

  rollout.handovers.sum(it => if it.wave == wave { it.count } else { 0 })
}
