// What one wave achieves, and how to mend it if it falls short.
import ./costs { Bill }
import ./days { Day, Span }
import ./fleet { Batch, Wave }
import ./pacing
import ./past { leaves_the_past }
import ./plan { Plan }
import ./rollout { Rollout, replaced_by }
import ./room
import ./schedule

pub data Pick { batch: Batch, dates: Span, bill: Bill }

pub data Loss { wave: Wave, phones: Int }

// Each case has the number of phones that the wave asked for and didn't get.
pub type Shortfall = desk_is_full(Int) | no_phones_left(Int) | no_working_day(Int)

// Whether a longer wave could mend it.
pub fn Shortfall.needs_days(self) -> Bool { self is not :no_phones_left(_) }

// The batches that a wave takes phones from, in the order that they go.
pub fn picks(rollout: Rollout, wave: Wave) -> List<Pick> {
  index = rollout.plan.waves.find(wave) else return []
  var by_batch = Map<Size, List<costs.Line>>()
  for line in costs.lines(rollout) {
    if line.wave == index { by_batch.get_or_insert(line.batch, []).push(line) }
  }

  by_batch.map((batch, lines) => {
    dates = lines.filter_map(line => line.day)
    Pick {
      batch: rollout.plan.batches[batch],
      dates: Span { first: dates[0], last: dates[dates.size - 1] },
      bill: costs.add_up(rollout, lines, rollout.plan.settings.calendar()),
    }
  })
}

pub fn shortfall(rollout: Rollout, wave: Wave) -> Shortfall? {
  plan = rollout.plan
  so_far = rollout.handovers.filter(
    it => it.day <= wave.span.last and plan.waves[it.wave].department == wave.department
  )
  missing = wave.size - so_far.filter(it => wave.span.has(it.day)).sum(it => it.count)
  if missing == 0 { return none }
  if plan.daily_need(wave) is none { return :no_working_day(missing) }

  owned = plan.batches.filter(it => it.department == wave.department).sum(it => it.count)
  if so_far.sum(it => it.count) == owned {
    :no_phones_left(missing)
  } else {
    :desk_is_full(missing)
  }
}

// Lengthens a wave until the desk can manage it, at whichever end leaves the plan safer, or its
// last day on a tie. If neither will do alone, it goes as late as it can and then starts earlier.
// It's none if the wave runs out of room, or has begun, since a new pace would change its past.
pub fn stretched_to_fit(plan: Plan, wave: Wave, today: Day) -> Wave? {
  claim if plan.waves.has(wave) and result is some(it) { leaves_the_past(plan, it, today) }

  if wave.has_begun(today) { return none }
  gap = try plan.gaps(wave.department, ignoring: wave.id).first_where(it => it.covers(wave.span))
  free = plan.working_days(wave.department, gap).filter(it => it >= today)
  (first, last) = (wave.span.first, wave.span.last)
  (earlier, later) = (free.filter(it => it < first).reversed(), free.filter(it => it > last))

  rollout = schedule.roll_out(plan)
  by_end = first_fit(rollout, wave, free, later.map(it => Span { first, last: it }))
  by_start = first_fit(rollout, wave, free, earlier.map(it => Span { first: it, last }))
  safer = [by_end, by_start].filter_map(it => it).min_by(it => it.unsupported_days)
  fit = safer else {
    latest = try later.last()
    try first_fit(rollout, wave, free, earlier.map(it => Span { first: it, last: latest }))
  }

  Wave { ..wave, span: fit.span }
}

// Dates that give a wave all the phones that it can get, and the whole plan's days unsupported.
data Fit { span: Span, unsupported_days: Int }

// Each try plays the whole plan through. So once many have failed, they're taken in growing groups,
// and a group is passed over if its longest doesn't fit.
fn first_fit(rollout: Rollout, wave: Wave, free: [Day], spans: [Span]) -> Fit? {
  claim if result is some(fit) { spans.has(fit.span) }

  tries = worth_trying(rollout, wave, free, spans)
  var start: Size = 0
  while start < tries.size {
    last = min(start + start / 25, tries.size - 1)
    if fit_on(rollout.plan, wave, tries[last]) is some(longest) {
      for span in tries[start..last] { return fit_on(rollout.plan, wave, span) else continue }
      return longest
    }

    start = last + 1
  }

  none
}

// Rules out the spans in which more urgent phones leave a wave too little room. One that asks for
// more phones than its department has left needs less, so it keeps them all.
fn worth_trying(rollout: Rollout, wave: Wave, free: [Day], spans: [Span]) -> List<Span> {
  claim every it in result { spans.has(it) }

  batch = room.first_batch(rollout, wave.department, wave.span.first) else return spans
  if phones_left_for(rollout, wave) < wave.size { return spans }

  day_rooms = room.by_day(rollout, batch, free)
  spans.filter(span => {
    pacing.can_finish(wave.size, day_rooms.filter(it => span.has(it.day)).map(it => it.given))
  })
}

// How many of its department's phones are still in use when a wave starts.
fn phones_left_for(rollout: Rollout, wave: Wave) -> Int {
  plan = rollout.plan
  gone = rollout.handovers.filter(
    it => it.day < wave.span.first and plan.waves[it.wave].department == wave.department
  )
  plan.batches.filter(it => it.department == wave.department).sum(it => it.count)
    - gone.sum(it => it.count)
}

fn fit_on(plan: Plan, wave: Wave, span: Span) -> Fit? {
  claim if result is some(fit) { fit.span == span }

  longer = Wave { ..wave, span }
  rollout = schedule.roll_out(plan.with_draft(longer))
  if shortfall(rollout, longer)?.needs_days() == true { return none }
  Fit { span, unsupported_days: costs.total(rollout).unsupported_days }
}

// The waves of other departments that replace fewer phones once a wave is added or stretched.
pub fn crowded_out(plan: Plan, wave: Wave) -> List<Loss> {
  after = schedule.roll_out(plan.with_draft(wave))
  losses_outside(wave.department, schedule.roll_out(plan), after)
}

// The waves that replace fewer phones once the special days have changed.
pub fn dropped(before: Plan, after: Plan) -> List<Loss> {
  losses_outside(none, schedule.roll_out(before), schedule.roll_out(after))
}

// This matches waves by their places in the list, which no new wave, stretch or entry changes.
fn losses_outside(department: Str?, before: Rollout, after: Rollout) -> List<Loss> {
  spec places = range_list(0, before.plan.waves.size)
  claim result.size == places.count(index => loss_of(department, before, after, index) > 0)
  claim result.sum(it => it.phones)
    == places.sum(index => loss_of(department, before, after, index))

  // No wave loses phones without being named.
  claim every index, wave in before.plan.waves {
    loss_of(department, before, after, index) == 0 or any it in result { it.wave == wave }
  }

  var losses = List<Loss>()
  for index, wave in before.plan.waves {
    phones = replaced_in(before, index) - replaced_in(after, index)
    if phones > 0 and wave.department != department { losses.push(Loss { wave, phones }) }
  }

  losses
}

// A wave's gain makes up for no other's loss.
spec fn loss_of(left_out: Str?, before: Rollout, after: Rollout, index: Int) -> Int {
  if before.plan.waves.get(index) is some(wave) and wave.department == left_out { return 0 }
  max(replaced_by(before.handovers, index) - replaced_by(after.handovers, index), 0)
}

fn replaced_in(rollout: Rollout, wave: Size) -> Int {
  claim result == replaced_by(rollout.handovers, wave)

  rollout.handovers.sum(it => if it.wave == wave { it.count } else { 0 })
}
