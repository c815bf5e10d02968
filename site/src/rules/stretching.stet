// The search behind Stretch to fit.
import ./costs
import ./days { Day, Span }
import ./fleet { Wave }
import ./outcome
import ./pacing
import ./past { leaves_the_past }
import ./plan { Plan }
import ./rollout { Rollout }
import ./room
import ./schedule

// Lengthens a wave until the desk can manage it, at whichever end leaves the plan safer, or its
// last day on a tie. If neither will do alone, it goes as late as it can and then starts earlier.
// It's none if the wave runs out of room, or has begun, since a new pace would change its past.
pub fn stretched_to_fit(plan: Plan, wave: Wave, today: Day) -> Wave? {
  claim if plan.waves.has(wave) and result is some(it) { leaves_the_past(plan, it, today) }

  if wave.has_begun(today) { return none }
  gap = try plan.gaps(wave.department, ignoring: wave.id).first_where(it => it.covers(wave.span))
  free = plan.working_days(wave.department, gap).filter(it => it >= today)
  (first, last) = (wave.span.first, wave.span.last)
  (earlier, later) = (free.filter(it => it < first).reversed(), free.filter(it => it > last))

  rollout = schedule.roll_out(plan)
  by_end = first_fit(rollout, wave, free, later.map(it => Span { first, last: it }))
  by_start = first_fit(rollout, wave, free, earlier.map(it => Span { first: it, last }))
  safer = [by_end, by_start].filter_map(it => it).min_by(it => it.unsupported_days)
  fit = safer else {
    latest = try later.last()
    try first_fit(rollout, wave, free, earlier.map(it => Span { first: it, last: latest }))
  }

  Wave { ..wave, span: fit.span }
}

// Dates that give a wave all the phones that it can get, and the whole plan's days unsupported.
data Fit { span: Span, unsupported_days: Int }

// Each try plays the whole plan through. So once many have failed, they're taken in growing groups,
// and a group is passed over if its longest doesn't fit.
fn first_fit(rollout: Rollout, wave: Wave, free: [Day], spans: [Span]) -> Fit? {
  claim if result is some(fit) { spans.has(fit.span) }

  tries = worth_trying(rollout, wave, free, spans)
  var start: Size = 0
  while start < tries.size {
    last = min(start + start / 25, tries.size - 1)
    if fit_on(rollout.plan, wave, tries[last]) is some(longest) {
      for span in tries[start..last] { return fit_on(rollout.plan, wave, span) else continue }
      return longest
    }

    start = last + 1
  }

  none
}

// Rules out the spans in which more urgent phones leave a wave too little room. One that asks for
// more phones than its department has left needs less, so it keeps them all.
fn worth_trying(rollout: Rollout, wave: Wave, free: [Day], spans: [Span]) -> List<Span> {
  claim every it in result { spans.has(it) }

  batch = room.first_batch(rollout, wave.department, wave.span.first) else return spans
  if phones_left_for(rollout, wave) < wave.size { return spans }

  day_rooms = room.by_day(rollout, batch, free)
  spans.filter(span => {
    pacing.can_finish(wave.size, day_rooms.filter(it => span.has(it.day)).map(it => it.given))
  })
}

// How many of its department's phones are still in use when a wave starts.
fn phones_left_for(rollout: Rollout, wave: Wave) -> Int {
  plan = rollout.plan
  gone = rollout.handovers.filter(
    it => it.day < wave.span.first and plan.waves[it.wave].department == wave.department
  )
  plan.batches.filter(it => it.department == wave.department).sum(it => it.count)
    - gone.sum(it => it.count)
}

fn fit_on(plan: Plan, wave: Wave, span: Span) -> Fit? {
  claim if result is some(fit) { fit.span == span }

  longer = Wave { ..wave, span }
  rollout = schedule.roll_out(plan.with_draft(longer))
  if outcome.shortfall(rollout, longer)?.needs_days() == true { return none }
  Fit { span, unsupported_days: costs.total(rollout).unsupported_days }
}
