// Plays a plan through, one day at a time.
import ./days { Day, Span, count_workdays, is_monday_to_friday, is_workday }
import ./fleet { Batch, Wave }
import ./plan { Plan }
import ./rollout { Handover, Rollout, load_on, outranks, replaced_by, taken_from }

part proofs/schedule

// Each wave spreads its phones evenly over its working days, and catches up if it falls behind.
// When waves want more than the desk can manage, the most urgent phones among them go first.
pub fn roll_out(plan: Plan) -> Rollout {
  claim identical(result.plan, plan)

  // A wave never buys more phones than it asked for.
  claim every index, wave in plan.waves { replaced_by(result.handovers, index) <= wave.size }

  // Nor does it ever hold back a phone that could go.
  claim is_schedule(plan, result.handovers)

  // So it falls short only if its department runs out of phones, or the desk is full at its end.
  claim every index, wave in plan.waves {
    replaced_by(result.handovers, index) == wave.size
      or has_no_phones_left(result, wave.department)
      or ends_on_a_full_day(result, wave.span)
  }

  claim terminates

  var rollout = Rollout(plan), done = List.filled(plan.waves.size, 0)
  for day in plan.settings.first_day..plan.settings.last_day + 1 {
    invariant identical(rollout.plan, plan) and is_tally(rollout, done)
    invariant is_schedule_before(plan, rollout.handovers, day) and not rollout.has_passed(day)

    if not is_workday(day) { continue }
    loop {
      invariant identical(rollout.plan, plan) and is_tally(rollout, done)
      invariant is_schedule_before(plan, rollout.handovers, day) and not rollout.has_passed(day)

      decreases plan.settings.daily_limit - load_on(rollout.handovers, day)

      spec before = rollout
      wave = next_to_serve(rollout, day, done) else break
      count = rollout.hand_over(wave, day, due_by(plan.waves[wave], day) - done[wave])
      if count == 0 { break }
      proof next_keeps_schedule(plan, before.handovers, rollout.handovers[before.handovers.size])
      done[wave] += count
    }

    prove is_settled(plan, rollout.handovers, day)
  }

  prove every index, wave in plan.waves {
    replaced_by(rollout.handovers, index) >= wave.size
      or has_no_phones_left(rollout, wave.department)
      or ends_on_a_full_day(rollout, wave.span)
  } by {
    shortfall_has_a_cause(rollout, index)
  }

  rollout
}

spec fn has_no_phones_left(rollout: Rollout, department: Str) -> Bool {
  every index, batch in rollout.plan.batches {
    batch.department != department or rollout.replaced[index] == batch.count
  }
}

// Whether the desk is full on a span's last working day, if it has one.
spec fn ends_on_a_full_day(rollout: Rollout, span: Span) -> Bool {
  every day in span.first..=span.last {
    if is_monday_to_friday(day)
        and count_workdays(span.first, day) == count_workdays(span.first, span.last) {
      load_on(rollout.handovers, day) == rollout.plan.settings.daily_limit
    }
  }
}

// Each handover takes the first chance that the earlier ones leave, and at the end there's none
// left. Only one list of handovers does that.
pub spec fn is_schedule(plan: Plan, handovers: [Handover]) -> Bool {
  is_in_turn(plan, handovers) and every day: Day { is_settled(plan, handovers, day) }
}

spec fn is_in_turn(plan: Plan, handovers: [Handover]) -> Bool {
  opaque
  every index, it in handovers { is_next(plan, handovers[..index], it) }
}

// A handover takes all that it can, and none could be on an earlier day or have more urgent phones.
pub spec fn is_next(plan: Plan, earlier: [Handover], next: Handover) -> Bool {
  opaque
  next.count == could_go(plan, earlier, next.day, next.wave, next.batch)
    and (every day: Day { day >= next.day or is_settled(plan, earlier, day) })
    and every wave in 0..plan.waves.size {
      every batch in 0..plan.batches.size {
        if outranks(plan.batches, batch, next.batch) {
          could_go(plan, earlier, next.day, wave, batch) <= 0
        }
      }
    }
}

spec fn is_settled(plan: Plan, handovers: [Handover], day: Day) -> Bool {
  every wave in 0..plan.waves.size {
    every batch in 0..plan.batches.size { could_go(plan, handovers, day, wave, batch) <= 0 }
  }
}

// How many of a batch's phones a wave could take on a day, after some handovers. They have to be
// due, still in use, and within the desk's limit.
pub spec fn could_go(plan: Plan, earlier: [Handover], day: Day, wave: Int, batch: Int) -> Int {
  (some(taker), some(giver)) = (plan.waves.get(wave), plan.batches.get(batch)) else return 0
  is_running = taker.span.first <= day <= taker.span.last and is_monday_to_friday(day)
  if not is_running or taker.department != giver.department { return 0 }

  due = share_by(taker, day) - replaced_by(earlier, wave)
  in_use = giver.count - taken_from(earlier, batch)
  min(due, min(in_use, plan.settings.daily_limit - load_on(earlier, day)))
}

// A wave's phones in proportion to the working days that it has had, rounded up.
spec fn share_by(wave: Wave, day: Day) -> Int {
  opaque
  workdays = count_workdays(wave.span.first, wave.span.last)
  if workdays == 0 { return 0 }
  (wave.size * count_workdays(wave.span.first, day)).ceil_div(workdays)
}

spec fn is_tally(rollout: Rollout, done: [Int]) -> Bool {
  done.size == rollout.plan.waves.size and every index, wave in rollout.plan.waves {
    done[index] == replaced_by(rollout.handovers, index) and done[index] <= wave.size
  }
}

// How many phones a wave should have replaced by the end of one of its working days.
fn due_by(wave: Wave, day: Day) -> Int {
  proved require wave.span.has(day)
  claim result == share_by(wave, day) and result <= wave.size

  elapsed = Span { first: wave.span.first, last: day }.workdays()
  (wave.size * elapsed).ceil_div(wave.span.workdays())
}

fn next_to_serve(rollout: Rollout, day: Day, done: [Int]) -> Size? {
  proved require done.size == rollout.plan.waves.size
  claim match result {
    some(wave) => wave < done.size
      and rollout.most_urgent(rollout.plan.waves[wave].department) is some(batch)
      and is_best_of(rollout, day, done, rollout.plan.batches.size, (wave, batch))
    none => is_best_of(rollout, day, done, rollout.plan.batches.size, none)
  }

  behind = waves_behind(rollout.plan, day, done)
  if behind.size == 0 { return none }

  var best: (Size, Size)? = none
  for index, batch in rollout.plan.batches {
    invariant is_best_of(rollout, day, done, index, best)
    invariant if best is some((_, found)) { found < index }

    if rollout.waiting(index) == 0 { continue }
    if best is some((_, rival)) and not is_more_urgent(batch, rollout.plan.batches[rival]) {
      continue
    }

    wave = behind.get(batch.department) else continue
    best = (wave, index)
  }

  best?.0
}

// Each department's wave on a day, if it has phones due. Hundreds can share a day, so this saves
// searching the batches for each of them.
fn waves_behind(plan: Plan, day: Day, done: [Int]) -> Map<Text, Size> {
  proved require done.size == plan.waves.size
  claim every department, index in result {
    plan.waves.get(index) is some(wave)
      and wave.department == department
      and wave.span.has(day)
      and done[index] < share_by(wave, day)
  }

  claim every index, wave in plan.waves {
    if wave.span.has(day) and done[index] < share_by(wave, day) { result.has(wave.department) }
  }

  var behind = Map<Text, Size>()
  for index, wave in plan.waves {
    if wave.span.has(day) and done[index] < due_by(wave, day) { behind[wave.department] = index }
  }

  behind
}

fn is_more_urgent(a: Batch, b: Batch) -> Bool {
  if a.support_end == b.support_end {
    a.contract_end < b.contract_end
  } else {
    a.support_end < b.support_end
  }
}
