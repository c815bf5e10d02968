// Plays a plan through, one day at a time.
import ./days { Day, is_weekday }
import ./fleet { Wave }
import ./plan { Plan }
import ./rollout { Handover, Rollout, load_on, outranks, replaced_by, taken_from }
import ./special_days { Entry, count_working_days, works_on, is_working_day }

part proofs/schedule

// Each wave spreads its phones evenly over its working days, and catches up if it falls behind.
// When waves want more than the desk can manage, the most urgent phones among them go first.
pub fn roll_out(plan: Plan) -> Rollout {
  claim identical(result.plan, plan)

  // A wave never buys more phones than it asked for.
  claim every index, wave in plan.waves { replaced_by(result.handovers, index) <= wave.size }

  // Nor does it ever hold back a phone that could go.
  claim is_schedule(plan, result.handovers)

  // So it falls short only if its department runs out of phones, or the desk is full at its end.
  claim every index, wave in plan.waves {
    replaced_by(result.handovers, index) == wave.size
      or has_no_phones_left(result, wave.department)
      or ends_on_a_full_day(result, wave)
  }

  claim terminates

  dues = plan.waves.map(wave => dues_of(plan, wave))
  var rollout = Rollout(plan), done = List.filled(plan.waves.size, Size(0))
  for day in plan.settings.first_day..plan.settings.last_day + 1 {
    invariant identical(rollout.plan, plan) and is_tally(rollout, done)
    invariant is_schedule_before(plan, rollout.handovers, day) and not rollout.has_passed(day)

    if not is_weekday(day) { continue }
    loop {
      invariant identical(rollout.plan, plan) and is_tally(rollout, done)
      invariant is_schedule_before(plan, rollout.handovers, day) and not rollout.has_passed(day)

      decreases plan.limit_on(day) - load_on(rollout.handovers, day)

      spec before = rollout
      wave = next_to_serve(rollout, day, dues, done) else break
      due = dues[wave][day - plan.waves[wave].span.first]
      count = rollout.hand_over(wave, day, due - done[wave])
      if count == 0 { break }
      proof next_keeps_schedule(plan, before.handovers, rollout.handovers[before.handovers.size])
      done[wave] += count
    }

    prove is_settled(plan, rollout.handovers, day)
  }

  prove every index, wave in plan.waves {
    replaced_by(rollout.handovers, index) >= wave.size
      or has_no_phones_left(rollout, wave.department)
      or ends_on_a_full_day(rollout, wave)
  } by {
    shortfall_has_a_cause(rollout, index)
  }

  rollout
}

spec fn has_no_phones_left(rollout: Rollout, department: Str) -> Bool {
  every index, batch in rollout.plan.batches {
    batch.department != department or rollout.replaced[index] == batch.count
  }
}

// Whether the desk is full on a wave's last working day, if it has one.
spec fn ends_on_a_full_day(rollout: Rollout, wave: Wave) -> Bool {
  every day in wave.span.first..=wave.span.last {
    if is_last_working_day(rollout.plan.special_days, wave, day) {
      load_on(rollout.handovers, day) == rollout.plan.limit_on(day)
    }
  }
}

spec fn is_last_working_day(entries: [Entry], wave: Wave, day: Day) -> Bool {
  is_running(entries, wave, day)
    and count_working_days(entries, wave.department, wave.span.first, day)
      == count_working_days(entries, wave.department, wave.span.first, wave.span.last)
}

spec fn is_running(entries: [Entry], wave: Wave, day: Int) -> Bool {
  wave.span.first <= day <= wave.span.last and works_on(entries, wave.department, day)
}

// Each handover takes the first chance that the earlier ones leave, and at the end there's none
// left. Only one list of handovers does that.
pub spec fn is_schedule(plan: Plan, handovers: [Handover]) -> Bool {
  is_in_turn(plan, handovers) and every day: Day { is_settled(plan, handovers, day) }
}

spec fn is_in_turn(plan: Plan, handovers: [Handover]) -> Bool {
  opaque
  every index, it in handovers { is_next(plan, handovers[..index], it) }
}

// A handover takes all that it can, and none could be on an earlier day or have more urgent phones.
pub spec fn is_next(plan: Plan, earlier: [Handover], next: Handover) -> Bool {
  opaque
  next.count == could_go(plan, earlier, next.day, next.wave, next.batch)
    and (every day: Day { day >= next.day or is_settled(plan, earlier, day) })
    and every wave in 0..plan.waves.size {
      every batch in 0..plan.batches.size {
        if outranks(plan.batches, batch, next.batch) {
          could_go(plan, earlier, next.day, wave, batch) <= 0
        }
      }
    }
}

spec fn is_settled(plan: Plan, handovers: [Handover], day: Day) -> Bool {
  every wave in 0..plan.waves.size {
    every batch in 0..plan.batches.size { could_go(plan, handovers, day, wave, batch) <= 0 }
  }
}

// How many of a batch's phones a wave could take on a day, after some handovers. They have to be
// due, still in use, and within the desk's limit.
pub spec fn could_go(plan: Plan, earlier: [Handover], day: Day, wave: Int, batch: Int) -> Int {
  (some(taker), some(giver)) = (plan.waves.get(wave), plan.batches.get(batch)) else return 0
  if not is_running(plan.special_days, taker, day) or taker.department != giver.department {
    return 0
  }

  due = share_by(plan.special_days, taker, day) - replaced_by(earlier, wave)
  in_use = giver.count - taken_from(earlier, batch)
  min(due, min(in_use, plan.limit_on(day) - load_on(earlier, day)))
}

// A wave's phones in proportion to the working days that it has had, rounded up.
spec fn share_by(entries: [Entry], wave: Wave, day: Int) -> Int {
  opaque
  working_days = count_working_days(entries, wave.department, wave.span.first, wave.span.last)
  if working_days == 0 { return 0 }
  (wave.size * count_working_days(entries, wave.department, wave.span.first, day)).ceil_div(
    working_days
  )
}

spec fn is_tally(rollout: Rollout, done: [Size]) -> Bool {
  done.size == rollout.plan.waves.size and every index, wave in rollout.plan.waves {
    done[index] == replaced_by(rollout.handovers, index) and done[index] <= wave.size
  }
}

// For each of a wave's days, how many phones it should have replaced by the end of it. Nothing is
// due on a day that isn't a working one.
fn dues_of(plan: Plan, wave: Wave) -> List<Int> {
  claim result.size == wave.span.length() and are_dues_of(plan.special_days, wave, result)

  working_days = plan.working_days(wave.department, wave.span).size
  var dues = List<Int>(), elapsed = 0
  for day in wave.span.first..wave.span.last + 1 {
    invariant dues.size == day - wave.span.first and are_dues_of(plan.special_days, wave, dues)
    invariant elapsed
      == count_working_days(plan.special_days, wave.department, wave.span.first, day - 1)

    proof share_is_within_size(plan.special_days, wave, day)
    if is_working_day(plan.special_days, wave.department, day) {
      elapsed += 1
      dues.push((wave.size * elapsed).ceil_div(working_days))
    } else {
      dues.push(0)
    }
  }

  dues
}

fn next_to_serve(rollout: Rollout, day: Day, dues: [List<Int>], done: [Size]) -> Size? {
  proved require done.size == rollout.plan.waves.size, are_dues(rollout.plan, dues)
  claim match result {
    some(wave) => wave < done.size
      and rollout.most_urgent(rollout.plan.waves[wave].department) is some(batch)
      and is_best_of(rollout, day, done, rollout.plan.batches.size, (wave, batch))
    none => is_best_of(rollout, day, done, rollout.plan.batches.size, none)
  }

  behind = waves_behind(rollout.plan, day, dues, done)
  if behind.size == 0 { return none }

  var best: (Size, Size)? = none
  for index, batch in rollout.plan.batches {
    invariant is_best_of(rollout, day, done, index, best)
    invariant if best is some((_, found)) { found < index }

    if rollout.waiting(index) == 0 { continue }
    if best is some((_, rival)) and not batch.is_more_urgent_than(rollout.plan.batches[rival]) {
      continue
    }

    wave = behind.get(batch.department) else continue
    best = (wave, index)
  }

  best?.0
}

// Each department's wave on a day, if it has phones due. Hundreds can share a day, so this saves
// searching the batches for each of them.
fn waves_behind(plan: Plan, day: Day, dues: [List<Int>], done: [Size]) -> Map<Text, Size> {
  proved require done.size == plan.waves.size, are_dues(plan, dues)
  claim every department, index in result {
    plan.waves.get(index) is some(wave)
      and wave.department == department
      and is_behind(plan.special_days, wave, day, done[index])
  }

  claim every index, wave in plan.waves {
    if is_behind(plan.special_days, wave, day, done[index]) { result.has(wave.department) }
  }

  var behind = Map<Text, Size>()
  for index, wave in plan.waves {
    if wave.span.has(day) and done[index] < dues[index][day - wave.span.first] {
      behind[wave.department] = index
    }
  }

  behind
}
