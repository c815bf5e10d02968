// Why playing a plan through gives its schedule.
part of schedule

spec fn is_schedule_before(plan: Plan, handovers: [Handover], today: Day) -> Bool {
  is_in_turn(plan, handovers)
    and every day: Day { day >= today or is_settled(plan, handovers, day) }
}

spec fn are_dues(plan: Plan, dues: [List<Int>]) -> Bool {
  dues.size == plan.waves.size and every index, wave in plan.waves {
    dues[index].size == wave.span.length() and are_dues_of(plan.special_days, wave, dues[index])
  }
}

spec fn are_dues_of(entries: [Entry], wave: Wave, dues: [Int]) -> Bool {
  every offset, due in dues {
    day = wave.span.first + offset
    due <= wave.size
      and due == if is_running(entries, wave, day) { share_by(entries, wave, day) } else { 0 }
  }
}

spec fn is_behind(entries: [Entry], wave: Wave, day: Day, done: Int) -> Bool {
  is_running(entries, wave, day) and done < share_by(entries, wave, day)
}

// Whether a wave is behind, and could take phones from a batch.
spec fn wants(rollout: Rollout, day: Day, done: [Size], wave: Int, batch: Int) -> Bool {
  (some(taker), some(giver)) =
    (rollout.plan.waves.get(wave), rollout.plan.batches.get(batch)) else return false
  done.get(wave) is some(count)
    and is_behind(rollout.plan.special_days, taker, day, count)
    and taker.department == giver.department
    and rollout.replaced[batch] < giver.count
}

// Whether a wave and a batch are the most urgent pair among the first few batches.
spec fn is_best_of(
  rollout: Rollout,
  day: Day,
  done: [Size],
  batches: Int,
  best: (Size, Size)?,
) -> Bool {
  (if best is some((wave, batch)) { wants(rollout, day, done, wave, batch) })
    and every wave in 0..rollout.plan.waves.size {
      every batch in 0..batches {
        if wants(rollout, day, done, wave, batch) {
          best is some((_, chosen)) and not outranks(rollout.plan.batches, batch, chosen)
        }
      }
    }
}

proof fn next_keeps_schedule(plan: Plan, earlier: [Handover], next: Handover) {
  require is_schedule_before(plan, earlier, next.day), is_next(plan, earlier, next)
  claim is_schedule_before(plan, earlier + [next], next.day)
}

proof fn shortfall_has_a_cause(rollout: Rollout, index: Int) {
  require is_schedule(rollout.plan, rollout.handovers), 0 <= index < rollout.plan.waves.size

  spec wave = rollout.plan.waves[index]
  claim replaced_by(rollout.handovers, index) >= wave.size
    or has_no_phones_left(rollout, wave.department)
    or ends_on_a_full_day(rollout, wave)

  // On its last working day, all of its phones are due.
  prove every day in wave.span.first..=wave.span.last {
    if is_last_working_day(rollout.plan.special_days, wave, day) {
      share_by(rollout.plan.special_days, wave, day) == wave.size
        and is_settled(rollout.plan, rollout.handovers, day)
    }
  }
}

proof fn share_is_within_size(entries: [Entry], wave: Wave, day: Int) {
  require wave.span.first <= day <= wave.span.last

  spec so_far = count_working_days(entries, wave.department, wave.span.first, day)
  spec working_days = count_working_days(entries, wave.department, wave.span.first, wave.span.last)
  claim so_far <= working_days and share_by(entries, wave, day) <= wave.size
  claim working_days == 0
    or share_by(entries, wave, day) == (wave.size * so_far).ceil_div(working_days)
}
