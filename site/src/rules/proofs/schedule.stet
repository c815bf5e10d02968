// Why playing a plan through gives its schedule.
part of schedule

spec fn is_schedule_before(plan: Plan, handovers: [Handover], today: Day) -> Bool {
  is_in_turn(plan, handovers)
    and every day: Day { day >= today or is_settled(plan, handovers, day) }
}

// Whether a wave is behind, and could take phones from a batch.
spec fn wants(rollout: Rollout, day: Day, done: [Int], wave: Int, batch: Int) -> Bool {
  (some(taker), some(giver)) =
    (rollout.plan.waves.get(wave), rollout.plan.batches.get(batch)) else return false
  taker.span.first <= day <= taker.span.last
    and done.get(wave) is some(count)
    and count < share_by(taker, day)
    and taker.department == giver.department
    and rollout.replaced[batch] < giver.count
}

// Whether a wave and a batch are the most urgent pair among the first few batches.
spec fn is_best_of(
  rollout: Rollout,
  day: Day,
  done: [Int],
  batches: Int,
  best: (Size, Size)?,
) -> Bool {
  (if best is some((wave, batch)) { wants(rollout, day, done, wave, batch) })
    and every wave in 0..rollout.plan.waves.size {
      every batch in 0..batches {
        if wants(rollout, day, done, wave, batch) {
          best is some((_, chosen)) and not outranks(rollout.plan.batches, batch, chosen)
        }
      }
    }
}

proof fn next_keeps_schedule(plan: Plan, earlier: [Handover], next: Handover) {
  require is_schedule_before(plan, earlier, next.day), is_next(plan, earlier, next)
  claim is_schedule_before(plan, earlier + [next], next.day)
}

proof fn shortfall_has_a_cause(rollout: Rollout, index: Int) {
  require is_schedule(rollout.plan, rollout.handovers), 0 <= index < rollout.plan.waves.size

  spec wave = rollout.plan.waves[index]
  claim replaced_by(rollout.handovers, index) >= wave.size
    or has_no_phones_left(rollout, wave.department)
    or ends_on_a_full_day(rollout, wave.span)

  // On its last working day, all of its phones are due.
  (first, last) = (wave.span.first, wave.span.last)
  prove every day in first..=last {
    if is_monday_to_friday(day) and count_workdays(first, day) == count_workdays(first, last) {
      share_by(wave, day) == wave.size and is_settled(rollout.plan, rollout.handovers, day)
    }
  }
}
