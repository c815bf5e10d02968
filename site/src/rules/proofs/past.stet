// Two schedules that agree so far have the same chances before today, so they take the same one.
part of past

spec fn are_alike(one: Rollout, other: Rollout, today: Day) -> Bool {
  differ_only_in_spares_or_from(one.plan, other.plan, today)
    and is_schedule(one.plan, one.handovers)
    and is_schedule(other.plan, other.handovers)
}

spec fn agree_up_to(one: Rollout, other: Rollout, size: Int) -> Bool {
  0 <= size <= min(one.handovers.size, other.handovers.size)
    and every index in 0..size { agree_at(one, other, index) }
}

proof fn past_is_kept(one: Rollout, other: Rollout, today: Day) {
  require are_alike(one, other, today)
  claim is_past_kept(one, other, today)

  prove every index, it in one.handovers {
    if it.day < today { agree_up_to(one, other, index + 1) }
  } by {
    agree_through(one, other, today, index)
  }
}

proof fn agree_through(one: Rollout, other: Rollout, today: Day, index: Int) {
  require are_alike(one, other, today)
  require 0 <= index < one.handovers.size, one.handovers[index].day < today
  decreases index
  claim agree_up_to(one, other, index + 1)

  if index > 0 { agree_through(one, other, today, index - 1) }

  // Each could have made the other's next handover, so neither one comes first.
  comes_no_later(one, other, today, index)
  comes_no_later(other, one, today, index)
}

proof fn comes_no_later(one: Rollout, other: Rollout, today: Day, index: Int) {
  require are_alike(one, other, today), agree_up_to(one, other, index)
  require index < one.handovers.size, one.handovers[index].day < today

  spec next = one.handovers[index]
  claim other.handovers.get(index) is some(rival)
    and rival.day <= next.day
    and if rival.day == next.day {
      not rollout.outranks(one.plan.batches, next.batch, rival.batch)
        and (rival.batch != next.batch or agree_at(one, other, index))
    }

  prove is_next(one.plan, one.handovers[..index], next)
  if other.plan.waves.find(one.plan.waves[next.wave]) is some(wave) {
    tallies_agree(one, other, index, next, wave)
    prove one.plan.limit_on(next.day) == other.plan.limit_on(next.day)
    prove could_go(other.plan, other.handovers[..index], next.day, wave, next.batch) == next.count
    rival = other.handovers[index]
    prove is_next(other.plan, other.handovers[..index], rival)

    // A department has only one wave at a time.
    prove if rival.day == next.day and rival.batch == next.batch { rival.wave == wave }
  }
}

proof fn tallies_agree(one: Rollout, other: Rollout, size: Int, next: Handover, wave: Int) {
  require agree_up_to(one, other, size)
  require one.plan.waves.get(next.wave) == other.plan.waves.get(wave)
  decreases size

  spec ours = one.handovers[..size]
  spec theirs = other.handovers[..size]
  claim replaced_by(ours, next.wave) == replaced_by(theirs, wave)
  claim taken_from(ours, next.batch) == taken_from(theirs, next.batch)
  claim load_on(ours, next.day) == load_on(theirs, next.day)

  if size > 0 {
    tallies_agree(one, other, size - 1, next, wave)
    prove agree_at(one, other, size - 1)
  }
}
