import ./schedule
import ./model { can_work, days_in, follow_each_phone }
import ./sketches { Midway }

test "a wave's picks are its phones, most urgent first, and add up to its bill" (midway: Midway) {
  plan = midway.plan()
  (rollout, followed) = (schedule.roll_out(plan), follow_each_phone(plan))
  for index, bill in costs.by_wave(rollout) {
    (found, taken) = (picks(rollout, plan.waves[index]), followed.filter(it => it.wave == index))
    expect found.flat_map(it => List.filled(it.bill.replaced, it.batch.id))
      == taken.map(it => plan.batches[it.batch].id)
    expect found.sum(it => it.bill.exit_fees) == bill.exit_fees
    expect found.sum(it => it.bill.unsupported_days) == bill.unsupported_days
    for pick in found {
      dates =
        taken.filter(it => plan.batches[it.batch] == pick.batch).filter_map(it => it.replaced_on)
      expect pick.dates.first == dates.min() and pick.dates.last == dates.max()
    }
  }
}

test "a wave that falls short says by how many phones, and why" (midway: Midway) {
  plan = midway.each_plan()
  (rollout, followed) = (schedule.roll_out(plan), follow_each_phone(plan))
  for index, it in plan.waves {
    missing = it.size - followed.count(phone => phone.wave == index)
    has_phones_left = followed.any(
      phone => plan.batches[phone.batch].department == it.department
        and (phone.replaced_on else it.span.last + 1) > it.span.last
    )
    cause: Shortfall = if not days_in(it.span).any(on => can_work(plan, it.department, on)) {
      :no_working_day(missing)
    } else if has_phones_left {
      :desk_is_full(missing)
    } else {
      :no_phones_left(missing)
    }

    expect shortfall(rollout, it) == if missing > 0 { some(cause) } else { none }
  }
}
