// Why counting the spares a handover at a time gives each batch's usable share.
part of spares

spec fn given_by(plan: Plan, handovers: [Handover], day: Day) -> Int {
  handovers.sum(it => if may_be_spare(plan, it, day) { spares_from(plan, it) } else { 0 })
}

proof fn shares_add_up(plan: Plan, handovers: [Handover], day: Day) {
  require is_numbered_in_order(handovers)
  require every j, later in handovers {
    every i in 0..j { handovers[i].day <= later.day }
  }

  decreases handovers.size
  claim given_by(plan, handovers, day) == spares_on(plan, handovers, day)

  batches = range_list(0, plan.batches.size)
  if handovers.last() is some(last) {
    earlier = handovers[..handovers.size - 1]
    shares_add_up(plan, earlier, day)
    if may_be_spare(plan, last, day) {
      // The batch's earlier phones came back no later, so they've all been wiped too.
      prove returned_by(earlier, last.batch, day - plan.settings.wipe_days)
        == taken_from(earlier, last.batch)
      prove spares_of(plan, handovers, last.batch, day)
        == spares_of(plan, earlier, last.batch, day) + spares_from(plan, last)
      sum_differs_at(
        batches,
        last.batch,
        it => spares_of(plan, handovers, it, day),
        it => spares_of(plan, earlier, it, day),
      )
    } else {
      sum_same(
        batches,
        it => spares_of(plan, handovers, it, day),
        it => spares_of(plan, earlier, it, day),
      )
    }
  }
}
