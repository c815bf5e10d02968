// What becomes of the old phones once they've been handed in.
import ./days { Day, Span }
import ./fleet { Percent }
import ./plan { Plan }
import ./rollout { Handover, Rollout }

// The usable phones from one handover, and the days that they spend in the spare pool.
pub data Lot { handover: Handover, count: Int, stay: Span }

// Where the old phones are at the end of a day.
pub data Census {
  supported: Int = 0,
  unsupported: Int = 0,
  wiping: Int = 0,
  spare: Int = 0,
  recycled: Int = 0,
}

// A handover gives no spares if they'd lose their updates before they were wiped.
pub fn lot_from(plan: Plan, handover: Handover) -> Lot? {
  batch = plan.batches[handover.batch]
  wiped_on = handover.day + plan.settings.wipe_days
  count = usable_count(handover, batch.usable_percent)
  if count == 0 or not batch.is_supported(wiped_on) { return none }
  Lot { handover, count, stay: Span { first: wiped_on, last: batch.support_end } }
}

// The rounding is done on the batch's running total, or else a wave that took one phone a day would
// never give a spare.
fn usable_count(handover: Handover, percent: Percent) -> Int {
  claim 0 <= result <= handover.count
  claim if percent == 100 { result == handover.count }

  (handover.after + handover.count) * percent / 100 - handover.after * percent / 100
}

pub fn lots(rollout: Rollout) -> List<Lot> {
  // A spare is a phone that was really handed in.
  claim every lot in result {
    rollout.handovers.has(lot.handover) and 0 < lot.count <= lot.handover.count
  }

  claim result.sum(lot => lot.count) <= rollout.handovers.sum(it => it.count)

  // It's in the pool on just those days when it has been wiped and still gets updates.
  claim every lot in result {
    every day: Day {
      lot.stay.has(day) == may_be_spare(rollout.plan, lot.handover, day)
    }
  }

  rollout.handovers.filter_map(handover => lot_from(rollout.plan, handover))
}

spec fn may_be_spare(plan: Plan, handover: Handover, day: Day) -> Bool {
  batch = plan.batches.get(handover.batch) else return false
  day - handover.day >= plan.settings.wipe_days and day <= batch.support_end
}

pub fn stock_on(pool: [Lot], day: Day) -> Int {
  pool.sum(lot => if lot.stay.has(day) { lot.count } else { 0 })
}

pub fn census(rollout: Rollout, day: Day) -> Census {
  // Every phone is in just one place.
  claim size_of(result) == rollout.plan.batches.sum(batch => batch.count)
  claim result.spare <= eligible_on(rollout.plan, rollout.handovers, day)

  var found = Census {}
  for index, batch in rollout.plan.batches {
    invariant size_of(found) + rollout.replaced[..index].sum()
      == rollout.plan.batches[..index].sum(it => it.count)

    found.add_in_use(rollout.waiting(index), batch.is_supported(day))
  }

  for index, handover in rollout.handovers {
    invariant found.spare <= eligible_on(rollout.plan, rollout.handovers[..index], day)
    invariant size_of(found) + rollout.replaced.sum()
      == rollout.plan.batches.sum(it => it.count) + rollout.handovers[..index].sum(it => it.count)

    found.add_handover(rollout.plan, handover, day)
  }

  found
}

spec fn size_of(found: Census) -> Int {
  found.supported + found.unsupported + found.wiping + found.spare + found.recycled
}

spec fn eligible_on(plan: Plan, handovers: [Handover], day: Day) -> Int {
  handovers.sum(it => if may_be_spare(plan, it, day) { it.count } else { 0 })
}

fn Census.add_in_use(edit self, count: Int, is_supported: Bool) {
  if is_supported { @supported += count } else { @unsupported += count }
}

// Every return is wiped, including those that go on to be recycled.
fn Census.add_handover(edit self, plan: Plan, handover: Handover, day: Day) {
  if day < handover.day {
    @add_in_use(handover.count, plan.batches[handover.batch].is_supported(day))
  } else if day < handover.day + plan.settings.wipe_days {
    @wiping += handover.count
  } else {
    kept = if lot_from(plan, handover) is some(lot) and lot.stay.has(day) { lot.count } else { 0 }
    @spare += kept
    @recycled += handover.count - kept
  }
}
