// What becomes of the old phones once they've been handed in, and of the spares already in hand.
import ./days { Day, Span }
import ./fleet { Batch, Percent }
import ./plan { Plan }
import ./rollout { Handover, Rollout, is_numbered_in_order, taken_from }

part proofs/spares

// The usable phones from one handover, and the days that they spend in the spare pool.
pub data Lot { handover: Handover, count: Int, stay: Span }

// The spares that join the pool by the calendar's last day, and those that are still being wiped.
pub data Gain { on_calendar: Int, afterward: Int }

// Where the old phones are at the end of a day.
pub data Census {
  supported: Int = 0,
  unsupported: Int = 0,
  wiping: Int = 0,
  spare: Int = 0,
  recycled: Int = 0,
}

// A handover gives no spares if they'd lose their updates before they were wiped.
pub fn lot_from(plan: Plan, handover: Handover) -> Lot? {
  claim (result?.count else 0) == spares_from(plan, handover)
  claim if result is some(lot) { lot.handover == handover and 0 < lot.count <= handover.count }
  claim if result is some(lot) {
    every day: Day { lot.stay.has(day) == may_be_spare(plan, handover, day) }
  }

  batch = plan.batches[handover.batch]
  wiped_on = handover.day + plan.settings.wipe_days
  count = usable_count(handover, batch.usable_percent)
  if count == 0 or not batch.is_supported(wiped_on) { return none }
  Lot { handover, count, stay: Span { first: wiped_on, last: batch.support_end } }
}

pub spec fn spares_from(plan: Plan, handover: Handover) -> Int {
  batch = plan.batches.get(handover.batch) else return 0
  if batch.support_end - handover.day < plan.settings.wipe_days { return 0 }
  usable_share(batch, handover.after + handover.count) - usable_share(batch, handover.after)
}

spec fn usable_share(batch: Batch, phones: Int) -> Int { phones * batch.usable_percent / 100 }

// The rounding is done on the batch's running total, or else a wave that took one phone a day would
// never give a spare.
fn usable_count(handover: Handover, percent: Percent) -> Int {
  claim 0 <= result <= handover.count
  claim if percent == 100 { result == handover.count }

  (handover.after + handover.count) * percent / 100 - handover.after * percent / 100
}

pub fn lots(rollout: Rollout) -> List<Lot> {
  // A spare is a phone that was really handed in.
  claim every lot in result {
    rollout.handovers.has(lot.handover) and 0 < lot.count <= lot.handover.count
  }

  claim result.sum(lot => lot.count) <= rollout.handovers.sum(it => it.count)

  // A handover's returns join the pool just once, and none that are usable are left out.
  claim every j, later in result {
    every i in 0..j { result[i].handover != later.handover }
  }

  claim result.sum(lot => lot.count) == rollout.handovers.sum(it => spares_from(rollout.plan, it))
  claim every day: Day {
    held_on(result, day) == spares_on(rollout.plan, rollout.handovers, day)
  }

  // A spare is in the pool on just those days when it has been wiped and still gets updates.
  claim every lot in result {
    every day: Day {
      lot.stay.has(day) == may_be_spare(rollout.plan, lot.handover, day)
    }
  }

  pool = rollout.handovers.filter_map(handover => lot_from(rollout.plan, handover))
  prove every day: Day {
    held_on(pool, day) == given_by(rollout.plan, rollout.handovers, day)
  }

  prove every day: Day {
    held_on(pool, day) == spares_on(rollout.plan, rollout.handovers, day)
  } by {
    shares_add_up(rollout.plan, rollout.handovers, day)
  }

  pool
}

spec fn may_be_spare(plan: Plan, handover: Handover, day: Day) -> Bool {
  batch = plan.batches.get(handover.batch) else return false
  day - handover.day >= plan.settings.wipe_days and day <= batch.support_end
}

// What the pool should hold on a day: each batch's spares in hand and the usable share of its wiped
// phones, for as long as that batch gets updates.
spec fn pool_on(rollout: Rollout, day: Day) -> Int {
  in_hand_on(rollout.plan.batches, day) + spares_on(rollout.plan, rollout.handovers, day)
}

// Whatever the shares come to, the pool has no return that's still being wiped or has no updates.
// This checks `pool_on` itself, and so covers the census and the daily stock, which equal it.
pub proof fn pool_has_only_eligible_phones(rollout: Rollout, day: Day) {
  spec plan = rollout.plan
  claim pool_on(rollout, day)
    <= in_hand_on(plan.batches, day) + eligible_on(plan, rollout.handovers, day)

  shares_add_up(plan, rollout.handovers, day)
}

spec fn eligible_on(plan: Plan, handovers: [Handover], day: Day) -> Int {
  handovers.sum(it => if may_be_spare(plan, it, day) { it.count } else { 0 })
}

spec fn in_hand_on(batches: [Batch], day: Day) -> Int {
  batches.sum(batch => if day <= batch.support_end { batch.spares_in_hand } else { 0 })
}

spec fn spares_on(plan: Plan, handovers: [Handover], day: Day) -> Int {
  range_list(0, plan.batches.size).sum(batch => spares_of(plan, handovers, batch, day))
}

spec fn spares_of(plan: Plan, handovers: [Handover], index: Int, day: Day) -> Int {
  batch = plan.batches.get(index) else return 0
  if day > batch.support_end { return 0 }
  usable_share(batch, returned_by(handovers, index, day - plan.settings.wipe_days))
}

spec fn returned_by(handovers: [Handover], batch: Int, day: Int) -> Int {
  handovers.sum(it => if it.batch == batch and it.day <= day { it.count } else { 0 })
}

spec fn held_on(pool: [Lot], day: Day) -> Int {
  pool.sum(lot => if lot.stay.first <= day <= lot.stay.last { lot.count } else { 0 })
}

fn stock_on(pool: [Lot], day: Day) -> Int {
  claim result == held_on(pool, day)

  pool.sum(lot => if lot.stay.has(day) { lot.count } else { 0 })
}

// Like any other spares, those in hand are recycled once their updates end.
fn usable_in_hand(batch: Batch, day: Day) -> Int {
  if batch.is_supported(day) { batch.spares_in_hand } else { 0 }
}

// The spares in the pool on each day of the calendar.
pub fn daily_stock(rollout: Rollout) -> List<Int> {
  spec settings = rollout.plan.settings
  claim result.size == settings.last_day - settings.first_day + 1
  claim every index, count in result { count == pool_on(rollout, settings.first_day + index) }

  // Nobody is offered a spare that has lost its updates.
  claim every index, count in result {
    count == 0
      or any batch in rollout.plan.batches { settings.first_day + index <= batch.support_end }
  }

  (pool, calendar) = (lots(rollout), rollout.plan.settings.calendar())
  stocked = rollout.plan.batches.filter(batch => batch.spares_in_hand > 0)
  List.filled_by(calendar.length(), index => {
    day = calendar.first + index
    stock_on(pool, day) + stocked.sum(batch => usable_in_hand(batch, day))
  })
}

pub fn gain(rollout: Rollout) -> Gain {
  spec plan = rollout.plan
  spec last_return = plan.settings.last_day - plan.settings.wipe_days
  claim result.on_calendar
    == rollout.handovers.sum(it => if it.day <= last_return { spares_from(plan, it) } else { 0 })

  // No spare is left out or counted twice.
  claim result.on_calendar + result.afterward == rollout.handovers.sum(it => spares_from(plan, it))

  var on_calendar = 0, afterward = 0
  for handover in rollout.handovers {
    lot = lot_from(rollout.plan, handover) else continue
    if lot.stay.first <= rollout.plan.settings.last_day {
      on_calendar += lot.count
    } else {
      afterward += lot.count
    }
  }

  Gain { on_calendar, afterward }
}

pub fn census(rollout: Rollout, day: Day) -> Census {
  spec batches = rollout.plan.batches
  spec in_hand = batches.sum(batch => batch.spares_in_hand)

  // Every phone is in just one place.
  claim size_of(result) == batches.sum(batch => batch.count) + in_hand
  claim result.spare == pool_on(rollout, day)
  claim result.wiping
    == handed_in(rollout.handovers, day)
      - handed_in(rollout.handovers, day - rollout.plan.settings.wipe_days)
  claim result.wiping + result.spare + result.recycled
    == in_hand + handed_in(rollout.handovers, day)

  var found = Census {}
  for index, batch in rollout.plan.batches {
    invariant size_of(found) + rollout.replaced[..index].sum()
      == batches[..index].sum(it => it.count) + batches[..index].sum(it => it.spares_in_hand)
    invariant found.spare == in_hand_on(batches[..index], day)
    invariant found.spare + found.recycled == batches[..index].sum(it => it.spares_in_hand)

    found.add_in_use(rollout.waiting(index), batch.is_supported(day))
    found.add_wiped(batch.spares_in_hand, usable_in_hand(batch, day))
  }

  for index, handover in rollout.handovers {
    spec done = rollout.handovers[..index]

    invariant found.wiping
      == handed_in(done, day) - handed_in(done, day - rollout.plan.settings.wipe_days)
    invariant found.wiping + found.spare + found.recycled == in_hand + handed_in(done, day)
    invariant found.spare == in_hand_on(batches, day) + given_by(rollout.plan, done, day)
    invariant size_of(found) + rollout.replaced.sum()
      == batches.sum(it => it.count) + in_hand + done.sum(it => it.count)

    found.add_handover(rollout.plan, handover, day)
  }

  proof shares_add_up(rollout.plan, rollout.handovers, day)
  found
}

pub fn Census.total(self) -> Int {
  claim result == size_of(self)

  @supported + @unsupported + @wiping + @spare + @recycled
}

spec fn size_of(found: Census) -> Int {
  found.supported + found.unsupported + found.wiping + found.spare + found.recycled
}

spec fn handed_in(handovers: [Handover], day: Int) -> Int {
  handovers.sum(it => if it.day <= day { it.count } else { 0 })
}

fn Census.add_in_use(edit self, count: Int, is_supported: Bool) {
  if is_supported { @supported += count } else { @unsupported += count }
}

fn Census.add_wiped(edit self, count: Int, kept: Int) {
  @spare += kept
  @recycled += count - kept
}

// Every return is wiped, including those that go on to be recycled.
fn Census.add_handover(edit self, plan: Plan, handover: Handover, day: Day) {
  if day < handover.day {
    @add_in_use(handover.count, plan.batches[handover.batch].is_supported(day))
  } else if day < handover.day + plan.settings.wipe_days {
    @wiping += handover.count
  } else {
    kept = if lot_from(plan, handover) is some(lot) and lot.stay.has(day) { lot.count } else { 0 }
    @add_wiped(handover.count, kept)
  }
}
