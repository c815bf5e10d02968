// What a rollout costs. Every figure on the page is a total of some of the same lines.
import ./days { Day, Span }
import ./fleet { Batch, Money, Settings }
import ./rollout { Rollout }

// Phones of one batch that share a fate. Those that no wave replaces have no wave and no day.
pub data Line { batch: Size, count: Int, wave: Size? = none, day: Day? = none }

pub data Bill {
  phones: Int = 0,
  replaced: Int = 0,
  purchases: Money = 0,
  exit_fees: Money = 0,
  unsupported_days: Int = 0,  // Two phones that go without updates for three days make six.
}

pub data Quarter { span: Span, bill: Bill }

pub fn Bill.waiting(self) -> Int { @phones - @replaced }

pub fn Bill.spending(self) -> Money { @purchases + @exit_fees }

// Nobody is paid this, so it isn't part of the spending.
pub fn Bill.risk(self, settings: Settings) -> Money { settings.daily_risk * @unsupported_days }

// The cost of going early and of going late, together.
pub fn Bill.timing_cost(self, settings: Settings) -> Money { @exit_fees + @risk(settings) }

pub fn Quarter.overspend(self, settings: Settings) -> Money? {
  excess = @bill.spending() - (try settings.quarterly_budget)
  if excess > 0 { excess } else { none }
}

pub fn lines(rollout: Rollout) -> List<Line> {
  // No phone is left out or counted twice, whether or not a wave reaches it.
  claim result.sum(line => line.count) == rollout.plan.batches.sum(batch => batch.count)
  claim every index, batch in rollout.plan.batches { phones_from(result, index) == batch.count }
  claim replaced_in(result, rollout.plan.settings.calendar()) == rollout.replaced.sum()

  var all = rollout.handovers.map(it => Line {
    batch: it.batch,
    count: it.count,
    wave: it.wave,
    day: it.day,
  })

  for batch in 0..rollout.plan.batches.size {
    invariant all.sum(line => line.count) + rollout.replaced[..batch].sum()
      == rollout.replaced.sum() + rollout.plan.batches[..batch].sum(it => it.count)
    invariant every index, it in rollout.plan.batches {
      phones_from(all, index) == if index < batch { it.count } else { rollout.replaced[index] }
    }

    if rollout.waiting(batch) > 0 { all.push(Line { batch, count: rollout.waiting(batch) }) }
  }

  all
}

spec fn phones_from(all: [Line], batch: Int) -> Int {
  all.sum(line => if line.batch == batch { line.count } else { 0 })
}

spec fn replaced_in(all: [Line], period: Span) -> Int {
  all.sum(line => if line.day is some(day) and period.has(day) { line.count } else { 0 })
}

// What it costs to take one phone out of its contract on a day.
pub fn exit_fee(batch: Batch, day: Day) -> Money {
  claim if day >= batch.contract_end { result == 0 }

  batch.monthly_fee * days.months_until(day, batch.contract_end)
}

// The days in a period on which one phone is in use without updates. It's still in use on the day
// that it's handed in.
fn unsupported_days(batch: Batch, replaced_on: Day?, period: Span) -> Int {
  claim 0 <= result <= period.last - period.first + 1
  claim if replaced_on is some(day) and day <= batch.support_end { result == 0 }
  claim if replaced_on is none and batch.support_end < period.last { result > 0 }

  period.part(batch.support_end + 1, replaced_on else period.last)?.length() else 0
}

// What some of a rollout's lines come to within a period.
pub fn add_up(rollout: Rollout, chosen: [Line], period: Span) -> Bill {
  claim result.phones == chosen.sum(line => line.count)
  claim result.replaced == replaced_in(chosen, period)

  var bill = Bill {}
  for line in chosen {
    batch = rollout.plan.batches[line.batch]
    bill.phones += line.count
    bill.unsupported_days += line.count * unsupported_days(batch, line.day, period)
    if line.day is some(day) and period.has(day) {
      bill.replaced += line.count
      bill.purchases += batch.new_price * line.count
      bill.exit_fees += exit_fee(batch, day) * line.count
    }
  }

  bill
}

pub fn total(rollout: Rollout) -> Bill {
  claim result.phones == rollout.plan.batches.sum(batch => batch.count)
  claim result.replaced == rollout.handovers.sum(it => it.count)

  add_up(rollout, lines(rollout), rollout.plan.settings.calendar())
}

// A bill for each batch, in the plan's order.
pub fn by_batch(rollout: Rollout) -> List<Bill> {
  grouped(rollout, rollout.plan.batches.size, line => some(line.batch))
}

// A bill for each wave, in the plan's order.
pub fn by_wave(rollout: Rollout) -> List<Bill> {
  grouped(rollout, rollout.plan.waves.size, line => line.wave)
}

pub fn by_quarter(rollout: Rollout) -> List<Quarter> {
  all = lines(rollout)
  quarters = rollout.plan.settings.calendar().periods(3)
  quarters.map(span => Quarter { span, bill: add_up(rollout, all, span) })
}

fn grouped(rollout: Rollout, count: Size, group_of: fn(Line) -> Size?) -> List<Bill> {
  var groups = List.filled(count, List<Line>())
  for line in lines(rollout) {
    if group_of(line) is some(index) { groups[index].push(line) }
  }

  groups.map(group => add_up(rollout, group, rollout.plan.settings.calendar()))
}
