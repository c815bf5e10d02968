// What a rollout costs. Every figure on the page is a total of some of the same lines.
import ./days { Day, Span }
import ./fleet { Batch, Money, Settings }
import ./plan { Plan }
import ./rollout { Rollout }

part proofs/costs

// Phones of one batch that share a fate. Those that no wave replaces have no wave and no day.
pub data Line { batch: Size, count: Int, wave: Size? = none, day: Day? = none }

pub data Bill {
  phones: Int = 0,
  replaced: Int = 0,
  purchases: Money = 0,
  exit_fees: Money = 0,
  unsupported_days: Int = 0,  // Two phones that go without updates for three days make six.
}

pub data Quarter { span: Span, bill: Bill }

// The figures on a bill that depend on its period, so that one claim can cover them all.
pub type Figure = replaced | purchases | exit_fees | unsupported_days

// Money is in cents.
pub spec fn Bill.amount(self, figure: Figure) -> Int {
  match figure {
    :replaced => @replaced
    :purchases => @purchases.units
    :exit_fees => @exit_fees.units
    :unsupported_days => @unsupported_days
  }
}

// What one phone adds to a figure within a period. Every claim about an amount comes down to this.
spec fn per_phone(batch: Batch, replaced_on: Day?, period: Span, figure: Figure) -> Int {
  if figure == :unsupported_days {
    last_use = min(replaced_on else period.last, period.last)
    return max(last_use - max(batch.support_end, period.first - 1), 0)
  }

  day = replaced_on else return 0
  if day < period.first or day > period.last { return 0 }
  match figure {
    :purchases => batch.new_price.units
    :exit_fees => batch.monthly_fee.units * days.months_left(day, batch.contract_end)
    else => 1
  }
}

// The formula for the days unsupported gives the same as counting them.
pub proof fn unsupported_days_are_counted(batch: Batch, replaced_on: Day?, period: Span) {
  decreases period.last - period.first

  spec all_days = range_list(period.first, period.last + 1)
  claim per_phone(batch, replaced_on, period, :unsupported_days)
    == all_days.count(day => batch.support_end < day <= (replaced_on else day))

  if period.first < period.last {
    unsupported_days_are_counted(batch, replaced_on, Span { ..period, last: period.last - 1 })
  }
}

spec fn Line.amount(self, plan: Plan, period: Span, figure: Figure) -> Int {
  batch = plan.batches.get(@batch) else return 0
  @count * per_phone(batch, @day, period, figure)
}

spec fn amount_of(chosen: [Line], plan: Plan, period: Span, figure: Figure) -> Int {
  chosen.sum(line => line.amount(plan, period, figure))
}

spec fn is_bill_for(bill: Bill, plan: Plan, chosen: [Line], period: Span) -> Bool {
  bill.phones == chosen.sum(line => line.count) and every figure: Figure {
    bill.amount(figure) == amount_of(chosen, plan, period, figure)
  }
}

pub fn Bill.waiting(self) -> Int { @phones - @replaced }

pub fn Bill.spending(self) -> Money {
  claim result.units == @amount(:purchases) + @amount(:exit_fees)

  @purchases + @exit_fees
}

// Nobody is paid this, so it isn't part of the spending.
pub fn Bill.risk(self, settings: Settings) -> Money {
  claim result.units == settings.daily_risk.units * @amount(:unsupported_days)

  settings.daily_risk * @unsupported_days
}

// The cost of going early and of going late, together.
pub fn Bill.timing_cost(self, settings: Settings) -> Money { @exit_fees + @risk(settings) }

pub fn Quarter.overspend(self, settings: Settings) -> Money? {
  spec spent = @bill.purchases + @bill.exit_fees
  claim if settings.quarterly_budget is some(budget) and spent > budget {
    result is some(over) and budget + over == spent
  } else {
    result is none
  }

  excess = @bill.spending() - (try settings.quarterly_budget)
  if excess > 0 { excess } else { none }
}

pub fn lines(rollout: Rollout) -> List<Line> {
  // No phone is left out or counted twice, whether or not a wave reaches it.
  claim result.sum(line => line.count) == rollout.plan.batches.sum(batch => batch.count)
  claim every index, batch in rollout.plan.batches { phones_from(result, index) == batch.count }
  claim replaced_in(result, rollout.plan.settings.calendar()) == rollout.replaced.sum()

  // Each handover has a line, and the rest are phones that stay in use.
  claim result.size >= rollout.handovers.size
  claim every index, line in result {
    if rollout.handovers.get(index) is some(it) {
      line == Line { batch: it.batch, count: it.count, wave: it.wave, day: it.day }
    } else {
      line.wave is none
        and line.day is none
        and line.batch < rollout.plan.batches.size
        and line.count > 0
    }
  }

  claim are_those_waiting(result[rollout.handovers.size..], rollout)

  var all = rollout.handovers.map(it => Line {
    batch: it.batch,
    count: it.count,
    wave: it.wave,
    day: it.day,
  })

  for batch in 0..rollout.plan.batches.size {
    invariant all.sum(line => line.count) + rollout.replaced[..batch].sum()
      == rollout.replaced.sum() + rollout.plan.batches[..batch].sum(it => it.count)
    invariant every index, it in rollout.plan.batches {
      phones_from(all, index) == if index < batch { it.count } else { rollout.replaced[index] }
    }

    invariant all[rollout.handovers.size..].map(line => line.batch)
      == with_phones_waiting(rollout, batch)

    if rollout.waiting(batch) > 0 { all.push(Line { batch, count: rollout.waiting(batch) }) }
  }

  all
}

// There's a line for each batch that has phones waiting, in the plan's order.
spec fn are_those_waiting(rest: [Line], rollout: Rollout) -> Bool {
  opaque
  rest.map(line => line.batch) == with_phones_waiting(rollout, rollout.plan.batches.size)
    and every line in rest { line.count == rollout.waiting(line.batch) }
}

spec fn with_phones_waiting(rollout: Rollout, end: Int) -> [Int] {
  range_list(0, end)
    .filter(index => rollout.replaced.get(index) != rollout.plan.batches.get(index)?.count)
}

spec fn phones_from(all: [Line], batch: Int) -> Int {
  all.sum(line => if line.batch == batch { line.count } else { 0 })
}

spec fn replaced_in(all: [Line], period: Span) -> Int {
  all.sum(line => if line.day is some(day) and period.has(day) { line.count } else { 0 })
}

// What it costs to take one phone out of its contract on a day.
pub fn exit_fee(batch: Batch, day: Day) -> Money {
  claim result.units == batch.monthly_fee.units * days.months_left(day, batch.contract_end)

  // Nobody pays for a contract that's over, and leaving one early is never free or a gain.
  claim if day >= batch.contract_end { result == 0 } else { result >= batch.monthly_fee }

  batch.monthly_fee * days.months_until(day, batch.contract_end)
}

// The days in a period on which one phone is in use without updates. It's still in use on the day
// that it's handed in.
fn unsupported_days(batch: Batch, replaced_on: Day?, period: Span) -> Int {
  claim result == per_phone(batch, replaced_on, period, :unsupported_days)
  claim 0 <= result <= period.last - period.first + 1
  claim if replaced_on is some(day) and day <= batch.support_end { result == 0 }
  claim if replaced_on is none and batch.support_end < period.last { result > 0 }

  period.part(batch.support_end + 1, replaced_on else period.last)?.length() else 0
}

// What some of a rollout's lines come to within a period.
pub fn add_up(rollout: Rollout, chosen: [Line], period: Span) -> Bill {
  claim is_bill_for(result, rollout.plan, chosen, period)
  claim result.replaced == replaced_in(chosen, period)

  var bill = Bill {}
  for line in chosen {
    batch = rollout.plan.batches[line.batch]
    bill.phones += line.count
    bill.unsupported_days += line.count * unsupported_days(batch, line.day, period)
    if line.day is some(day) and period.has(day) {
      bill.replaced += line.count
      bill.purchases += batch.new_price * line.count
      bill.exit_fees += exit_fee(batch, day) * line.count
    }
  }

  bill
}

pub spec fn total_amount(rollout: Rollout, figure: Figure) -> Int {
  amount_of(lines(rollout), rollout.plan, rollout.plan.settings.calendar(), figure)
}

pub fn total(rollout: Rollout) -> Bill {
  claim result.phones == rollout.plan.batches.sum(batch => batch.count)
  claim result.replaced == rollout.handovers.sum(it => it.count)
  claim every figure: Figure { result.amount(figure) == total_amount(rollout, figure) }

  add_up(rollout, lines(rollout), rollout.plan.settings.calendar())
}

pub proof fn spares_in_hand_cost_nothing(one: Rollout, other: Rollout, figure: Figure) {
  require one.handovers == other.handovers, one.plan.settings == other.plan.settings
  require fleet.are_same_but_for_spares(one.plan.batches, other.plan.batches)
  claim total_amount(one, figure) == total_amount(other, figure)

  prove one.replaced == other.replaced

  filter_same(
    range_list(0, one.plan.batches.size),
    index => one.replaced.get(index) != one.plan.batches.get(index)?.count,
    index => other.replaced.get(index) != other.plan.batches.get(index)?.count,
  )
  prove lines(one) == lines(other)
  calendar = one.plan.settings.calendar()
  sum_same(
    lines(one),
    it => it.amount(one.plan, calendar, figure),
    it => it.amount(other.plan, calendar, figure),
  )
}

spec fn add_up_to_total(bills: [Bill], rollout: Rollout) -> Bool {
  every figure: Figure {
    bills.sum(bill => bill.amount(figure)) == total_amount(rollout, figure)
  }
}

// A bill for each batch, in the plan's order.
pub fn by_batch(rollout: Rollout) -> List<Bill> {
  spec plan = rollout.plan
  claim result.size == plan.batches.size and add_up_to_total(result, rollout)
  claim every index, bill in result { bill.phones == plan.batches.get(index)?.count }
  claim every index, bill in result {
    is_bill_for(
      bill,
      plan,
      lines(rollout).filter(it => it.batch == index),
      plan.settings.calendar(),
    )
  }

  grouped(rollout, lines(rollout), rollout.plan.batches.size, line => some(line.batch))
}

// A bill for each wave, in the plan's order.
pub fn by_wave(rollout: Rollout) -> List<Bill> {
  spec plan = rollout.plan
  claim result.size == plan.waves.size
  claim every index, bill in result {
    is_bill_for(bill, plan, lines(rollout).filter(it => it.wave == index), plan.settings.calendar())
  }

  // All that they leave out of the total is the days unsupported of phones that no wave replaces.
  spec waiting = lines(rollout).filter(line => line.day is none)
  claim every figure: Figure {
    total_amount(rollout, figure) - result.sum(bill => bill.amount(figure))
      == if figure == :unsupported_days {
        amount_of(waiting, plan, plan.settings.calendar(), figure)
      } else {
        0
      }
  }

  proof waves_and_waiting_add_up(lines(rollout), plan, plan.settings.calendar())
  grouped(rollout, lines(rollout), rollout.plan.waves.size, line => line.wave)
}

pub fn by_quarter(rollout: Rollout) -> List<Quarter> {
  claim result.map(it => it.span) == rollout.plan.settings.calendar().periods(3)
  claim every it in result { is_bill_for(it.bill, rollout.plan, lines(rollout), it.span) }
  claim add_up_to_total(result.map(it => it.bill), rollout)

  all = lines(rollout)
  spans = rollout.plan.settings.calendar().periods(3)
  quarters = spans.map(span => Quarter { span, bill: add_up(rollout, all, span) })
  proof parts_add_up(all, rollout.plan, rollout.plan.settings.calendar(), spans)
  proof bills_add_up(all, rollout.plan, spans, quarters.map(it => it.bill))
  quarters
}

fn grouped(rollout: Rollout, all: [Line], count: Size, group_of: fn(Line) -> Size?) -> List<Bill> {
  spec calendar = rollout.plan.settings.calendar()
  claim result.size == count
  claim every index, bill in result {
    is_bill_for(bill, rollout.plan, all.filter(line => group_of(line) == index), calendar)
  }

  claim every figure: Figure {
    result.sum(bill => bill.amount(figure))
      == amount_of(all.filter(line => group_of(line) is not none), rollout.plan, calendar, figure)
  }

  var groups = List.filled(count, List<Line>())
  for at, line in all {
    invariant groups.size == count
    invariant every index, group in groups {
      group == all[..at].filter(it => group_of(it) == index)
    }

    invariant every figure: Figure {
      groups.sum(group => amount_of(group, rollout.plan, calendar, figure)) == amount_of(
        all[..at].filter(it => group_of(it) is not none),
        rollout.plan,
        calendar,
        figure,
      )
    }

    if group_of(line) is some(index) { groups[index].push(line) }
  }

  groups.map(group => add_up(rollout, group, rollout.plan.settings.calendar()))
}
