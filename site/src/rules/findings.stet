// What's wrong with a plan.
import ./costs { Bill }
import ./days { Span }
import ./fleet { Batch, Money, Wave }
import ./outcome { Shortfall }
import ./rollout { Rollout }

// `is_next` says that a new wave in the department would pick this batch.
pub type Finding =
  | stranded(batch: Batch, phones: Int, is_next: Bool)
  | short(wave: Wave, shortfall: Shortfall)
  | late(wave: Wave, bill: Bill)
  | over_budget(quarter: Span, excess: Money)
  | early(wave: Wave, bill: Bill)

table rank(finding: Finding) -> Int {
  :stranded(_, _, _) => 0
  :short(_, _)       => 1
  :late(_, _)        => 2
  :over_budget(_, _) => 3
  :early(_, _)       => 4
}

// Those about security come before those about money.
pub fn review(rollout: Rollout) -> List<Finding> {
  plan = rollout.plan
  var found = List<Finding>()
  for index, batch in plan.batches {
    if rollout.waiting(index) > 0 and not batch.is_supported(plan.settings.last_day) {
      is_next = rollout.most_urgent(batch.department) == index
      found.push(:stranded(batch, rollout.waiting(index), is_next))
    }
  }

  for index, bill in costs.by_wave(rollout) {
    wave = plan.waves[index]
    if outcome.shortfall(rollout, wave) is some(shortfall) { found.push(:short(wave, shortfall)) }
    if bill.unsupported_days > 0 { found.push(:late(wave, bill)) }
    if bill.exit_fees > 0 { found.push(:early(wave, bill)) }
  }

  for quarter in costs.by_quarter(rollout) {
    if quarter.overspend(plan.settings) is some(excess) {
      found.push(:over_budget(quarter.span, excess))
    }
  }

  found.sorted_by(rank)
}
