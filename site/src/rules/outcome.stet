// What one wave achieves: the phones that it picks, and why it falls short if it does.
import ./costs { Bill }
import ./days { Span }
import ./fleet { Batch, Wave }
import ./rollout { Rollout }

pub data Pick { batch: Batch, dates: Span, bill: Bill }

// Each case has the number of phones that the wave asked for and didn't get.
pub type Shortfall = desk_is_full(Int) | no_phones_left(Int) | no_working_day(Int)

// Whether a longer wave could mend it.
pub fn Shortfall.needs_days(self) -> Bool { self is not :no_phones_left(_) }

// The batches that a wave takes phones from, in the order that they go.
pub fn picks(rollout: Rollout, wave: Wave) -> List<Pick> {
  index = rollout.plan.waves.find(wave) else return []
  var by_batch = Map<Size, List<costs.Line>>()
  for line in costs.lines(rollout) {
    if line.wave == index { by_batch.get_or_insert(line.batch, []).push(line) }
  }

  by_batch.map((batch, lines) => {
    dates = lines.filter_map(line => line.day)
    Pick {
      batch: rollout.plan.batches[batch],
      dates: Span { first: dates[0], last: dates[dates.size - 1] },
      bill: costs.add_up(rollout, lines, rollout.plan.settings.calendar()),
    }
  })
}

pub fn shortfall(rollout: Rollout, wave: Wave) -> Shortfall? {
  plan = rollout.plan
  so_far = rollout.handovers.filter(
    it => it.day <= wave.span.last and plan.waves[it.wave].department == wave.department
  )
  missing = wave.size - so_far.filter(it => wave.span.has(it.day)).sum(it => it.count)
  if missing == 0 { return none }
  if plan.daily_need(wave) is none { return :no_working_day(missing) }

  owned = plan.batches.filter(it => it.department == wave.department).sum(it => it.count)
  if so_far.sum(it => it.count) == owned {
    :no_phones_left(missing)
  } else {
    :desk_is_full(missing)
  }
}
