// A rollout as numbers for each day of its calendar, for drawing.
import ./days { Span }
import ./fleet { Batch }
import ./rollout { Rollout }

pub table Phase | label: Str {
  contract      | "Under contract"
  free          | "Free to replace"
  unsupported   | "No security updates"
}

// If a batch's updates end before its contract does, the days between count as unsupported.
pub fn phases(batch: Batch, calendar: Span) -> List<(Phase, Span)> {
  Phase.all.filter_map(
    phase => (
      phase,
      try match phase {
        :contract => calendar.part(calendar.first, min(batch.contract_end - 1, batch.support_end))
        :free => calendar.part(batch.contract_end, batch.support_end)
        :unsupported => calendar.part(batch.support_end + 1, calendar.last)
      },
    )
  )
}

// How many of a batch's phones are in use at the start of each day.
pub fn in_use(rollout: Rollout, batch: Size) -> List<Int> {
  calendar = rollout.plan.settings.calendar()
  var counts = List<Int>()
  for handover in rollout.handovers {
    if handover.batch != batch { continue }
    before = rollout.plan.batches[batch].count - handover.after
    counts.grow_by(handover.day + 1 - calendar.first - counts.size, before)
  }

  counts.grow_by(calendar.length() - counts.size, rollout.waiting(batch))
  counts
}

// How many handovers the help desk has on each day.
pub fn desk_load(rollout: Rollout) -> List<Int> {
  calendar = rollout.plan.settings.calendar()
  var load = List.filled(calendar.length(), 0)
  for handover in rollout.handovers { load[handover.day - calendar.first] += handover.count }

  load
}
