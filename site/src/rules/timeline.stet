// A rollout as numbers for each day of its calendar, for drawing.
import ./days { Span }
import ./fleet { Batch }
import ./plan { Plan }
import ./rollout { Rollout }
import ./special_days { Effect }

pub table Phase | label: Str {
  contract      | "Under contract"
  free          | "Free to replace"
  unsupported   | "No security updates"
}

pub table Mark | label: Str {
  closed       | "Closed"
  changed      | "Changed limit"
  frozen       | "Frozen"
}

// If a batch's updates end before its contract does, the days between count as unsupported.
pub fn phases(batch: Batch, calendar: Span) -> List<(Phase, Span)> {
  Phase.all.filter_map(
    phase => (
      phase,
      try match phase {
        :contract => calendar.part(calendar.first, min(batch.contract_end - 1, batch.support_end))
        :free => calendar.part(batch.contract_end, batch.support_end)
        :unsupported => calendar.part(batch.support_end + 1, calendar.last)
      },
    )
  )
}

// How many of a batch's phones are in use at the start of each day.
pub fn in_use(rollout: Rollout, batch: Size) -> List<Int> {
  calendar = rollout.plan.settings.calendar()
  var counts = List<Int>()
  for handover in rollout.handovers {
    if handover.batch != batch { continue }
    before = rollout.plan.batches[batch].count - handover.after
    counts.grow_by(handover.day + 1 - calendar.first - counts.size, before)
  }

  counts.grow_by(calendar.length() - counts.size, rollout.waiting(batch))
  counts
}

// How many handovers the help desk has on each day.
pub fn desk_load(rollout: Rollout) -> List<Int> { rollout.daily_load(_ => true) }

// How many days the help desk is full on. A closed day isn't one of them.
pub fn full_days(rollout: Rollout) -> Int {
  var count = 0
  for offset, load in desk_load(rollout) {
    if load > 0 and load == rollout.plan.limit_on(rollout.plan.settings.first_day + offset) {
      count += 1
    }
  }

  count
}

// The desk's limit on each day. A weekend has its Friday's, or the line would dip every week.
pub fn desk_limits(plan: Plan) -> List<Int> {
  calendar = plan.settings.calendar()
  List.filled_by(calendar.length(), offset => {
    plan.limit_on(days.numbered_weekday(days.weekday_number(calendar.first + offset + 1) - 1))
  })
}

pub table mark_of(effect: Effect) -> Mark {
  :desk_limit(0) => :closed
  :desk_limit(_) => :changed
  :freeze(_)     => :frozen
}

// The runs of days that are closed or changed, by the limit that wins on each.
pub fn limit_marks(plan: Plan) -> List<(Mark, Span)> {
  var runs = List<(Mark, Span)>()
  for day in plan.settings.first_day..=plan.settings.last_day {
    mark = mark_of(:desk_limit(special_days.lowest_limit(plan.special_days, day) else continue))
    if runs.last() is some((before, span)) and before == mark and span.last == day - 1 {
      runs[runs.size - 1] = (mark, Span { ..span, last: day })
    } else {
      runs.push((mark, Span { first: day, last: day }))
    }
  }

  runs
}
