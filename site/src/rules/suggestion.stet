// A first draft of the waves, for the fleet manager to adjust.
import ./days { Day, Span }
import ./desk { Booking, Desk }
import ./fleet { Batch, Count, Wave }
import ./past { differ_only_from, have_same_past }
import ./plan { Plan }
import ./rollout { Rollout }
import ./schedule

data Job { batch: Batch, size: Count }

// `left_over` counts its batch's phones that the calendar has no room for after it.
data Draft { department: Text, span: Span, size: Count, left_over: Int }

// Keeps the waves that have begun, and plans the phones that would still lose support. Batches take
// turns at the room that the kept waves leave, most urgent first. Each waits for its contract to
// end, unless that would make it or a later one late. The budget isn't considered.
pub fn redraw(edit plan: Plan, today: Day) {
  // The waves that reach back before today are just the ones that did already.
  claim differ_only_from(old plan, plan, today)

  // So no handover before today is added, dropped or changed.
  claim have_same_past(old plan, plan, today) by {
    past.later_waves_leave_the_past(old plan, plan, today)
  }

  plan.remove_waves_not_begun(today)
  for draft in drafts(schedule.roll_out(plan), today) {
    invariant differ_only_from(old plan, plan, today)

    // A wave that runs out of calendar shows as falling short, unless it would crowd out another.
    has_company = plan.waves.any(it => it.span.overlaps(draft.span))
    size = if has_company { draft.size } else { draft.size + draft.left_over }
    wave = Wave { id: plan.new_wave_id(), department: draft.department, span: draft.span, size }
    plan.put_wave(wave) catch _ { panic("a department's waves take turns within the calendar") }
  }
}

fn drafts(kept: Rollout, today: Day) -> List<Draft> {
  claim every draft in result { draft.span.first >= today }

  queue = jobs(kept)
  var found = List<Draft>(), help_desk = Desk(kept, today)
  (starts, is_any_stuck) = latest_starts(queue, help_desk)
  for index, job in queue {
    var start = ideal_start(job, help_desk, starts[index])
    if is_any_stuck { start = safe_start(queue[index..], help_desk, start) }

    bookings = help_desk.book(job.batch.department, job.size, start)
    left_over = job.size - bookings.sum(it => it.size)
    for booking in bookings {
      found.push(Draft {
        department: job.batch.department,
        span: help_desk.dates(booking),
        size: booking.size,
        left_over: if booking == bookings.last() { left_over } else { 0 },
      })
    }
  }

  found
}

fn jobs(kept: Rollout) -> List<Job> {
  var found = List<Job>()
  for index, batch in kept.plan.batches {
    size = kept.waiting(index)
    if size == 0 or batch.is_supported(kept.plan.settings.last_day) { continue }
    found.push(Job { batch, size })
  }

  found.sorted_by(job => job.batch.urgency())
}

fn deadline(job: Job, help_desk: Desk) -> Size { help_desk.number_of(job.batch.support_end + 1) }

// The last day on which each job can start, if it and the rest are to take their turns in time, and
// whether any is stuck behind its department's kept wave until after that. Nobody pays fees to make
// way for a job that can't take its turn.
fn latest_starts(queue: [Job], help_desk: Desk) -> (List<Size>, Bool) {
  var starts = List<Size>(), next_turn = help_desk.length(), is_any_stuck = false
  for job in reverse queue {
    start = help_desk.latest_start(job.size, min(deadline(job, help_desk), next_turn))
    starts.push(start)
    if start < help_desk.earliest_start(job.batch.department) {
      is_any_stuck = true
    } else {
      next_turn = start
    }
  }

  (starts.reversed(), is_any_stuck)
}

// While there's time, a job waits for its contract to end, and then for room to go in one wave.
fn ideal_start(job: Job, help_desk: Desk, latest: Size) -> Size {
  earliest = help_desk.earliest_start(job.batch.department)
  wanted = max(earliest, min(help_desk.number_of(job.batch.contract_end), latest))
  for start in wanted..=latest {
    if help_desk.largest_wave(job.size, start)?.size == job.size { return start }
  }

  wanted
}

// A job that was stuck goes out of turn, and takes room that others counted on. So this searches,
// by halves, for how long the first job can wait and make no difference to what's late.
fn safe_start(queue: [Job], help_desk: Desk, ideal: Size) -> Size {
  unavoidable = late_jobs(queue, help_desk, 0)
  var safe = 0, too_late = ideal + 1, start = ideal
  while start > safe {
    if late_jobs(queue, help_desk, start) == unavoidable { safe = start } else { too_late = start }
    start = (safe + too_late) / 2
  }

  safe
}

// The jobs that are late or unfinished, with their bookings, if the first starts on a day and the
// rest as soon as they can.
fn late_jobs(queue: [Job], help_desk: Desk, start: Size) -> Map<Size, List<Booking>> {
  var late = Map<Size, List<Booking>>(), trial = copy help_desk
  for index, job in queue {
    bookings = trial.book(job.batch.department, job.size, if index == 0 { start } else { 0 })
    in_time = bookings.filter(it => it.end <= deadline(job, trial)).sum(it => it.size)
    if in_time < job.size { late[index] = bookings }
  }

  late
}
