// A first draft of the waves, for the fleet manager to adjust.
import ./days { Day, workday_number }
import ./fleet { Batch, Count, Wave }
import ./placing
import ./plan { Plan }
import ./schedule

data Job { batch: Batch, size: Count, workdays: Int }

// Keeps the waves that have begun, and gives a new one to each batch that would still lose support.
// They book the whole desk, most urgent first. Each waits for its contract to end, unless that
// would make it or a later one late. The budget isn't considered.
pub fn redraw(edit plan: Plan, today: Day) {
  // The waves that reach back before today are just the ones that did already.
  claim every wave in old plan.waves {
    if wave.span.first < today { plan.waves.has(wave) }
  }

  claim every wave in plan.waves {
    if wave.span.first < today { (old plan.waves).has(wave) }
  }

  for wave in plan.waves.filter(it => not it.has_begun(today)) { plan.remove_wave(wave.id) }

  queue = jobs(plan)
  calendar_end = workday_number(plan.settings.last_day + 1)
  opening = workday_number(max(today, plan.settings.first_day))
  for index, latest in latest_starts(queue) {
    job = queue[index]
    wanted = max(opening, min(workday_number(job.batch.contract_end), latest))
    start = first_free_start(plan, job, wanted)
    if start >= calendar_end { continue }

    span = placing.workdays_from(start, min(job.workdays, calendar_end - start))
    wave = Wave { id: plan.new_wave_id(), department: job.batch.department, span, size: job.size }
    plan.put_wave(wave) catch _ { panic("these waves take turns within the calendar") }
  }
}

// A job needs the desk to itself, and has to follow its department's more urgent waves.
fn first_free_start(plan: Plan, job: Job, wanted: Int) -> Int {
  var start = wanted
  for wave in plan.waves.sorted_by(it => it.span.first) {
    (first, after) = (workday_number(wave.span.first), workday_number(wave.span.last + 1))
    if wave.department == job.batch.department or first < start + job.workdays {
      start = max(start, after)
    }
  }

  start
}

fn jobs(plan: Plan) -> List<Job> {
  rollout = schedule.roll_out(plan)
  var found = List<Job>()
  for index, batch in plan.batches {
    size = rollout.waiting(index)
    if size == 0 or batch.is_supported(plan.settings.last_day) { continue }
    found.push(Job { batch, size, workdays: size.ceil_div(plan.settings.daily_limit) })
  }

  found.sorted_by(job => job.batch.urgency())
}

// The number of the last working day on which each job can start, if it and the rest are to be in
// time.
fn latest_starts(queue: [Job]) -> List<Int> {
  var starts = List<Int>()
  for job in reverse queue {
    deadline = workday_number(job.batch.support_end + 1)
    starts.push(min(deadline, starts.last() else deadline) - job.workdays)
  }

  starts.reversed()
}
