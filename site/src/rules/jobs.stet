// The queue of phones that Suggest waves has to place. suggestion.stet says where this comes in.
import ./costs
import ./days { Day }
import ./desk { Booking, Desk, Request }
import ./fleet { Batch }
import ./rollout { Rollout }
import ./seating

// A batch's phones, or the part of them that goes between two freezes.
pub data Job {
  batch: Batch,
  rank: Size,        // This is the batch's place in the order of urgency.
  is_hurried: Bool,  // It's planned as if its contract had already ended.
  request: Request,
  unavoidable: Int = 0,  // Its phones are this late even if nobody waits for a contract.
  turn: Size = 0,  // It would start on this day if the jobs all went as late as they can, in order.
}

// The first desk day on which a job has no reason to wait.
pub fn Job.fee_free_from(self, help_desk: Desk) -> Size {
  if @is_hurried { 0 } else { help_desk.number_of(@batch.contract_end) }
}

// The exit fee that a job's phone is reckoned to pay, in cents. One that's late counts as going on
// its last day with updates.
pub fn Job.fee_on(self, day: Day) -> Int {
  if @is_hurried { 0 } else { costs.exit_fee(@batch, min(day, @batch.support_end)).units }
}

// The jobs in the order of their deadlines, which a freeze may bring forward.
pub fn queue_for(kept: Rollout, help_desk: Desk, hurried: [Int]) -> List<Job> {
  whole = whole_batches(kept, help_desk, hurried)
  fee_free = whole.map(it => it.fee_free_from(help_desk))
  var queue = List<Job>()
  for rank, parts in seating.parts(whole.map(it => it.request), fee_free, help_desk) {
    for request in parts { queue.push(Job { ..whole[rank], request }) }
  }

  queue.sort_by(job => job.request.deadline)
  note_lateness(edit queue, help_desk)
  note_turns(edit queue, help_desk)
  queue
}

// A job for each batch that the kept waves would leave to lose support, most urgent first.
fn whole_batches(kept: Rollout, help_desk: Desk, hurried: [Int]) -> List<Job> {
  batches = kept.plan.batches
  var found = List<Job>()
  for index in List.filled_by(batches.size, it => it).sorted_by(it => batches[it].urgency()) {
    (batch, phones) = (batches[index], kept.waiting(index))
    if phones == 0 or batch.is_supported(kept.plan.settings.last_day) { continue }

    request = help_desk.request(batch.department, phones, batch.support_end)
    found.push(Job { batch, rank: found.size, is_hurried: hurried.has(batch.id), request })
  }

  found
}

// Books the jobs as early as they can go, to see how late each has to be.
fn note_lateness(edit queue: List<Job>, take trial: Desk) {
  for edit job in queue {
    bookings = trial.packed(job.request, 0)
    trial.book(job.request.department, bookings)
    job.unavoidable = lateness(job.request, bookings, trial)
  }
}

// Books the jobs as late as they can go, from the last to the first.
fn note_turns(edit queue: List<Job>, take trial: Desk) {
  for edit job in reverse queue {
    bookings = trial.packed(job.request, job.request.deadline)
    trial.take_room(bookings)
    job.turn = bookings.first()?.number else job.request.deadline
  }
}

// Whether nobody is later than they have to be, if the first job has these bookings and the rest go
// as soon as they can.
pub fn is_safe(queue: [Job], help_desk: Desk, chosen: List<Booking>) -> Bool {
  var trial = copy help_desk
  for index, job in queue {
    bookings = if index == 0 { chosen } else { trial.packed(job.request, 0) }
    if lateness(job.request, bookings, trial) > job.unavoidable { return false }
    trial.book(job.request.department, bookings)
  }

  true
}

// How many desk days some phones are late in all. One that gets no room counts as going just after
// the calendar.
fn lateness(request: Request, bookings: [Booking], help_desk: Desk) -> Int {
  last_in_time = request.deadline - 1
  left_over = request.phones - bookings.sum(it => it.count)
  bookings.sum(it => it.count * max(it.number - last_in_time, 0))
    + left_over * (help_desk.length() - last_in_time)
}
