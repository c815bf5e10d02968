// A first draft of the waves, for the fleet manager to adjust.
import ./costs
import ./days { Day, Span }
import ./desk { Booking, Desk, Request }
import ./fleet { Batch, Count, Wave }
import ./pacing { NumberedWave, Step }
import ./past { differ_only_from, have_same_past }
import ./plan { Plan }
import ./rollout { Rollout }
import ./schedule
import ./seating

// A batch's phones, or the part of them that goes between two freezes.
data Job {
  batch: Batch,
  rank: Size,        // This is the batch's place in the order of urgency.
  is_hurried: Bool,  // It's planned as if its contract had already ended.
  request: Request,
  unavoidable: Int = 0,  // Its phones are this late even if nobody waits for a contract.
  turn: Size = 0,  // It would start on this day if the jobs all went as late as they can, in order.
}

// The first desk day on which a job has no reason to wait.
fn Job.fee_free_from(self, help_desk: Desk) -> Size {
  if @is_hurried { 0 } else { help_desk.number_of(@batch.contract_end) }
}

// The exit fee that a job's phone is reckoned to pay, in cents. One that's late counts as going on
// its last day with updates.
fn Job.fee_on(self, day: Day) -> Int {
  if @is_hurried { 0 } else { costs.exit_fee(@batch, min(day, @batch.support_end)).units }
}

// Batches of one department, each of which starts on the last day of the one before. They have to
// share waves. `left_over` counts the last one's phones that the calendar has no room for.
data Run { department: Text, steps: List<Step>, left_over: Int, is_one_job_in_time: Bool }

// Keeps the waves that have begun, and plans the phones that would still lose support. Batches
// share the room that the kept waves leave, and the one that has to go soonest chooses first. Each
// waits for its contract to end, unless that would make it or a later one late. The budget isn't
// considered.
pub fn redraw(edit plan: Plan, today: Day) {
  // The waves that reach back before today are just the ones that did already.
  claim differ_only_from(old plan, plan, today)

  // So no handover before today is added, dropped or changed.
  claim have_same_past(old plan, plan, today) by {
    past.later_waves_leave_the_past(old plan, plan, today)
  }

  plan.remove_waves_not_begun(today)
  plan = safest(schedule.roll_out(copy plan), today)
}

// A late wave can gain a little by holding up a kept one's less urgent phones, and how much depends
// on its shape. So if ignoring contracts would be safer, only those batches wait that lose nothing.
fn safest(kept: Rollout, today: Day) -> Plan {
  claim differ_only_from(kept.plan, result, today)

  waiting = with_waves(kept, today, [])
  if kept.handovers.all(it => it.day < today) or days_unsupported(waiting) == 0 { return waiting }

  ids = kept.plan.batches.sorted_by(it => it.urgency()).map(it => it.id).reversed()
  var hurried = ids, best = with_waves(kept, today, ids)
  most = days_unsupported(best)
  if days_unsupported(waiting) <= most { return waiting }

  // Each try plans the whole fleet, so a large one's batches are tried in groups.
  for group in ids.chunks(1 + ids.size * ids.size / 2000) {
    fewer = hurried.filter(id => not group.has(id))
    trial = with_waves(kept, today, fewer)
    if days_unsupported(trial) <= most { (hurried, best) = (fewer, trial) }
  }

  best
}

fn days_unsupported(plan: Plan) -> Int { costs.total(schedule.roll_out(plan)).unsupported_days }

// The kept waves and the new ones. The batches whose ids are `hurried` ignore their contracts.
fn with_waves(kept: Rollout, today: Day, hurried: [Int]) -> Plan {
  claim differ_only_from(kept.plan, result, today)

  help_desk = Desk(kept, today)
  all = runs(jobs(kept, help_desk, hurried), help_desk)
  var plan = kept.plan
  for run in all {
    invariant differ_only_from(kept.plan, plan, today)

    for it in run.waves(all, help_desk) {
      invariant differ_only_from(kept.plan, plan, today)

      span = help_desk.dates(it.first, it.last)
      wave = Wave { id: plan.new_wave_id(), department: run.department, span, size: it.size }
      plan.put_wave(wave) catch _ { panic("a department's waves take turns within the calendar") }
    }
  }

  for run in all {
    invariant differ_only_from(kept.plan, plan, today)

    if run.left_over > 0 and may_fall_short(plan, run, help_desk) {
      ask_for_left_over(edit plan, run, help_desk)
    }
  }

  plan
}

// A run may have phones left over and still stop before the last desk day, if its department is
// frozen after that or other phones have all the room. README.md promises that in a plan with no
// special days, a suggested wave falls short only where the calendar ends. It makes no such promise
// for a plan that has any, whether or not they're the cause.
fn may_fall_short(plan: Plan, run: Run, help_desk: Desk) -> Bool {
  run.end() == help_desk.length() or not plan.special_days.is_empty()
}

// Has a run's last wave ask for the phones that got no room too, so that it shows as falling short.
// That quickens its pace, so it isn't done beside another wave, which it could crowd out.
fn ask_for_left_over(edit plan: Plan, run: Run, help_desk: Desk) {
  claim differ_only_from(old plan, plan, help_desk.first_date)

  last_day = help_desk.dates(run.end() - 1, run.end() - 1).last
  wave = plan.waves.first_where(
    it => it.department == run.department
      and it.span.first >= help_desk.first_date
      and it.span.last == last_day
  ) else panic("a run's last wave ends with it")
  if plan.waves.count(it => it.span.overlaps(wave.span)) > 1 { return }

  size = Count.of(wave.size + run.left_over) else return
  plan.put_wave(Wave { ..wave, size }) catch _ { panic("its dates are as they were") }
}

// The jobs in the order of their deadlines, which a freeze may bring forward.
fn jobs(kept: Rollout, help_desk: Desk, hurried: [Int]) -> List<Job> {
  whole = whole_batches(kept, help_desk, hurried)
  fee_free = whole.map(it => it.fee_free_from(help_desk))
  var queue = List<Job>()
  for rank, parts in seating.parts(whole.map(it => it.request), fee_free, help_desk) {
    for request in parts { queue.push(Job { ..whole[rank], request }) }
  }

  queue.sort_by(job => job.request.deadline)
  note_lateness(edit queue, help_desk)
  note_turns(edit queue, help_desk)
  queue
}

// A job for each batch that the kept waves would leave to lose support, most urgent first.
fn whole_batches(kept: Rollout, help_desk: Desk, hurried: [Int]) -> List<Job> {
  batches = kept.plan.batches
  var found = List<Job>()
  for index in List.filled_by(batches.size, it => it).sorted_by(it => batches[it].urgency()) {
    (batch, phones) = (batches[index], kept.waiting(index))
    if phones == 0 or batch.is_supported(kept.plan.settings.last_day) { continue }

    request = help_desk.request(batch.department, phones, batch.support_end)
    found.push(Job { batch, rank: found.size, is_hurried: hurried.has(batch.id), request })
  }

  found
}

fn note_lateness(edit queue: List<Job>, take trial: Desk) {
  for edit job in queue {
    bookings = trial.packed(job.request, 0)
    trial.book(job.request.department, bookings)
    job.unavoidable = lateness(job.request, bookings, trial)
  }
}

fn note_turns(edit queue: List<Job>, take trial: Desk) {
  for edit job in reverse queue {
    bookings = trial.packed(job.request, job.request.deadline)
    trial.take_room(bookings)
    job.turn = bookings.first()?.number else job.request.deadline
  }
}

fn Run.end(self) -> Size { @steps[@steps.size - 1].number + 1 }

// A batch may have left room for another that then went elsewhere. If so, one wave will do.
fn Run.waves(self, all: [Run], help_desk: Desk) -> List<NumberedWave> {
  (first, phones) = (@steps[0].number, @steps.sum(it => it.count))
  limits = @steps.map(it => help_desk.limit(it.number))
  is_alone = all.count(it => it.steps[0].number < @end() and first < it.end()) == 1
    and @steps.map(it => help_desk.room[it.number]) == limits
  if @is_one_job_in_time and is_alone and pacing.can_finish(phones, limits) {
    return [NumberedWave { first, last: @end() - 1, size: phones }]
  }

  pacing.waves(@steps)
}

fn runs(take queue: List<Job>, take help_desk: Desk) -> List<Run> {
  var found = List<Run>()
  while not queue.is_empty() {
    department = copy queue[0].request.department
    previous = found.find_last_where(it => it.department == department)
    Choice { job, bookings, is_joined } =
      choose_next(queue, help_desk, previous.map(it => found[it]))
    if is_joined { queue.retain(it => it.rank != job.rank) } else { queue.remove(0) }

    start = bookings.first()?.number else continue
    steps = help_desk.steps(job.request, bookings)
    left_over = job.request.phones - bookings.sum(it => it.count)
    help_desk.book(department, bookings)
    if queue.any(it => it.rank < job.rank) { help_desk.protect(bookings) }

    if previous is some(at) and start < found[at].end() {
      edit run = found[at]
      edit shared = run.steps[run.steps.size - 1]
      shared = Step { ..steps[0], count: shared.count + steps[0].count }
      run.steps.extend(steps[1..])
      run.left_over = left_over
      run.is_one_job_in_time = false
    } else {
      found.push(Run { department, steps, left_over, is_one_job_in_time: job.unavoidable == 0 })
    }
  }

  found
}

// The job that goes next, and its handovers. If it `is_joined`, it stands for all of its batch's
// parts that were still in the queue.
data Choice { job: Job, bookings: List<Booking>, is_joined: Bool }

// The first job goes next. If it's a part of a batch, the other parts join it unless that would
// make a phone later or cost more. `previous` is its department's latest run.
fn choose_next(queue: [Job], help_desk: Desk, previous: Run?) -> Choice {
  apart = choose(queue, help_desk, previous)
  if not queue[0].request.is_frozen.is_empty() and not apart.is_empty() {
    joined = with_parts_joined(queue, help_desk)
    together = at_no_more_cost(joined, queue, apart, help_desk, previous)
      else in_a_wave_alone(joined, queue, apart, help_desk)
    if together is some(bookings) { return Choice { job: joined[0], bookings, is_joined: true } }
  }

  Choice { job: queue[0], bookings: apart, is_joined: false }
}

// The queue as it would be if its first job had all of its batch's parts.
fn with_parts_joined(queue: [Job], help_desk: Desk) -> List<Job> {
  first = queue[0]
  parts = queue.filter(it => it.rank == first.rank)
  phones = parts.sum(it => it.request.phones)
  request = help_desk.request(first.batch.department, phones, first.batch.support_end)
  whole = Job { ..first, request, unavoidable: parts.sum(it => it.unavoidable) }
  [whole] + queue.filter(it => it.rank != first.rank)
}

// The joined job's best handovers, if they make nobody later and are no dearer than going `apart`.
fn at_no_more_cost(
  joined: [Job],
  queue: [Job],
  apart: List<Booking>,
  help_desk: Desk,
  previous: Run?,
) -> List<Booking>? {
  if not is_safe(joined, help_desk, help_desk.packed(joined[0].request, 0)) { return none }

  together = choose(joined, help_desk, previous)
  (if_joined, if_apart) = (forecast(joined, help_desk, together), forecast(queue, help_desk, apart))
  if if_joined.is_no_dearer_than(if_apart) { together } else { none }
}

// Phones that share no day get one wave, even if a slow start would save them fees. It mustn't make
// anybody later, or be dearer for the other batches than going `apart`.
fn in_a_wave_alone(
  joined: [Job],
  queue: [Job],
  apart: List<Booking>,
  help_desk: Desk,
) -> List<Booking>? {
  whole = joined[0]
  lone = try help_desk.in_one_wave(whole.request, apart[0].number)
  if not help_desk.is_alone(whole.request, lone) or not is_safe(joined, help_desk, lone) {
    return none
  }

  if_joined = forecast(joined, help_desk, lone, exempt: whole.rank)
  if_apart = forecast(queue, help_desk, apart, exempt: whole.rank)
  if if_joined.is_no_dearer_than(if_apart) { lone } else { none }
}

// The first job's handovers. It can go in its turn, or wait and let the rest go around it, and it
// can keep one pace or fill each day. Of the ways that make nobody later, it takes the first that's
// cheapest, and those that need fewer waves come first.
fn choose(queue: [Job], help_desk: Desk, previous: Run?) -> List<Booking> {
  request = queue[0].request
  waiting = longest_wait(queue, help_desk)
  latest = waiting.first()?.number else return []

  var options = List<List<Booking>>()
  for packed in [help_desk.packed(request, min(queue[0].turn, latest)), waiting] {
    // Joining a wave would change its pace, unless they both take just a day.
    can_join = packed.size == 1 and previous?.steps.size == 1
    from = if can_join { packed[0].number } else { max(packed[0].number, previous?.end() else 0) }
    even =
      help_desk.in_one_wave(request, from) else help_desk.with_even_end(request, packed) else packed
    for option in [help_desk.at_one_pace(request, packed) else even, even, packed] {
      if options.has(option) { continue }
      if option == waiting or is_safe(queue, help_desk, option) { options.push(option) }
    }
  }

  if options is [only] { return only }
  options.min_by(it => forecast(queue, help_desk, it)) else panic("waiting is always an option")
}

// The first job's bookings if it waits for its contract for as long as that makes nobody later. It
// holds up its department's later jobs, and may want room that's needed by one behind a kept wave.
fn longest_wait(queue: [Job], help_desk: Desk) -> List<Booking> {
  request = queue[0].request
  ideal = min(queue[0].fee_free_from(help_desk), request.deadline)
  start = largest(ideal, it => is_safe(queue, help_desk, help_desk.packed(request, it)))
  packed = help_desk.packed(request, start)
  if start == ideal { return packed }

  // Some of the first day's phones may still wait, if the batch then shares its last day.
  phones = largest(
    packed[0].count - 1,
    it => is_safe(queue, help_desk, help_desk.put_off(request, packed, it)),
  )
  later = help_desk.put_off(request, packed, phones)
  last = later[later.size - 1]
  if last.count == help_desk.limit(last.number) { packed } else { later }
}

// Searches by halves for the largest number up to `most` that's allowed, given that 0 is.
fn largest(most: Size, is_allowed: fn(Size) -> Bool) -> Size {
  var safe = 0, too_large = most + 1, tried = most
  while tried > safe {
    if is_allowed(tried) { safe = tried } else { too_large = tried }
    tried = (safe + too_large) / 2
  }

  safe
}

// Whether nobody is later than they have to be, if the first job has these bookings and the rest go
// as soon as they can.
fn is_safe(queue: [Job], help_desk: Desk, chosen: List<Booking>) -> Bool {
  var trial = copy help_desk
  for index, job in queue {
    bookings = if index == 0 { chosen } else { trial.packed(job.request, 0) }
    if lateness(job.request, bookings, trial) > job.unavoidable { return false }
    trial.book(job.request.department, bookings)
  }

  true
}

// How many desk days some phones are late in all. One that gets no room counts as going
// just after the calendar.
fn lateness(request: Request, bookings: [Booking], help_desk: Desk) -> Int {
  last_in_time = request.deadline - 1
  left_over = request.phones - bookings.sum(it => it.count)
  bookings.sum(it => it.count * max(it.number - last_in_time, 0))
    + left_over * (help_desk.length() - last_in_time)
}

// What the queue would come to if its jobs waited for their contracts. Fees are in cents.
data Forecast { fees: Int, late_phones: Int }

// The lower fees come first, and then the fewer late phones.
Forecast is Ordered

// Where the other has more late phones, its lower fees don't count. Those phones would go early and
// pay rather than be late, so that saving won't be made.
fn Forecast.is_no_dearer_than(self, other: Forecast) -> Bool {
  self <= other or @late_phones < other.late_phones
}

// The forecast if the first job has these bookings. `exempt` is the rank of a batch whose own fees
// are left out.
fn forecast(
  queue: [Job],
  help_desk: Desk,
  chosen: List<Booking>,
  exempt: Size? = none,
) -> Forecast {
  var fees = 0, late = 0, trial = copy help_desk
  for index, job in queue {
    bookings = if index == 0 { chosen } else { trial.packed(job.request, job.fee_free_from(trial)) }

    trial.book(job.request.department, bookings)
    late += job.request.phones
    for it in bookings {
      day = trial.dates(it.number, it.number).first
      if job.rank != exempt { fees += job.fee_on(day) * it.count }
      if it.number < job.request.deadline { late -= it.count }
    }
  }

  Forecast { fees, late_phones: late }
}
