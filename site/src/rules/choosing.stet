// Chooses the days for the first job in the queue. suggestion.stet says where this comes in.
import ./desk { Booking, Desk }
import ./jobs { Job, is_safe }
import ./runs { Run }

// The job that goes next, and its handovers. If it `is_joined`, it stands for all of its batch's
// parts that were still in the queue.
pub data Choice { job: Job, bookings: List<Booking>, is_joined: Bool }

// The first job goes next. If it's a part of a batch, the other parts join it unless that would
// make a phone later or cost more. `previous` is its department's latest run.
pub fn choose_next(queue: [Job], help_desk: Desk, previous: Run?) -> Choice {
  apart = choose(queue, help_desk, previous)
  if not queue[0].request.is_frozen.is_empty() and not apart.is_empty() {
    joined = with_parts_joined(queue, help_desk)
    together = at_no_more_cost(joined, queue, apart, help_desk, previous)
      else in_a_wave_alone(joined, queue, apart, help_desk)
    if together is some(bookings) { return Choice { job: joined[0], bookings, is_joined: true } }
  }

  Choice { job: queue[0], bookings: apart, is_joined: false }
}

// The queue as it would be if its first job had all of its batch's parts.
fn with_parts_joined(queue: [Job], help_desk: Desk) -> List<Job> {
  first = queue[0]
  parts = queue.filter(it => it.rank == first.rank)
  phones = parts.sum(it => it.request.phones)
  request = help_desk.request(first.batch.department, phones, first.batch.support_end)
  whole = Job { ..first, request, unavoidable: parts.sum(it => it.unavoidable) }
  [whole] + queue.filter(it => it.rank != first.rank)
}

// The joined job's best handovers, if they make nobody later and are no dearer than going `apart`.
fn at_no_more_cost(
  joined: [Job],
  queue: [Job],
  apart: List<Booking>,
  help_desk: Desk,
  previous: Run?,
) -> List<Booking>? {
  if not is_safe(joined, help_desk, help_desk.packed(joined[0].request, 0)) { return none }

  together = choose(joined, help_desk, previous)
  (if_joined, if_apart) = (forecast(joined, help_desk, together), forecast(queue, help_desk, apart))
  if if_joined.is_no_dearer_than(if_apart) { together } else { none }
}

// Phones that share no day get one wave, even if a slow start would save them fees. It mustn't make
// anybody later, or be dearer for the other batches than going `apart`.
fn in_a_wave_alone(
  joined: [Job],
  queue: [Job],
  apart: List<Booking>,
  help_desk: Desk,
) -> List<Booking>? {
  whole = joined[0]
  lone = try help_desk.in_one_wave(whole.request, apart[0].number)
  if not help_desk.is_alone(whole.request, lone) or not is_safe(joined, help_desk, lone) {
    return none
  }

  if_joined = forecast(joined, help_desk, lone, exempt: whole.rank)
  if_apart = forecast(queue, help_desk, apart, exempt: whole.rank)
  if if_joined.is_no_dearer_than(if_apart) { lone } else { none }
}

// The first job's handovers. It can go in its turn, or wait and let the rest go around it, and it
// can keep one pace or fill each day. Of the ways that make nobody later, it takes the first that's
// cheapest, and those that need fewer waves come first.
fn choose(queue: [Job], help_desk: Desk, previous: Run?) -> List<Booking> {
  request = queue[0].request
  waiting = longest_wait(queue, help_desk)
  latest = waiting.first()?.number else return []

  var options = List<List<Booking>>()
  for packed in [help_desk.packed(request, min(queue[0].turn, latest)), waiting] {
    // Joining a wave would change its pace, unless they both take just a day.
    can_join = packed.size == 1 and previous?.steps.size == 1
    from = if can_join { packed[0].number } else { max(packed[0].number, previous?.end() else 0) }
    even =
      help_desk.in_one_wave(request, from) else help_desk.with_even_end(request, packed) else packed
    for option in [help_desk.at_one_pace(request, packed) else even, even, packed] {
      if options.has(option) { continue }
      if option == waiting or is_safe(queue, help_desk, option) { options.push(option) }
    }
  }

  if options is [only] { return only }
  options.min_by(it => forecast(queue, help_desk, it)) else panic("waiting is always an option")
}

// The first job's bookings if it waits for its contract for as long as that makes nobody later. It
// holds up its department's later jobs, and may want room that's needed by one behind a kept wave.
fn longest_wait(queue: [Job], help_desk: Desk) -> List<Booking> {
  request = queue[0].request
  ideal = min(queue[0].fee_free_from(help_desk), request.deadline)
  start = largest(ideal, it => is_safe(queue, help_desk, help_desk.packed(request, it)))
  packed = help_desk.packed(request, start)
  if start == ideal { return packed }

  // Some of the first day's phones may still wait, if the batch then shares its last day.
  phones = largest(
    packed[0].count - 1,
    it => is_safe(queue, help_desk, help_desk.put_off(request, packed, it)),
  )
  later = help_desk.put_off(request, packed, phones)
  last = later[later.size - 1]
  if last.count == help_desk.limit(last.number) { packed } else { later }
}

// Searches by halves for the largest number up to `most` that's allowed, given that 0 is.
fn largest(most: Size, is_allowed: fn(Size) -> Bool) -> Size {
  var safe = 0, too_large = most + 1, tried = most
  while tried > safe {
    if is_allowed(tried) { safe = tried } else { too_large = tried }
    tried = (safe + too_large) / 2
  }

  safe
}

// What the queue would come to if its jobs waited for their contracts. Fees are in cents.
data Forecast { fees: Int, late_phones: Int }

// The lower fees come first, and then the fewer late phones.
Forecast is Ordered

// Where the other has more late phones, its lower fees don't count. Those phones would go early and
// pay rather than be late, so that saving won't be made.
fn Forecast.is_no_dearer_than(self, other: Forecast) -> Bool {
  self <= other or @late_phones < other.late_phones
}

// The forecast if the first job has these bookings. `exempt` is the rank of a batch whose own fees
// are left out.
fn forecast(
  queue: [Job],
  help_desk: Desk,
  chosen: List<Booking>,
  exempt: Size? = none,
) -> Forecast {
  var fees = 0, late = 0, trial = copy help_desk
  for index, job in queue {
    bookings = if index == 0 { chosen } else { trial.packed(job.request, job.fee_free_from(trial)) }

    trial.book(job.request.department, bookings)
    late += job.request.phones
    for it in bookings {
      day = trial.dates(it.number, it.number).first
      if job.rank != exempt { fees += job.fee_on(day) * it.count }
      if it.number < job.request.deadline { late -= it.count }
    }
  }

  Forecast { fees, late_phones: late }
}
