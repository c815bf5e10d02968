// The room that the help desk has for new waves, from today to the end of the calendar. The days on
// which it isn't closed are numbered from 0.
import ./days { Day, Span }
import ./pacing { Step }
import ./rollout { Rollout }

// A desk is copied for each trial, so the parts that never change are Frozen.
pub type Desk {
  pub readonly opening: Day,
  days: Frozen<List<Day>>,
  limits: Frozen<List<Int>>,
  room: List<Int> = [],
  open_days: List<Size> = [],          // These have some room, and let a search skip the rest.
  wave_ends: Set<Size> = Set(),        // A kept wave has its last handover on each of these days.
  free_from: Map<Text, Size> = Map(),  // This has the first day for each department's next phone.
}
  claim every day in @days { day >= @opening }

// Some handovers on the working day with this number.
pub data Booking { number: Size, count: Int } where count > 0

// Some of a department's phones, which are late from the working day `deadline` on.
pub data Request { department: Text, phones: Int, deadline: Size } where phones > 0

pub fn Desk.new(rollout: Rollout, today: Day) -> Desk {
  claim result.opening >= today

  plan = rollout.plan
  opening = max(today, plan.settings.first_day)
  var days = List<Day>()
  for day in opening..plan.settings.last_day + 1 {
    if plan.limit_on(day) > 0 { days.push(day) }
  }

  limits = days.map(day => plan.limit_on(day))
  var desk = Desk { opening, days: Frozen.of(days), limits: Frozen.of(limits), room: limits }
  for wave in rollout.plan.waves.sorted_by(it => it.span.last) {
    desk.free_from[wave.department] = desk.number_of(wave.span.last + 1)
  }

  var seen = Set<Size>()
  for handover in reverse rollout.handovers {
    if handover.day < today { break }
    number = desk.number_of(handover.day)
    desk.room[number] -= handover.count
    if not seen.has(handover.wave) { desk.wave_ends.add(number) }
    seen.add(handover.wave)
  }

  desk.open_days = List.filled_by(desk.length(), it => Size(it)).filter(it => desk.room[it] > 0)
  desk
}

pub fn Desk.length(self) -> Size { @room.size }

// How many of the desk's working days come before a day.
pub fn Desk.number_of(self, day: Day) -> Size { @days.partition_point(it => it < day) }

pub fn Desk.dates(self, start: Size, length: Int) -> Span {
  claim result.first >= @opening

  Span { first: @days[start], last: @days[start + length - 1] }
}

pub fn Desk.limit(self, number: Size) -> Int { @limits[number] }

// Whether no phone is booked on any of these days.
fn Desk.is_clear(self, first: Size, last: Size) -> Bool {
  for number in first..=last {
    if @room[number] < @limits[number] { return false }
  }

  true
}

// How many open days come before a day.
fn Desk.open_before(self, number: Size) -> Size { @open_days.partition_point(it => it < number) }

// Gives the phones all the room that there is from a day on, until they're done or the calendar
// ends. Any that would then be late go just before that day, as far as there's room.
pub fn Desk.packed(self, request: Request, start: Size) -> List<Booking> {
  earliest = @open_before(@free_from.get(request.department) else 0)
  end = max(earliest, @open_before(request.deadline))
  var first: Size = @open_before(start).clamp(earliest, end), room = 0, unused = 0
  for number in @open_days[first..end] {
    if room >= request.phones { break }
    room += @room[number]
  }

  while room < request.phones and first > earliest {
    first -= 1
    room += @room[@open_days[first]]

    // A slow first day saves fees but takes a wave, and phones that share no day get just one.
    if room > request.phones and not @is_clear(@open_days[first], @open_days[end - 1]) {
      unused = room - request.phones
    }
  }

  @filled(request.phones, @open_days[first..], unused)
}

// The same phones as in some packed bookings, with fewer of them on the first day.
pub fn Desk.put_off(self, packed: [Booking], phones: Int) -> List<Booking> {
  first = packed[0]
  unused = @room[first.number] - first.count + phones
  @filled(packed.sum(it => it.count), @open_days[@open_before(first.number)..], unused)
}

// Fills some days in order, but for `unused` places on the first.
fn Desk.filled(self, phones: Int, numbers: [Size], unused: Int) -> List<Booking> {
  var bookings = List<Booking>(), left = phones
  for number in numbers {
    if left == 0 { break }
    count = min(left, @room[number] - (if bookings.is_empty() { unused } else { 0 }))
    bookings.push(Booking { number, count })
    left -= count
  }

  bookings
}

// The first wave from a day on that takes all the phones in time, in as few days as there's room
// for.
pub fn Desk.in_one_wave(self, request: Request, start: Size) -> List<Booking>? {
  in_time = @open_days[..@open_before(request.deadline)]
  var end = @open_before(start), room = 0
  for first in @open_before(start)..in_time.size {
    while room < request.phones {
      room += @room[try in_time.get(end)]
      end += 1
    }

    if @spread(request.phones, in_time[first], in_time[end - 1]) is some(found) { return found }
    room -= @room[in_time[first]]
  }

  none
}

// Where the limit changes, one pace may take longer than filling each day. This finds such a wave
// for packed phones that share no day. It's in time, and starts with them or as little sooner as it
// can.
pub fn Desk.at_one_pace(self, request: Request, packed: [Booking]) -> List<Booking>? {
  start = packed[0].number
  if packed.all(it => @limits[it.number] == @limits[start]) { return none }
  if not @is_clear(start, packed[packed.size - 1].number) { return none }

  var from = start, end = start
  while from > (@free_from.get(request.department) else 0) and @is_clear(from - 1, from - 1) {
    from -= 1
  }

  while end < request.deadline and @is_clear(end, end) { end += 1 }
  fits = pacing.shortest_fits(request.phones, @room[from..end])
  (first, last) = try fits.last_where(it => from + it.0 <= start)
  @spread(request.phones, from + first, from + last)
}

// A short last day takes a wave of its own, so this spreads the last two waves' phones as one.
pub fn Desk.with_even_end(self, packed: [Booking]) -> List<Booking>? {
  waves = pacing.waves(@steps(packed))
  (start, _, _) = try waves.get(waves.size - 2)
  (first, last) = (packed[0].number + start, packed[packed.size - 1].number)
  phones = packed.filter(it => it.number >= first).sum(it => it.count)
  packed.filter(it => it.number < first) + try @spread(phones, first, last)
}

// The handovers that a wave would have, unless it falls behind on a day when it mustn't.
fn Desk.spread(self, phones: Int, first: Size, last: Size) -> List<Booking>? {
  var bookings = List<Booking>(), done = 0
  for number in first..=last {
    due = (phones * (number - first + 1)).ceil_div(last - first + 1) - done
    count = min(due, @room[number])
    if count < due and (number == last or @wave_ends.has(number)) { return none }
    if count > 0 { bookings.push(Booking { number, count }) }
    done += count
  }

  bookings
}

// A batch's days from its first handover to its last, before they're booked. A wave that asks for
// more than the room may hold up a kept one, which can't catch up after its last handover.
pub fn Desk.steps(self, bookings: [Booking]) -> List<Step> {
  var steps = List<Step>(), left = bookings.sum(it => it.count)
  for booking in bookings {
    for number in bookings[0].number + steps.size..=booking.number {
      count = if number == booking.number { booking.count } else { 0 }
      left -= count
      may_lag = count == @room[number] and not @wave_ends.has(number)
      steps.push(Step { count, max_lag: if may_lag { left } else { 0 } })
    }
  }

  steps
}

pub fn Desk.take_room(edit self, bookings: [Booking]) {
  for it in bookings {
    @room[it.number] -= it.count
    if @room[it.number] == 0 { @open_days.remove(@open_before(it.number)) }
  }
}

// A department's less urgent phones have to follow these, but can share their last day.
pub fn Desk.book(edit self, department: Str, bookings: [Booking]) {
  claim @opening == old @opening

  @take_room(bookings)
  if bookings.last() is some(last) { @free_from[department] = last.number }
}
