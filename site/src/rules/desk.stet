// The room that the help desk has for new waves, from today to the end of the calendar. Its desk
// days, which are the weekdays on which it isn't closed, are numbered from 0. suggestion.stet says
// where this comes in.
import ./days { Day, Span }
import ./pacing { Progress, Step }
import ./rollout { Rollout }
import ./special_days { Entry }

// A desk is copied for each trial, so the parts that never change are Frozen.
pub type Desk {
  pub readonly first_date: Day,
  days: Frozen<List<Day>>,
  limits: Frozen<List<Int>>,
  freezes: Frozen<List<Entry>>,
  pub readonly room: List<Int> = [],
  days_with_room: List<Size> = [],     // These let a search skip the full days.
  strict_days: Set<Size> = Set(),      // A phone that's held up on one of these can't catch up.
  free_from: Map<Text, Size> = Map(),  // This has the first day for each department's next phone.
}
  claim every day in @days { day >= @first_date }

// Some handovers on the desk day with this number.
pub data Booking { number: Size, count: Int } where count > 0

// Some of a department's phones, which are late from the desk day `deadline` on.
pub data Request {
  department: Text,
  phones: Int,
  from: Size = 0,  // They go no sooner than this.
  deadline: Size,
  is_frozen: Frozen<List<Bool>>,  // This has a value for each day, or none if there's no freeze.
} where phones > 0

pub fn Request.can_use(self, number: Size) -> Bool { @is_frozen.get(number) != true }

pub fn Desk.new(rollout: Rollout, today: Day) -> Desk {
  claim result.first_date >= today

  plan = rollout.plan
  first_date = max(today, plan.settings.first_day)
  var days = List<Day>()
  for day in first_date..plan.settings.last_day + 1 {
    if plan.limit_on(day) > 0 { days.push(day) }
  }

  limits = days.map(day => plan.limit_on(day))
  freezes = plan.special_days.filter(it => it.effect is :freeze(_))
  var desk = Desk {
    first_date,
    days: Frozen.of(days),
    limits: Frozen.of(limits),
    freezes: Frozen.of(freezes),
    room: limits,
  }

  for wave in rollout.plan.waves.sorted_by(it => it.span.last) {
    desk.free_from[wave.department] = desk.number_of(wave.span.last + 1)
  }

  // A kept wave can't catch up after its last handover.
  var seen = Set<Size>()
  for handover in reverse rollout.handovers {
    if handover.day < today { break }
    number = desk.number_of(handover.day)
    desk.room[number] -= handover.count
    if not seen.has(handover.wave) { desk.strict_days.add(number) }
    seen.add(handover.wave)
  }

  // Nor can the phones that one wave took from it be given back once either is frozen.
  kept_until = rollout.handovers.last().map(it => desk.number_of(it.day)) else 0
  for start in freezes.map(it => desk.number_of(it.first_day)) {
    if 0 < start <= kept_until { desk.strict_days.add(start - 1) }
  }

  desk.days_with_room =
    List.filled_by(desk.length(), it => Size(it)).filter(it => desk.room[it] > 0)
  desk
}

pub fn Desk.length(self) -> Size { @room.size }

// How many desk days come before a day.
pub fn Desk.number_of(self, day: Day) -> Size { @days.partition_point(it => it < day) }

pub fn Desk.dates(self, first: Size, last: Size) -> Span {
  claim result.first >= @first_date

  Span { first: @days[first], last: @days[last] }
}

pub fn Desk.request(self, department: Str, phones: Int, last_update: Day) -> Request {
  var is_frozen = List<Bool>()
  for entry in @freezes {
    if not entry.freezes(department) { continue }
    for number in @number_of(entry.first_day)..@number_of(entry.last_day + 1) {
      if is_frozen.is_empty() { is_frozen.grow_by(@length(), false) }
      is_frozen[number] = true
    }
  }

  Request {
    department,
    phones,
    from: @free_from.get(department) else 0,
    deadline: @number_of(last_update + 1),
    is_frozen: Frozen.of(is_frozen),
  }
}

// Whether some bookings would have the desk to themselves.
pub fn Desk.is_alone(self, request: Request, bookings: [Booking]) -> Bool {
  @is_clear(request, bookings[0].number, bookings[bookings.size - 1].number)
}

pub fn Desk.limit(self, number: Size) -> Int { @limits[number] }

// Whether no phone is booked on any of these days that a request could use.
fn Desk.is_clear(self, request: Request, first: Size, last: Size) -> Bool {
  for number in first..=last {
    if @room[number] < @limits[number] and request.can_use(number) { return false }
  }

  true
}

fn Desk.room_for(self, request: Request, number: Size) -> Int {
  if request.can_use(number) { @room[number] } else { 0 }
}

// The working days of a request's department, from `first` up to but not including `end`.
fn Request.days_in(self, first: Size, end: Size) -> List<Size> {
  List.filled_by(max(end - first, 0), it => Size(first + it)).filter(it => @can_use(it))
}

// How many days with room come before a day.
fn Desk.with_room_before(self, number: Size) -> Size {
  @days_with_room.partition_point(it => it < number)
}

fn Desk.earliest_for(self, request: Request) -> Size {
  max(request.from, @free_from.get(request.department) else 0)
}

// Gives the phones all the room that there is from a day on, until they're done or the calendar
// ends. Any that would then be late go just before that day, as far as there's room.
pub fn Desk.packed(self, request: Request, start: Size) -> List<Booking> {
  earliest = @with_room_before(@earliest_for(request))
  end = max(earliest, @with_room_before(request.deadline))
  var first: Size = @with_room_before(start).clamp(earliest, end), room = 0, unused = 0
  for number in @days_with_room[first..end] {
    if room >= request.phones { break }
    room += @room_for(request, number)
  }

  while room < request.phones and first > earliest {
    first -= 1
    room += @room_for(request, @days_with_room[first])

    // A slow first day saves fees but takes a wave, and phones that share no day get just one.
    if room > request.phones {
      last =
        @days_with_room[..end].last_where(it => request.can_use(it)) else panic("it found room")
      if not @is_clear(request, @days_with_room[first], last) { unused = room - request.phones }
    }
  }

  @filled(request, request.phones, @days_with_room[first..], unused)
}

// The same phones as in some packed bookings, with fewer of them on the first day.
pub fn Desk.put_off(self, request: Request, packed: [Booking], phones: Int) -> List<Booking> {
  first = packed[0]
  unused = @room[first.number] - first.count + phones
  @filled(
    request,
    packed.sum(it => it.count),
    @days_with_room[@with_room_before(first.number)..],
    unused,
  )
}

// Fills some days in order, but for `unused` places on the first.
fn Desk.filled(self, request: Request, phones: Int, numbers: [Size], unused: Int) -> List<Booking> {
  var bookings = List<Booking>(), left = phones
  for number in numbers {
    if left == 0 { break }
    if not request.can_use(number) { continue }
    count = min(left, @room[number] - (if bookings.is_empty() { unused } else { 0 }))
    bookings.push(Booking { number, count })
    left -= count
  }

  bookings
}

// The first wave from a day on that takes all the phones in time, in as few days as there's room
// for.
pub fn Desk.in_one_wave(self, request: Request, start: Size) -> List<Booking>? {
  in_time = request.days_in(start, request.deadline)
  var end: Size = 0, room = 0
  for first, number in in_time {
    if @room[number] == 0 { continue }
    while room < request.phones {
      room += @room[try in_time.get(end)]
      end += 1
    }

    if @spread(request.phones, in_time[first..end]) is some(found) { return found }
    room -= @room[number]
  }

  none
}

// Where the limit changes, one pace may take longer than filling each day. This finds such a wave
// for packed phones that share no day. It's in time, and starts with them or as little sooner as it
// can.
pub fn Desk.at_one_pace(self, request: Request, packed: [Booking]) -> List<Booking>? {
  start = packed[0].number
  if packed.all(it => @limits[it.number] == @limits[start]) { return none }
  if not @is_alone(request, packed) { return none }

  var from = start, end = start
  while from > @earliest_for(request) and @is_clear(request, from - 1, from - 1) { from -= 1 }
  while end < request.deadline and @is_clear(request, end, end) { end += 1 }
  clear = request.days_in(from, end)
  fits = pacing.shortest_fits(request.phones, clear.map(it => @room[it]))
  (first, last) = try fits.last_where(it => clear[it.0] <= start)
  @spread(request.phones, clear[first..last + 1])
}

// A short last day takes a wave of its own, so this spreads the last two waves' phones as one.
pub fn Desk.with_even_end(self, request: Request, packed: [Booking]) -> List<Booking>? {
  waves = pacing.waves(@steps(request, packed))
  first = try waves.get(waves.size - 2)?.first
  phones = packed.filter(it => it.number >= first).sum(it => it.count)
  even = try @spread(phones, request.days_in(first, packed[packed.size - 1].number + 1))
  packed.filter(it => it.number < first) + even
}

// The handovers that a wave would have on these days, unless it falls behind on one when it
// mustn't.
fn Desk.spread(self, phones: Int, numbers: [Size]) -> List<Booking>? {
  var bookings = List<Booking>(), progress = Progress(phones, numbers.size)
  for number in numbers {
    count = progress.next_day(@room[number])
    if progress.is_behind() and @strict_days.has(number) { return none }
    if count > 0 { bookings.push(Booking { number, count }) }
  }

  if progress.is_behind() { return none }
  bookings
}

// A department's working days from a batch's first handover to its last, before they're booked. A
// wave that asks for more than the room may hold up less urgent phones, which have to be able to
// catch up.
pub fn Desk.steps(self, request: Request, bookings: [Booking]) -> List<Step> {
  var steps = List<Step>(), left = bookings.sum(it => it.count)
  for booking in bookings {
    first: Size = steps.last().map(it => it.number + 1) else booking.number
    for number in request.days_in(first, booking.number + 1) {
      count = if number == booking.number { booking.count } else { 0 }
      left -= count
      may_lag = count == @room[number] and not @strict_days.has(number)
      steps.push(Step { number, count, max_lag: if may_lag { left } else { 0 } })
    }
  }

  steps
}

pub fn Desk.take_room(edit self, bookings: [Booking]) {
  for it in bookings {
    @room[it.number] -= it.count
    if @room[it.number] == 0 { @days_with_room.remove(@with_room_before(it.number)) }
  }
}

// No wave may hold up these phones, since a freeze may keep them from catching up.
pub fn Desk.protect(edit self, bookings: [Booking]) {
  claim @first_date == old @first_date

  for it in bookings { @strict_days.add(it.number) }
}

// A department's less urgent phones have to follow these, but can share their last day.
pub fn Desk.book(edit self, department: Str, bookings: [Booking]) {
  claim @first_date == old @first_date

  @take_room(bookings)
  if bookings.last() is some(last) { @free_from[department] = last.number }
}
