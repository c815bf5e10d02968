// The room that the help desk has for new waves, from today to the end of the calendar. Its working
// days are numbered from 0.
import ./days { Day, Span, workday_number }
import ./fleet { Count }
import ./placing
import ./rollout { Rollout }

// `ends_wave` marks a wave's last handover, after which it can't count on catching up.
data Workday { room: Int, ends_wave: Bool = false }

// `free_from` has the day after each department's last wave.
pub type Desk {
  pub readonly opening: Day,
  workdays: List<Workday>,
  free_from: Map<Text, Size> = Map(),
}

// Room for one wave, from the working day `start` until just before `end`.
pub data Booking { start: Size, end: Size, size: Count } where start < end

pub fn Desk.new(rollout: Rollout, today: Day) -> Desk {
  claim result.opening >= today

  settings = rollout.plan.settings
  var desk = Desk { opening: max(today, settings.first_day), workdays: [] }
  desk.workdays =
    List.filled(desk.number_of(settings.last_day + 1), Workday { room: settings.daily_limit })

  for wave in rollout.plan.waves.sorted_by(it => it.span.last) {
    desk.free_from[wave.department] = desk.number_of(wave.span.last + 1)
  }

  var seen = Set<Size>()
  for handover in reverse rollout.handovers {
    if handover.day < today { break }
    number = desk.number_of(handover.day)
    desk.workdays[number].room -= handover.count
    if not seen.has(handover.wave) { desk.workdays[number].ends_wave = true }
    seen.add(handover.wave)
  }

  desk
}

pub fn Desk.length(self) -> Size { @workdays.size }

// How many of the desk's working days come before a day.
pub fn Desk.number_of(self, day: Day) -> Size {
  workday_number(max(day, @opening)) - workday_number(@opening)
}

pub fn Desk.dates(self, booking: Booking) -> Span {
  claim result.first >= @opening

  placing.workdays_from(workday_number(@opening) + booking.start, booking.end - booking.start)
}

// A new wave has to follow its department's others, which have the more urgent phones.
pub fn Desk.earliest_start(self, department: Str) -> Size { @free_from.get(department) else 0 }

// The last day from which there's room for some phones before `end`. If there isn't one, they're
// late already, and it's the first day.
pub fn Desk.latest_start(self, phones: Int, end: Size) -> Size {
  var start = end, room = 0
  while start > 0 and room < phones {
    start -= 1
    room += @workdays[start].room
  }

  start
}

// Gives some phones all the room that there is from a day on, until they're done or the calendar
// ends. A wave has one pace, so that takes several if the room changes on the way.
pub fn Desk.book(edit self, department: Str, phones: Int, from: Size) -> List<Booking> {
  claim @opening == old @opening

  var bookings = List<Booking>(), left = phones
  for start in max(from, @earliest_start(department))..@workdays.size {
    if left == 0 { break }
    booking = @largest_wave(left, start) else continue
    for number in booking.start..booking.end { @workdays[number].room = 0 }
    @workdays[booking.end - 1].ends_wave = true
    @free_from[department] = booking.end
    left -= booking.size
    bookings.push(booking)
  }

  bookings
}

// The one wave that can start on a day and fill the room with the most of these phones.
pub fn Desk.largest_wave(self, phones: Int, start: Size) -> Booking? {
  if start >= @workdays.size or @workdays[start].room == 0 { return none }

  var end = start, room = 0
  for workday in @workdays[start..] {
    end += 1
    room += workday.room
    if room >= phones or workday.ends_wave { break }
  }

  // This stops at one day, if not before.
  while @workdays[end - 1].room == 0 or not keeps_up(@workdays[start..end], min(room, phones)) {
    end -= 1
    room -= @workdays[end].room
  }

  Booking { start, end, size: min(room, phones) }
}

// Whether a wave that's spread evenly over some days leaves nobody behind at its end. A full day is
// made up for later, so it's enough that each run of its last days has room for its share.
fn keeps_up(workdays: [Workday], size: Int) -> Bool {
  var room = 0
  for number, workday in reverse workdays {
    room += workday.room
    if room < size * (workdays.size - number) / workdays.size { return false }
  }

  true
}
