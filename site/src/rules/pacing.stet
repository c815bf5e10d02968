// The sums about a wave's even pace, for whatever chooses a wave's dates. It plays one wave out,
// says whether one would get all its phones, and finds waves that hand over given numbers on given
// days.
import ./fleet { Count, max_calendar_days }

// One of a department's working days, by its number among the desk days. A wave may ask for up to
// `max_lag` more than the day's `count`, since a full desk holds those back.
pub data Step { number: Size, count: Int, max_lag: Int = 0 }

// A wave whose first and last days are the numbers of desk days, and not yet dates.
pub data NumberedWave { first: Size, last: Size, size: Int }

data Pace { phones: Int, days: Int }

fn Pace.is_slower_than(self, other: Pace) -> Bool { @phones * other.days < other.phones * @days }

// Each wave goes on for as long as one pace will do.
pub fn waves(steps: [Step]) -> List<NumberedWave> {
  var found = List<NumberedWave>(), end: Size = 0
  for start, step in steps {
    if start < end or step.count == 0 { continue }
    pace = longest_wave(steps[start..])
    end = start + pace.days
    found.push(NumberedWave { first: step.number, last: steps[end - 1].number, size: pace.phones })
  }

  found
}

// A wave asks for its share so far, rounded up. So each day rules out the paces that would ask for
// too few phones by then, and those that would ask for too many.
fn longest_wave(steps: [Step]) -> Pace {
  var longest = Pace { phones: steps[0].count, days: 1 }, phones = 0
  var too_slow = Pace { phones: 0, days: 1 }
  var fastest = Pace { phones: steps[0].count + steps[0].max_lag, days: 1 }
  for index, step in steps {
    phones += step.count
    pace = Pace { phones, days: index + 1 }
    (too_few, most) =
      (Pace { ..pace, phones: phones - 1 }, Pace { ..pace, phones: phones + step.max_lag })
    if too_slow.is_slower_than(too_few) { too_slow = too_few }
    if most.is_slower_than(fastest) { fastest = most }
    if Count.of(phones) is none or not too_slow.is_slower_than(fastest) { break }
    if step.count > 0 and too_slow.is_slower_than(pace) and not fastest.is_slower_than(pace) {
      longest = pace
    }
  }

  longest
}

// The first and last days of the shortest wave from each day that has one, given the room on each.
// A later start means a faster pace, so it never ends sooner.
pub fn shortest_fits(phones: Int, room: [Int]) -> List<(Size, Size)> {
  var found = List<(Size, Size)>(), last: Size = 0
  for first in 0..room.size {
    last = max(last, first)
    while last < room.size and not can_finish(phones, room[first..last + 1]) { last += 1 }
    if last == room.size { break }
    found.push((first, last))
  }

  found
}

// Whether one wave gets all its phones, given the room on each of its working days. It can catch up
// but never gets ahead, so its last days always need room for their own share.
pub fn can_finish(phones: Int, room: [Int]) -> Bool {
  var room_left = 0
  for index, count in reverse room {
    room_left += count
    if room_left < phones * (room.size - index) / room.size { return false }
  }

  true
}

type DayCount = Int where 0 <= it <= max_calendar_days

// One wave that's being played out a working day at a time, at the pace that schedule.stet gives
// it. With plain Ints for its phones and days, the + button takes up to half as long again.
pub type Progress {
  phones: Count,
  days: DayCount,
  elapsed: DayCount = 0,
  due: Int = 0,
  done: Int = 0,
}

pub fn Progress.new(phones: Count, days: DayCount) -> Progress { Progress { phones, days } }

// Hands over enough phones to reach the wave's even share so far, if there's room, and returns how
// many went.
pub fn Progress.next_day(edit self, room: Int) -> Int {
  @elapsed += 1
  @due = (@phones * @elapsed).ceil_div(@days)
  count = min(@due - @done, room)
  @done += count
  count
}

pub fn Progress.is_behind(self) -> Bool { @done < @due }
