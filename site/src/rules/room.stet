// The room that a rollout leaves at the desk for one department's wave, and where a new one fits.
import ./days { Day, Span }
import ./fleet { Batch, Count }
import ./pacing
import ./rollout { Rollout }

// How many of a batch's phones could go on one working day. No count is less than the one above it.
pub data DayRoom {
  day: Day,
  unused: Int,  // No other phones need this room.
  claimable: Int,  // This adds the room that less urgent phones have.
  given: Int,  // The desk would give this much, since a tie goes to the batch that's listed first.
}

// A wave here gets all its phones, and takes the room of `taken` others.
pub data Place { span: Span, unsupported_days: Int, taken: Int }

// The batch that a department's wave would begin with, if it started on a day.
pub fn first_batch(rollout: Rollout, department: Str, from: Day) -> Size? {
  next = rollout.handovers.first_where(
    it => it.day >= from and rollout.plan.waves[it.wave].department == department
  )
  if next is some(it) { it.batch } else { rollout.most_urgent(department) }
}

pub fn by_day(rollout: Rollout, batch: Size, working_days: [Day]) -> List<DayRoom> {
  claim result.size == working_days.size
    and every index, it in result { it.day == working_days[index] }

  plan = rollout.plan
  urgency = plan.batches[batch].urgency()
  all = load(rollout, _ => true)
  as_urgent = load(rollout, it => plan.batches[it].urgency() <= urgency)
  ahead = load(rollout, it => (plan.batches[it].urgency(), it) < (urgency, batch))
  working_days.map(day => {
    (limit, at) = (plan.limit_on(day), day - plan.settings.first_day)
    DayRoom {
      day,
      unused: limit - all[at],
      claimable: limit - as_urgent[at],
      given: limit - ahead[at],
    }
  })
}

// How many phones of some batches are handed over on each day of the calendar.
fn load(rollout: Rollout, counts: fn(Size) -> Bool) -> List<Int> {
  calendar = rollout.plan.settings.calendar()
  var phones = List.filled(calendar.length(), 0)
  for it in rollout.handovers {
    if counts(it.batch) { phones[it.day - calendar.first] += it.count }
  }

  phones
}

// The shortest wave from each day that has room, and from a full day if that's sooner done. It
// keeps to the unused room, unless it `may_take` that of less urgent phones.
pub fn places(rooms: [DayRoom], size: Count, batch: Batch, may_take: Bool) -> List<Place> {
  claim every place in result {
    any it in rooms { it.day == place.span.first }
  }

  allowed = rooms.map(it => if may_take { it.claimable } else { it.unused })
  var found = List<Place>()
  for (first, shortest) in reverse pacing.shortest_fits(size, allowed) {
    // Urgent phones go first whether or not there's room, so only a slower pace holds them back.
    for end in shortest + 1..=rooms.size {
      place = place_on(rooms[first..end], allowed[first..end], size, batch) else continue

      // A wave that starts on a full day is behind, so it can use more of the room that follows.
      if allowed[first] > 0 or found.last().map(it => place.is_sooner_than(it)) != false {
        found.push(place)
      }

      break
    }
  }

  found.reversed()
}

fn Place.is_sooner_than(self, other: Place) -> Bool {
  @span.last < other.span.last or (@unsupported_days == 0 and other.unsupported_days > 0)
}

// It's none if a wave on these days would fall short, or get more than it's allowed on one of them.
fn place_on(rooms: [DayRoom], allowed: [Int], size: Count, batch: Batch) -> Place? {
  claim if result is some(place) { rooms.size > 0 and place.span.first == rooms[0].day }

  var done = 0, unsupported_days = 0, taken = 0
  for index, it in rooms {
    count = min((size * (index + 1)).ceil_div(rooms.size) - done, it.given)
    if count > allowed[index] { return none }
    done += count
    unsupported_days += count * max(it.day - batch.support_end, 0)
    taken += max(count - it.unused, 0)
  }

  if done < size { return none }
  Place {
    span: Span { first: rooms[0].day, last: rooms[rooms.size - 1].day },
    unsupported_days,
    taken,
  }
}
