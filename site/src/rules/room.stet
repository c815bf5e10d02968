// The room that a rollout leaves at the desk for one department's wave, and where a new one fits.
import ./days { Day, Span }
import ./fleet { Batch, Count }
import ./pacing { Progress }
import ./rollout { Rollout }

// How many of a batch's phones could go on one working day. No count is less than the one above it.
pub data DayRoom {
  day: Day,
  unused: Int,  // No other phones need this room.
  claimable: Int,  // This adds the room that less urgent phones have.
  given: Int,  // The desk would give this much, since a tie goes to the batch that's listed first.
}

// The room that a wave may use.
pub type Allowance = unused | claimable

fn DayRoom.within(self, allowance: Allowance) -> Int {
  match allowance {
    :unused => @unused
    :claimable => @claimable
  }
}

// A wave here gets all its phones, and takes the room of `taken` others.
pub data Place { span: Span, unsupported_days: Int, taken: Int }

// The batch that a department's wave would begin with, if it started on a day.
pub fn first_batch(rollout: Rollout, department: Str, from: Day) -> Size? {
  next = rollout.handovers.first_where(
    it => it.day >= from and rollout.plan.waves[it.wave].department == department
  )
  if next is some(it) { it.batch } else { rollout.most_urgent(department) }
}

pub fn by_day(rollout: Rollout, batch: Size, working_days: [Day]) -> List<DayRoom> {
  claim result.size == working_days.size
    and every index, it in result { it.day == working_days[index] }

  plan = rollout.plan
  urgency = plan.batches[batch].urgency()
  all = rollout.daily_load(_ => true)
  as_urgent = rollout.daily_load(it => plan.batches[it].urgency() <= urgency)
  ahead = rollout.daily_load(it => (plan.batches[it].urgency(), it) < (urgency, batch))
  working_days.map(day => {
    (limit, at) = (plan.limit_on(day), day - plan.settings.first_day)
    DayRoom {
      day,
      unused: limit - all[at],
      claimable: limit - as_urgent[at],
      given: limit - ahead[at],
    }
  })
}

// The shortest wave from each day that has room, and from a full day if that's sooner done.
pub fn places(rooms: [DayRoom], size: Count, batch: Batch, allowance: Allowance) -> List<Place> {
  claim every place in result {
    any it in rooms { it.day == place.span.first }
  }

  allowed = rooms.map(it => it.within(allowance))
  var found = List<Place>()
  for (first, shortest) in reverse pacing.shortest_fits(size, allowed) {
    // Urgent phones go first whether or not there's room, so only a slower pace holds them back.
    for end in shortest + 1..=rooms.size {
      place = place_on(rooms[first..end], allowed[first..end], size, batch) else continue

      // A wave that starts on a full day is behind, so it can use more of the room that follows.
      if allowed[first] > 0 or found.last().map(it => place.is_sooner_than(it)) != false {
        found.push(place)
      }

      break
    }
  }

  found.reversed()
}

fn Place.is_sooner_than(self, other: Place) -> Bool {
  @span.last < other.span.last or (@unsupported_days == 0 and other.unsupported_days > 0)
}

// It's none if a wave on these days would fall short, or get more than it's allowed on one of them.
fn place_on(rooms: [DayRoom], allowed: [Int], size: Count, batch: Batch) -> Place? {
  claim if result is some(place) { rooms.size > 0 and place.span.first == rooms[0].day }

  var progress = Progress(size, rooms.size), unsupported_days = 0, taken = 0
  for index, it in rooms {
    count = progress.next_day(it.given)
    if count > allowed[index] { return none }
    unsupported_days += count * max(it.day - batch.support_end, 0)
    taken += max(count - it.unused, 0)
  }

  if progress.is_behind() { return none }
  Place {
    span: Span { first: rooms[0].day, last: rooms[rooms.size - 1].day },
    unsupported_days,
    taken,
  }
}
