// The record of which phones are handed over on which day. The brief's rules about replacing phones
// are claims on this type, so no way of scheduling can break them.
import ./days { Day }
import ./fleet { Batch, Count }
import ./plan { Plan }
import ./special_days { works_on, is_working_day }

// `wave` and `batch` are positions in the plan's lists. A batch's phones are numbered from 1, and a
// handover has the `count` phones that come after number `after`.
pub data Handover { day: Day, wave: Size, batch: Size, after: Int, count: Int }
  where after >= 0 and count > 0

pub type Rollout {
  pub readonly plan: Plan,
  pub readonly handovers: List<Handover>,
  pub readonly replaced: List<Int>,  // This has a count for each batch.
  latest_day: Day,
  latest_load: Int,
}
  claim @replaced.size == @plan.batches.size
  claim every handover in @handovers { is_in_its_wave(@plan, handover) }
  // No phone is replaced twice, and none is made up.
  claim every index, batch in @plan.batches { 0 <= @replaced[index] <= batch.count }
  claim every handover in @handovers {
    handover.after + handover.count <= @replaced[handover.batch]
  }
  claim every i, a in @handovers {
    every j, b in @handovers {
      if i < j and a.batch == b.batch { a.after + a.count <= b.after }
    }
  }
  // A phone counts as replaced only if it's in a handover.
  claim every index, count in @replaced { count == taken_from(@handovers, index) }
  claim is_numbered_in_order(@handovers)
  claim @replaced.sum() == @handovers.sum(it => it.count)
  // The phones that lose support soonest go first, in a wave and from each wave to the next.
  claim every i, a in @handovers {
    every j, b in @handovers {
      if i < j {
        a.day <= b.day and not is_ahead(@plan.batches[b.batch], @plan.batches[a.batch])
      }
    }
  }
  // Nobody is left with a phone that loses support sooner than one that a colleague gave back.
  claim every handover in @handovers {
    every index, batch in @plan.batches {
      if is_ahead(batch, @plan.batches[handover.batch]) { @replaced[index] == batch.count }
    }
  }
  // The help desk never gets more than it can manage.
  claim every day: Day { load_on(@handovers, day) <= @plan.limit_on(day) }
  claim @latest_load == load_on(@handovers, @latest_day)
  claim every handover in @handovers { handover.day <= @latest_day }

spec fn is_in_its_wave(plan: Plan, handover: Handover) -> Bool {
  wave = plan.waves.get(handover.wave) else return false
  batch = plan.batches.get(handover.batch) else return false
  batch.department == wave.department
    and wave.span.has(handover.day)
    and works_on(plan.special_days, wave.department, handover.day)
}

// What special days have to prevent, without the helpers that the code shares with those claims.
pub proof fn special_days_are_kept(rollout: Rollout, day: Day) {
  spec plan = rollout.plan
  spec load = load_on(rollout.handovers, day)
  claim every entry in plan.special_days {
    if entry.first_day <= day <= entry.last_day {
      match entry.effect {
        :desk_limit(limit) => load <= limit
        :freeze(department) => every it in rollout.handovers {
          it.day != day or plan.batches[it.batch].department != department
        }
      }
    }
  }

  // Only a limit for that very day lets the desk take more than usual.
  claim load <= plan.settings.daily_limit or any entry in plan.special_days {
    entry.first_day <= day <= entry.last_day and entry.effect is :desk_limit(_)
  }
}

spec fn is_ahead(a: Batch, b: Batch) -> Bool {
  a.department == b.department and a.support_end < b.support_end
}

// Of two batches, the one that loses support sooner goes first, then the one whose contract ends
// sooner, and then the one that was entered first.
pub spec fn outranks(batches: [Batch], a: Int, b: Int) -> Bool {
  (some(one), some(other)) = (batches.get(a), batches.get(b)) else return false
  if one.support_end != other.support_end { return one.support_end < other.support_end }
  if one.contract_end != other.contract_end { return one.contract_end < other.contract_end }
  a < b
}

pub spec fn load_on(handovers: [Handover], day: Day) -> Int {
  handovers.sum(it => if it.day == day { it.count } else { 0 })
}

pub spec fn replaced_by(handovers: [Handover], wave: Int) -> Int {
  handovers.sum(it => if it.wave == wave { it.count } else { 0 })
}

pub spec fn taken_from(handovers: [Handover], batch: Int) -> Int {
  handovers.sum(it => if it.batch == batch { it.count } else { 0 })
}

// Each handover carries on from the last phone that its batch gave.
pub spec fn is_numbered_in_order(handovers: [Handover]) -> Bool {
  every index, it in handovers { it.after == taken_from(handovers[..index], it.batch) }
}

pub fn Rollout.new(plan: Plan) -> Rollout {
  Rollout {
    plan,
    handovers: [],
    replaced: List.filled(plan.batches.size, 0),
    latest_day: plan.settings.first_day,
    latest_load: 0,
  }
}

// How many of a batch's phones no wave replaces.
pub fn Rollout.waiting(self, batch: Size) -> Int { @plan.batches[batch].count - @replaced[batch] }

// How many phones are handed over on each day of the calendar, from the batches that count.
pub fn Rollout.daily_load(self, counts: fn(Size) -> Bool) -> List<Int> {
  calendar = @plan.settings.calendar()
  var phones = List.filled(calendar.length(), 0)
  for it in @handovers {
    if counts(it.batch) { phones[it.day - calendar.first] += it.count }
  }

  phones
}

// The batch that a department's next handover comes from. Of two that lose support on the same day,
// it's the one whose contract ends first.
pub fn Rollout.most_urgent(self, department: Str) -> Size? {
  claim if result is some(found) { found < @replaced.size and @is_waiting_in(found, department) }
  claim every index, batch in @plan.batches {
    if @is_waiting_in(index, department) {
      result is some(found)
        and @plan.batches[found].support_end <= batch.support_end
        and not outranks(@plan.batches, index, found)
    }
  }

  var best: Size? = none
  for index, batch in @plan.batches {
    if not @is_waiting_in(index, department) { continue }
    if best is some(found) and @plan.batches[found].urgency() <= batch.urgency() { continue }
    best = index
  }

  best
}

// The batch that a new wave is for, and its size. That's the most urgent batch that the
// department's waves don't finish, and the phones that they leave. If they leave none, it's all of
// the last batch.
pub fn Rollout.next_to_replace(self, department: Str) -> (Size, Count)? {
  if @most_urgent(department) is some(index) { return (index, @waiting(index)) }

  last = try @plan.batches.filter(it => it.department == department).max_by(it => it.urgency())
  (try @plan.batches.find(last), last.count)
}

fn Rollout.is_waiting_in(self, batch: Size, department: Str) -> Bool {
  @waiting(batch) > 0 and @plan.batches[batch].department == department
}

// How many more handovers the desk can take on a day. A day that has passed has no room.
fn Rollout.room_on(self, day: Day) -> Int {
  if day < @latest_day { return 0 }
  @plan.limit_on(day) - (if day == @latest_day { @latest_load } else { 0 })
}

pub spec fn Rollout.has_passed(self, day: Day) -> Bool { day < @latest_day }

// Replaces up to `wanted` phones from the most urgent batch in a wave's department, and returns how
// many that was.
pub fn Rollout.hand_over(edit self, wave: Size, day: Day, wanted: Int) -> Int {
  claim identical(@plan, old @plan)
  claim 0 <= result <= max(wanted, 0) and @replaced.sum() == (old @replaced).sum() + result
  claim if result == 0 { identical(self, old self) } else { not @has_passed(day) }

  // It holds back only if the batch or the desk runs out.
  spec before = old self
  claim if @plan.waves.get(wave) is some(it)
      and it.span.has(day)
      and works_on(@plan.special_days, it.department, day)
      and not before.has_passed(day)
      and wanted > 0
      and before.most_urgent(it.department) is some(batch) {
    room = @plan.limit_on(day) - load_on(before.handovers, day)
    result == min(wanted, min(before.waiting(batch), room))
      and (result == 0
        or @handovers
          == before.handovers
            + [Handover { day, wave, batch, after: before.replaced[batch], count: result }])
  }

  batch = @most_urgent(@plan.waves[wave].department) else return 0
  count = min(wanted, min(@waiting(batch), @room_on(day)))
  if count <= 0 or not @plan.waves[wave].span.has(day) { return 0 }
  if not is_working_day(@plan.special_days, @plan.waves[wave].department, day) { return 0 }

  @handovers.push(Handover { day, wave, batch, after: @replaced[batch], count })
  @replaced[batch] += count
  @latest_load = if day == @latest_day { @latest_load + count } else { count }
  @latest_day = day
  count
}
