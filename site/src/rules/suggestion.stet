// Suggest waves, which makes a first draft for the fleet manager to adjust.
//
// A wave has one pace, so it's hard to fit waves together directly. This books each phone a day
// first, and finds the waves afterward. `with_waves` takes these steps:
//
// 1. desk.stet works out the room that the kept waves leave on each desk day. It offers ways to fit
//    some phones into that room, and keeps track of what has been booked.
// 2. jobs.stet queues a job for each batch that needs a wave, by its deadline. If a department has
//    freezes, seating.stet decides how many phones go on each side of them, and each part is a job.
// 3. choosing.stet picks the first job's days from the ways that the desk offers. They're booked,
//    and then it's the next job's turn.
// 4. runs.stet joins a department's jobs that share a day into a run, and pacing.stet cuts each run
//    into waves that hand over the phones on the days that were booked.
//
// `safest` may then take those steps again, with some batches hurried past their contracts.
import ./choosing { Choice }
import ./costs
import ./days { Day }
import ./desk { Desk }
import ./fleet { Count, Wave }
import ./jobs { Job }
import ./past { differ_only_from, have_same_past }
import ./plan { Plan }
import ./rollout { Rollout }
import ./runs { Run }
import ./schedule

// Each of `safest`'s tries plans every batch again, and this is roughly the most batches that its
// tries may plan in all. A larger number would take longer, and might save a large fleet some fees.
const batches_to_replan = 2000

// Keeps the waves that have begun, and plans the phones that would still lose support. Batches
// share the room that the kept waves leave, and the one that has to go soonest chooses first. Each
// waits for its contract to end, unless that would make it or a later one late. The budget isn't
// considered.
pub fn redraw(edit plan: Plan, today: Day) {
  // The waves that reach back before today are just the ones that did already.
  claim differ_only_from(old plan, plan, today)

  // So no handover before today is added, dropped or changed.
  claim have_same_past(old plan, plan, today) by {
    past.later_waves_leave_the_past(old plan, plan, today)
  }

  plan.remove_waves_not_begun(today)
  plan = safest(schedule.roll_out(copy plan), today)
}

// A late wave can gain a little by holding up a kept one's less urgent phones, and how much depends
// on its shape. So if ignoring contracts would be safer, only those batches wait that lose nothing.
fn safest(kept: Rollout, today: Day) -> Plan {
  claim differ_only_from(kept.plan, result, today)

  waiting = with_waves(kept, today, [])
  if kept.handovers.all(it => it.day < today) or days_unsupported(waiting) == 0 { return waiting }

  ids = kept.plan.batches.sorted_by(it => it.urgency()).map(it => it.id).reversed()
  var hurried = ids, best = with_waves(kept, today, ids)
  most = days_unsupported(best)
  if days_unsupported(waiting) <= most { return waiting }

  // Up to 44 batches are tried one at a time, and 500 are tried in four groups.
  for group in ids.chunks(1 + ids.size * ids.size / batches_to_replan) {
    fewer = hurried.filter(id => not group.has(id))
    trial = with_waves(kept, today, fewer)
    if days_unsupported(trial) <= most { (hurried, best) = (fewer, trial) }
  }

  best
}

fn days_unsupported(plan: Plan) -> Int { costs.total(schedule.roll_out(plan)).unsupported_days }

// The kept waves and the new ones. The batches whose ids are `hurried` ignore their contracts.
fn with_waves(kept: Rollout, today: Day, hurried: [Int]) -> Plan {
  claim differ_only_from(kept.plan, result, today)

  help_desk = Desk(kept, today)
  all = book_in_turn(jobs.queue_for(kept, help_desk, hurried), help_desk)
  var plan = kept.plan
  for run in all {
    invariant differ_only_from(kept.plan, plan, today)

    for it in run.waves(all, help_desk) {
      invariant differ_only_from(kept.plan, plan, today)

      span = help_desk.dates(it.first, it.last)
      wave = Wave { id: plan.new_wave_id(), department: run.department, span, size: it.size }
      plan.put_wave(wave) catch _ { panic("a department's waves take turns within the calendar") }
    }
  }

  for run in all {
    invariant differ_only_from(kept.plan, plan, today)

    if run.left_over > 0 and may_fall_short(plan, run, help_desk) {
      ask_for_left_over(edit plan, run, help_desk)
    }
  }

  plan
}

// Books each job's days, and gathers them into runs.
fn book_in_turn(take queue: List<Job>, take help_desk: Desk) -> List<Run> {
  var found = List<Run>()
  while not queue.is_empty() {
    department = copy queue[0].request.department
    previous = found.find_last_where(it => it.department == department)
    Choice { job, bookings, is_joined } =
      choosing.choose_next(queue, help_desk, previous.map(it => found[it]))
    if is_joined { queue.retain(it => it.rank != job.rank) } else { queue.remove(0) }

    start = bookings.first()?.number else continue
    steps = help_desk.steps(job.request, bookings)
    left_over = job.request.phones - bookings.sum(it => it.count)
    help_desk.book(department, bookings)
    if queue.any(it => it.rank < job.rank) { help_desk.protect(bookings) }

    if previous is some(at) and start < found[at].end() {
      found[at].extend(steps, left_over)
    } else {
      found.push(Run { department, steps, left_over, is_one_job_in_time: job.unavoidable == 0 })
    }
  }

  found
}

// A run may have phones left over and still stop before the last desk day, if its department is
// frozen after that or other phones have all the room. README.md promises that in a plan with no
// special days, a suggested wave falls short only where the calendar ends. It makes no such promise
// for a plan that has any, whether or not they're the cause.
fn may_fall_short(plan: Plan, run: Run, help_desk: Desk) -> Bool {
  run.end() == help_desk.length() or not plan.special_days.is_empty()
}

// Has a run's last wave ask for the phones that got no room too, so that it shows as falling short.
// That quickens its pace, so it isn't done beside another wave, which it could crowd out.
fn ask_for_left_over(edit plan: Plan, run: Run, help_desk: Desk) {
  claim differ_only_from(old plan, plan, help_desk.first_date)

  last_day = help_desk.dates(run.end() - 1, run.end() - 1).last
  wave = plan.waves.first_where(
    it => it.department == run.department
      and it.span.first >= help_desk.first_date
      and it.span.last == last_day
  ) else panic("a run's last wave ends with it")
  if plan.waves.count(it => it.span.overlaps(wave.span)) > 1 { return }

  size = Count.of(wave.size + run.left_over) else return
  plan.put_wave(Wave { ..wave, size }) catch _ { panic("its dates are as they were") }
}
