// Plays a plan through, one day at a time.
import ./days { Day, Span, is_workday }
import ./fleet { Wave }
import ./plan { Plan }
import ./rollout { Rollout, replaced_by }

// Each wave spreads its phones evenly over its working days, and catches up if it falls behind.
// When waves want more than the desk can manage, the most urgent phones among them go first.
pub fn roll_out(plan: Plan) -> Rollout {
  claim identical(result.plan, plan)

  // A wave never buys more phones than it asked for.
  claim every index, wave in plan.waves { replaced_by(result.handovers, index) <= wave.size }

  var rollout = Rollout(plan), done = List.filled(plan.waves.size, 0)
  for day in plan.settings.first_day..=plan.settings.last_day {
    invariant identical(rollout.plan, plan) and is_tally(rollout, done)

    if not is_workday(day) { continue }
    loop {
      invariant identical(rollout.plan, plan) and is_tally(rollout, done)

      wave = next_to_serve(rollout, day, done) else break
      count = rollout.hand_over(wave, day, due_by(plan.waves[wave], day) - done[wave])
      if count == 0 { break }
      done[wave] += count
    }
  }

  rollout
}

spec fn is_tally(rollout: Rollout, done: [Int]) -> Bool {
  done.size == rollout.plan.waves.size and every index, wave in rollout.plan.waves {
    done[index] == replaced_by(rollout.handovers, index) and done[index] <= wave.size
  }
}

// How many phones a wave should have replaced by the end of one of its working days.
fn due_by(wave: Wave, day: Day) -> Int {
  elapsed = Span { first: wave.span.first, last: day }.workdays()
  (wave.size * elapsed).ceil_div(wave.span.workdays())
}

fn next_to_serve(rollout: Rollout, day: Day, done: [Int]) -> Size? {
  var best: (Size, Size)? = none
  for index, wave in rollout.plan.waves {
    if not wave.span.has(day) or done[index] >= due_by(wave, day) { continue }
    batch = rollout.most_urgent(wave.department) else continue
    if best is some((_, rival)) and goes_before(rollout.plan, rival, batch) { continue }
    best = (index, batch)
  }

  best?.0
}

fn goes_before(plan: Plan, a: Size, b: Size) -> Bool {
  (plan.batches[a].urgency(), a) < (plan.batches[b].urgency(), b)
}
