// Plays a plan through, one day at a time.
import ./days { Day, Span, is_workday }
import ./fleet { Wave }
import ./plan { Plan }
import ./rollout { Rollout }

// Each wave spreads its phones evenly over its working days, and catches up if it falls behind.
// When waves want more than the desk can manage, the most urgent phones among them go first.
pub fn roll_out(plan: Plan) -> Rollout {
  claim identical(result.plan, plan)

  var rollout = Rollout(plan), done = List.filled(plan.waves.size, 0)
  for day in plan.settings.first_day..=plan.settings.last_day {
    if not is_workday(day) { continue }
    loop {
      wave = next_to_serve(rollout, day, done) else break
      count = rollout.hand_over(wave, day, due_by(plan.waves[wave], day) - done[wave])
      if count == 0 { break }
      done[wave] += count
    }
  }

  rollout
}

// How many phones a wave should have replaced by the end of one of its working days.
fn due_by(wave: Wave, day: Day) -> Int {
  elapsed = Span { first: wave.span.first, last: day }.workdays()
  (wave.size * elapsed).ceil_div(wave.span.workdays())
}

fn next_to_serve(rollout: Rollout, day: Day, done: [Int]) -> Size? {
  var best: (Size, Size)? = none
  for index, wave in rollout.plan.waves {
    if not wave.span.has(day) or done[index] >= due_by(wave, day) { continue }
    batch = rollout.most_urgent(wave.department) else continue
    if best is some((_, rival)) and goes_before(rollout.plan, rival, batch) { continue }
    best = (index, batch)
  }

  best?.0
}

fn goes_before(plan: Plan, a: Size, b: Size) -> Bool {
  (plan.batches[a].urgency(), a) < (plan.batches[b].urgency(), b)
}
