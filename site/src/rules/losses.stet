// The phones that waves lose by a change to the plan, which the page warns of.
import ./fleet { Wave }
import ./plan { Plan }
import ./rollout { Rollout, replaced_by }
import ./schedule

pub data Loss { wave: Wave, phones: Int }

// The waves of other departments that replace fewer phones once a wave is added or stretched.
pub fn crowded_out(plan: Plan, wave: Wave) -> List<Loss> {
  after = schedule.roll_out(plan.with_draft(wave))
  losses_outside(wave.department, schedule.roll_out(plan), after)
}

// The waves that replace fewer phones once the special days have changed.
pub fn dropped(before: Plan, after: Plan) -> List<Loss> {
  losses_outside(none, schedule.roll_out(before), schedule.roll_out(after))
}

// This matches waves by their places in the list, which no new wave, stretch or entry changes.
fn losses_outside(department: Str?, before: Rollout, after: Rollout) -> List<Loss> {
  spec places = range_list(0, before.plan.waves.size)
  claim result.size == places.count(index => loss_of(department, before, after, index) > 0)
  claim result.sum(it => it.phones)
    == places.sum(index => loss_of(department, before, after, index))

  // No wave loses phones without being named.
  claim every index, wave in before.plan.waves {
    loss_of(department, before, after, index) == 0 or any it in result { it.wave == wave }
  }

  var found = List<Loss>()
  for index, wave in before.plan.waves {
    phones = replaced_in(before, index) - replaced_in(after, index)
    if phones > 0 and wave.department != department { found.push(Loss { wave, phones }) }
  }

  found
}

// A wave's gain makes up for no other's loss.
spec fn loss_of(left_out: Str?, before: Rollout, after: Rollout, index: Int) -> Int {
  if before.plan.waves.get(index) is some(wave) and wave.department == left_out { return 0 }
  max(replaced_by(before.handovers, index) - replaced_by(after.handovers, index), 0)
}

fn replaced_in(rollout: Rollout, wave: Size) -> Int {
  claim result == replaced_by(rollout.handovers, wave)

  rollout.handovers.sum(it => if it.wave == wave { it.count } else { 0 })
}
