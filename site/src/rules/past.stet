// What it means for a change of plan to leave the past alone.
import ./days { Day }
import ./plan { Plan }
import ./rollout { Handover, Rollout, load_on, replaced_by, taken_from }
import ./schedule { could_go, is_next, is_schedule }

part proofs/past

// Played through, two plans have the same handovers before today, in the same order.
pub spec fn have_same_past(a: Plan, b: Plan, today: Day) -> Bool {
  opaque
  every one: Rollout {
    every other: Rollout {
      if plays_out(one, a) and plays_out(other, b) {
        is_past_kept(one, other, today) and is_past_kept(other, one, today)
      }
    }
  }
}

// This is what `roll_out` claims of its result.
spec fn plays_out(rollout: Rollout, plan: Plan) -> Bool {
  identical(rollout.plan, plan) and is_schedule(plan, rollout.handovers)
}

spec fn is_past_kept(one: Rollout, other: Rollout, today: Day) -> Bool {
  every index, it in one.handovers { it.day >= today or agree_at(one, other, index) }
}

// The same phones go on the same day in the same wave, wherever that wave is in each plan's list.
spec fn agree_at(one: Rollout, other: Rollout, index: Int) -> Bool {
  (some(a), some(b)) = (one.handovers.get(index), other.handovers.get(index)) else return false
  a == Handover { ..b, wave: a.wave } and one.plan.waves.get(a.wave) == other.plan.waves.get(b.wave)
}

// Two plans differ only in waves that start today or later.
pub spec fn differ_only_from(a: Plan, b: Plan, today: Day) -> Bool {
  a.settings == b.settings
    and a.batches == b.batches
    and a.special_days == b.special_days
    and (every wave in a.waves { wave.span.first >= today or b.waves.has(wave) })
    and (every wave in b.waves { wave.span.first >= today or a.waves.has(wave) })
}

pub proof fn later_waves_leave_the_past(a: Plan, b: Plan, today: Day) {
  require differ_only_from(a, b, today)
  claim have_same_past(a, b, today)

  prove every one: Rollout {
    every other: Rollout {
      if plays_out(one, a) and plays_out(other, b) {
        is_past_kept(one, other, today) and is_past_kept(other, one, today)
      }
    }
  } by {
    // One way shows that no handover is dropped, and the other that none is added.
    past_is_kept(one, other, today)
    past_is_kept(other, one, today)
  }
}
