// What it means for a change of plan to leave the past alone.
import ./costs { Figure, total_amount }
import ./days { Day }
import ./fleet { Wave, are_same_but_for_spares }
import ./plan { Plan }
import ./rollout { Handover, Rollout, load_on, replaced_by, taken_from }
import ./schedule { could_go, is_next, is_schedule }

part proofs/past

// Played through, two plans have the same handovers before today, in the same order.
pub spec fn have_same_past(a: Plan, b: Plan, today: Day) -> Bool {
  opaque
  every one: Rollout {
    every other: Rollout {
      if plays_out(one, a) and plays_out(other, b) {
        is_past_kept(one, other, today) and is_past_kept(other, one, today)
      }
    }
  }
}

// This is what `roll_out` claims of its result.
spec fn plays_out(rollout: Rollout, plan: Plan) -> Bool {
  identical(rollout.plan, plan) and is_schedule(plan, rollout.handovers)
}

spec fn is_past_kept(one: Rollout, other: Rollout, today: Day) -> Bool {
  every index, it in one.handovers { it.day >= today or agree_at(one, other, index) }
}

// The same phones go on the same day in the same wave, wherever that wave is in each plan's list.
spec fn agree_at(one: Rollout, other: Rollout, index: Int) -> Bool {
  (some(a), some(b)) = (one.handovers.get(index), other.handovers.get(index)) else return false
  a == Handover { ..b, wave: a.wave } and one.plan.waves.get(a.wave) == other.plan.waves.get(b.wave)
}

// Two plans differ only in waves that start today or later.
pub spec fn differ_only_from(a: Plan, b: Plan, today: Day) -> Bool {
  a.batches == b.batches and differ_only_in_spares_or_from(a, b, today)
}

spec fn differ_only_in_spares_or_from(a: Plan, b: Plan, today: Day) -> Bool {
  a.settings == b.settings
    and are_same_but_for_spares(a.batches, b.batches)
    and a.special_days == b.special_days
    and (every wave in a.waves { wave.span.first >= today or b.waves.has(wave) })
    and (every wave in b.waves { wave.span.first >= today or a.waves.has(wave) })
}

pub proof fn later_waves_leave_the_past(a: Plan, b: Plan, today: Day) {
  require differ_only_from(a, b, today)
  claim have_same_past(a, b, today)

  prove every one: Rollout {
    every other: Rollout {
      if plays_out(one, a) and plays_out(other, b) {
        is_past_kept(one, other, today) and is_past_kept(other, one, today)
      }
    }
  } by {
    // One way shows that no handover is dropped, and the other that none is added.
    past_is_kept(one, other, today)
    past_is_kept(other, one, today)
  }
}

// A wave starts today or later, and so does any that it takes the place of. Whatever chooses a
// wave's dates for the fleet manager has to claim this.
pub spec fn leaves_the_past(plan: Plan, wave: Wave, today: Day) -> Bool {
  wave.span.first >= today and every it in plan.waves { it.id != wave.id or it.span.first >= today }
}

pub proof fn no_past_handover_changes(plan: Plan, wave: Wave, today: Day) {
  require leaves_the_past(plan, wave, today)
  claim have_same_past(plan, plan.with_draft(wave), today)

  later_waves_leave_the_past(plan, plan.with_draft(wave), today)
}

// Changing the spares in hand leaves the future alone too. These rollouts are what `roll_out`
// gives.
pub proof fn spares_in_hand_change_nothing(one: Rollout, other: Rollout) {
  spec a = one.plan
  spec b = other.plan

  require is_schedule(a, one.handovers), is_schedule(b, other.handovers)
  require a.settings == b.settings, a.waves == b.waves, a.special_days == b.special_days
  require are_same_but_for_spares(a.batches, b.batches)

  claim one.handovers == other.handovers
  claim every figure: Figure { total_amount(one, figure) == total_amount(other, figure) } by {
    costs.spares_in_hand_cost_nothing(one, other, figure)
  }

  past_is_kept(one, other, a.settings.last_day + 1)
  past_is_kept(other, one, a.settings.last_day + 1)
}
