import ./model { follow_each_phone }
import ./sketches { Midway }
import ./stretching { stretched_to_fit }

fn replaced_by_id(plan: Plan, id: Int) -> Int {
  follow_each_phone(plan).count(it => it.wave is some(index) and plan.waves[index].id == id)
}

test "a stretch names each wave of another department that then replaces fewer phones" (
  midway: Midway,
) {
  plan = midway.plan()
  for short in plan.waves {
    longer = stretched_to_fit(plan, short, plan.settings.first_day) else continue
    next = plan.with_draft(longer)
    expect crowded_out(plan, longer)
      == plan.waves
        .map(it => Loss {
          wave: it,
          phones: replaced_by_id(plan, it.id) - replaced_by_id(next, it.id),
        })
        .filter(it => it.phones > 0 and it.wave.department != short.department)
  }
}

test "special days name each wave that then replaces fewer phones" (midway: Midway) {
  (plain, special) = (midway.plan(), midway.sketch.with_entries(midway.plan()))
  (before, after) = each((plain, special), (special, plain))
  expect dropped(before, after)
    == before.waves
      .map(it => Loss {
        wave: it,
        phones: replaced_by_id(before, it.id) - replaced_by_id(after, it.id),
      })
      .filter(it => it.phones > 0)
}
