// Past handovers are worked out afresh, so a change to the batches can count phones as replaced
// that nobody has touched.
import unicode
import ./days { Day }
import ./fleet { Batch }
import ./rollout { Rollout }

// How to tell that two batches are the same. A sheet has no ids, so its batches count as one if
// they have the same model, department and last update.
pub type Matching = by_id | by_description

type Identity = numbered(Int) | described(model: Text, department: Text, last_update: Day)

fn identity(batch: Batch, matching: Matching) -> Identity {
  match matching {
    :by_id => :numbered(batch.id)
    :by_description =>
      :described(batch.model, unicode.name_key(batch.department), batch.support_end)
  }
}

// How many more phones count as replaced before today. No batch's loss offsets another's gain.
pub fn newly_replaced(before: Rollout, after: Rollout, today: Day, matching: Matching) -> Int {
  // No gain goes untold, and there's no warning without one.
  claim every it: Identity {
    replaced(after, today, matching, it) - replaced(before, today, matching, it) <= result
  }

  claim result == 0 or any it: Identity {
    replaced(after, today, matching, it) > replaced(before, today, matching, it)
  }

  (had, has) = (tally(before, today, matching), tally(after, today, matching))
  var gained = 0
  for batch, count in has { gained += max(count - (had.get(batch) else 0), 0) }
  gained
}

spec fn replaced(rollout: Rollout, today: Day, matching: Matching, wanted: Identity) -> Int {
  rollout.handovers.sum(it => {
    is_wanted =
      rollout.plan.batches.get(it.batch) is some(batch) and identity(batch, matching) == wanted
    if it.day < today and is_wanted { it.count } else { 0 }
  })
}

fn tally(rollout: Rollout, today: Day, matching: Matching) -> Map<Identity, Int> {
  claim every it: Identity {
    (result.get(it) else 0) == replaced(rollout, today, matching, it)
  }

  identities = rollout.plan.batches.map(it => identity(it, matching))
  var counts = Map<Identity, Int>()
  for it in rollout.handovers {
    if it.day < today { counts.get_or_insert(identities[it.batch], 0) += it.count }
  }

  counts
}
