import ./costs
import ./fixtures { day, small_plan, wave }
import ./sketches { Midway, Offset, Sketch, follow_each_phone, history }

test "a wave that's over is kept, and its phones aren't planned again" {
  var plan = small_plan()
  redraw(edit plan, day("2027-04-03"))
  expect plan.waves == [small_plan().waves[0], wave(2, "Depot", "2027-04-05", "2027-04-07", 8)]
}

test "a batch that's out of contract uses the desk while a more urgent one waits" {
  var plan = small_plan()
  redraw(edit plan, day("2027-01-04"))
  expect plan.waves == [
    wave(1, "Sales", "2027-04-01", "2027-04-02", 6),
    wave(2, "Depot", "2027-01-04", "2027-01-06", 8),
  ]
}

test "waiting for contracts never makes a phone late" (sketch: Sketch, offset: Offset) {
  var plan = sketch.plan()
  today = plan.settings.first_day + offset
  for old_wave in copy plan.waves { plan.remove_wave(old_wave.id) }
  redraw(edit plan, today)
  if plan.waves.first() is some(first)
      and workday_number(first.span.first) > workday_number(today) {
    expect costs.total(schedule.roll_out(plan)).unsupported_days == 0
  }
}

test "asking twice changes nothing more" (sketch: Sketch, offset: Offset) {
  var plan = sketch.plan()
  today = plan.settings.first_day + offset
  redraw(edit plan, today)
  once = copy plan
  redraw(edit plan, today)
  expect plan == once
}

fn suggested(plan: Plan, today: Day) -> Plan {
  var next = plan
  redraw(edit next, today)
  next
}

// The batch of each phone that a wave replaces.
fn picked_by(plan: Plan, chosen: Wave) -> List<Size> {
  index = plan.waves.find(chosen) else return []
  follow_each_phone(plan).filter(it => it.wave == index).map(it => it.batch)
}

test "no handover before today is added, dropped or changed" (midway: Midway) {
  (plan, today) = (midway.plan(), midway.today())
  expect history(suggested(plan, today), today) == history(plan, today)
}

test "a wave that has begun gets every phone that it would with no later waves" (midway: Midway) {
  (plan, today) = (midway.plan(), midway.today())
  var begun = copy plan
  for later in plan.waves.filter(it => it.span.first >= today) { begun.remove_wave(later.id) }

  next = suggested(plan, today)
  for kept in begun.waves {
    expect picked_by(next, kept) == picked_by(begun, kept)
    expect picked_by(next, kept).size >= picked_by(plan, kept).size
  }
}

test "asking twice midway changes nothing more" (midway: Midway) {
  once = suggested(midway.plan(), midway.today())
  expect suggested(once, midway.today()) == once
}

// A plain version of the suggestion for a desk that's all free, where the batches just take turns.
fn taking_turns(plan: Plan, today: Day) -> List<Wave> {
  settings = plan.settings
  queue = plan.batches
    .filter(it => it.support_end < settings.last_day)
    .sorted_by(it => (it.support_end, it.contract_end))
  lengths = queue.map(it => it.count.ceil_div(settings.daily_limit))
  end = workday_number(settings.last_day + 1)
  var waves = List<Wave>()
  for index, batch in queue {
    var start = workday_number(batch.contract_end)
    for later in index..queue.size {
      start =
        min(start, workday_number(queue[later].support_end + 1) - lengths[index..later + 1].sum())
    }

    start = max(start, workday_number(max(today, settings.first_day)))
    while waves.any(
      it => workday_number(it.span.last) >= start
        and (it.department == batch.department
          or workday_number(it.span.first) < start + lengths[index])
    ) {
      start += 1
    }

    if start >= end { continue }
    span = placing.workdays_from(start, min(lengths[index], end - start))
    waves.push(Wave { id: waves.size + 1, department: batch.department, span, size: batch.count })
  }

  waves
}

test "where no wave has begun, each batch has the whole desk in its turn" (
  midway: Midway,
  earlier: Offset,
) {
  var plan = midway.plan()
  today = midway.today() - earlier / 3
  for begun in plan.waves.filter(it => it.span.first < today) { plan.remove_wave(begun.id) }
  expect suggested(plan, today).waves == taking_turns(plan, today)
}
