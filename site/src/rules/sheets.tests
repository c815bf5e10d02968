import json
import random
import ./fixtures { cupboard_plan, first_cells, first_columns, small_plan, special_plan }
import ./schedule
import ./sketches { Midway }

test "batches read back as they were written, whatever they're called" {
  var plan = small_plan()
  plan.put_batch(Batch { ..plan.batches[0], model: each("Birch", `6.1", black`, "=1+1") })
  expect with_batches_from(plan, batches_csv(plan)) == plan
}

test "spares in hand are the last column, which may be blank or missing" {
  (header, row) = (first_columns, first_cells)
  expect batches_csv(cupboard_plan()) == "\u{feff}{header},spares_in_hand\r\n{row},5\r\n"
  expect with_batches_from(cupboard_plan(), "{header}\n{row}") == cupboard_plan(0)

  (cell, count) = each(("", 0), (" ", 0), ("0", 0), ("100000", 100_000))
  expect with_batches_from(cupboard_plan(), "{header},spares_in_hand\n{row},{cell}")
    == cupboard_plan(count)
}

type Spelling = same | capitals | padded

test "a plan's own sheet changes no handover, however it spells each department" (
  midway: Midway,
  spellings: List<Spelling>,
) {
  plan = midway.plan()
  if plan.batches.is_empty() { return }

  var rows = batches_csv(plan).lines().map(it => "{it}")
  for index, batch in plan.batches {
    name = match spellings.get(index) else :same {
      :same => "{batch.department}"
      :capitals => batch.department.upper_ascii()
      :padded => " {batch.department}\u{a0}"
    }

    rows[index + 1] = rows[index + 1].replace(batch.department, name)
  }

  reopened = with_batches_from(plan, rows.join("\n"))
  expect schedule.roll_out(reopened).handovers == schedule.roll_out(plan).handovers
}

// Each letter may be a capital, and each underscore a space.
fn respelled(heading: Str, edit rng: random.Rng) -> Text {
  var text = " ".repeat(rng.below(2))
  for it in heading.chars {
    text.add(if rng.below(2) == 0 { "{it}" } else { "{it}".upper_ascii().replace("_", " ") })
  }

  text
}

// The one batch's sheet, with more columns, all in any order and in any of the usual layouts.
fn rewritten(plan: Plan, others: [(Text, Text)], edit rng: random.Rng) -> Text {
  cells = batches_csv(plan).lines()[1].split(',').list()
  var columns = List<(Text, Text)>()
  for index, name in batch_columns() { columns.push((respelled(name, edit rng), "{cells[index]}")) }

  columns.extend(others)
  rng.shuffle(edit columns)
  (separator, ending) = ([",", ";", "\t"][rng.below(3)], ["\n", "\r\n", "\r"][rng.below(3)])
  rows = [columns.map(it => it.0), columns.map(it => it.1), columns.map(_ => Text())]
  ["", "\u{feff}", ending][rng.below(3)] + rows.map(it => it.join(separator)).join(ending)
}

test "no cell is lost, however the headings are written and whatever else the sheet has" (
  seed: u64,
) {
  var rng = random.new(seed)
  others: List<(Text, Text)> = [("notes", "5"), ("notes", ""), ("Spare in hand", "6"), ("", "")]
  added = others[..rng.below(5)]
  sheet = rewritten(cupboard_plan(5), added, edit rng)
  expect with_batches_from(cupboard_plan(1), sheet) == cupboard_plan(5)
  expect columns_left_out(sheet).sorted()
    == added.filter(it => it.0 != "").map(it => "“{it.0}”").sorted()
}

test "a sheet is refused if any column comes twice, however it's written" (seed: u64) {
  var rng = random.new(seed)
  again = respelled(each(batch_columns()), edit rng)
  expect with_batches_from(
    cupboard_plan(),
    rewritten(cupboard_plan(), [(again, "5")], edit rng),
  ) fails Unreadable { .. }
}

test "a sheet keeps the desk's limits, and the freezes of the departments that it names" {
  plan = special_plan()
  sheet = batches_csv(plan).replace("Sales", "SALES").replace("Depot", "Stores")
  expect with_batches_from(plan, sheet).special_days
    == plan.special_days[..2] + [Entry { ..plan.special_days[2], effect: :freeze("SALES") }]
}

// Only a plan's file that was edited by hand can have both spellings.
test "a sheet is refused if it would join two departments whose waves overlap" {
  var plan = small_plan()
  plan.put_wave(Wave { ..plan.waves[1], span: plan.waves[0].span })
  edited = json.decode<Plan>(json.encode(plan).replace("Depot", "SALES"))
  expect with_batches_from(edited, batches_csv(edited)) fails Unreadable { .. }
}

test "a sheet with one bad cell is refused whole" {
  (good, bad) =
    each((",8,", ",0,"), ("2027-05-31", "1927-05-31"), ("Cedar", " "), ("phones", "size"))
  sheet = batches_csv(small_plan()).replace(good, bad)
  expect with_batches_from(small_plan(), sheet) fails Unreadable { .. }
}

test "the handovers have a line each" {
  lines = handovers_csv(schedule.roll_out(small_plan())).lines()
  expect lines.size == 8
  expect lines[1] == "1,2027-03-29,Sales wave 1,Alder,2,40.00,2,2027-04-03,2027-04-04"
}
