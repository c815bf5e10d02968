import test_tabs { BoundingBox, BrowserTab, css, open_tab }
import ../pages { headline, open_with, stored_plan, stored_waves }
import ../rules/fixtures { day, phones, small_fleet, small_plan, wave, year_plan }
import ../rules/fleet { Settings, Wave }

with test_tabs

fn sales() -> Text { css("[aria-label=Sales] .track") }

// How far along the track the middle of a day is.
fn x_of(tab: BrowserTab, date: Str) -> F64 {
  (F64(day(date) - day("2027-01-01")) + 0.5) * tab.bounding_box(sales()).width / 181.0
}

fn hold_and_move(tab: BrowserTab, from: Str, to: Str) {
  tab.point_at(sales(), x_of(tab, from), 18.0)
  tab.pointer_down()
  tab.point_at(sales(), x_of(tab, to), 18.0)
}

test "a wave that's drawn gets the most urgent batch" {
  tab = open_with(small_fleet())
  hold_and_move(tab, "2027-02-01", "2027-02-14")
  expect tab.texts(css(".readout")) == ["Feb 1 – Feb 12, 2027 · 1 a day"]
  tab.pointer_up()
  expect stored_waves(tab) == ["2027-02-01 2027-02-12 6"]
  expect headline(tab) == ["6 of 24", "$2,580", "$180", "240", "6"]
}

test "a click on an empty track draws nothing" {
  tab = open_with(small_fleet())
  hold_and_move(tab, "2027-02-01", "2027-02-01")
  tab.pointer_up()
  expect stored_waves(tab).is_empty() and tab.is_disabled("Undo")
}

// A week later, pairs of Alders are one, two and three days late, and each is a month early.
test "the figures follow a drag, which is one step to undo" {
  tab = open_with(small_plan())
  hold_and_move(tab, "2027-03-31", "2027-02-10")
  tab.point_at(sales(), x_of(tab, "2027-04-07"), 18.0)
  expect headline(tab)[2..4] == ["$60", "104"] and stored_plan(tab) == small_plan()
  tab.pointer_up()
  tab.click("Undo")
  expect stored_plan(tab) == small_plan() and tab.is_disabled("Undo")
  tab.click("Redo")
  expect stored_waves(tab)[0] == "2027-04-05 2027-04-09 10"
}

test "a wave stretches at either end, and shows when it's too short for the desk" {
  tab = open_with(small_plan())
  hold_and_move(tab, "2027-03-29", "2027-03-22")
  tab.pointer_up()
  hold_and_move(tab, "2027-04-02", "2027-03-23")
  tab.pointer_up()
  expect stored_waves(tab)[0] == "2027-03-22 2027-03-23 10"
  expect tab.texts(css(".wave.short")) == ["6/10"]
}

test "Escape drops a drag" {
  tab = open_with(small_plan())
  hold_and_move(tab, each("2027-03-31", "2027-05-10"), "2027-04-21")
  expect tab.count(css(".readout")) == 1
  tab.press("escape")
  tab.point_at(sales(), x_of(tab, "2027-04-28"), 18.0)
  tab.pointer_up()
  expect stored_plan(tab) == small_plan() and headline(tab)[1] == "$5,980"
}

test "an Undo during a drag doesn't let the wave come back" {
  tab = open_with(small_fleet())
  hold_and_move(tab, "2027-02-01", "2027-02-14")
  tab.pointer_up()
  hold_and_move(tab, "2027-02-08", "2027-03-08")
  tab.press("ctrl+z")
  tab.pointer_up()
  expect stored_waves(tab).is_empty() and tab.count(css(".wave")) == 0
}

test "a finger moves a wave" {
  tab = open_with(small_plan())
  tab.finger_down(sales(), x_of(tab, "2027-03-31"), 18.0)
  tab.finger_move(sales(), x_of(tab, "2027-03-03"), 18.0)
  tab.finger_up()
  expect stored_waves(tab)[0] == "2027-03-01 2027-03-05 10"
}

test "a second finger neither moves nor drops the first one's wave" {
  tab = open_with(small_plan())
  tab.finger_down(sales(), x_of(tab, "2027-03-31"), 18.0)
  tab.finger_move(sales(), x_of(tab, "2027-03-03"), 18.0)
  tab.finger_down(sales(), x_of(tab, "2027-05-12"), 18.0, finger: 2)
  tab.finger_move(sales(), x_of(tab, "2027-05-19"), 18.0, finger: 2)
  tab.finger_up(finger: 2)
  expect tab.texts(css(".readout")) == ["Mar 1 – Mar 5, 2027 · 2 a day"]
}

test "a finger that scrolls the calendar draws nothing" {
  tab = open_with(small_plan())
  tab.finger_down(sales(), x_of(tab, "2027-05-31"), 18.0)
  tab.finger_move(sales(), x_of(tab, "2027-05-03"), 18.0)
  tab.finger_up()
  expect stored_plan(tab) == small_plan() and tab.count(css(".wave")) == 2
}

test "a wave can be added, moved, stretched and deleted without dragging" {
  tab = open_with(small_fleet())
  tab.click("Add a wave for Sales")
  tab.press_in("Sales wave 1", "left")
  tab.press("shift+right")
  tab.reload()
  expect stored_waves(tab) == ["2027-03-25 2027-04-02 6"]
  tab.press_in("Sales wave 1", "delete")
  expect stored_waves(tab).is_empty()
}

test "two tabs build on each other's changes, and neither can undo the other's" {
  tab = open_with(small_fleet())
  other = open_tab("/")
  tab.click("Add a wave for Sales")
  other.click("Add a wave for Depot")
  expect headline(tab)[0] == "14 of 24" and tab.is_disabled("Undo")
}

// The calendar runs to June 2028, so a day is under two pixels wide.
fn zoomed_out(phone_count: fleet.Count, drawn: [Wave]) -> BrowserTab {
  var plan = year_plan([phones("Sales", phone_count, "2028-06-30")], [], daily_limit: 1000)
  plan.set_settings(Settings { ..plan.settings, last_day: day("2028-06-30") })
  for it in drawn { plan.put_wave(it) }
  tab = open_with(plan)
  tab.resize(1440, 900)
  tab
}

test "a size with no room beside its wave is left off, until the calendar is zoomed in" {
  tab = zoomed_out(10, [
    wave(1, "Sales", "2027-11-26", "2027-11-26", 2),
    wave(2, "Sales", "2027-11-29", "2027-11-29", 8),
  ])
  expect tab.bounding_boxes(css(".count")).count(it => it.width > 0.0) == 1
  expect tab.texts(css(".count")) == ["8"]
  for _ in 0..3 { tab.click("Zoom in") }
  expect tab.texts(css(".count")) == ["2", "8"]
}

test "sizes keep clear of each other and of other waves, however long and near they are" {
  set_time_limit(2m)
  size: fleet.Count = each(7, 850, 99_999)
  var drawn = List<Wave>(), first = day("2027-01-04")
  for length in [1, 8, 16, 55] {
    for gap in [0, 0, 3, 14, 50] {
      span = days.Span { first, last: first + length - 1 }
      drawn.push(Wave { id: drawn.size, department: "Sales", span, size })
      first += length + gap
    }
  }

  tab = zoomed_out(100_000, drawn.filter(it => it.span.last <= day("2028-06-30")))
  sizes = tab.bounding_boxes(css(".count")).filter(it => it.width > 0.0)
  expect sizes.size > 1
  for index in 1..sizes.size {
    expect sizes[index].x - sizes[index - 1].x - sizes[index - 1].width >= 7.0
  }

  for bar in tab.bounding_boxes(css(".wave")) {
    expect not sizes.any(it => it.x < bar.x < it.x + it.width)
  }
}

// This is the calendar that a new plan gets, on which a week's wave is under eight pixels wide.
fn two_batches(drawn: [Wave]) -> BrowserTab {
  var plan = year_plan([phones("Sales", 20, "2027-09-30"), phones("Sales", 20, "2027-10-29")], [])
  plan.set_settings(Settings {
    ..plan.settings,
    first_day: day("2027-03-01"),
    last_day: day("2028-09-30"),
  })

  for it in drawn { plan.put_wave(it) }
  tab = open_with(plan)
  tab.resize(1440, 900)
  tab
}

fn press_middle_of(tab: BrowserTab, name: Str) {
  bar = tab.bounding_box(name)
  tab.point_at(sales(), bar.x + bar.width / 2.0 - tab.bounding_box(sales()).x, 18.0)
  tab.pointer_down()
}

fn selected(tab: BrowserTab) -> List<Text> { tab.texts(css(".inspector h2")) }

const march = [
  wave(1, "Sales", "2027-03-01", "2027-03-05", 20),
  wave(2, "Sales", "2027-03-08", "2027-03-12", 20),
]

test "a click on a short wave takes that one, though another follows straight on" {
  set_time_limit(2m)
  earlier = wave(1, "Sales", "2027-06-07", "2027-06-11", 20)
  later = wave(2, "Sales", "2027-06-14", "2027-06-18", 20)
  tab = two_batches(each(march, [earlier, later], [later, earlier]))
  for name in ["Sales wave 1", "Sales wave 2", "Sales wave 1"] {
    press_middle_of(tab, name)
    tab.pointer_up()
    expect selected(tab) == [name]
  }

  tab.press("delete")
  expect stored_plan(tab).waves.map(it => it.id) == [2]
}

// The calendar has 580 days, and 7 April is 37 days in.
test "a short wave is moved by its middle, and the next one stays as it was" {
  tab = two_batches(march)
  press_middle_of(tab, "Sales wave 1")
  tab.point_at(sales(), 37.5 * tab.bounding_box(sales()).width / 580.0, 18.0)
  tab.pointer_up()
  expect stored_waves(tab) == ["2027-04-05 2027-04-09 20", "2027-03-08 2027-03-12 20"]
  expect headline(tab)[0] == "40 of 40"
}

// Waves of one day and more, whose bars overlap, touch or nearly do. Either end is drawn first.
fn crowded_row() -> BrowserTab {
  var drawn = List<Wave>(), first = day("2027-06-07")
  for (length, gap) in [(1, 1), (1, 4), (5, 2), (5, 0), (2, 7), (1, 1), (12, 3), (5, 9), (3, 0)] {
    span = days.Span { first, last: first + length - 1 }
    drawn.push(Wave { id: drawn.size, department: "Sales", span, size: 2 })
    first += length + gap
  }

  tab = two_batches(each(drawn, drawn.reversed()))

  // A scroll bar would narrow the calendar once a wave is selected.
  tab.resize(1440, 1800)
  tab
}

// The bars in the order that they're painted, measured from the start of their track.
fn bars(tab: BrowserTab) -> List<BoundingBox> {
  left = tab.bounding_box(sales()).x
  tab.bounding_boxes(css(".wave button")).map(it => BoundingBox { ..it, x: it.x - left })
}

fn distance(bar: BoundingBox, x: F64) -> F64 { max(0.0, max(bar.x - x, x - bar.x - bar.width)) }

// The wave that was pressed last has the focus, which raises it. So this goes along both ways.
test "a press on any pixel takes the wave that shows there, or else the nearest one beside it" {
  set_time_limit(3m)
  tab = crowded_row()
  (plan, boxes) = (stored_plan(tab), bars(tab))
  start = (boxes.map(it => it.x).min() else panic("no bars")).floor() - 5.0
  pixels = List.filled_by(105, it => start + F64(it))
  var painted = List.filled_by(boxes.size, it => it)
  for x in each(pixels, pixels.reversed()) {
    // A pixel that an edge or a gap's middle runs through may go either way.
    fair = [x - 0.1, x + 0.5, x + 1.1].map(at => {
      nearest = painted.reversed().min_by(it => distance(boxes[it], at)) else panic("no bars")
      if distance(boxes[nearest], at) < 7.0 { some(nearest) } else { none }
    })

    tab.point_at(sales(), x, 18.0)
    tab.pointer_down()
    tab.pointer_up()
    names = selected(tab)
    taken = plan.waves.find_where(it => names == [plan.wave_name(it)])
    expect fair.has(taken)
    painted = List.filled_by(boxes.size, it => it).sorted_by(it => it == taken)
  }

  expect stored_plan(tab) == plan
}

test "a drag from the middle of what shows of any wave moves it, and changes no other" {
  set_time_limit(3m)
  tab = crowded_row()
  (plan, boxes) = (stored_plan(tab), bars(tab))
  for index, held in plan.waves {
    showing = List
      .filled_by(400, it => boxes[index].x + F64(it) / 10.0)
      .filter(x => boxes.find_last_where(it => distance(it, x) == 0.0) == index)
    tab.point_at(sales(), showing[showing.size / 2].floor(), 18.0)
    tab.pointer_down()
    tab.point_at(sales(), 600.0, 18.0)
    tab.pointer_up()
    moved = stored_plan(tab).waves
    expect moved.filter(it => it.id != held.id) == plan.waves.filter(it => it.id != held.id)
    expect moved[index].span.first > day("2028-01-01") and moved[index].size == held.size
    expect moved[index].span.weekdays() == max(held.span.weekdays(), 1)
    tab.click("Undo")
  }
}

// Six pixels lie between the bars. Each end is dragged across its own wave, down to one day.
test "a short wave's ends are stretched from beside it, even with another wave near" {
  set_time_limit(2m)
  tab = two_batches([
    wave(1, "Sales", "2027-06-07", "2027-06-11", 20),
    wave(2, "Sales", "2027-06-16", "2027-06-20", 20),
  ])
  var expected = stored_waves(tab)
  (index, is_start, day_left) = each(
    (0, true, "2027-06-11"),
    (0, false, "2027-06-07"),
    (1, true, "2027-06-18"),
    (1, false, "2027-06-16"),
  )
  expected[index] = "{day_left} {day_left} 20"
  bar = bars(tab)[index]
  tab.point_at(sales(), if is_start { bar.x - 2.0 } else { bar.x + bar.width + 1.0 }, 18.0)
  tab.pointer_down()
  tab.point_at(sales(), if is_start { 600.0 } else { 20.0 }, 18.0)
  tab.pointer_up()
  expect stored_waves(tab) == expected
}

test "a finger moves a short wave by its middle, and not the next one" {
  tab = two_batches(march)
  tab.finger_down(sales(), 4.0, 18.0)
  tab.finger_move(sales(), 37.5 * tab.bounding_box(sales()).width / 580.0, 18.0)
  tab.finger_up()
  expect stored_waves(tab) == ["2027-04-05 2027-04-09 20", "2027-03-08 2027-03-12 20"]
}
