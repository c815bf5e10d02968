import ./fixtures { day, phones, wave, year_plan }
import ./fleet { Batch, Count, Wave }
import ./pacing { NumberedWave }
import ./schedule
import ./model { can_work, days_in, follow_each_phone, most_on }
import ./sketches { Midway, Offset }

// The desk on 1 March, while Sales has a wave that began on 22 February.
fn beside_sales(last: Str, size: Count) -> Desk {
  plan =
    year_plan([phones("Sales", size, "2027-09-30")], [wave(1, "Sales", "2027-02-22", last, size)])
  Desk(schedule.roll_out(plan), day("2027-03-01"))
}

// Books the Depot's phones from a day on, and gives their waves.
fn book_depot(edit desk: Desk, count: Count, from: Size) -> List<NumberedWave> {
  desk.free_from["Depot"] = from
  request = desk.request("Depot", count, desk.first_date - 1)
  bookings = desk.packed(request, 0)
  even = desk.with_even_end(request, bookings) else bookings
  waves = pacing.waves(desk.steps(request, even))
  desk.book("Depot", even)
  waves
}

fn numbered(first: Size, last: Size, size: Int) -> NumberedWave {
  NumberedWave { first, last, size }
}

test "phones get a second, faster wave once the desk is free" {
  var desk = beside_sales("2027-03-12", 45)
  expect desk.packed(desk.request("Depot", 60, day("2027-04-01")), 24)[0].number == 6
  expect book_depot(edit desk, 60, 0) == [numbered(0, 9, 10), numbered(10, 22, 50)]
}

test "room that comes only every other day is used" {
  var desk = beside_sales("2027-04-02", 105)
  expect book_depot(edit desk, 10, 0) == [numbered(0, 18, 10)]
}

test "a booking uses what an earlier one leaves, and stops at the calendar's end" {
  var desk = beside_sales("2027-02-26", 20)
  desk.book("Sales", [Booking { number: 216, count: 3 }, Booking { number: 217, count: 2 }])
  expect book_depot(edit desk, 99, 215) == [numbered(215, 215, 4), numbered(216, 219, 11)]
}

test "booked waves use all the room, get their phones and cost no other wave any" (
  midway: Midway,
  from: Offset,
  count: Offset,
  support: Offset,
) {
  var plan = midway.each_plan()
  (today, settings, others) = (midway.today(), plan.settings, plan.waves.size)
  before = follow_each_phone(plan)
  plan.put_batch(Batch {
    ..phones("Depot", count + 1, "2027-01-01"),
    id: plan.new_batch_id(),
    support_end: today - 20 + support * 2,
  })

  if each(false, true) {
    (first_day, last_day) = (today + support / 3, today + support / 2)
    plan.put_entry(Entry { id: -1, name: "Audit", first_day, last_day, effect: :freeze("Depot") })
  }

  var desk = Desk(schedule.roll_out(plan), today)
  waves = book_depot(edit desk, count + 1, desk.number_of(today + from))
  for it in waves {
    plan.put_wave(Wave {
      id: plan.new_wave_id(),
      department: "Depot",
      span: desk.dates(it.first, it.last),
      size: it.size,
    })
  }

  after = follow_each_phone(plan)
  for index, it in plan.waves {
    wanted = if index < others { before.count(phone => phone.wave == index) } else { it.size }
    expect after.count(phone => phone.wave == index) == wanted
  }

  rest = Span { first: today + from, last: settings.last_day }
  room = days_in(rest)
    .filter(on => can_work(plan, "Depot", on))
    .sum(on => most_on(plan, on) - before.count(it => it.replaced_on == on))
  expect waves.sum(it => it.size) == min(count + 1, room)
}
