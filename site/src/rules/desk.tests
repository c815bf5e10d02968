import ./fixtures { day, phones, wave, year_plan }
import ./fleet { Batch, Count, Wave }
import ./schedule
import ./sketches { Midway, Offset, follow_each_phone }

// The desk on 1 March, while Sales has a wave that began on 22 February.
fn beside_sales(last: Str, size: Count) -> Desk {
  plan =
    year_plan([phones("Sales", size, "2027-09-30")], [wave(1, "Sales", "2027-02-22", last, size)])
  Desk(schedule.roll_out(plan), day("2027-03-01"))
}

// Books the Depot's phones from a day on, and gives each wave's start, length and size.
fn book_depot(edit desk: Desk, count: Count, from: Size) -> List<(Size, Size, Int)> {
  desk.free_from["Depot"] = from
  bookings = desk.packed(Request { department: "Depot", phones: count, deadline: 0 }, 0)
  even = desk.with_even_end(bookings) else bookings
  waves = pacing.waves(desk.steps(even))
  desk.book("Depot", even)
  waves.map(((start, length, size)) => (Size(even[0].number + start), length, size))
}

test "phones get a second, faster wave once the desk is free" {
  var desk = beside_sales("2027-03-12", 45)
  expect desk.packed(Request { department: "Depot", phones: 60, deadline: 24 }, 24)[0].number == 6
  expect book_depot(edit desk, 60, 0) == [(0, 10, 10), (10, 13, 50)]
}

test "room that comes only every other day is used" {
  var desk = beside_sales("2027-04-02", 105)
  expect book_depot(edit desk, 10, 0) == [(0, 19, 10)]
}

test "a booking uses what an earlier one leaves, and stops at the calendar's end" {
  var desk = beside_sales("2027-02-26", 20)
  desk.book("Sales", [Booking { number: 216, count: 3 }, Booking { number: 217, count: 2 }])
  expect book_depot(edit desk, 99, 215) == [(215, 1, 4), (216, 4, 11)]
}

test "booked waves use all the room, get their phones and cost no other wave any" (
  midway: Midway,
  from: Offset,
  count: Offset,
  support: Offset,
) {
  var plan = midway.plan()
  (today, settings, others) = (midway.today(), plan.settings, plan.waves.size)
  before = follow_each_phone(plan)
  plan.put_batch(Batch {
    ..phones("Depot", count + 1, "2027-01-01"),
    id: plan.new_batch_id(),
    support_end: today - 20 + support * 2,
  })

  var desk = Desk(schedule.roll_out(plan), today)
  waves = book_depot(edit desk, count + 1, desk.number_of(today + from))
  for (start, length, size) in waves {
    plan.put_wave(Wave {
      id: plan.new_wave_id(),
      department: "Depot",
      span: desk.dates(start, length),
      size,
    })
  }

  after = follow_each_phone(plan)
  for index, it in plan.waves {
    wanted = if index < others { before.count(phone => phone.wave == index) } else { it.size }
    expect after.count(phone => phone.wave == index) == wanted
  }

  rest = Span { first: today + from, last: settings.last_day }
  room = rest.workdays() * settings.daily_limit
    - before.count(it => it.replaced_on is some(on) and rest.has(on))
  expect waves.sum(it => it.2) == min(count + 1, room)
}
