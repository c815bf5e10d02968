import ./fixtures { day, phones, wave, year_plan }
import ./fleet { Batch, Wave }
import ./schedule
import ./sketches { Midway, Offset, follow_each_phone }

// The desk on 1 March, while Sales has a wave that began on 22 February.
fn beside_sales(last: Str, size: Count) -> Desk {
  plan =
    year_plan([phones("Sales", size, "2027-09-30")], [wave(1, "Sales", "2027-02-22", last, size)])
  Desk(schedule.roll_out(plan), day("2027-03-01"))
}

test "phones get a second, faster wave once the desk is free" {
  var desk = beside_sales("2027-03-12", 45)
  expect desk.latest_start(60, 24) == 6
  expect desk.book("Depot", 60, 0)
    == [Booking { start: 0, end: 10, size: 10 }, Booking { start: 10, end: 23, size: 50 }]
}

test "room that comes only every other day is used" {
  var desk = beside_sales("2027-04-02", 105)
  expect desk.book("Depot", 10, 0) == [Booking { start: 0, end: 19, size: 10 }]
}

test "a booking goes around an earlier one, and stops at the calendar's end" {
  var desk = beside_sales("2027-02-26", 20)
  expect desk.book("Sales", 5, 216) == [Booking { start: 216, end: 218, size: 5 }]
  expect desk.book("Depot", 99, 215)
    == [Booking { start: 215, end: 216, size: 4 }, Booking { start: 218, end: 220, size: 8 }]
}

test "booked waves use all the room, get their phones and cost no other wave any" (
  midway: Midway,
  from: Offset,
  count: Offset,
  support: Offset,
) {
  var plan = midway.plan()
  (today, settings, others) = (midway.today(), plan.settings, plan.waves.size)
  before = follow_each_phone(plan)
  plan.put_batch(Batch {
    ..phones("Depot", count + 1, "2027-01-01"),
    id: plan.new_batch_id(),
    support_end: today - 20 + support * 2,
  })

  var desk = Desk(schedule.roll_out(plan), today)
  bookings = desk.book("Depot", count + 1, desk.number_of(today + from))
  for booking in bookings {
    plan.put_wave(Wave {
      id: plan.new_wave_id(),
      department: "Depot",
      span: desk.dates(booking),
      size: booking.size,
    })
  }

  after = follow_each_phone(plan)
  for index, it in plan.waves {
    wanted = if index < others { before.count(phone => phone.wave == index) } else { it.size }
    expect after.count(phone => phone.wave == index) == wanted
  }

  rest = Span { first: today + from, last: settings.last_day }
  room = rest.workdays() * settings.daily_limit
    - before.count(it => it.replaced_on is some(on) and rest.has(on))
  expect bookings.sum(it => it.size) == min(count + 1, room)
}
