import ./fixtures { day, phones, wave, year_plan }
import ./schedule { roll_out }

// The wave replaced the first 20 of Sales' phones in February.
fn gain_between(before: [Batch], after: [Batch], matching: Matching) -> Int {
  waves = [wave(1, "Sales", "2027-02-01", "2027-02-05", 20)]
  (was, now) = (roll_out(year_plan(before, waves)), roll_out(year_plan(after, waves)))
  newly_replaced(was, now, day("2027-03-01"), matching)
}

test "several batches' gains are added up" {
  later = [phones("Sales", 5, "2027-08-31"), phones("Sales", 7, "2027-09-30")]
  (before, after) = (phones("Sales", 20, "2027-06-30"), phones("Sales", 1, "2027-06-30"))
  expect gain_between([before] + later, [after] + later, each(Matching.all)) == 12
}

test "a sheet's batches are one only if their model, department and last update are the same" {
  elms = phones("Sales", 20, "2027-06-30")
  half = Batch { ..elms, count: 10 }
  (other_half, gain) = each(
    (Batch { ..half, contract_end: day("2027-05-31"), new_price: 1.00 }, 0),
    (Batch { ..half, model: "Fir" }, 10),
    (Batch { ..half, support_end: day("2027-07-01") }, 10),
  )
  expect gain_between([elms], [half, other_half], :by_description) == gain

  depot = Batch { ..elms, department: "Depot" }
  waves = [
    wave(1, "Sales", "2027-02-01", "2027-02-05", 20),
    wave(2, "Depot", "2027-02-08", "2027-02-12", 20),
  ]
  before = roll_out(year_plan([half, depot], waves))
  after = roll_out(year_plan([elms, Batch { ..depot, count: 10 }], waves))
  expect newly_replaced(before, after, day("2027-03-01"), :by_description) == 10
}
