import time
import ./days { Day, Span }
import ./fleet { Batch, Count, DailyLimit, Name, Settings, SpareCount, Wave }
import ./plan { Plan }
import ./special_days { DeskLimit, Entry, EntryName }
import ./suggestion

pub fn day(text: Str) -> Day {
  date = time.Date.parse(text) else panic("{text} isn't a date")
  date.day_number()
}

pub fn span(first: Str, last: Str) -> Span { Span { first: day(first), last: day(last) } }

pub fn wave(id: Int, department: Str, first: Str, last: Str, size: Count) -> Wave {
  Wave { id, department, span: span(first, last), size }
}

// The first half of 2027, for 24 phones and a desk that manages 3 a day. The Birch comes before the
// Alder in the list and leaves its contract sooner, but the Alder loses its updates first.
pub fn small_fleet() -> Plan {
  var plan = Plan(Settings {
    first_day: day("2027-01-01"),
    last_day: day("2027-06-30"),
    daily_limit: 3,
    wipe_days: 5,
    daily_risk: 2.00,
  })

  plan.put_batch(Batch {
    id: 1,
    model: "Birch",
    department: "Sales",
    count: 10,
    contract_end: day("2027-02-01"),
    support_end: day("2027-12-31"),
    monthly_fee: 20.00,
    new_price: 500.00,
    usable_percent: 50,
  })

  plan.put_batch(Batch {
    id: 2,
    model: "Alder",
    department: "Sales",
    count: 6,
    contract_end: day("2027-04-30"),
    support_end: day("2027-04-04"),
    monthly_fee: 10.00,
    new_price: 400.00,
    usable_percent: 100,
  })

  plan.put_batch(Batch {
    id: 3,
    model: "Cedar",
    department: "Depot",
    count: 8,
    contract_end: day("2026-06-30"),
    support_end: day("2027-05-31"),
    monthly_fee: 15.00,
    new_price: 300.00,
    usable_percent: 75,
  })

  plan
}

// Sales gets two phones a day in the week that spans the quarters: Alders from Monday 29 March to
// Wednesday, and Birches on 1 and 2 April. The Depot gets three on 31 May and two on 1 June.
pub fn small_plan() -> Plan {
  var plan = small_fleet()
  plan.put_wave(wave(1, "Sales", "2027-03-29", "2027-04-02", 10))
  plan.put_wave(wave(2, "Depot", "2027-05-31", "2027-06-01", 5))
  plan
}

// Phones that cost $300 to replace and $10 a month to leave early. `year_plan` gives them an id.
pub fn phones(
  department: Name,
  count: Count,
  last_update: Str,
  contract_end: Str = "2026-12-31",
) -> Batch {
  Batch {
    id: 0,
    model: "Elm",
    department,
    count,
    contract_end: day(contract_end),
    support_end: day(last_update),
    monthly_fee: 10.00,
    new_price: 300.00,
    usable_percent: 70,
  }
}

// The same batch for each of several departments.
pub fn in_departments(count: Size, batch: Batch) -> List<Batch> {
  List.filled_by(count, index => Batch { ..batch, department: "Team {index + 1}" })
}

// The whole of 2027.
pub fn year_plan(batches: [Batch], waves: [Wave], daily_limit: DailyLimit = 4) -> Plan {
  var plan =
    Plan(Settings { first_day: day("2027-01-01"), last_day: day("2027-12-31"), daily_limit })
  for batch in batches { plan.put_batch(Batch { ..batch, id: plan.new_batch_id() }) }
  for drawn in waves { plan.put_wave(drawn) }
  plan
}

// Sales has 20 phones, and a wave for them all in the second week of June.
pub fn june_plan(last_update: Str = "2027-12-31") -> Plan {
  year_plan([phones("Sales", 20, last_update)], [wave(1, "Sales", "2027-06-07", "2027-06-11", 20)])
}

// Sales has 20 phones whose updates outlast the calendar, and some spares in hand.
pub fn cupboard_plan(spares_in_hand: SpareCount = 5, waves: [Wave] = []) -> Plan {
  year_plan([Batch { ..phones("Sales", 20, "2028-06-30"), spares_in_hand }], waves)
}

// The cupboard plan as a sheet has it, without the last column, which is the spares in hand.
pub const first_columns =
  "model,department,phones,contract_end,last_update,monthly_fee,new_price,usable_percent"

pub const first_cells = "Elm,Sales,20,2026-12-31,2028-06-30,10.00,300.00,70"

// `with_entries` gives this and a freeze their ids.
pub fn limit(most: DeskLimit, first: Str, last: Str, name: EntryName = "Staffing") -> Entry {
  Entry { id: 0, name, first_day: day(first), last_day: day(last), effect: :desk_limit(most) }
}

pub fn freeze(department: Str, first: Str, last: Str, name: EntryName = "Audit") -> Entry {
  Entry { id: 0, name, first_day: day(first), last_day: day(last), effect: :freeze(department) }
}

pub fn with_entries(plan: Plan, entries: [Entry]) -> Plan {
  var next = plan
  for entry in entries { next.put_entry(Entry { ..entry, id: next.new_entry_id() }) }
  next
}

// `is_dropped` says which waves to leave out.
pub fn without_waves(plan: Plan, is_dropped: fn(Wave) -> Bool) -> Plan {
  var next = plan
  for it in plan.waves.filter(is_dropped) { next.remove_wave(it.id) }
  next
}

pub fn only_begun(plan: Plan, today: Day) -> Plan {
  without_waves(plan, it => it.span.first >= today)
}

// The plan with no waves, and with no batch but its first.
pub fn only_first_batch(plan: Plan) -> Plan {
  var next = without_waves(plan, _ => true)
  for index, it in plan.batches {
    if index > 0 { next.remove_batch(it.id) }
  }

  next
}

pub fn suggested(plan: Plan, today: Day) -> Plan {
  var next = plan
  suggestion.redraw(edit next, today)
  next
}

// The small plan with an entry of each kind, none of which touches its waves.
pub fn special_plan() -> Plan {
  with_entries(small_plan(), [
    limit(0, "2026-12-24", "2027-01-03", name: "Christmas"),
    limit(1, "2027-02-01", "2027-02-05", name: "Training"),
    freeze("Sales", "2027-04-12", "2027-04-23", name: "Trade fair"),
    freeze("Depot", "2027-06-21", "2027-07-09", name: "Stocktaking"),
  ])
}
