// Batches and handovers as CSV, for spreadsheets.
import csv
import time
import ./days { EnteredDay }
import ./diary
import ./fleet { Batch, Count, Name, Percent, Price, SpareCount, Wave }
import ./plan { Plan }
import ./rollout { Rollout }
import ./special_days { Effect, Entry }

pub data Unreadable { reason: Text }

type SheetDate = time.Date where 2000 <= it.year <= 2099, "must be in the years 2000 to 2099"

data BatchLine {
  model: Name,
  department: Name,
  phones: Count,
  contract_end: SheetDate,
  last_update: SheetDate,
  monthly_fee: Price,
  new_price: Price,
  usable_percent: Percent,
  spares_in_hand: SpareCount?,  // The cell may be blank, and older sheets have no such column.
}

BatchLine is csv.Csv

pub fn batch_columns() -> List<Text> { csv.column_names<BatchLine>() }

pub fn batches_csv(plan: Plan) -> Text {
  write(plan.batches.map(batch => BatchLine {
    model: batch.model,
    department: batch.department,
    phones: batch.count,
    contract_end: days.date_of(batch.contract_end),
    last_update: days.date_of(batch.support_end),
    monthly_fee: batch.monthly_fee,
    new_price: batch.new_price,
    usable_percent: batch.usable_percent,
    spares_in_hand: batch.spares_in_hand,
  }))
}

pub fn handovers_csv(rollout: Rollout) -> Text { write(diary.handover_rows(rollout)) }

// Excel needs the mark at the start to read the file as UTF-8.
fn write<T: csv.Csv>(records: [T]) -> Text {
  var writer = csv.Writer.for_people(',')
  writer.write_header<T>()
  for record in records {
    writer.write_record(record) catch _ { panic("every field fits in a cell") }
  }

  "\u{feff}{writer.take_text()}"
}

// The sheet's batches take the place of the plan's, so that opening it twice doesn't count a phone
// twice. A wave or a freeze stays if its department does.
pub fn with_batches_from(plan: Plan, sheet: Str) -> Plan {
  options = csv.RecordOptions {
    allow_missing: ["spares_in_hand"],
    trim_cells: true,
    unescape_formulas: true,
  }

  lines = csv.decode<BatchLine>(sheet, csv.guess_separator(sheet), options) catch error {
    fail Unreadable { reason: "{error}" }
  }

  if lines.is_empty() { fail Unreadable { reason: "it has no batches" } }

  var next = Plan(plan.settings)
  for index, line in lines { next.put_batch(line.batch(index + 1)) }
  for wave in plan.waves {
    department = next.known_spelling(wave.department) else continue
    next.put_wave(Wave { ..wave, department }) catch refusal {
      fail Unreadable { reason: refusal.reason }
    }
  }

  for entry in plan.special_days {
    effect: Effect = match entry.effect {
      :desk_limit(_) => entry.effect
      :freeze(department) => :freeze(next.known_spelling(department) else continue)
    }

    next.put_entry(Entry { ..entry, effect }) catch _ { panic("its department was just found") }
  }

  next
}

fn BatchLine.batch(self, id: Int) -> Batch {
  Batch {
    id,
    model: @model,
    department: @department,
    count: @phones,
    contract_end: EnteredDay(@contract_end.day_number()),
    support_end: EnteredDay(@last_update.day_number()),
    monthly_fee: @monthly_fee,
    new_price: @new_price,
    usable_percent: @usable_percent,
    spares_in_hand: @spares_in_hand else 0,
  }
}
