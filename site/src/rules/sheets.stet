// Batches and handovers as CSV, for spreadsheets.
import csv
import time
import unicode
import ./days { EnteredDay }
import ./diary
import ./fleet { Batch, Count, Name, Percent, Price, SpareCount, Wave }
import ./plan { Plan }
import ./rollout { Rollout }
import ./special_days { Effect, Entry }

pub data Unreadable { reason: Text }

type SheetDate = time.Date where 2000 <= it.year <= 2099, "must be in the years 2000 to 2099"

data BatchLine {
  model: Name,
  department: Name,
  phones: Count,
  contract_end: SheetDate,
  last_update: SheetDate,
  monthly_fee: Price,
  new_price: Price,
  usable_percent: Percent,
  spares_in_hand: SpareCount?,  // The cell may be blank, and older sheets have no such column.
}

BatchLine is csv.Csv

pub fn batch_columns() -> List<Text> { csv.column_names<BatchLine>() }

pub fn batches_csv(plan: Plan) -> Text {
  write(plan.batches.map(batch => BatchLine {
    model: batch.model,
    department: batch.department,
    phones: batch.count,
    contract_end: days.date_of(batch.contract_end),
    last_update: days.date_of(batch.support_end),
    monthly_fee: batch.monthly_fee,
    new_price: batch.new_price,
    usable_percent: batch.usable_percent,
    spares_in_hand: batch.spares_in_hand,
  }))
}

pub fn handovers_csv(rollout: Rollout) -> Text { write(diary.handover_rows(rollout)) }

// Excel needs the mark at the start to read the file as UTF-8.
fn write<T: csv.Csv>(records: [T]) -> Text {
  var writer = csv.Writer.for_people(',')
  writer.write_header<T>()
  for record in records {
    writer.write_record(record) catch _ { panic("every field fits in a cell") }
  }

  "\u{feff}{writer.take_text()}"
}

// The column that a heading stands for, whatever its capitals, and with spaces or underscores.
fn column_of(heading: Str) -> Text? {
  name = unicode.name_key(heading).replace(" ", "_")
  if batch_columns().has(name) { name } else { none }
}

// Only the headings change, so a mistake further down keeps its line number.
fn with_standard_headings(sheet: Str, separator: csv.Separator) -> Text {
  text = csv.repair(sheet, separator)
  var header = csv.reader(text, separator)
  if not header.next() { return text }

  var seen = Map<Text, Text>(), changes = List<csv.Change>()
  for index, heading in header.row {
    column = column_of(heading) else continue
    if seen.get(column) is some(other) {
      fail Unreadable { reason: "“{other}” and “{heading}” are the same column" }
    }

    seen[column] = heading
    changes.push(:set(header.row_number, index, column))
  }

  csv.with_changes(text, csv.Writer.for_programs(separator), changes)
}

// What to call each column of a sheet that isn't read. Spreadsheets add empty ones, which don't
// count.
pub fn columns_left_out(sheet: Str) -> List<Text> {
  separator = csv.guess_separator(sheet)
  rows = csv.rows(csv.repair(sheet, separator), separator) catch error {
    fail Unreadable { reason: "{error}" }
  }

  var names = List<Text>()
  for index, heading in rows.first() else return [] {
    if not heading.is_blank() {
      if column_of(heading) is none { names.push("“{heading.trim()}”") }
    } else if rows.any(row => row.get(index) is some(cell) and not cell.is_blank()) {
      names.push("column {index + 1}")
    }
  }

  names
}

// The sheet's batches take the place of the plan's, so that opening it twice doesn't count a phone
// twice. A wave or a freeze stays if its department does.
pub fn with_batches_from(plan: Plan, sheet: Str) -> Plan {
  options = csv.RecordOptions {
    allow_missing: ["spares_in_hand"],
    trim_cells: true,
    unescape_formulas: true,
  }

  separator = csv.guess_separator(sheet)
  lines = csv.decode<BatchLine>(
    with_standard_headings(sheet, separator),
    separator,
    options,
  ) catch error {
    match error {
      Unreadable(it) => fail it
      csv.ParseError(it) => fail Unreadable { reason: "{it}" }
      csv.RecordError(it) => fail Unreadable { reason: "{it}" }
      csv.MissingRow(_) => panic("the header was just read")
    }
  }

  if lines.is_empty() { fail Unreadable { reason: "it has no batches" } }

  var next = Plan(plan.settings)
  for index, line in lines { next.put_batch(line.batch(index + 1)) }
  for wave in plan.waves {
    department = next.known_spelling(wave.department) else continue
    next.put_wave(Wave { ..wave, department }) catch refusal {
      fail Unreadable { reason: refusal.reason }
    }
  }

  for entry in plan.special_days {
    effect: Effect = match entry.effect {
      :desk_limit(_) => entry.effect
      :freeze(department) => :freeze(next.known_spelling(department) else continue)
    }

    next.put_entry(Entry { ..entry, effect }) catch _ { panic("its department was just found") }
  }

  next
}

fn BatchLine.batch(self, id: Int) -> Batch {
  Batch {
    id,
    model: @model,
    department: @department,
    count: @phones,
    contract_end: EnteredDay(@contract_end.day_number()),
    support_end: EnteredDay(@last_update.day_number()),
    monthly_fee: @monthly_fee,
    new_price: @new_price,
    usable_percent: @usable_percent,
    spares_in_hand: @spares_in_hand else 0,
  }
}
