// The tables under the calendar.
import fields
import locale
import time
import extra/data_table { DataTable, column }
import widgets/tabs
import ../rules/costs { Quarter }
import ../rules/days
import ../rules/diary
import ../rules/fleet { Money }
import ../state/figures
import ./batch_table { BatchTable }
import ./column_name { ColumnName }
import ./entry_table { EntryTable }
import ./words { money }

table Listing  | label: Str {
  batches      | "Batches"
  special_days | "Special days"
  quarters     | "Quarters"
  handovers    | "Handovers"
}

pub view Lists() {
  var listing = Listing.batches

  <section class="panel lists">
    <tabs.Tabs
      id="lists"
      aria-label="Lists"
      items={Listing.all}
      selected={@listing}
      on.select={@listing = value}
    >
      view label(item) { {item.label} }
    </tabs.Tabs>
    <tabs.Panel id="lists">
      match @listing {
        :batches => <BatchTable/>
        :special_days => <EntryTable/>
        :quarters => <QuarterTable/>
        :handovers => <HandoverTable/>
      }
    </tabs.Panel>
  </section>
}

pub data QuarterRow {
  start: time.Date,
  replaced: Int,
  purchases: Money,
  exit_fees: Money,
  spending: Money,
  unsupported_days: Int,
  spares: Int,
}

pub QuarterRow is fields.Fields

fn row_for(quarter: Quarter) -> QuarterRow {
  bill = quarter.bill
  QuarterRow {
    start: days.date_of(quarter.span.first),
    replaced: bill.replaced,
    purchases: bill.purchases,
    exit_fees: bill.exit_fees,
    spending: bill.spending(),
    unsupported_days: bill.unsupported_days,
    spares: figures.stock[quarter.span.last - figures.calendar.first],
  }
}

view QuarterTable() {
  live rows = figures.quarters.map(quarter => row_for(quarter))
  live columns = [
    column("start", "Quarter"),
    column("replaced", "Replaced"),
    column("purchases", "New phones"),
    column("exit_fees", "Exit fees"),
    column("spending", "Spending"),
    column("unsupported_days", "Days unsupported"),
    column("spares", "Spares at its end"),
  ]
  live table = data_table.table(@rows, row => "{row.start}", @columns)

  <data_table.Table table={@table} label="Figures by quarter">
    view cell(row, field) {
      <ColumnName columns={@table.visible_columns} field={field}/>
      match field {
        "start" => "{words.quarter(row.start.day_number())}"
        "purchases" => "{money(row.purchases)}"
        "exit_fees" => "{money(row.exit_fees)}"
        "unsupported_days" => "{row.unsupported_days.with_commas()}"
        "spending" => <b>{money(row.spending)}</b>
        else => "{@table.cell_text(row, field)}"
      }
    }
  </data_table.Table>
}

view HandoverTable() {
  live rows = diary.handover_rows(figures.rollout)
  live columns = [
    column("date", "Date"),
    column("wave", "Wave", filter: true),
    column("model", "Batch"),
    column("phones", "Phones"),
    column("exit_fees", "Exit fees"),
    column("spares", "Spares"),
    column("spare_from", "In the pool from"),
    column("spare_until", "Until"),
  ]
  live table = data_table.table(@rows, row => "{row.number}", @columns)

  <DataTable
    table={@table}
    label="Handovers by day"
    empty="There are no handovers until a wave picks some phones."
  >
    view cell(row, field) {
      <ColumnName columns={@table.visible_columns} field={field}/>
      match field {
        "date" => "{locale.date(row.date)}"
        "exit_fees" => "{money(row.exit_fees)}"
        "spare_from" => "{date_or_dash(row.spare_from)}"
        "spare_until" => "{date_or_dash(row.spare_until)}"
        else => "{@table.cell_text(row, field)}"
      }
    }
  </DataTable>
}

fn date_or_dash(date: time.Date?) -> Text { locale.date(date else return "–") }
