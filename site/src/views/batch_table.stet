import fields
import icons { Icon }
import locale
import time
import extra/data_table { DataTable, column }
import ../rules/costs { Bill }
import ../rules/days
import ../rules/fleet { Batch, Money }
import ../state/batches
import ../state/figures
import ./column_name { ColumnName }
import ./words

pub data BatchRow {
  id: Int,
  model: Text,
  department: Text,
  contract_end: time.Date,
  support_end: time.Date,
  phones: Int,
  replaced: Int,
  exit_fees: Money,
  unsupported_days: Int,
}

pub BatchRow is fields.Fields

fn row_for(batch: Batch, bill: Bill) -> BatchRow {
  BatchRow {
    id: batch.id,
    model: batch.model,
    department: batch.department,
    contract_end: days.date_of(batch.contract_end),
    support_end: days.date_of(batch.support_end),
    phones: bill.phones,
    replaced: bill.replaced,
    exit_fees: bill.exit_fees,
    unsupported_days: bill.unsupported_days,
  }
}

fn open_batch(id: Int) {
  batches.show_form(:editing(figures.plan.batches.first_where(it => it.id == id) else return))
}

pub view BatchTable() {
  live bills = costs.by_batch(figures.rollout)
  live rows = List.filled_by(@bills.size, i => row_for(figures.plan.batches[i], @bills[i]))
  live columns = [
    column("model", "Batch"),
    column("department", "Used by", filter: true),
    column("contract_end", "Contract ends"),
    column("support_end", "Last update"),
    column("phones", "Phones"),
    column("replaced", "Replaced"),
    column("exit_fees", "Exit fees"),
    column("unsupported_days", "Days unsupported"),
    data_table.actions_column("Edit"),
  ]
  live table = data_table.table(@rows, row => "{row.id}", @columns, default_sort: "support_end")

  <DataTable table={@table} label="Batches" empty="There are no batches yet.">
    view cell(row, field) {
      <ColumnName columns={@table.visible_columns} field={field}/>
      match field {
        "actions" => <button
          class="ghost icon small"
          aria-label="Edit {row.model}"
          on.click={open_batch(row.id)}
        >
          <Icon name={icons.pencil}/>
        </button>
        "contract_end" => "{locale.date(row.contract_end)}"
        "support_end" => "{locale.date(row.support_end)}"
        "exit_fees" => "{words.money(row.exit_fees)}"
        "unsupported_days" => "{row.unsupported_days.with_commas()}"
        else => "{@table.cell_text(row, field)}"
      }
    }
    view buttons() {
      <button on.click={batches.show_form(:adding)}><Icon name={icons.plus}/>"Add batch"</button>
    }
  </DataTable>
}
