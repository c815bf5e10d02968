import fields
import icons { Icon }
import locale
import time
import extra/data_table { DataTable, column }
import ../rules/days
import ../rules/special_days { Entry }
import ../state/entries
import ../state/saved
import ./column_name { ColumnName }
import ./words

pub data EntryRow { id: Int, name: Text, first_day: time.Date, last_day: time.Date, effect: Text }

pub EntryRow is fields.Fields

fn row_for(entry: Entry) -> EntryRow {
  EntryRow {
    id: entry.id,
    name: entry.name,
    first_day: days.date_of(entry.first_day),
    last_day: days.date_of(entry.last_day),
    effect: words.effect(entry.effect),
  }
}

fn open_entry(id: Int) {
  entries.show_form(:editing(saved.current.special_days.first_where(it => it.id == id) else return))
}

pub view EntryTable() {
  live rows = saved.current.special_days.map(entry => row_for(entry))
  live columns = [
    column("name", "Entry"),
    column("first_day", "From"),
    column("last_day", "To"),
    column("effect", "Effect"),
    data_table.actions_column("Edit"),
  ]
  live table = data_table.table(@rows, row => "{row.id}", @columns, default_sort: "first_day")

  <DataTable
    table={@table}
    label="Closures, desk limits and freezes"
    empty="There are no special days, so every weekday is the same."
  >
    view cell(row, field) {
      <ColumnName columns={@table.visible_columns} field={field}/>
      match field {
        "actions" => <button
          class="ghost icon small"
          aria-label="Edit {row.name}"
          on.click={open_entry(row.id)}
        >
          <Icon name={icons.pencil}/>
        </button>
        "first_day" => "{locale.date(row.first_day)}"
        "last_day" => "{locale.date(row.last_day)}"
        else => "{@table.cell_text(row, field)}"
      }
    }
    view buttons() {
      <button on.click={entries.show_form(:adding)}>
        <Icon name={icons.plus}/>"Add special days"
      </button>
    }
  </DataTable>
}
