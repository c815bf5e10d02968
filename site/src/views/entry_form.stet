import unicode
import ../rules/days
import ../rules/special_days { DeskLimit, Effect, Entry, EntryName }
import ../state/entries
import ../state/saved
import ./day_field { DayField, entered_day }
import ./edit_dialog { EditDialog, Original }

table Kind   | label: Str {
  desk_limit | "Desk limit"
  freeze     | "Freeze"
}

table Mistake   | reason: Str {
  blank_name    | "Give the entry a name."
  bad_day       | "The first and last days have to be dates in the years 2000 to 2099."
  backward      | "The last day is before the first."
  bad_limit     | "The limit has to be a whole number from 0 to 1,000."
  no_department | "Choose a department that has phones."
}

pub view EntryDialog() {
  match entries.form {
    :closed => {}
    :adding => <EntryForm key="new" original={none}/>
    :editing(entry) => <EntryForm key={entry.id} original={entry}/>
  }
}

view EntryForm(original: Entry?) {
  var name: Text = original?.name else ""
  var first = original.map(it => days.date_of(it.first_day))
  var last = original.map(it => days.date_of(it.last_day))
  var kind = if original?.frozen_department() is none { Kind.desk_limit } else { Kind.freeze }
  var limit: DeskLimit? = if original?.effect is some(:desk_limit(most)) { most } else { 0 }
  var department: Text =
    original?.frozen_department() else saved.current.departments().first() else ""
  var problem = ""

  live title = if original is none { "Add special days" } else { "Edit special days" }

  fn entered() -> Entry {
    trimmed = EntryName.of(unicode.trim(@name)) else fail Mistake.blank_name
    (some(first_day), some(last_day)) =
      (entered_day(@first), entered_day(@last)) else fail Mistake.bad_day
    if last_day < first_day { fail Mistake.backward }
    effect: Effect = match @kind {
      :desk_limit => :desk_limit(@limit else fail Mistake.bad_limit)
      :freeze => :freeze(@department)
    }

    id = original?.id else saved.current.new_entry_id()
    Entry { id, name: trimmed, first_day, last_day, effect }
  }

  fn save() {
    entry = entered() catch mistake {
      @problem = mistake.reason
      return
    }

    entries.save(entry) catch _ { @problem = Mistake.no_department.reason }
  }

  // The form gives its own reasons, which stay in sight, in place of the browser's.
  <EditDialog
    title={@title}
    original={original.map(it => Original.entry(it))}
    problem={edit @problem}
    novalidate
    on.save={save()}
    on.delete={entries.remove(original else return)}
    on.close={entries.show_form(:closed)}
  >
    <label class="wide">"Name" <input required value={edit @name}/></label>
    <DayField label="First day" date={edit @first}/>
    <DayField label="Last day" date={edit @last}/>
    <label>
      "Kind"
      <select value={edit @kind}>
        for choice in Kind.all { <option value={choice.name}>{choice.label}</option> }
      </select>
    </label>
    match @kind {
      :desk_limit => {
        <label>"Handovers a day" <input inputmode="numeric" required value={edit @limit}/></label>
        <p class="muted">
          "0 closes the desk. Where limits overlap, the lowest wins. Weekends stay closed."
        </p>
      }
      :freeze => {
        <label>
          "Department"
          <select value={edit @department}>
            for choice in saved.current.departments() { <option value={choice}>{choice}</option> }
          </select>
        </label>
        <p class="muted">"It gets no handovers on these days, and the others can use the room."</p>
      }
    }
  </EditDialog>
}
