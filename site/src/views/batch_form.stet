import text_search
import widgets/combobox { Combobox }
import ../rules/days
import ../rules/fleet { Batch, Count, Name, Percent, Price, SpareCount }
import ../state/batches
import ../state/saved
import ./day_field { DayField, entered_day }
import ./edit_dialog { EditDialog, Original }

pub view BatchDialog() {
  match batches.form {
    :closed => {}
    :adding => <BatchForm key="new" original={none}/>
    :editing(batch) => <BatchForm key={batch.id} original={batch}/>
  }
}

view BatchForm(original: Batch?) {
  var model: Text = original?.model else ""
  var department: Text = original?.department else ""
  var count: Count? = original?.count
  var contract_end = original.map(it => days.date_of(it.contract_end))
  var support_end = original.map(it => days.date_of(it.support_end))
  var monthly_fee: Price? = original?.monthly_fee
  var new_price: Price? = original?.new_price
  var usable_percent: Percent? = original?.usable_percent else 70
  var spares_in_hand: SpareCount? = original?.spares_in_hand else 0
  var problem = ""

  live title = if original is none { "Add a batch" } else { "Edit batch" }
  live departments = saved.current.departments()
    .filter(it => it != @department and text_search.contains(it, @department))

  fn entered() -> Batch? {
    Batch {
      id: original?.id else saved.current.new_batch_id(),
      model: try Name.of(@model.trim()),
      department: try Name.of(@department.trim()),
      count: try @count,
      contract_end: try entered_day(@contract_end),
      support_end: try entered_day(@support_end),
      monthly_fee: try @monthly_fee,
      new_price: try @new_price,
      usable_percent: try @usable_percent,
      spares_in_hand: try @spares_in_hand,
    }
  }

  fn save() {
    match entered() {
      some(batch) => batches.save(batch)
      none => @problem = "Give the model and the department a short name each."
    }
  }

  <EditDialog
    title={@title}
    original={original.map(it => Original.batch(it))}
    problem={edit @problem}
    on.save={save()}
    on.delete={batches.remove(original else return)}
    on.close={batches.show_form(:closed)}
  >
    <label>"Model" <input required maxlength="40" value={edit @model}/></label>
    <label>
      "Department"
      <Combobox
        required
        maxlength="40"
        text={@department}
        options={@departments}
        on.input={@department = value}
        on.pick={@department = value}
      >
        view row(name) { {name} }
      </Combobox>
    </label>
    <label>"Number of phones" <input inputmode="numeric" required value={edit @count}/></label>
    <label>
      "Usable returns (%)" <input inputmode="numeric" required value={edit @usable_percent}/>
    </label>
    <DayField label="Contract ends on" date={edit @contract_end}/>
    <DayField label="Last security update" date={edit @support_end}/>
    <label>
      "Exit fee per phone-month" <input inputmode="decimal" required value={edit @monthly_fee}/>
    </label>
    <label>
      "Price of a new phone" <input inputmode="decimal" required value={edit @new_price}/>
    </label>
    <label>
      "Spares in hand"
      <input
        inputmode="numeric"
        required
        value={edit @spares_in_hand}
        on.invalid={@problem = "Spares in hand must be a whole number from 0 to 100,000."}
        on.input={@problem = ""}
      />
    </label>
    <p class="muted">
      "Spares in hand are wiped and usable, and aren't part of the number of phones. "
      "They stay in the pool until the last security update."
    </p>
  </EditDialog>
}
