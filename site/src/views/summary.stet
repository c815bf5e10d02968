import ../state/figures
import ./words { money }

pub view Summary() {
  total = figures.total
  settings = figures.settings
  gain = figures.gain

  <dl class="summary">
    <Figure
      label="Phones replaced"
      figure="{total.replaced.with_commas()} of {total.phones.with_commas()}"
    >
      if total.waiting() == 0 {
        "None left waiting"
      } else {
        "{total.waiting().with_commas()} left waiting"
      }
    </Figure>
    <Figure label="Spending" figure={money(total.spending())}>
      if total.spending() > 0 and figures.quarters.max_by(it => it.bill.spending()) is some(peak) {
        "Peaks in {words.quarter(peak.span.first)}"
      } else {
        "New phones and exit fees"
      }
    </Figure>
    <Figure
      label="Early exit fees"
      figure={money(total.exit_fees)}
      class.early={total.exit_fees > 0}
    >
      "Included in the spending"
    </Figure>
    <Figure
      label="Phone-days unsupported"
      figure={total.unsupported_days.with_commas()}
      class.late={total.unsupported_days > 0}
    >
      "A risk priced at {money(total.risk(settings))}"
    </Figure>
    <Figure
      label="Spares gained"
      figure={gain.on_calendar.with_commas()}
      second_note={
        if gain.afterward > 0 {
          "{gain.afterward.with_commas()} more after the calendar ends"
        } else {
          none
        }
      }
    >
      most = figures.stock.max() else 0
      if most == 0 {
        "The pool stays empty"
      } else {
        "Up to {most.with_commas()} in the pool at once"
      }
    </Figure>
  </dl>
}

view Figure(label: Str, figure: Str, second_note: Text? = none, children: view(), ...div) {
  <div ...>
    <dt>{label}</dt>
    <dd class="figure">{figure}</dd>
    <dd class="note">children()</dd>
    if second_note is some(note) { <dd class="note">{note}</dd> }
  </div>
}
