// The rows under the departments, which share the calendar's dates.
import ../rules/costs { Quarter }
import ../rules/fleet { Money }
import ../rules/timeline
import ../state/figures
import ../state/saved
import ./rows { During, Row }
import ./shapes
import ./words { money }

pub view DeskChart() {
  live limits = timeline.desk_limits(saved.current)
  usual = figures.settings.daily_limit
  load = timeline.desk_load(figures.rollout)

  <Chart
    title="Help desk"
    note="Full on {timeline.full_days(figures.rollout).with_noun("day", "days")}"
    line={if @limits.all(it => it == usual) { "{usual} a day" } else { "Usually {usual} a day" }}
    class="desk"
  >
    <Area heights={load} top={@limits.max() else usual} label="Handovers on each day">
      <polyline points={shapes.steps(@limits)}/>
    </Area>
  </Chart>
}

pub view SpareChart() {
  target = figures.settings.spare_target
  top = max(figures.stock.max() else 0, target)
  low_days = figures.stock.count(count => count < max(target, 1)).with_noun("day", "days")

  <Chart
    title="Spare pool"
    note={if target > 0 { "Short on {low_days}" } else { "Empty on {low_days}" }}
    line={if target > 0 { "{target.with_commas()} wanted" } else { "" }}
    class="pool"
  >
    <Area heights={figures.stock} top={top} label="Spares in the pool on each day"/>
    if target > 0 { <Line percent={shapes.percent(target, top)}/> }
  </Chart>
}

pub view SpendingChart() {
  budget = figures.settings.quarterly_budget
  top: Money = max(figures.quarters.map(it => it.bill.spending()).max() else 0, budget else 0)

  <Chart
    title="Spending"
    note="Phones and exit fees"
    line={budget.map(it => "{money(it)} budget") else ""}
    class="spending"
  >
    for quarter in figures.quarters key quarter.span.first { <Column quarter={quarter} top={top}/> }
    if budget is some(amount) { <Line percent={shapes.percent(amount.units, top.units)}/> }
  </Chart>
}

view Column(quarter: Quarter, top: Money) {
  bill = quarter.bill
  is_over = quarter.overspend(figures.settings) is not none

  <During
    span={quarter.span}
    class="column"
    data-tip="{words.quarter(quarter.span.first)}: {money(bill.purchases)} for phones, {money(bill.exit_fees)} in exit fees"
  >
    <span class="amount" class.late={is_over}>
      {money(bill.spending())} if is_over { " ▲" }
    </span>
    if bill.exit_fees > 0 {
      <div class="fees" style.height="{shapes.percent(bill.exit_fees.units, top.units)}%"></div>
    }
    <div class="purchases" style.height="{shapes.percent(bill.purchases.units, top.units)}%"></div>
  </During>
}

// `line` says what the chart's dashed line stands for, if it has one.
view Chart(title: Str, note: Str, line: Str, children: view(), ...div) {
  <div class="chart" role="group" aria-label={title} ...>
    <Row>
      view heading() {
        <h3>{title}</h3>
        <small>{note}</small>
        if not line.is_empty() { <small class="key">{line}</small> }
      }
      <div class="plot">children()</div>
    </Row>
  </div>
}

view Area(heights: [Int], top: Int, label: Str, children: view()) {
  <svg
    viewBox="0 {-max(top, 1)} {heights.size} {max(top, 1)}"
    preserveAspectRatio="none"
    role="img"
    aria-label={label}
  >
    <path d={shapes.columns(heights)}/>
    children()
  </svg>
}

view Line(percent: F64) {
  <div class="line" style.bottom="{percent}%"></div>
}
