import icons { Icon }
import locale
import ../rules/days
import ../rules/timeline { Mark, Phase }
import ../state/cursor
import ../state/figures
import ../state/saved
import ./charts
import ./lanes { Lane }
import ./marks
import ./rows { During, Row }
import ./shapes
import ./words

const max_zoom = 8

pub view Calendar() {
  var zoom = 1

  <section class="panel" aria-label="Calendar">
    <header class="row">
      <h2>"Rollout calendar"</h2>
      <ul class="legend end">
        for phase in Phase.all { <li class="phase-{phase.name}">{phase.label}</li> }
        if not saved.current.special_days.is_empty() {
          for mark in Mark.all { <li class="mark-{mark.name}">{mark.label}</li> }
        }
      </ul>
      <div>
        <button
          class="ghost icon small"
          aria-label="Zoom out"
          disabled={@zoom == 1}
          on.click={@zoom /= 2}
        >
          <Icon name={icons.zoom_out}/>
        </button>
        <button
          class="ghost icon small"
          aria-label="Zoom in"
          disabled={@zoom == max_zoom}
          on.click={@zoom *= 2}
        >
          <Icon name={icons.zoom_in}/>
        </button>
      </div>
    </header>
    <div class="scroller">
      // However narrow the window is, a day gets about a pixel, with room for the headings.
      <div
        class="sheet"
        style.width="{@zoom * 100}%"
        style.min-width="{@zoom * (figures.calendar.length() + 200)}px"
      >
        <Grid/>
        <Axis/>
        for department in figures.plan.departments() { <Lane department={department}/> }
        <div class="limits"><marks.EntryRows department={none}/></div>
        <charts.DeskChart/>
        <charts.SpareChart/>
        <charts.SpendingChart/>
        <Cursor/>
      </div>
    </div>
  </section>
}

view Grid() {
  <div class="layer">
    for month in figures.calendar.periods(1) key month.first {
      <During span={month} class="month-line"/>
    }
    for quarter in figures.calendar.periods(3) key quarter.first {
      <During span={quarter} class="quarter-line"/>
    }
  </div>
  <div class="layer below-axis"><marks.LimitBands/></div>
}

view Axis() {
  <Row>
    <div class="axis">
      for quarter in figures.calendar.periods(3) key quarter.first {
        <During span={quarter} class="quarter">{words.quarter(quarter.first)}</During>
      }
      for month in figures.calendar.periods(1) key month.first {
        <During span={month} class="month">
          {locale.date(days.date_of(month.first), :short_month)}
        </During>
      }
    </div>
  </Row>
}

view Cursor() {
  left = shapes.left_of(cursor.day, figures.calendar)

  <div class="layer">
    <div class="cursor" class.flipped={left > 85.0} style.left="{left}%">
      <span>
        if cursor.day == saved.today { "Today" } else { {words.date(cursor.day)} }
      </span>
    </div>
  </div>
}
