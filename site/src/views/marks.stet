// Special days on the calendar.
import ../rules/special_days { Entry }
import ../rules/timeline { Mark }
import ../state/entries
import ../state/figures
import ../state/saved
import ./rows { During, Row }
import ./words

// These lie over every row beneath the names of the months.
pub view LimitBands() {
  for (mark, span) in timeline.limit_marks(saved.current) key span.first {
    <During span={span} class="band mark-{mark.name}"/>
  }
}

pub view FreezeBands(department: Str) {
  for entry in saved.current.special_days {
    if not entry.freezes(department) { continue }
    span = figures.calendar.part(entry.first_day, entry.last_day) else continue
    <During span={span} class="band mark-frozen"/>
  }
}

// A mark may be a pixel wide, and a phone has no pointer to rest on it. So each entry gets a row,
// which is headed by its name. These are a department's freezes, or else the desk's limits.
pub view EntryRows(department: Str?) {
  shown = saved.current.special_days.filter(it => it.frozen_department() == department)

  for entry in shown.sorted_by(it => it.first_day) {
    span = figures.calendar.part(entry.first_day, entry.last_day) else continue
    mark = timeline.mark_of(entry.effect)
    description = "{entry.name}: {words.effect(entry.effect)}, {words.dates(entry.span())}"

    <Row class="entry">
      view heading() {
        <button
          class="plain"
          aria-description={description}
          on.click={entries.show_form(:editing(entry))}
        >
          <span>{entry.name}</span>
          <small>
            if mark == :changed { {words.effect(entry.effect)} } else { {mark.label} }
          </small>
        </button>
      }
      <During span={span} class="strip mark-{mark.name}" data-tip={description}/>
    </Row>
  }
}
