// A department's part of the calendar has its waves, and under them a ribbon for each batch.
import icons { Icon }
import ../rules/fleet { Batch }
import ../rules/timeline
import ../state/batches
import ../state/figures
import ../state/waves
import ./marks
import ./rows { Row }
import ./shapes
import ./track { Track }
import ./words

pub view Lane(department: Str) {
  all = figures.plan.batches
  positions = List.filled_by(all.size, i => i).filter(i => all[i].department == department)

  <div class="lane" role="group" aria-label={department}>
    <div class="layer"><marks.FreezeBands department={department}/></div>
    <Row>
      view heading() {
        <div class="name">
          <h3>{department}</h3>
          <button
            class="ghost icon small"
            aria-label="Add a wave for {department}"
            data-tip="Add a wave"
            on.click={waves.add(department)}
          >
            <Icon name={icons.plus}/>
          </button>
        </div>
      }
      <Track department={department}/>
    </Row>
    for index in positions.sorted_by(i => all[i].urgency()) {
      <Ribbon index={index} batch={all[index]}/>
    }
    <marks.EntryRows department={department}/>
  </div>
}

// A ribbon thins as its phones are replaced, so the solid red is the days spent unsupported.
view Ribbon(index: Size, batch: Batch) {
  calendar = figures.calendar
  counts = timeline.in_use(figures.rollout, index)
  description = "{batch.model}: contract ends {words.date(batch.contract_end)}, "
    + "last update {words.date(batch.support_end)}"

  <Row>
    view heading() {
      <div class="name batch">
        <button class="plain" on.click={batches.show_form(:editing(batch))}>
          <span>{batch.model}</span>
        </button>
        {batch.count.with_commas()}
      </div>
    }
    <div data-tip={description}>
      <svg
        viewBox="0 {-batch.count} {calendar.length()} {batch.count}"
        preserveAspectRatio="none"
        role="img"
        aria-label={description}
      >
        for (phase, span) in timeline.phases(batch, calendar) key phase {
          left = span.first - calendar.first
          <g class="phase-{phase.name}">
            <rect x={left} y={-batch.count} width={span.length()} height={batch.count}/>
            <path d={shapes.columns(counts[left..left + span.length()], left: left)}/>
          </g>
        }
      </svg>
    </div>
  </Row>
}
