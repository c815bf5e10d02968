// Where every old phone is on one day.
import ../rules/spares { Census }
import ../state/cursor
import ../state/figures
import ./shapes
import ./words

table Place   | label: Str {
  supported   | "In use, with updates"
  unsupported | "In use, without updates"
  wiping      | "Being wiped"
  spare       | "In the spare pool"
  recycled    | "Recycled"
}

fn Place.count(self, census: Census) -> Int {
  match self {
    :supported => census.supported
    :unsupported => census.unsupported
    :wiping => census.wiping
    :spare => census.spare
    :recycled => census.recycled
  }
}

pub view Whereabouts() {
  census = spares.census(figures.rollout, cursor.day)

  <section class="panel whereabouts" aria-label="Where the old phones are">
    <h2>"The old phones on {words.date(cursor.day)}"</h2>
    <input
      type="range"
      aria-label="Day to count on"
      aria-valuetext={words.date(cursor.day)}
      min={figures.calendar.first}
      max={figures.calendar.last}
      value={cursor.day}
      on.input={cursor.move_to(value)}
    />
    <div class="shares">
      for place in Place.all {
        <div
          class="place-{place.name}"
          style.width="{shapes.percent(place.count(census), census.total())}%"
        ></div>
      }
    </div>
    <ul class="legend">
      for place in Place.all {
        <li class="place-{place.name}">{place.label}<b>{place.count(census).with_commas()}</b></li>
      }
      <li class="all">"All phones"<b>{census.total().with_commas()}</b></li>
    </ul>
  </section>
}
