// The pieces that every row of the calendar is made from.
import ../rules/days { Span }
import ../state/figures
import ./shapes

// A heading that stays in view, beside a track that's as wide as the calendar.
pub view Row(heading: view(), children: view(), ...div) {
  <div class="calendar-row" ...>
    <div class="row-heading">heading()</div>
    <div class="row-track">children()</div>
  </div>
}

// A box that lies over some days of a track.
pub view During(span: Span, children: view(), ...div) {
  <div
    class="during"
    style.left="{shapes.left_of(span.first, figures.calendar)}%"
    style.width="{shapes.width_of(span, figures.calendar)}%"
    ...
  >
    children()
  </div>
}
