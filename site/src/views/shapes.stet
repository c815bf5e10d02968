// The geometry of the charts.
import ../rules/days { Day, Span }

// How far across the calendar a day begins, as a percentage.
pub fn left_of(day: Day, calendar: Span) -> F64 { percent(day - calendar.first, calendar.length()) }

pub fn width_of(span: Span, calendar: Span) -> F64 { percent(span.length(), calendar.length()) }

pub fn percent(part: Int, whole: Int) -> F64 {
  if whole == 0 { 0.0 } else { (F64(part) * 100_000.0 / F64(whole)).round() / 1000.0 }
}

// An SVG path round a row of columns that are one unit wide and begin at `left`. They rise from
// y = 0, so a chart's viewBox begins at minus its height.
pub fn columns(heights: [Int], left: Int = 0) -> Text {
  var path = "M{left} 0", level = 0
  for index, height in heights {
    if height != level { path.add("H{left + index}V{-height}") }
    level = height
  }

  "{path}H{left + heights.size}V0Z"
}

// The points of an SVG polyline along the tops of such columns.
pub fn steps(heights: [Int]) -> Text {
  var level = heights.first() else 0
  var points = "0,{-level}"
  for index, height in heights {
    if height != level { points.add(" {index},{-level} {index},{-height}") }
    level = height
  }

  "{points} {heights.size},{-level}"
}

expect steps([2, 2, 0, 5]) == "0,-2 2,-2 2,0 3,0 3,-5 4,-5"
expect columns([2, 2, 0, 5], left: 10) == "M10 0H10V-2H12V0H13V-5H14V0Z"
