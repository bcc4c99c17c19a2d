// The smooth curve through an order's marks, which is its outline, with a radius for every row.
import ./clay { Radius, to_tenths }

// A height and a radius, in millimeters.
pub type Mark = (Int, Int)

// The marks rise from the foot, at height 0, to the rim, and the outline is a smooth curve through
// them.
pub fn outline_through(marks: [Mark]) -> List<Radius> {
  curve_through(marks).map(radius => Radius(radius))
}

// The same curve, for marks that may swing it across the axis.
pub fn curve_through(marks: [Mark]) -> List<Int> {
  var curve: List<Int> = [to_tenths(F64(marks[0].1))]
  for index in 1..marks.size {
    (low, high) = (marks[index - 1], marks[index])
    span = F64(high.0 - low.0)
    start = (F64(low.1), slope_at(marks, index - 1) * span)
    end = (F64(high.1), slope_at(marks, index) * span)
    for step in 1..=high.0 - low.0 { curve.push(to_tenths(hermite(start, end, F64(step) / span))) }
  }

  curve
}

// This is the slope of the parabola through a mark and its two neighbors.
fn slope_at(marks: [Mark], index: Int) -> F64 {
  if index == 0 { return slope_between(marks[0], marks[1]) }
  if index == marks.size - 1 { return slope_between(marks[index - 1], marks[index]) }

  (below, mark, above) = (marks[index - 1], marks[index], marks[index + 1])
  share = F64(mark.0 - below.0) / F64(above.0 - below.0)
  slope_between(below, mark) * (1.0 - share) + slope_between(mark, above) * share
}

fn slope_between(low: Mark, high: Mark) -> F64 { F64(high.1 - low.1) / F64(high.0 - low.0) }

// The cubic that has a given value and slope at each end, where `t` goes from 0 to 1.
fn hermite(start: (F64, F64), end: (F64, F64), t: F64) -> F64 {
  rise = end.0 - start.0
  start.0 + t * rise + t * (1.0 - t) * ((start.1 - rise) * (1.0 - t) - (end.1 - rise) * t)
}

expect outline_through([(0, 20), (2, 21), (4, 22)]) == [200, 205, 210, 215, 220]
expect outline_through([(0, 20), (2, 24), (4, 20)]) == [200, 225, 240, 225, 200]
