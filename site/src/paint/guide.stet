// Paints the customer's outline over the clay, and shades what's still to come off.
import browser
import ../rules/clay { Clay, Radius, to_mm }
import ../rules/point { Point }
import ../rules/pose { Pose }
import ../rules/pot { Pot, fit }
import ../rules/runs { Run, runs }
import ./pen { Pen, gouge_color, on_disc, trace_line }
import ./wall { Wall }

const right_color = "#6ff0b0"
const promise_color = "#ffd21f"
const solid_red = gouge_color()
const red_over_rib = gouge_color(opacity: 0.58)
const earlier_red = gouge_color(opacity: 0.3)

// In millimeters, the size below which a gouge's mark spreads, and how far it may.
const slight_gouge = 3.2
const widest_spread = 1.2

pub fn paint_excess(pen: Pen, clay: Clay, outline: [Radius]) {
  thick = runs(outline.size, row => fit(clay.radii[row], outline[row]) == :thick)
  pen.save()
  trace_between(pen, thick, outline, clay.radii)
  pen.fill_style = "rgb(58 24 30 / 0.46)"
  pen.fill()
  pen.clip()

  pen.begin_path()
  for start in -180..outline.size by 3 {
    pen.move_to(-90, start)
    pen.line_to(90, start + 180)
  }

  paint_path(pen, "rgb(255 214 180 / 0.17)", 0.3)
  pen.restore()
}

// The outline is dashed where there's work to do, and solid green where the clay is right.
pub fn paint_outline(pen: Pen, clay: Clay, outline: [Radius]) {
  fits = List.filled_by(outline.size, row => fit(clay.radii[row], outline[row]))
  trace_along(pen, runs(outline.size, row => fits[row] != :right), outline)
  pen.set_line_dash([1.6, 1.6])
  paint_path(pen, "#fff8ec", 0.55)
  pen.set_line_dash(List<F64>())

  trace_along(pen, runs(outline.size, row => fits[row] == :right), outline)
  paint_path(pen, right_color, 0.9)

  trace_between(pen, runs(outline.size, row => fits[row] == :gouged), clay.radii, outline)
  pen.fill_style = earlier_red
  pen.fill()
}

// Fades the clay that a press would take, so that the pot beneath it stands out.
pub fn paint_cut(pen: Pen, pot: Pot, after: Clay) {
  cut = runs(pot.height(), row => after.radii[row] < pot.clay.radii[row])
  trace_between(pen, cut, after.radii, pot.clay.radii)
  pen.fill_style = "rgb(36 52 55 / 0.55)"
  pen.fill()
}

// Marks in gold the outline that a press would reach, and in red the clay that it would gouge.
pub fn paint_forecast(pen: Pen, pot: Pot, after: Pot, pose: Pose) {
  claim paint_gouges called
  claim before paint_gouges(_, inner, outer, _) {
    inner == after.inside_radii() and outer == pot.inside_radii()
  }

  (fits, new_fits) = (pot.fits(), after.fits())
  trace_along(
    pen,
    runs(pot.height(), row => fits[row] == :thick and new_fits[row] == :right),
    pot.outline,
  )
  paint_path(pen, "rgb(255 210 31 / 0.25)", 3.2)
  paint_path(pen, promise_color, 1.2)

  paint_gouges(pen, after.inside_radii(), pot.inside_radii(), pose)
}

// The red is solid, except that it only tints the rib.
fn paint_gouges(pen: Pen, inner: [Radius], outer: [Radius], pose: Pose) {
  gouges = runs(outer.size, row => inner[row] < outer[row])
  if gouges.is_empty() { return }
  trace_between(pen, gouges, inner, outer)
  pen.fill_style = red_over_rib
  pen.fill()

  pen.save()
  clip_outside(pen, pose.shape().map(point => point.plus(pose.middle())))
  trace_between(pen, gouges, inner, outer)
  pen.fill_style = solid_red
  pen.fill()
  pen.restore()

  for gouge in gouges { embolden_if_slight(pen, gouge, inner, outer) }
}

// A gouge that's shallow or short would be lost, so it's solid even over the rib, and spreads a
// little. It spreads into the pot, and never into the air.
fn embolden_if_slight(pen: Pen, gouge: Run, inner: [Radius], outer: [Radius]) {
  var depth = 0
  for row in gouge.start..gouge.end { depth = max(depth, outer[row] - inner[row]) }
  size = min(to_mm(depth), F64(gouge.end - gouge.start))
  if size >= slight_gouge { return }

  pen.save()
  Wall(outer, outer).trace_silhouette(pen)
  pen.clip()
  trace_between(pen, [gouge], inner, outer)
  pen.fill_style = solid_red
  pen.fill()
  paint_path(pen, solid_red, 2.0 * min(slight_gouge - size, widest_spread))
  pen.restore()
}

fn clip_outside(pen: Pen, shape: [Point]) {
  trace_line(pen, shape)
  pen.rect(-1000, -1000, 2000, 2000)
  pen.clip(:evenodd)
}

fn paint_path(pen: Pen, color: Str, width: F64) {
  pen.stroke_style = color
  pen.line_width = width
  pen.stroke()
}

// Traces a profile on both sides of the pot.
fn trace_along(pen: Pen, parts: [Run], radii: [Radius]) {
  pen.begin_path()
  for run in parts {
    for side in [-1.0, 1.0] { add_line(pen, points_of(run, radii), side) }
  }
}

// Traces the area between two profiles, on both sides of the pot.
fn trace_between(pen: Pen, parts: [Run], inner: [Radius], outer: [Radius]) {
  pen.begin_path()
  for run in parts {
    var points = points_of(run, inner) + points_of(run, outer).reversed()
    if run.start == 0 {
      points += under_foot(outer[0]).reversed() + under_foot(inner[0])
    }

    for side in [-1.0, 1.0] { add_line(pen, points, side) }
  }
}

// The curve of a foot, from its nearest point round to its side.
fn under_foot(radius: Radius) -> List<Point> {
  List.filled_by(10, step => on_disc(0.0, to_mm(radius), F64(10 * step).to_radians()))
}

fn add_line(pen: Pen, points: [Point], side: F64) {
  pen.move_to(side * points[0].x, points[0].y)
  for point in points { pen.line_to(side * point.x, point.y) }
}

// A run reaches half a row past each of its ends, so that even one row can be seen.
fn points_of(run: Run, radii: [Radius]) -> List<Point> {
  var points: List<Point> = [Point(to_mm(radii[run.start]), max(F64(run.start) - 0.5, 0.0))]
  for row in run.start..run.end { points.push(Point(to_mm(radii[row]), F64(row))) }
  points.push(Point(to_mm(radii[run.end - 1]), min(F64(run.end) - 0.5, F64(radii.size - 1))))
  points
}
