// Paints the room and the wheel.
import browser
import math { pi, tau }
import ../rules/aim
import ../rules/point { Point }
import ./camera { Camera }
import ./pen { Pen, blend, fill_view, glow, scatter, tilt, trace_disc, trace_line }

const wheel_top = F64(aim.wheel_row)
const wheel_radius = 56.0
pub const bench_top = wheel_top - 11.0

pub fn paint_room(pen: Pen, camera: Camera) {
  (corner, far_corner) = (camera.bottom_left(), camera.top_right())
  pen.fill_style =
    glow(pen, Point(-10, far_corner.y * 0.4), far_corner.length(), "#34494b", "#141e21")
  fill_view(pen, camera)
  paint_sunlight(pen, far_corner.y)

  back = bench_top + 17.0
  pen.fill_style = blend(pen, Point(0, back), Point(0, corner.y), ["#2c1f18", "#4d3625", "#5a3f2a"])
  pen.fill_rect(corner.x, corner.y, far_corner.x - corner.x, back - corner.y)
  pen.fill_style = "rgb(20 10 4 / 0.3)"
  for plank in 0..6 {
    pen.fill_rect(corner.x, back - F64(plank * (plank + 4)), far_corner.x - corner.x, 0.3)
  }
}

// The window throws four slanting patches of light on the wall.
fn paint_sunlight(pen: Pen, ceiling: F64) {
  across = Point(0.34, -0.11).times(ceiling)
  down = Point(0.03, -0.33).times(ceiling)
  start = Point(0.1, 0.96).times(ceiling)
  end = start.plus(across.plus(down).times(2.2))
  pen.fill_style = blend(pen, start, end, ["rgb(255 232 180 / 0.075)", "rgb(255 232 180 / 0)"])
  for pane in 0..4 {
    corner = start.plus(across.times(1.06 * F64(pane % 2))).plus(down.times(1.06 * F64(pane / 2)))
    trace_line(pen, [
      corner,
      corner.plus(across),
      corner.plus(across).plus(down),
      corner.plus(down),
    ])
    pen.fill()
  }
}

pub fn paint_wheel(pen: Pen, spin: F64) {
  pen.fill_style = "rgb(10 6 4 / 0.14)"
  for ring in 0..5 {
    trace_disc(pen, bench_top, wheel_radius + 2.5 * F64(ring - 1))
    pen.fill()
  }

  paint_drum(pen, wheel_top - 5.0, wheel_top, wheel_radius, [
    "#4b5558", "#a5aeae", "#5c6668", "#2b3234", "#3a4346",
  ])
  trace_disc(pen, wheel_top, wheel_radius)
  pen.fill_style =
    blend(pen, Point(-wheel_radius, 0), Point(wheel_radius, 0), ["#a9b2b1", "#747e7f", "#4a5355"])
  pen.fill()
  paint_slip_marks(pen, spin)
  paint_chuck_step(pen, wheel_top, wheel_top + 4.0, 23.0)
  paint_chuck_step(pen, wheel_top + 4.0, 0.0, 16.0)
}

// Even the upper step's top shows, round a narrow foot.
fn paint_chuck_step(pen: Pen, bottom: F64, top: F64, radius: F64) {
  paint_drum(pen, bottom, top, radius, chuck_colors)
  trace_disc(pen, top, radius)
  pen.fill_style = blend(pen, Point(-radius, 0), Point(radius, 0), ["#a37c52", "#4a331f"])
  pen.fill()
}

const chuck_colors = ["#5d4128", "#8d6841", "#60442a", "#35241a", "#3d2a1c"]

// Paints the side of a cylinder, with colors from left to right.
fn paint_drum(pen: Pen, bottom: F64, top: F64, radius: F64, colors: [Str]) {
  pen.begin_path()
  pen.ellipse(0, bottom, radius, radius * tilt, 0, pi, tau)
  pen.ellipse(0, top, radius, radius * tilt, 0, 0, pi)
  pen.fill_style = blend(pen, Point(-radius, 0), Point(radius, 0), colors)
  pen.fill()
}

fn paint_slip_marks(pen: Pen, spin: F64) {
  for mark in 0..22 {
    radius = 26.0 + (wheel_radius - 29.0) * scatter(mark, 1)
    start = spin + tau * scatter(mark, 2)
    pen.stroke_style = if mark % 2 == 0 { "rgb(206 148 108 / 0.6)" } else { "rgb(20 26 28 / 0.25)" }
    pen.line_width = 0.3 + 0.5 * scatter(mark, 3)
    pen.begin_path()
    pen.ellipse(0, wheel_top, radius, radius * tilt, 0, start, start + 0.2 + scatter(mark, 4))
    pen.stroke()
  }
}
