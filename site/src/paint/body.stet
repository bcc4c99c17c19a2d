// Paints damp clay as it spins. `spin` is the angle that the wheel has turned through.
import browser
import math { pi, tau }
import ../rules/point { Point }
import ./light { Light }
import ./pen { Pen, blend, scatter, tilt, trace_circle, trace_disc }
import ./wall { Wall }

pub const clay_color = "#e0a67c"

pub fn paint_clay(pen: Pen, wall: Wall, light: Light, spin: F64) {
  pen.save()
  wall.trace_silhouette(pen)
  pen.fill_style = clay_color
  pen.fill()
  pen.clip()
  paint_streaks(pen, wall, spin)
  paint_specks(pen, wall, spin, "rgb(92 48 28 / 0.4)")
  light.fall_on(pen, wall)
  pen.restore()
  paint_mouth(pen, wall, clay_color)
}

// Short smears of slip go round with the clay, and are most of what shows that it's turning.
fn paint_streaks(pen: Pen, wall: Wall, spin: F64) {
  for streak in 0..wall.top().to_int_clamped() {
    height = F64(streak) + scatter(streak, 1)
    radius = wall.radius(height)
    start = (spin + tau * scatter(streak, 2)).floor_mod(tau)
    end = min(start + 0.5 + 1.8 * scatter(streak, 3), tau)

    // An ellipse's near half is from pi to tau.
    if end <= pi { continue }
    pen.stroke_style = if streak % 2 == 0 {
      "rgb(255 232 208 / 0.2)"
    } else {
      "rgb(120 60 32 / 0.13)"
    }

    pen.line_width = 0.25 + 0.7 * scatter(streak, 4)
    pen.begin_path()
    pen.ellipse(0, height, radius, radius * tilt, 0, max(start, pi), end)
    pen.stroke()
  }
}

pub fn paint_specks(pen: Pen, wall: Wall, spin: F64, color: Str) {
  pen.fill_style = color
  for speck in 0..2 * wall.top().to_int_clamped() {
    angle = spin + tau * scatter(speck, 5)
    if angle.cos() < 0.0 { continue }
    size = 0.14 + 0.3 * scatter(speck, 7).powi(2)
    trace_circle(pen, wall.point(wall.top() * scatter(speck, 6), angle), size)
    pen.fill()
  }
}

pub fn paint_mouth(pen: Pen, wall: Wall, color: Str) {
  radius = wall.radius(wall.top())
  trace_disc(pen, wall.top(), radius)
  pen.fill_style = color
  pen.fill()
  pen.fill_style = blend(pen, Point(-radius, 0), Point(radius, 0), ["#fff2", "#0000", "#1004"])
  pen.fill()

  // The window is on the left, so it lights the right of the inside.
  inside = ["rgb(24 10 8 / 0.9)", "rgb(24 10 8 / 0.68)", "rgb(24 10 8 / 0.25)"]
  trace_disc(pen, wall.top(), wall.mouth)
  pen.fill_style = blend(pen, Point(-wall.mouth, 0), Point(wall.mouth, 0), inside)
  pen.fill()
  pen.stroke_style = "rgb(255 244 226 / 0.3)"
  pen.line_width = 0.4
  pen.stroke()
}
