// Paints a pot's glaze: raw, in the kiln, and fired.
import browser
import math { pi, tau }
import ../rules/piece { Glaze }
import ../rules/point { Point }
import ./body { paint_mouth, paint_specks }
import ./camera { Camera }
import ./light { Light }
import ./pen { Pen, blend, fill_view, glow, scatter, tilt, trace_line }
import ./wall { Wall }

// The foot is left bare, or the pot would stick to the kiln.
const bare_foot = 5.0
const raw_color = "#e9e4dc"

pub fn paint_raw_glaze(pen: Pen, wall: Wall, light: Light, coverage: F64, spin: F64) {
  line = wall.top() - coverage * (wall.top() - bare_foot)
  pen.save()
  wall.trace_silhouette(pen)
  pen.clip()
  trace_above(pen, wall, angle => max(line - 70.0 * coverage * drips(angle - spin), bare_foot))
  pen.fill_style = raw_color
  pen.fill()
  pen.clip()
  light.fall_on(pen, wall)
  pen.restore()
  paint_mouth(pen, wall, raw_color)
}

pub fn paint_glazed(pen: Pen, wall: Wall, light: Light, glaze: Glaze, spin: F64) {
  pen.save()
  wall.trace_silhouette(pen)
  pen.fill_style = "#c98a5c"
  pen.fill()
  pen.clip()
  trace_above(pen, wall, angle => bare_foot + 0.7 * (3.0 * (angle - spin)).sin())
  pen.fill_style = blend(pen, Point(0, 0), Point(0, 0.7 * wall.top()), [glaze.low, glaze.high])
  pen.fill()
  paint_drips(pen, wall, glaze, spin)
  paint_specks(pen, wall, spin, "rgb(48 24 12 / 0.3)")
  light.fall_on(pen, wall)
  pen.restore()
  paint_mouth(pen, wall, glaze.drip)
}

// Many thin coats, each of which runs a little further, blur one glaze into the other.
fn paint_drips(pen: Pen, wall: Wall, glaze: Glaze, spin: F64) {
  pen.fill_style = glaze.drip
  for coat in 1..=12 {
    run = wall.top() * F64(coat) / 12.0
    pen.global_alpha = if coat == 12 { 0.3 } else { 0.15 }
    trace_above(pen, wall, angle => wall.top() - run * (0.24 + 0.36 * drips(angle - spin)))
    pen.fill()
  }

  pen.global_alpha = 1
}

// How far the glaze has run at an angle round the pot, from 0 to 1.
fn drips(angle: F64) -> F64 {
  uneven = angle + 0.09 * (5.0 * angle).sin()
  place = uneven.floor_mod(tau) / tau * 17.0
  length = 0.15 + 0.85 * scatter(place.to_int_clamped(), 8).powi(2)
  bump = (place * pi).sin().powi(2)
  length * bump * (2.0 - bump)
}

// Traces all that's above a line round the pot, which has the given height at each angle.
fn trace_above(pen: Pen, wall: Wall, height_at: fn(F64) -> F64) {
  line = List.filled_by(181, step => {
    angle = F64(step - 90).to_radians()
    wall.point(height_at(angle), angle)
  })

  (beyond, above) = (100.0, wall.top() + 1.0)
  trace_line(
    pen,
    line + [
      Point(beyond, line[180].y),
      Point(beyond, above),
      Point(-beyond, above),
      Point(-beyond, line[0].y),
    ],
  )
}

// Darkens the room, and makes the pot glow over whatever is painted there.
pub fn paint_heat(pen: Pen, wall: Wall, camera: Camera, heat: F64) {
  middle = Point(0, wall.top() / 2.0)
  rim = wall.radius(wall.top())
  pen.global_alpha = heat
  pen.fill_style =
    glow(pen, middle, wall.top() + 70.0, "rgb(190 52 8 / 0.95)", "rgb(16 4 2 / 0.92)")
  fill_view(pen, camera)

  wall.trace_silhouette(pen)
  pen.move_to(rim, wall.top())
  pen.ellipse(0, wall.top(), rim, rim * tilt, 0, 0, tau)
  pen.fill_style = glow(pen, middle, 0.4 * wall.top() + 32.0, "#fff3b8", "#ff8a1c")
  pen.fill()
  pen.global_alpha = 1
}
