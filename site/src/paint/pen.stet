// What the painters share. They all draw in millimeters, with y up.
import browser
import math { tau }
import ../rules/point { Point }
import ./camera { Camera }

pub type Pen = CanvasRenderingContext2D

// The wheel is seen from a little above, so a circle is this much less tall than it's wide. A
// pot's sides are still drawn exactly in profile, so that what's seen is what's judged.
pub const tilt = 0.13

// The red of a gouge, which also marks what's wrong with a drawing. views/help.css shows it too.
pub fn gouge_color(opacity: F64 = 1.0) -> Text { "rgb(240 34 43 / {opacity})" }

pub fn look_through(pen: Pen, camera: Camera) {
  pen.set_transform(camera.scale, 0, 0, -camera.scale, camera.origin.x, camera.origin.y)
  pen.line_cap = :round
  pen.line_join = :round
}

// Gives a canvas one pixel for each of the screen's, up to twice its size on the page.
pub fn match_screen(canvas: HTMLCanvasElement) {
  density = min(window.device_pixel_ratio, 2.0)
  width = (F64(canvas.client_width) * density).to_int_clamped(1)
  height = (F64(canvas.client_height) * density).to_int_clamped(1)
  if canvas.width != width { canvas.width = width }
  if canvas.height != height { canvas.height = height }
}

pub fn snapshot(canvas: HTMLCanvasElement, picture: OffscreenCanvas) {
  picture.width = canvas.width
  picture.height = canvas.height
  if picture.get_context("2d") is some(pen) { pen.draw_image(canvas, 0, 0) }
}

// A browser that resets its graphics hands each canvas back blank, in its own time. That goes for
// the `kept` pictures that one is painted from, too, which may be lost when it isn't.
pub fn when_wiped(
  canvas: HTMLCanvasElement,
  kept: [OffscreenCanvas],
  start_afresh: later nonblocking fn(),
) {
  canvas.on_contextrestored(_ => start_afresh())
  for picture in kept { picture.on_contextrestored(_ => start_afresh()) }
}

pub fn fill_view(pen: Pen, camera: Camera) {
  corner = camera.bottom_left()
  pen.fill_rect(corner.x, corner.y, camera.width / camera.scale, camera.height / camera.scale)
}

pub fn trace_line(pen: Pen, points: [Point]) {
  pen.begin_path()
  for point in points { pen.line_to(point.x, point.y) }
}

pub fn trace_circle(pen: Pen, middle: Point, radius: F64) {
  pen.begin_path()
  pen.arc(middle.x, middle.y, radius, 0, tau)
}

// A level circle around the wheel's axis.
pub fn trace_disc(pen: Pen, height: F64, radius: F64) {
  pen.begin_path()
  pen.ellipse(0, height, radius, radius * tilt, 0, 0, tau)
}

// Returns where a point of such a circle is seen. An angle of 0 is nearest to the player.
pub fn on_disc(height: F64, radius: F64, angle: F64) -> Point {
  Point(radius * angle.sin(), height - radius * tilt * angle.cos())
}

// A gradient whose colors are evenly spaced.
pub fn blend(pen: Pen, from: Point, to: Point, colors: [Str]) -> CanvasGradient {
  gradient = pen.create_linear_gradient(from.x, from.y, to.x, to.y)
  for index, color in colors {
    gradient.add_color_stop(F64(index) / F64(colors.size - 1), color)
  }

  gradient
}

pub fn glow(pen: Pen, middle: Point, radius: F64, inner: Str, outer: Str) -> CanvasGradient {
  gradient = pen.create_radial_gradient(middle.x, middle.y, 0, middle.x, middle.y, radius)
  gradient.add_color_stop(0, inner)
  gradient.add_color_stop(1, outer)
  gradient
}

// Returns a number from 0 to 1 that looks random, but is the same in every frame. Each aspect of
// an item gets a different one.
pub fn scatter(item: Int, aspect: Int) -> F64 {
  ((F64(item) * 12.9898 + F64(aspect) * 78.233).sin() * 43758.5453).floor_mod(1.0)
}
