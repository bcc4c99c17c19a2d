// Paints the drawing board's sheet: squared paper, the pot as it would be glazed, and its marks.
import browser
import ../rules/board_fields { BoardFields, is_on_paper, paper_side, paper_top }
import ../rules/clay { Radius, to_mm }
import ../rules/curve { Mark }
import ../rules/drawing { highest_rim, narrowest, widest }
import ../rules/point { Point }
import ../rules/runs { Run, runs }
import ./camera { Camera }
import ./glazing
import ./light { Light }
import ./pen {
  Pen, fill_view, glow, gouge_color, look_through, trace_circle, trace_disc, trace_line,
}
import ./wall { Wall }

const ink = "#33261c"
const faded_ink = "#6b5844"
const red = gouge_color()
const faded_red = gouge_color(opacity: 0.35)

// `chosen` is the id of the mark that's being worked on.
pub data Sheet { fields: BoardFields, chosen: Int?, out_of_reach: List<Run> }

// The sheet is painted in the page's own pixels, so that its words and pins keep their size. The
// frame doesn't follow the pot, or a mark would slide from under the hand that drags it.
pub fn sheet_camera(width: F64, height: F64) -> Camera {
  (across, below) = (2.0 * F64(paper_side), 10.0)
  scale = max(min((width - 44.0) / across, (height - 22.0) / (F64(paper_top) + below)), 0.1)
  spare = height - 22.0 - (F64(paper_top) + below) * scale
  origin = Point(width / 2.0 + 8.0, height - 20.0 - below * scale - spare / 2.0)
  Camera { width, height, scale, origin }
}

pub fn place_of(mark: Mark) -> Point { Point(F64(mark.1), F64(mark.0)) }

// `density` is how many of the canvas's pixels go across one of the page's.
pub fn Sheet.paint(self, pen: Pen, light: Light, camera: Camera, density: F64) {
  // A pot's light shows seams unless its foot is on a whole pixel.
  origin = Point((camera.origin.x * density).round(), (camera.origin.y * density).round())
  look_through(pen, Camera { ..camera, scale: camera.scale * density, origin })

  paint_paper(pen, Camera { ..camera, origin: origin.times(1.0 / density) })
  (foot, outline) = @fields.drawn_outline()
  if outline.size >= 2 {
    pen.save()
    pen.translate(0, foot)
    paint_pot(pen, light, outline, 1.0 / camera.scale)
    for run in @out_of_reach { paint_band(pen, run, camera) }
    astray = runs(outline.size, row => not (10 * narrowest <= outline[row] <= 10 * widest))
    for run in @out_of_reach + astray { paint_red(pen, run, outline, 1.0 / camera.scale) }
    pen.restore()
  }

  pen.set_transform(density, 0, 0, density, 0, 0)
  pen.text_baseline = :middle
  paint_rulers(pen, camera)
  for index, entry in @fields.entries {
    mark = entry.mark() else continue
    if is_on_paper(mark) { paint_pin(pen, camera, mark, index + 1, entry.id == @chosen) }
  }
}

fn paint_paper(pen: Pen, camera: Camera) {
  (corner, far_corner) = (camera.bottom_left(), camera.top_right())
  pen.fill_style = glow(pen, Point(-20, 110), 1.1 * far_corner.length(), "#f8f0de", "#dcc9a6")
  fill_view(pen, camera)

  // The deeper tint is where the outline may go.
  pen.fill_style = "rgb(180 130 70 / 0.1)"
  for left in [narrowest, -widest] { pen.fill_rect(left, 0, widest - narrowest, highest_rim) }

  pen.line_width = 1.0 / camera.scale
  for line in -80..=80 {
    at = 5.0 * F64(line)
    pen.stroke_style =
      "rgb(107 88 68 / {if line == 0 { 0.5 } else if line % 2 == 0 { 0.15 } else { 0.06 }})"
    trace_line(pen, [Point(at, corner.y), Point(at, far_corner.y)])
    pen.move_to(corner.x, at)
    pen.line_to(far_corner.x, at)
    pen.stroke()
  }
}

fn paint_pot(pen: Pen, light: Light, outline: [Radius], pixel: F64) {
  pen.fill_style = "rgb(51 38 28 / 0.06)"
  for ring in 1..=4 {
    trace_disc(pen, -0.5, to_mm(outline[0]) + 2.0 * F64(ring))
    pen.fill()
  }

  glazing.paint_glazed(pen, Wall(outline, outline), light, :celadon, 0.0)
  trace_line(pen, List.filled_by(outline.size, row => Point(to_mm(outline[row]), F64(row))))
  pen.stroke_style = ink
  pen.line_width = 2.0 * pixel
  pen.stroke()
}

fn paint_band(pen: Pen, run: Run, camera: Camera) {
  pen.fill_style = faded_red
  (left, width) = (camera.bottom_left().x, camera.width / camera.scale)
  pen.fill_rect(left, F64(run.start) - 0.5, width, run.end - run.start)
}

// This is on both sides, since a pin may hide a short stretch on the right.
fn paint_red(pen: Pen, run: Run, outline: [Radius], pixel: F64) {
  pen.stroke_style = red
  pen.line_width = 6.0 * pixel
  for side in [-1.0, 1.0] {
    pen.begin_path()
    pen.move_to(side * to_mm(outline[run.start]), F64(run.start) - 0.1)
    for row in run.start..run.end { pen.line_to(side * to_mm(outline[row]), row) }
    pen.stroke()
  }
}

fn paint_rulers(pen: Pen, camera: Camera) {
  pen.font = "11px sans-serif"
  pen.fill_style = faded_ink
  pen.text_align = :right
  for height in 0..=170 by (if camera.scale < 2.0 { 20 } else { 10 }) {
    at = camera.to_pixel(Point(F64(-paper_side), F64(height)))
    pen.fill_text("{height}", at.x - 4.0, at.y)
  }

  pen.text_align = :center
  for radius in 0..=widest by (if camera.scale < 2.0 { 20 } else { 10 }) {
    at = camera.to_pixel(Point(F64(radius), -10))
    pen.fill_text("{radius}", at.x, at.y + 10.0)
  }
}

fn paint_pin(pen: Pen, camera: Camera, mark: Mark, number: Int, is_chosen: Bool) {
  at = camera.to_pixel(place_of(mark))
  trace_circle(pen, at, (3.0 * camera.scale).clamp(7.0, 11.0))
  pen.fill_style = if is_chosen { "#ffd45e" } else { "#f4ead6" }
  pen.fill()
  pen.stroke_style = ink
  pen.line_width = 1.5
  pen.stroke()
  pen.font = "600 {(3.5 * camera.scale).clamp(9.0, 12.0).round()}px sans-serif"
  pen.fill_style = ink
  pen.fill_text("{number}", at.x, at.y + 0.5)
}
