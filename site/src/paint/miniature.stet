// Paints a pot for the shelf, or a chalk outline where there isn't one yet.
import browser
import ../rules/clay { Radius, to_mm }
import ../rules/piece { Piece }
import ../rules/point { Point }
import ./camera { Camera }
import ./glazing
import ./light { Light }
import ./pen { look_through, tilt }
import ./wall { Wall }

pub fn paint_miniature(canvas: HTMLCanvasElement, outline: [Radius], piece: Piece?) {
  // This keeps the canvas off the GPU, since a slow one takes a second for each pot on the shelf.
  pen = canvas.get_context("2d", will_read_frequently: true) else return
  look_through(pen, frame(F64(canvas.width), F64(canvas.height), piece?.radii else outline))
  if piece is some(made) {
    light = Light(:glossy, is_off_gpu: true)
    glazing.paint_glazed(pen, Wall(made.radii, outline), light, made.glaze, 0.0)
    return
  }

  Wall(outline, outline).trace_silhouette(pen)
  pen.fill_style = "rgb(244 234 214 / 0.07)"
  pen.fill()
  pen.stroke_style = "rgb(244 234 214 / 0.55)"
  pen.line_width = 1.8
  pen.set_line_dash([4.0, 5.0])
  pen.stroke()
}

// Tall pots look taller, but not by so much that the cups get lost. A wide foot or rim is seen from
// above, and needs room for its curve.
fn frame(width: F64, height: F64, radii: [Radius]) -> Camera {
  widest = to_mm(radii.max() else 0)
  usual = min(height / (0.55 * F64(radii.size) + 92.0), 0.45 * width / widest)
  ground = height - max(8.0, (tilt * to_mm(radii[0]) * usual).round() + 2.0)
  scale = min(usual, (ground - 1.0) / (F64(radii.size) + tilt * to_mm(radii[radii.size - 1])))
  Camera { width, height, scale, origin: Point(width / 2.0, ground) }
}
