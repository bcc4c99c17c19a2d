// Paints a pot for the shelf, or a chalk outline where there isn't one yet.
import browser
import ../rules/clay { Radius, to_mm }
import ../rules/piece { Piece }
import ../rules/point { Point }
import ./camera { Camera }
import ./glazing
import ./light { Light }
import ./pen { look_through }
import ./wall { Wall }

pub fn paint_miniature(canvas: HTMLCanvasElement, outline: [Radius], piece: Piece?) {
  pen = canvas.get_context("2d") else return
  (width, height) = (F64(canvas.width), F64(canvas.height))

  // Tall pots look taller, but not by so much that the cups get lost.
  widest = to_mm((piece?.radii.max() else outline.max()) else 0)
  scale = min(height / (0.55 * F64(outline.size) + 92.0), 0.45 * width / widest)
  look_through(pen, Camera { width, height, scale, origin: Point(width / 2.0, height - 8.0) })
  if piece is some(made) {
    glazing.paint_glazed(pen, Wall(made.radii, outline), Light(:glossy), made.glaze, 0.0)
    return
  }

  Wall(outline, outline).trace_silhouette(pen)
  pen.fill_style = "rgb(244 234 214 / 0.07)"
  pen.fill()
  pen.stroke_style = "rgb(244 234 214 / 0.55)"
  pen.line_width = 1.8
  pen.set_line_dash([4.0, 5.0])
  pen.stroke()
}
