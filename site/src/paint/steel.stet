// Paints the rib that's in the player's hand.
import browser
import math { tau }
import ../rules/point { Point }
import ../rules/pose { Pose }
import ./pen { Pen, blend, trace_line }

const steel = ["#eef5f7", "#a9b8be", "#d3dee2", "#7d8d94", "#a3b2b8"]

pub fn paint_rib(pen: Pen, pose: Pose, would_gouge: Bool = false) {
  pen.save()
  pen.translate(pose.middle().x, pose.middle().y)
  trace_line(pen, pose.shape())
  pen.close_path()

  // The hole that it hangs by is also the point that it turns on.
  pen.move_to(2.0, 0)
  pen.arc(0, 0, 2.0, 0, tau)

  // A little of the clay shows through, so that the rib never hides what's left to do.
  pen.global_alpha = 0.86
  pen.fill_style = blend(pen, Point(-30, 34), Point(30, -34), steel)
  pen.fill(:evenodd)
  pen.global_alpha = 1
  pen.stroke_style = if would_gouge { "#ff5148" } else { "#f6fbfc" }
  pen.line_width = 0.45
  pen.stroke()

  pen.clip(:evenodd)
  pen.stroke_style = "rgb(40 56 64 / 0.2)"
  pen.line_width = 2.6
  pen.stroke()
  pen.rotate(F64(pose.degrees()).to_radians())
  paint_brushing(pen)
  pen.restore()
}

fn paint_brushing(pen: Pen) {
  pen.begin_path()
  for line in -42..=42 {
    pen.move_to(-42, line)
    pen.line_to(42, line)
  }

  pen.stroke_style = "rgb(255 255 255 / 0.13)"
  pen.line_width = 0.25
  pen.stroke()
}
