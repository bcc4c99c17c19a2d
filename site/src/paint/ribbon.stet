// Paints the ribbons of clay that curl away from a cut.
import browser
import math { tau }
import ../rules/clay { to_mm }
import ../rules/easing { eased }
import ../rules/point { Point }
import ../rules/stroke { Stroke }
import ./pen { Pen, scatter, trace_line }
import ./studio

// A ribbon is a band that's wound into a corkscrew, which bends as it goes.
type Ribbon {
  root: Point,
  bearing: F64,
  bend: F64,  // In degrees for each turn of the corkscrew.
  turns: F64,
  width: F64,
}

const steps_per_turn = 22.0

// Several ribbons come off at once, spread over the rows that are being cut the deepest.
pub fn paint_ribbons(pen: Pen, stroke: Stroke) {
  deepest = stroke.depths.max() else return
  rows =
    List.filled_by(stroke.depths.size, row => row).filter(row => 2 * stroke.depths[row] >= deepest)
  radii = stroke.clay().radii
  falling = stroke.seconds_falling()

  pen.save()
  pen.global_alpha = 1.0 - eased(falling, 0.6, 0.9)
  for (percent, width) in [(15, 3.5), (85, 4.5), (50, 8.0)] {
    row = rows[rows.size * percent / 100]
    height = max(F64(row) - 420.0 * falling.powi(2), studio.bench_top + 6.0)
    turns = stroke.progress() * min(1.5 + to_mm(stroke.depths[row]) / 4.0, 6.0)
    root = Point(to_mm(radii[row]) + 55.0 * falling, height)
    bearing = F64(20 + percent / 2) * (1.0 - 0.6 * falling)
    Ribbon { root, bearing, bend: -11.0, turns, width }.paint(pen)
  }

  pen.restore()
}

// Each press leaves a curl lying on the bench.
pub fn paint_trimmings(pen: Pen, count: Int) {
  for curl in 0..min(count, 12) {
    side = if curl % 3 == 2 { -1.0 } else { 1.0 }
    root = Point(side * (60.0 + 26.0 * scatter(curl, 1)), studio.bench_top + 9.0 - 1.6 * F64(curl))
    bearing = 90.0 - side * (76.0 + 24.0 * scatter(curl, 2))
    Ribbon {
      root,
      bearing,
      bend: -3.0 * side,
      turns: 2.5 + 2.0 * scatter(curl, 3),
      width: 3.4,
    }.paint(pen)
  }
}

// One short piece of a ribbon. `angle` is how far round the corkscrew it is.
type Facet { corners: [Point; 4], angle: F64 }

fn Ribbon.paint(self, pen: Pen) {
  pen.line_width = 0.25
  for facet in @facets().sorted_by(it => it.angle.cos()) {
    is_outside = facet.angle.cos() > 0.0
    lightness = if is_outside {
      62.0 + 15.0 * facet.angle.sin()
    } else {
      36.0 - 11.0 * facet.angle.sin()
    }

    color = "hsl(24 47% {lightness.round()}%)"
    trace_line(pen, facet.corners)
    pen.close_path()
    pen.fill_style = color
    pen.stroke_style = color
    pen.fill()
    pen.stroke()
  }
}

fn Ribbon.facets(self) -> List<Facet> {
  var facets = List<Facet>(), spine = @root, last = (@root, @root)
  for step in 1..=(@turns * steps_per_turn).to_int_clamped() {
    turn = F64(step) / steps_per_turn
    along = Point(1, 0).turned(@bearing + @bend * turn)
    spine = spine.plus(along.times(1.55 * @width / steps_per_turn))

    // The angle is measured from the free end, so the corkscrew seems to flow out of the cut.
    angle = (@turns - turn) * tau
    size = @width * min(0.2 + turn, 0.9 + 0.04 * turn)
    middle = spine
      .plus(along.turned(90).times(size * angle.sin()))
      .plus(along.times(0.35 * size * angle.cos()))
    edges = (middle.minus(along.times(size / 2.0)), middle.plus(along.times(size / 2.0)))
    facets.push(Facet { corners: [last.0, last.1, edges.1, edges.0], angle })
    last = edges
  }

  facets
}
