// The workshop's six steel ribs, and their shapes.
import json { Json }
import ./point { Point }

pub table Rib | label: Str {
  kidney      | "Kidney"
  fin         | "Fin"
  wave        | "Wave"
  ginkgo      | "Ginkgo"
  comma       | "Comma"
  anvil       | "Anvil"
}

Rib is Json

// A side curves from its corner to the next side's. `leave` and `arrive` are how many degrees it
// bows outward at each end, so equal angles make an arc, and opposite ones make an S.
type Side { corner: Point, leave: F64, arrive: F64 }

fn Side.new(x: F64, y: F64, leave: F64, arrive: F64) -> Side {
  Side { corner: Point(x, y), leave, arrive }
}

// The sides go counterclockwise around the point that the rib turns on.
fn Rib.sides(self) -> List<Side> {
  match self {
    :kidney => [
      Side(-2, 33, 42, 36), Side(0, -33, 84, 92), Side(13, -24, -32, -34), Side(15, 23, 92, 78),
    ]
    :fin => [Side(-14, 38, 0, 0), Side(-14, -26, -38, -38), Side(28, -24, 34, 26)]
    :wave => [
      Side(-12, 35, 34, -34), Side(-12, -35, 55, 55), Side(16, -31, -22, -22), Side(16, 31, 0, 0),
    ]
    :ginkgo => [
      Side(-6, 31, 62, 62), Side(-6, -31, -42, -30), Side(32, -5, 80, 80), Side(32, 4, -16, -26),
    ]
    :comma => [Side(12, 38, 48, 38), Side(-19, -16, 82, 96), Side(17, -11, -24, -44)]
    :anvil => [
      Side(-20, 28, -50, -50), Side(-20, -28, 0, 0), Side(16, -32, 20, 20), Side(14, 32, -30, 30),
    ]
  }
}

const points_per_side = 24
const shapes: List<List<Point>> = Rib.all.map(rib => trace_sides(rib.sides()))

// The corners of a polygon that's fine enough to pass for the curved shape.
pub fn Rib.shape(self) -> [Point] { shapes[Int(self)] }

fn trace_sides(sides: [Side]) -> List<Point> {
  var points = List<Point>()
  for index, side in sides {
    end = sides[(index + 1) % sides.size].corner
    for step in 0..points_per_side {
      points.push(side.point_at(end, F64(step) / F64(points_per_side)))
    }
  }

  points
}

// Finds a point of the side as a cubic Bézier curve.
fn Side.point_at(self, end: Point, share: F64) -> Point {
  chord = end.minus(@corner)
  first = @corner.plus(handle(chord, -@leave))
  second = end.minus(handle(chord, @arrive))
  middle = first.toward(second, share)
  early = @corner.toward(first, share).toward(middle, share)
  late = middle.toward(second.toward(end, share), share)
  early.toward(late, share)
}

// At this length, two handles of the same angle make very nearly an arc of a circle.
fn handle(chord: Point, degrees: F64) -> Point {
  chord.turned(degrees).times(1.0 / (3.0 * (degrees / 2.0).to_radians().cos().powi(2)))
}
