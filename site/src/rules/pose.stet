// A rib as it's held against the wheel, and the edge that it then shows to the clay.
import json { Json }
import ./clay { Edge, to_mm, to_tenths }
import ./point { Point }
import ./ribs { Rib }

// A rib turns in notches, so that a good fit can be found, and found again.
pub const degrees_per_notch = 3
pub const notches_per_turn = 360 / degrees_per_notch

pub data Pose {
  rib: Rib,
  is_flipped: Bool = false,
  notch: Int = 0,     // How far it's turned counterclockwise, after any flip.
  row: Int = 0,       // The row that its middle is level with.
  distance: Int = 0,  // From the axis to its middle, in tenths of a millimeter.
}

Pose is Json

pub fn Pose.degrees(self) -> Int { @notch * degrees_per_notch }

pub fn Pose.middle(self) -> Point { Point(to_mm(@distance), F64(@row)) }

pub fn Pose.centered_on(self, middle: Point) -> Pose {
  Pose { ..self, row: middle.y.round().to_int_clamped(), distance: to_tenths(middle.x) }
}

// The rib's polygon, flipped and turned, as offsets from its middle.
pub fn Pose.shape(self) -> List<Point> {
  @rib.shape().map(point => {
    leveled((if @is_flipped { point.mirrored() } else { point }).turned(F64(@degrees())))
  })
}

// A turn isn't exact, so a corner or a flat side that should be level with a row ends up a hair
// above or below it. Without this, that hair would decide whether the row is cut.
fn leveled(point: Point) -> Point { Point(point.x, (point.y * 1e9).round() / 1e9) }

// A rib is pushed straight in, so each row is cut by the part of it that's nearest to the axis.
pub fn Pose.edge(self) -> Edge { near_side(@shape()).moved(@row, @distance) }

// Sliding a rib slides its edge by just as much, and doesn't change its curve.
pub proof fn edge_follows_rib(from: Pose, to: Pose) {
  require from.rib == to.rib and from.is_flipped == to.is_flipped and from.notch == to.notch

  claim if from.edge() returns was and to.edge() returns now {
    now.bottom - was.bottom == to.row - from.row
      and now.distances.size == was.distances.size
      and every index, distance in was.distances {
        now.distances[index] - distance == to.distance - from.distance
      }
  }
}

fn near_side(shape: [Point]) -> Edge {
  heights = shape.map(point => point.y)
  bottom = row_above(heights.min() else 0.0)
  top = row_below(heights.max() else 0.0)

  var nearest = List.filled(top - bottom + 1, F64.infinity())
  for index, start in shape {
    end = shape[(index + 1) % shape.size]
    if start.y == end.y { continue }
    for row in row_above(min(start.y, end.y))..=row_below(max(start.y, end.y)) {
      crossing = start.toward(end, (F64(row) - start.y) / (end.y - start.y))
      nearest[row - bottom] = min(nearest[row - bottom], crossing.x)
    }
  }

  Edge { bottom, distances: nearest.map(to_tenths) }
}

fn row_above(height: F64) -> Int { height.ceil().to_int_clamped() }

fn row_below(height: F64) -> Int { height.floor().to_int_clamped() }
