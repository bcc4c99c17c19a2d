// The clay on the wheel, and what a press does to it.
//
// Clay is a stack of rows, each a millimeter tall, with row 0 at the foot. Every distance from the
// wheel's axis is a whole number of tenths of a millimeter.

pub type Radius = Int where it >= 0

pub fn to_mm(tenths: Int) -> F64 { F64(tenths) / 10.0 }

pub fn to_tenths(mm: F64) -> Int { (mm * 10.0).round().to_int_clamped() }

// No rib cuts closer to the axis than this, so a pot is never cut in two.
pub const core_radius = 50

// The side of a rib that faces the axis. `distances` has an entry for each row from `bottom` up.
pub data Edge { bottom: Int, distances: List<Int> }

// Returns the radius that this edge trims a row down to, or none if it's above or below the row.
pub fn Edge.reach(self, row: Size) -> Radius? {
  // It covers one row for each of its distances, and no others.
  claim (result is not none) == (@bottom <= row < @bottom + @distances.size)

  // It gives that row's own distance, but stops 5 mm short of the axis.
  claim every index, distance in @distances {
    if row == @bottom + index { result == max(distance, 50) }
  }

  if row < @bottom or row - @distances.size >= @bottom { return none }
  max(@distances[row - @bottom], core_radius)
}

pub fn Edge.moved(self, up: Int, out: Int) -> Edge {
  claim result.bottom == @bottom + up and result.distances.size == @distances.size
  claim every index, distance in @distances { result.distances[index] == distance + out }

  Edge { bottom: @bottom + up, distances: @distances.map(distance => distance + out) }
}

// Other modules can't write `radii`, so a press is the only way to change a piece of clay.
pub type Clay { pub readonly radii: List<Radius> }

pub fn Clay.new(take radii: List<Radius>) -> Clay { Clay { radii } }

pub fn Clay.height(self) -> Int { @radii.size }

pub fn Clay.pressed(self, edge: Edge) -> Clay {
  claim result.height() == @height()

  // A press never adds clay, and never cuts through the pot.
  claim every row in 0..@height() { result.radii[row] <= @radii[row] }
  claim every row in 0..@height() { result.radii[row] >= min(@radii[row], 50) }

  // The rib leaves its own curve wherever it meets clay, and changes nothing else.
  claim every row in 0..@height() {
    result.radii[row] == min(@radii[row], edge.reach(row) else @radii[row])
  }

  // No clay is lost above or below the rib.
  claim every row in 0..@height() {
    edge.bottom <= row < edge.bottom + edge.distances.size or result.radii[row] == @radii[row]
  }

  Clay { radii: List.filled_by(@radii.size, row => @cut_to(edge, row) else @radii[row]) }
}

// Returns a row's new radius if the edge would take any clay from it.
pub fn Clay.cut_to(self, edge: Edge, row: Size) -> Radius? {
  reach = try edge.reach(row)
  if reach < @radii[row] { reach } else { none }
}

pub fn Clay.is_cut_by(self, edge: Edge) -> Bool {
  claim result == any row in 0..@height() { @pressed(edge).radii[row] != @radii[row] }

  for row in 0..@height() {
    if @cut_to(edge, row) is not none { return true }
  }

  false
}
