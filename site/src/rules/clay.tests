const lump = Clay([400, 400, 300, 400, 400])

test "an edge reaches the rows from its bottom to its top, and stops at the core" {
  edge = Edge { bottom: 2, distances: [380, 49, 51] }
  expect edge.reach(1) is none and edge.reach(5) is none
  expect edge.reach(2) == 380 and edge.reach(3) == 50 and edge.reach(4) == 51
  expect Edge { bottom: 2, distances: [] }.reach(2) is none
}

test "a press leaves the rib's curve, but doesn't fill a hollow" {
  edge = Edge { bottom: 1, distances: [380, 350, 320] }
  expect lump.pressed(edge).radii == [400, 380, 300, 320, 400]
}

test "a rib may hang over the foot or the rim" {
  expect lump.pressed(Edge { bottom: -1, distances: [100, 200] }).radii == [200, 400, 300, 400, 400]
  expect lump.pressed(Edge { bottom: 4, distances: [100, 200] }).radii == [400, 400, 300, 400, 100]
}

test "a rib that's pushed past the axis leaves the core" {
  expect lump.pressed(Edge { bottom: 0, distances: [-70] }).radii[0] == 50
}

test "a rib that only touches the clay doesn't cut it" {
  expect not lump.is_cut_by(Edge { bottom: 1, distances: [400, 300] })
  expect lump.is_cut_by(Edge { bottom: 1, distances: [400, 299] })
}

test "the order of two presses doesn't matter" (first: List<u16>, second: List<u16>) {
  low = Edge { bottom: -1, distances: first.map(it => Int(it)) }
  high = Edge { bottom: 2, distances: second.map(it => Int(it)) }
  expect lump.pressed(low).pressed(high) == lump.pressed(high).pressed(low)
}
