// The fin's straight side is 14 mm from its middle, and runs from 26 mm below it to 38 mm above.
test "the fin's straight side cuts a straight wall" {
  edge = Pose { rib: :fin, row: 50, distance: 600 }.edge()
  expect edge.bottom == 24
  expect edge.distances == List.filled(65, 460)
}

test "a flip and half a turn stand the same side on its head" {
  edge = Pose { rib: :fin, is_flipped: true, notch: 60, row: 50, distance: 600 }.edge()
  expect edge.reach(13) == 460 and edge.reach(75) == 460
  expect edge.reach(12) == 460 and edge.reach(76) == 460
  expect edge.reach(11) is none and edge.reach(77) is none
}

test "a flat side that lies level with a row cuts that row, all the way to its tip" {
  expect Pose { rib: :fin, notch: 30, row: 50, distance: 600 }.edge().reach(36) == 220
  expect Pose { rib: :fin, notch: 90, row: 50, distance: 600 }.edge().reach(64) == 340
}

test "turning counterclockwise leans the top toward the axis" {
  edge = Pose { rib: :fin, notch: 15, row: 50, distance: 600 }.edge()

  // At 45 degrees, the side crosses the middle's row 14√2 = 19.8 mm from the middle.
  expect edge.reach(50) == 402
  expect edge.reach(60) == 302 and edge.reach(40) == 502
}

test "an edge has no gaps, however its rib is held" {
  pose = Pose { rib: each(Rib.all), is_flipped: each(false, true) }
  for notch in 0..notches_per_turn {
    edge = Pose { ..pose, notch }.edge()
    expect edge.distances.size >= 25
    expect edge.distances.all(distance => distance.abs() <= 420)
  }
}

// A plain model of the edge. It finds all the places where a row meets the rim of the steel.
fn nearest_steel(shape: [Point], height: F64) -> F64? {
  var places = List<F64>()
  for index, a in shape {
    b = shape[(index + 1) % shape.size]
    if (a.y - height).abs() < 1e-9 {
      places.push(a.x)
    } else if (a.y < height) != (b.y < height) {
      places.push(a.x + (b.x - a.x) * (height - a.y) / (b.y - a.y))
    }
  }

  places.min()
}

test "the edge is the nearest steel in each row, for every rib, flip and angle" {
  set_time_limit(2m)
  held = Pose { rib: each(Rib.all), is_flipped: each(false, true), row: 50, distance: 600 }
  for notch in 0..120 {
    pose = Pose { ..held, notch }
    (shape, edge) = (pose.shape(), pose.edge())
    for row in 0..=100 {
      if nearest_steel(shape, F64(row - 50)) is some(offset) {
        expect edge.reach(row) is some(reach) and (F64(reach) - 600.0 - 10.0 * offset).abs() < 0.51
      } else {
        expect edge.reach(row) is none
      }
    }
  }
}
