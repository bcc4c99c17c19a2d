// The fin's straight side is 14 mm from its middle, and runs from 26 mm below it to 38 mm above.
test "the fin's straight side cuts a straight wall" {
  edge = Pose { rib: :fin, row: 50, distance: 600 }.edge()
  expect edge.bottom == 24
  expect edge.distances == List.filled(65, 460)
}

test "a flip and half a turn stand the same side on its head" {
  edge = Pose { rib: :fin, is_flipped: true, notch: 60, row: 50, distance: 600 }.edge()
  expect edge.reach(13) == 460 and edge.reach(75) == 460
  expect edge.reach(11) is none and edge.reach(77) is none
}

test "turning counterclockwise leans the top toward the axis" {
  edge = Pose { rib: :fin, notch: 15, row: 50, distance: 600 }.edge()

  // At 45 degrees, the side crosses the middle's row 14√2 = 19.8 mm from the middle.
  expect edge.reach(50) == 402
  expect edge.reach(60) == 302 and edge.reach(40) == 502
}

test "an edge has no gaps, however its rib is held" {
  pose = Pose { rib: each(Rib.all), is_flipped: each(false, true) }
  for notch in 0..notches_per_turn {
    edge = Pose { ..pose, notch }.edge()
    expect edge.distances.size >= 25
    expect edge.distances.all(distance => distance.abs() <= 420)
  }
}
