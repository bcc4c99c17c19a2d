const tube = Pot(List.filled(100, 400), List.filled(100, 600))
const cone = Pot(List.filled_by(100, row => 200 + 3 * row), List.filled(100, 600))

// The fin's straight side is 14 mm from its middle, so it rests on the tube at 54 mm.
fn fin_at(distance: Int) -> Pose { Pose { rib: :fin, row: 40, distance } }

test "a dragged rib stops at the outline, until it's forced through" {
  expect dragged(fin_at(560), tube).distance == 560
  expect dragged(fin_at(450), tube).distance == 540
  expect dragged(fin_at(449), tube).distance == 449
}

test "one push stops at the outline, and the next crosses it" {
  resting = moved(fin_at(543), :push(10), tube)
  expect resting.distance == 540
  expect moved(resting, :push(10), tube).distance == 530
}

test "a resting rib follows the outline as it slides, and a free one doesn't" {
  resting = moved(fin_at(900), :snug, cone)
  expect moved(resting, :slide(-10), cone).distance == resting.distance - 30
  expect moved(fin_at(900), :slide(-10), cone).distance == 900
}

test "a rib that comes down from above the rim stops at the outline" {
  // The kidney lies on its side over the mouth, level with none of the pot.
  var pose = Pose { rib: :kidney, notch: 30, row: 120, distance: 400 }
  expect tube.clearance(pose.edge()) is none

  move = each(Move.slide(-1), Move.turn(1))
  for _ in 0..30 {
    pose = moved(pose, move, tube)
    expect not tube.would_gouge(pose.edge())
  }

  expect tube.clearance(pose.edge()) == 0
}

test "a flip shows the clay the same edge upside down" {
  rib = each(Rib.all)
  for notch in 0..120 {
    pose = Pose { rib, notch, row: 50, distance: 1000 }
    flipped = moved(pose, :flip, tube)
    expect flipped.edge().distances == pose.edge().distances.reversed()
    expect moved(flipped, :flip, tube) == pose
  }
}

test "a rib at rest is clear of the clay" {
  expect not tube.clay.is_cut_by(at_rest(each(Rib.all), tube).edge())
}

test "a snug rib never gouges, and stays in reach" (rib: Rib, notch: u8, row: i16, distance: i16) {
  pose = moved(Pose { rib, notch, row, distance }, :snug, cone)
  expect not cone.would_gouge(pose.edge())
  expect pose.edge().bottom >= -24 and pose.row <= 124 and pose.distance <= 1250
  expect pose.edge().distances.all(it => it >= core_radius)
}

type Step = slide(i8) | push(i16) | turn(i8) | flip | swap(Rib) | snug | drag(row: i16, out: i16)

test "no moves or drags take a rib out of reach" (steps: List<Step>) {
  var pose = at_rest(:fin, cone)
  for step in steps {
    pose = match step {
      :slide(rows) => moved(pose, :slide(rows), cone)
      :push(tenths) => moved(pose, :push(tenths), cone)
      :turn(notches) => moved(pose, :turn(notches), cone)
      :flip => moved(pose, :flip, cone)
      :swap(rib) => moved(pose, :swap(rib), cone)
      :snug => moved(pose, :snug, cone)
      :drag(row, distance) => dragged(Pose { ..pose, row, distance }, cone)
    }

    expect is_in_reach(pose, cone)
  }
}
