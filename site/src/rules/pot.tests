const blank = Pot([300, 350, 200], [400, 400, 400])

fn from_foot(take distances: List<Int>) -> Edge { Edge { bottom: 0, distances } }

test "a row is right from the outline to 2 mm outside it" {
  expect [299, 300, 320, 321].map(radius => fit(radius, 300)) == [:gouged, :right, :right, :thick]
}

test "the warning begins a tenth of a millimeter inside the outline" {
  expect not blank.would_gouge(from_foot([300, 350, 200]))
  expect blank.would_gouge(from_foot([300, 350, 199]))
}

test "an old gouge is warned of only if the press would deepen it" {
  spoiled = blank.pressed(from_foot([250]))
  expect spoiled.is_gouged()
  expect not spoiled.would_gouge(from_foot([260, 360]))
  expect spoiled.would_gouge(from_foot([249, 360]))
}

test "a pot matches its order once every row is right" {
  nearly = blank.pressed(from_foot([310, 370, 221]))
  expect not nearly.matches_order() and nearly.percent_right() == 66
  done = nearly.pressed(Edge { bottom: 2, distances: [220, 0] })
  expect done.matches_order() and done.percent_right() == 100 and done.presses == 2
}

test "the same press twice counts once" {
  expect blank.pressed(from_foot([310])).pressed(from_foot([310])).presses == 1
}

test "clearance is the narrowest gap among the rows that the edge is level with" {
  expect blank.clearance(Edge { bottom: -1, distances: [0, 340, 365] }) == 15
  expect blank.clearance(Edge { bottom: 2, distances: [190, 0] }) == -10
  expect blank.clearance(Edge { bottom: 3, distances: [0] }) is none
}
