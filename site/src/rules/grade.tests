import ./clay { Edge }

fn trimmed_to(radii: [Int]) -> Pot {
  Pot([300], [400]).pressed_with_all(radii.map(radius => Edge { bottom: 0, distances: [radius] }))
}

test "stars fall as the presses pass par" {
  expect judge(trimmed_to([390, 310]), 2, false) == :masterwork
  expect judge(trimmed_to([390, 380, 310]), 2, false) == :fine
  expect judge(trimmed_to([390, 380, 370, 310]), 2, false) == :fine
  expect judge(trimmed_to([390, 380, 370, 360, 310]), 2, false) == :sound
}

expect judge(trimmed_to([390, 310]), 2, true) == :fine
expect judge(trimmed_to([321]), 2, false) == :unfinished
expect judge(trimmed_to([299]), 2, false) == :gouged
