test "twenty surprises differ, and each would be accepted with a par of 3 to 6" {
  set_time_limit(3m)
  var outlines = Set<List<Int>>()
  for seed in 0..20 {
    drawn = surprise(seed, []).drawing
    expect drawn.fault() is none
    expect plan(outline_through(drawn.marks), drawn.ribs) is :recipe(it) and 3 <= it.size <= 6
    outlines.add(outline_through(drawn.marks).map(it => Int(it)))
  }

  expect outlines.size == 20
}

test "a surprise isn't what's on the board already, even from the same seed" {
  first = surprise(7, []).drawing.marks
  expect surprise(7, first).drawing.marks != first
}

test "nearly every try is within the limits, whatever its name" {
  var generator = random.new(1), refused = 0
  for _ in 0..1000 {
    fault = invent(edit generator).fault()
    expect fault != :name
    if fault is not none { refused += 1 }
  }

  expect refused < 100
}

test "most tries have a par of 3 to 6, so a surprise doesn't take long" {
  set_time_limit(3m)
  var generator = random.new(2), fitting = 0
  for _ in 0..30 {
    drawn = invent(edit generator)
    if plan(outline_through(drawn.marks), drawn.ribs) is :recipe(it) and 3 <= it.size <= 6 {
      fitting += 1
    }
  }

  expect fitting >= 20
}
