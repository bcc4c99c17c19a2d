fn draft_of(marks: [Mark]) -> Draft { Draft("Mug", marks, [:fin, :kidney, :wave]) }

test "a drawing has the marks by height, and the name without its outer spaces" {
  drawn = Draft { ..draft_of([(60, 30), (0, 20), (9, 25)]), name: "\u{a0} My mug " }.drawing()
  expect drawn?.name == "My mug" and drawn?.marks == [(0, 20), (9, 25), (60, 30)]
}

test "there's no drawing while a number is missing or isn't whole, but the rest is still drawn" {
  var draft = draft_of([(0, 20), (30, 25), (60, 30)])
  draft.entries[1].radius = each("", "2.5", "1e1", "9".repeat(30))
  expect draft.drawing() is none and draft.drawn_marks() == [(0, 20), (60, 30)]
}

test "marks that are off the paper, or level with another, aren't drawn through" {
  draft = draft_of([(0, 20), (-1, 20), (30, 25), (30, 26), (40, 81), (50, -1), (186, 30)])
  expect draft.drawn_marks() == [(0, 20), (30, 25)]
}

test "marks can be added up to 14 without breaking a limit, and are listed by height" {
  var draft = draft_of([(0, 20), (each(40, 60, 175), 40)])
  for _ in 0..12 {
    _ = draft.add(draft.spare_place())
    expect draft.drawing() is some(drawn) and drawn.fault() is none
  }

  expect draft.entries.filter_map(entry => entry.mark()) == draft.drawn_marks()
  expect Set.of(draft.entries.map(entry => entry.id)).size == 14
}

expect draft_of([(0, 20), (10, 25), (60, 50)]).spare_place() == (35, 38)

test "whatever was typed, there's a place on the paper for another mark" (marks: List<Mark>) {
  expect is_on_paper(draft_of(marks).spare_place())
}

test "no drag takes a mark past a limit or a neighbor, or moves another" (drags: List<(u8, Mark)>) {
  var draft = draft_of([(0, 20), (5, 25), (20, 40), (30, 30), (60, 30)])
  for (pick, wanted) in drags {
    before = draft.drawn_marks()
    draft.drag(pick % 5, wanted)
    marks = draft.entries.filter_map(entry => entry.mark())
    expect marks[0].0 == 0 and 40 <= marks[4].0 <= 175 and marks.all(mark => 8 <= mark.1 <= 70)
    expect [1, 2, 3, 4].all(index => marks[index].0 >= marks[index - 1].0 + 5)
    expect [0, 1, 2, 3, 4].all(index => index == pick % 5 or marks[index] == before[index])
  }
}

test "a mark that was typed too close to its neighbors is only dragged in and out" {
  var draft = draft_of([(0, 20), (3, 25), (6, 40), (60, 30)])
  draft.drag(1, (30, 33))
  expect draft.drawn_marks() == [(0, 20), (3, 33), (6, 40), (60, 30)]
}
