import ./book

const tumbler = Drawing {
  name: "Tumbler",
  marks: [(0, 35), (60, 35)],
  ribs: [:fin, :kidney, :wave],
}

fn fault_of(marks: [Mark]) -> Fault? { Drawing { ..tumbler, marks }.fault() }

test fault_of {
  [(0, 8), (40, 8)]                       => none
  [(0, 70), (175, 70)]                    => none
  [(0, 30), (20, 30), (25, 30), (60, 30)] => none
  []                                      => :mark_count
  [(0, 30)]                               => :mark_count
  [(1, 30), (60, 30)]                     => :foot
  [(-5, 30), (0, 30), (60, 30)]           => :foot
  [(0, 30), (39, 30)]                     => :rim
  [(0, 30), (176, 30)]                    => :rim
  [(0, 30), (20, 30), (24, 30), (60, 30)] => :crowded(20, 24)
  [(0, 30), (50, 30), (20, 30), (60, 30)] => :crowded(50, 20)
  [(0, 7), (40, 8)]                       => :too_narrow(0)
  [(0, 70), (175, 71)]                    => :too_wide(175)
}

// These two bow by 64t(1 - t) mm, where t runs from 10 mm up to 50. The first is at just 8 in
// row 20.
test "the curve between the marks has to keep to the limits too" {
  expect fault_of([(0, 40), (10, 20), (50, 20), (60, 40)]) == :too_narrow(21)
  expect fault_of([(0, 40), (10, 60), (50, 60), (60, 40)]) == :too_wide(18)

  // This one swings right across the axis.
  expect fault_of([(0, 70), (5, 8), (170, 8), (175, 70)]) == :too_narrow(6)
}

test "there may be 14 marks, but not 15" {
  expect fault_of(List.filled_by(14, index => (5 * index, 30))) is none
  expect fault_of(List.filled_by(15, index => (5 * index, 30))) == :mark_count
}

test "there are three ribs, and they differ" {
  wrong: List<List<Rib>> = [
    [],
    [:fin, :wave],
    [:fin, :wave, :fin],
    [:fin, :wave, :wave],
    [:fin, :wave, :anvil, :comma],
  ]

  expect Drawing { ..tumbler, ribs: each(wrong) }.fault() == :ribs
}

test "a name has 1 to 20 characters as a reader counts them, and no outer spaces" {
  for name in ["a", "a".repeat(20), "Sharp fig dish 123", "e\u{301}".repeat(20), "🏺".repeat(20)] {
    expect Drawing { ..tumbler, name }.fault() is none
  }

  for name in ["", "   ", "\u{a0}\u{3000}", " a", "a ", "a".repeat(21), "🏺".repeat(21)] {
    expect Drawing { ..tumbler, name }.fault() == :name
  }
}

test "each of the nine is within the limits, so it can be drawn again" {
  order = book.orders[each(0..book.orders.size)]
  expect Drawing { name: order.title, marks: order.marks, ribs: order.ribs }.fault() is none
}

test "no numbers are too wild to be judged" (middle: List<Mark>, foot: Int, rim: Int) {
  marks = [(0, foot)] + middle + [(175, rim)]
  if marks.any(((height, radius)) => height is not 0..=175 or radius is not 8..=70) {
    expect fault_of(marks) is not none
  }
}
