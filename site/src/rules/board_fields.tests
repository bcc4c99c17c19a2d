fn fields_of(marks: [Mark]) -> BoardFields { BoardFields("Mug", marks, [:fin, :kidney, :wave]) }

test "a drawing has the marks by height, and the name without its outer spaces" {
  drawn =
    BoardFields { ..fields_of([(60, 30), (0, 20), (9, 25)]), name: "\u{a0} My mug " }.drawing()
  expect drawn?.name == "My mug" and drawn?.marks == [(0, 20), (9, 25), (60, 30)]
}

test "there's no drawing while a number is missing or isn't whole, but the rest is still drawn" {
  var fields = fields_of([(0, 20), (30, 25), (60, 30)])
  fields.entries[1].radius = each("", "2.5", "1e1", "9".repeat(30))
  expect fields.drawing() is none and fields.drawn_marks() == [(0, 20), (60, 30)]
}

test "marks that are off the paper, or level with another, aren't drawn through" {
  fields = fields_of([(0, 20), (-1, 20), (30, 25), (30, 26), (40, 81), (50, -1), (186, 30)])
  expect fields.drawn_marks() == [(0, 20), (30, 25)]
}

test "marks can be added up to 14 without breaking a limit, and are listed by height" {
  var fields = fields_of([(0, 20), (each(40, 60, 175), 40)])
  for _ in 0..12 {
    _ = fields.add(fields.spare_place())
    expect fields.drawing() is some(drawn) and drawn.fault() is none
  }

  expect fields.entries.filter_map(entry => entry.mark()) == fields.drawn_marks()
  expect Set.of(fields.entries.map(entry => entry.id)).size == 14
}

expect fields_of([(0, 20), (10, 25), (60, 50)]).spare_place() == (35, 38)

test "whatever was typed, there's a place on the paper for another mark" (marks: List<Mark>) {
  expect is_on_paper(fields_of(marks).spare_place())
}

test "no drag takes a mark past a limit or a neighbor, or moves another" (drags: List<(u8, Mark)>) {
  var fields = fields_of([(0, 20), (5, 25), (20, 40), (30, 30), (60, 30)])
  for (pick, wanted) in drags {
    before = fields.drawn_marks()
    fields.drag(pick % 5, wanted)
    marks = fields.entries.filter_map(entry => entry.mark())
    expect marks[0].0 == 0 and 40 <= marks[4].0 <= 175 and marks.all(mark => 8 <= mark.1 <= 70)
    expect [1, 2, 3, 4].all(index => marks[index].0 >= marks[index - 1].0 + 5)
    expect [0, 1, 2, 3, 4].all(index => index == pick % 5 or marks[index] == before[index])
  }
}

test "a mark that was typed too close to its neighbors is only dragged in and out" {
  var fields = fields_of([(0, 20), (3, 25), (6, 40), (60, 30)])
  fields.drag(1, (30, 33))
  expect fields.drawn_marks() == [(0, 20), (3, 33), (6, 40), (60, 30)]
}

// What a field may hold while it's being typed in.
type Typed = on_paper(u8) | any_whole(Int) | blank | fraction

fn Typed.text(self, limit: Int) -> Text {
  match self {
    :on_paper(number) => "{Int(number) % limit}"
    :any_whole(number) => "{number}"
    :blank => ""
    :fraction => "2.5"
  }
}

// The first mark can be drawn, and the rest have whatever was typed.
fn fields_around(first: u8, rest: [(Typed, Typed)]) -> BoardFields {
  var fields = fields_of([(Int(first) % 186, 30)])
  for index, (height, radius) in rest {
    fields.entries.push(Entry { id: index + 1, height: height.text(186), radius: radius.text(81) })
  }

  fields
}

// A slow model of a drag, which tries every height and never looks at a radius.
fn nearest_free_height(from: Int, others: [Int], wanted: Int) -> Int {
  // A mark that's level with this one is left behind, whichever way this goes.
  below = others.filter(it => it < from or it == from < wanted)
  above = others.filter(it => it > from or it == from > wanted)
  if below.is_empty() { return 0 }
  List
      .filled_by(176, height => height)
      .filter(height => below.all(it => it <= height - 5) and above.all(it => it >= height + 5))
      .filter(height => height >= 40 or not above.is_empty())
      .min_by(height => (height - wanted).abs())
    else from
}

test "whatever is typed for the other marks, a drag goes as far as their heights allow" (
  first: u8,
  rest: List<(Typed, Typed)>,
  wanted: u8,
) {
  for count in 0..=min(rest.size, 13) {
    before = fields_around(first, rest[..count])
    var fields = copy before
    fields.drag(0, (Int(wanted) - 30, 44))

    (from, others) = (Int(first) % 186, before.entries[1..].filter_map(it => it.height.to_int()))
    to = if others.size < count {
      from
    } else {
      nearest_free_height(from, others, Int(wanted) - 30)
    }

    expect fields.entries[0].mark() == (to, 44) and fields.entries[1..] == before.entries[1..]
  }
}

test "whatever is typed for the radii, a new mark keeps clear of the others, and is listed among them" (
  first: u8,
  rest: List<(Typed, Typed)>,
) {
  var fields = fields_around(first, rest[..min(rest.size, 12)])
  heights = fields.entries.filter_map(it => it.height.to_int())
  for height in 0..=185 {
    if fields.on_outline(height) is none { continue }
    expect heights.all(it => it <= height - 5 or it >= height + 5)
  }

  var tidy = copy fields
  for edit entry in tidy.entries { entry.radius = "30" }
  (id, tidy_id) = (fields.add(fields.spare_place()), tidy.add(tidy.spare_place()))
  expect id == tidy_id and fields.entries.map(it => it.height) == tidy.entries.map(it => it.height)
}
