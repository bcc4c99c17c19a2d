import test_tabs { TestColor, css }
import ../canvases { gouge_red, sheet_color, sheet_picture }
import ../drafter { draw, marks_on_board, take_order, type_marks }
import ../player { open_workshop, sheet_canvas }
import ../rules/point { Point }
import ../rules/samples { groove }

with test_tabs

// Celadon is green, and the paper is cream.
fn is_pot(color: TestColor) -> Bool { color.g > color.r + 8 }

fn is_red(color: TestColor) -> Bool { color == gouge_red }

test "the pot is redrawn as its numbers are typed, with a smooth curve" {
  set_time_limit(2m)
  tab = open_workshop()
  tab.click("Draw an order")
  expect is_pot(sheet_color(tab, -37, 31)) and not is_pot(sheet_color(tab, -42, 31))

  // Straight lines would be at 40 mm in row 20, where the curve is at 45.
  type_marks(tab, [(0, 20), (40, 60), (80, 20)])
  expect is_pot(sheet_color(tab, -43, 20)) and not is_pot(sheet_color(tab, -47, 20))
}

test "every stretch that's out of reach is marked, until the drawing changes" {
  set_time_limit(3m)
  tab = open_workshop()
  draw(
    tab,
    "Grooves",
    groove[..6] + [(70, 50), (75, 50), (80, 38), (85, 50), (90, 50), (110, 50)],
    [:kidney, :wave, :ginkgo],
  )
  expect not is_red(sheet_color(tab, -38, 35))
  expect take_order(tab) == "These ribs can't reach the outline from 33 to 37 mm up."
  expect tab.name_of(sheet_canvas)
    == "Your drawing, out of reach from 33 to 37 mm up and from 78 to 82 mm up"
  for height in [35.0, 80.0] { expect is_red(sheet_color(tab, -38, height)) }
  for height in [30.0, 40.0, 75.0] { expect not is_red(sheet_color(tab, -50, height)) }

  tab.type("Mark 1 radius", "49")
  expect not is_red(sheet_color(tab, -38, 35)) and tab.name_of(sheet_canvas) == "Your drawing"
}

test "a single row that's out of reach is marked, even on a small phone" {
  set_time_limit(3m)
  tab = open_workshop()
  tab.resize(320, 568)
  draw(tab, "Groove", groove, [:kidney, :wave, :anvil])
  expect take_order(tab) == "These ribs can't reach the outline at 35 mm up."
  expect is_red(sheet_color(tab, -38, 35)) and not is_red(sheet_color(tab, -50, 25))
}

test "an outline that's too wide is red there, and no numbers stop the painting" {
  set_time_limit(3m)
  tab = open_workshop()
  tab.click("Draw an order")
  for marks in [[(0, 0), (1, 0)], [(9, 80), (9, 3)], [(-4, 30), (999_999_999, 30)]] {
    type_marks(tab, marks)
    expect not is_pot(sheet_color(tab, -20, 31))
  }

  type_marks(tab, [(0, 40), (10, 60), (50, 60), (60, 40)])
  expect is_red(sheet_color(tab, -76, 30)) and not is_red(sheet_color(tab, -60, 10))
}

test "a mouse drags marks within the limits, and adds one on the outline" {
  set_time_limit(3m)
  tab = open_workshop()
  tab.click("Draw an order")
  sheet_picture(tab).drag(Point(41, 44), Point(61, 49))
  expect is_pot(sheet_color(tab, -55, 48)) and tab.texts(css(".chosen .pin")) == ["3"]
  sheet_picture(tab).drag(Point(26, 0), Point(-30, 30))
  sheet_picture(tab).drag(Point(40, 83), Point(79, 184))
  sheet_picture(tab).drag(Point(34, 65), Point(30, 10))
  expect marks_on_board(tab) == [(0, 8), (19, 38), (48, 59), (53, 30), (175, 70)]

  type_marks(tab, [(0, 30), (100, 30)])
  sheet_picture(tab).drag(Point(50, 50), Point(60, 60))
  sheet_picture(tab).drag(Point(30, 130), Point(60, 60))
  expect marks_on_board(tab) == [(0, 30), (100, 30)]
  sheet_picture(tab).drag(Point(30, 50), Point(45, 55))
  expect marks_on_board(tab) == [(0, 30), (55, 45), (100, 30)]
}

test "a dragged mark's neighbors count whatever their radii, and a missing height holds it level" {
  set_time_limit(3m)
  tab = open_workshop()
  cases = [
    ("Mark 1 radius", "85", 24.0, 43.0, ["24", "43"]),
    ("Mark 1 radius", "", 24.0, 43.0, ["24", "43"]),
    ("Mark 1 height", "", 24.0, 43.0, ["19", "43"]),
    ("Mark 3 radius", "", 55.0, 38.0, ["38", "38"]),
  ]

  for (field, typed, height, radius, ends_at) in cases {
    tab.click("Draw an order")
    tab.type(field, typed)
    sheet_picture(tab).drag(Point(38, 19), Point(radius, height))
    expect [tab.value("Mark 2 height"), tab.value("Mark 2 radius")] == ends_at
    tab.click("Cancel")
  }
}

test "a second finger doesn't disturb a drag, and one that's cut short by Escape is forgotten" {
  set_time_limit(3m)
  tab = open_workshop()
  tab.click("Draw an order")
  picture = sheet_picture(tab)
  (rim, foot, away) = (picture.pixel(40, 83), picture.pixel(26, 0), picture.pixel(50, 100))
  tab.finger_down(sheet_canvas, rim.x, rim.y)
  tab.finger_down(sheet_canvas, foot.x, foot.y, finger: 2)
  tab.finger_move(sheet_canvas, rim.x, foot.y, finger: 2)
  tab.finger_up(finger: 2)
  tab.finger_move(sheet_canvas, away.x, away.y)
  expect marks_on_board(tab) == [(0, 26), (19, 38), (43, 39), (65, 34), (100, 50)]

  tab.press("escape")
  tab.finger_up()
  is_kept = each(true, false)
  if is_kept {
    tab.click("Keep drawing")
  } else {
    for step in ["Scrap it", "Draw an order"] { tab.click(step) }
  }

  sheet_picture(tab).drag_by_finger(Point(26, 0), Point(30, 0))
  top = if is_kept { (100, 50) } else { (83, 40) }
  expect marks_on_board(tab) == [(0, 30), (19, 38), (43, 39), (65, 34), top]
}
