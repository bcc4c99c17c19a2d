import test_tabs { css }
import ./canvases { is_celadon, sheet_color, sheet_picture }
import ./drafter { marks_on_board, type_marks }
import ./player { open_workshop, sheet_canvas }
import ./rules/point { Point }

with test_tabs

test "a mouse drags marks within the limits, and adds one on the outline" {
  set_time_limit(3m)
  tab = open_workshop()
  tab.click("Draw an order")
  sheet_picture(tab).drag(Point(41, 44), Point(61, 49))
  expect is_celadon(sheet_color(tab, -55, 48)) and tab.texts(css(".chosen .pin")) == ["3"]
  sheet_picture(tab).drag(Point(26, 0), Point(-30, 30))
  sheet_picture(tab).drag(Point(40, 83), Point(79, 184))
  sheet_picture(tab).drag(Point(34, 65), Point(30, 10))
  expect marks_on_board(tab) == [(0, 8), (19, 38), (48, 59), (53, 30), (175, 70)]

  type_marks(tab, [(0, 30), (100, 30)])
  sheet_picture(tab).drag(Point(50, 50), Point(60, 60))
  sheet_picture(tab).drag(Point(30, 130), Point(60, 60))
  expect marks_on_board(tab) == [(0, 30), (100, 30)]
  sheet_picture(tab).drag(Point(30, 50), Point(45, 55))
  expect marks_on_board(tab) == [(0, 30), (55, 45), (100, 30)]
}

test "a dragged mark's neighbors count whatever their radii, and a missing height holds it level" {
  set_time_limit(3m)
  tab = open_workshop()
  cases = [
    ("Mark 1 radius", "85", 24.0, 43.0, ["24", "43"]),
    ("Mark 1 radius", "", 24.0, 43.0, ["24", "43"]),
    ("Mark 1 height", "", 24.0, 43.0, ["19", "43"]),
    ("Mark 3 radius", "", 55.0, 38.0, ["38", "38"]),
  ]

  for (field, typed, height, radius, ends_at) in cases {
    tab.click("Draw an order")
    tab.type(field, typed)
    sheet_picture(tab).drag(Point(38, 19), Point(radius, height))
    expect [tab.value("Mark 2 height"), tab.value("Mark 2 radius")] == ends_at
    tab.click("Cancel")
  }
}

test "a second finger doesn't disturb a drag, and one that's cut short by Escape is forgotten" {
  set_time_limit(3m)
  tab = open_workshop()
  tab.click("Draw an order")
  picture = sheet_picture(tab)
  (rim, foot, away) = (picture.pixel(40, 83), picture.pixel(26, 0), picture.pixel(50, 100))
  tab.finger_down(sheet_canvas, rim.x, rim.y)
  tab.finger_down(sheet_canvas, foot.x, foot.y, finger: 2)
  tab.finger_move(sheet_canvas, rim.x, foot.y, finger: 2)
  tab.finger_up(finger: 2)
  tab.finger_move(sheet_canvas, away.x, away.y)
  expect marks_on_board(tab) == [(0, 26), (19, 38), (43, 39), (65, 34), (100, 50)]

  tab.press("escape")
  tab.finger_up()
  is_kept = each(true, false)
  if is_kept {
    tab.click("Keep drawing")
  } else {
    for step in ["Scrap it", "Draw an order"] { tab.click(step) }
  }

  sheet_picture(tab).drag_by_finger(Point(26, 0), Point(30, 0))
  top = if is_kept { (100, 50) } else { (83, 40) }
  expect marks_on_board(tab) == [(0, 30), (19, 38), (43, 39), (65, 34), top]
}
