import test_tabs { css, wait }
import ../canvases { is_clay, wheel_color, wheel_picture }
import ../player { advice, click_times, figures, open_workshop, wheel_canvas }
import ../rules/point { Point }

with test_tabs

test "the bench has the order's three ribs, and each tool moves the one in hand" {
  set_time_limit(2m)
  tab = open_workshop()
  expect tab.texts(css(".rib")) == ["Kidney", "Wave", "Fin"]
  tab.click("Fin")
  click_times(tab, "Turn left", 3)
  tab.click("Turn right")
  expect tab.name_of(wheel_canvas).starts_with("Fin rib, turned 6°")
  tab.click("Flip")
  expect tab.name_of(wheel_canvas).starts_with("Fin rib, flipped and turned 174°")
}

// The fin's straight side covers rows 16 to 80, and rests on the cup's belly at 39.9 mm. The
// outline is within 2 mm of that in rows 19 to 48 and 78 to 80, which is 33 of its 84 rows.
test "a press does what the page forecast, and can't be made twice" {
  set_time_limit(2m)
  tab = open_workshop()
  expect tab.is_disabled("Press")
  tab.click("Fin")
  tab.click("To the line")
  expect tab.name_of(wheel_canvas) == "Fin rib, turned 0°, 42 mm up and 53.9 mm out"
  expect advice(tab) == "Press here, and 39% will be on the line."
  gold = wheel_color(tab, -39.9, 31)
  expect (gold.r, gold.g, gold.b) == (255, 210, 31)

  tab.click("Press")
  expect figures(tab) == ["1", "2", "39%"]
  expect tab.is_disabled("Press")
  wait(3s)
  green = wheel_color(tab, -39.9, 31)
  expect (green.r, green.g, green.b) == (111, 240, 176)
  expect not is_clay(wheel_color(tab, -43, 43)) and is_clay(wheel_color(tab, -43, 12))
}

test "Undo takes back one press, and a new blank takes back all of them" {
  set_time_limit(2m)
  tab = open_workshop()
  for step in ["Fin", "To the line", "Press", "Wave", "Press"] { tab.click(step) }
  expect figures(tab)[0] == "2"
  tab.click("Undo")
  expect figures(tab) == ["1", "2", "39%"]
  tab.click("New blank")
  tab.click("Scrap it")
  expect figures(tab) == ["0", "2", "0%"]
  expect tab.is_disabled("Undo")
}

test "Undo in the middle of a cut leaves the blank whole" {
  set_time_limit(2m)
  tab = open_workshop()
  for step in ["Fin", "To the line", "Press"] { tab.click(step) }
  wait(1s)
  tab.click("Undo")
  tab.click("Turn left")
  wait(3s)
  expect figures(tab) == ["0", "2", "0%"]
  wheel_picture(tab).drag(Point(60, 42), Point(100, 42))
  expect is_clay(wheel_color(tab, -47, 43))
}

test "hints lead to the finished shape" {
  set_time_limit(2m)
  tab = open_workshop()
  for step in ["Hint", "Hint", "Press", "Hint"] { tab.click(step) }
  expect advice(tab) == "This press finishes the pot!"
  tab.click("Press")
  wait(2s)
  expect advice(tab) == "That's the shape! It's ready to glaze."
  expect figures(tab) == ["2", "2", "100%"]
  expect tab.is_disabled("Hint")
}
