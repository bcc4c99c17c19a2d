import codec
import test_tabs { BrowserTab, TestColor, css, role, wait }
import ../canvases { gouge_red, wheel_color, wheel_picture }
import ../player {
  advice, figures, gouge_warning, held_pose, open_small, open_workshop, press_keys, wheel_canvas,
}
import ../rules/point { Point }

with test_tabs

// These tests would count transparent advice as visible, so it mustn't be hidden that way.
const style: [u8] = embed "status.css"
expect not style.contains("opacity")

// No page test can read an element's colors, so this reads the rule that gives them. What the
// browser makes of all the rules together is checked by test/banner_colors.py.
fn alarm_color(property: Str) -> TestColor? {
  (_, some(rule)) = style.utf8_lossy().cut_text(".alarm \{") else return none
  (_, some(rest)) = rule.cut('}').0.cut_text(" {property}: ") else return none
  value = try rest.cut(';').0.replace("white", "#ffffff").strip_prefix("#")
  [r, g, b] = try codec.from_hex(value) else return none
  TestColor { r, g, b, a: 255 }
}

test "the banner's rule gives it pale letters on a solid red ground" {
  expect alarm_color("background") is some(ground)
    and ground.r > 150
    and max(ground.g, ground.b) < 50
  expect alarm_color("color") is some(letters) and min(letters.r, min(letters.g, letters.b)) > 230
}

test "the first rib, one step inside the line, brings up the banner" {
  set_time_limit(2m)
  tab = open_workshop()
  press_keys(tab, "s left")
  expect tab.texts(css("#advice.alarm")) == [gouge_warning]
}

// Says whether the banner, the Press button and the mark on the cup's belly each warn of a gouge.
fn warnings(tab: BrowserTab, mark_at: F64 = -39.4) -> [Bool; 3] {
  [
    tab.texts(css("#advice.alarm")) == [gouge_warning],
    tab.texts(css("button.gouging")) == ["Press anyway"],
    wheel_color(tab, mark_at, 31) == gouge_red,
  ]
}

test "the whole warning is in view for as long as the danger lasts, on a phone or a laptop" {
  set_time_limit(2m)
  (width, height) = each((360, 700), (1280, 800))
  tab = open_workshop()
  press_keys(tab, "3 s")
  tab.resize(width, height)
  expect warnings(tab) == [false; 3]
  tab.press("left")
  expect warnings(tab) == [true; 3] and tab.has_text(role(:status), "Gouge!")

  (banner, stage) = (tab.bounding_box(css("#advice")), tab.bounding_box(wheel_canvas))
  expect banner.width >= 200.0 and banner.height >= 20.0
  expect banner.x >= stage.x and banner.x + banner.width <= F64(width)
  expect banner.y >= stage.y >= 0.0 and banner.y + banner.height <= stage.y + stage.height / 4.0

  // The wheel would be painted over a banner that came before it.
  expect tab.count(css("#wheel ~ * #advice")) == 1

  wait(10s)
  expect warnings(tab) == [true; 3]
  tab.press("right")
  expect warnings(tab) == [false; 3]
}

test "the advice is hidden only while a cut plays" {
  set_time_limit(2m)
  tab = open_workshop()
  press_keys(tab, "3 s p")
  wait(1s)
  expect advice(tab) == ""
  wait(1s)
  expect advice(tab) == "Move the rib to the clay that's still shaded."
}

test "a rib that's pushed or dragged into a gouge while a cut plays is warned of at once" {
  set_time_limit(2m)
  tab = open_workshop()
  press_keys(tab, "3 s p")
  expect advice(tab) == ""
  if each(true, false) {
    tab.press("left")
  } else {
    wheel_picture(tab).drag(Point(60, 42), Point(48, 42))
  }

  expect warnings(tab) == [true; 3]
}

test "undoing a gouge while it's being cut brings the warning back at once" {
  set_time_limit(2m)
  tab = open_workshop()
  press_keys(tab, "3 s left p")
  expect warnings(tab) == [false; 3]
  tab.press("z")
  expect warnings(tab) == [true; 3]
}

test "a pot that's already gouged is warned of a deeper gouge" {
  set_time_limit(2m)
  tab = open_workshop()
  press_keys(tab, "3 s left p left")
  expect warnings(tab, mark_at: -38.4) == [true; 3]
}

test "a rib that rests on a finished part of the line isn't said to stop short of it" {
  set_time_limit(2m)
  tab = open_workshop()
  press_keys(tab, "3 s p f")
  expect advice(tab) == "This takes clay, but meets the line only where it's green."
}

test "a rib that's against the core, above a narrow rim, isn't said to stop short" {
  set_time_limit(3m)
  tab = open_small()
  tab.click("Plum vase")
  press_keys(tab, "{"up ".repeat(105)} d d d d d s")
  expect (held_pose(tab).rib, held_pose(tab).row, held_pose(tab).distance) == (:fin, 175, 251)
  expect advice(tab) == "This takes clay, but the rib can't go any further in."

  tab.press("right")
  expect held_pose(tab).distance == 261
  expect advice(tab) == "This takes clay, but stops short of the line."
  tab.press("left")
  expect advice(tab) == "This takes clay, but the rib can't go any further in."
  tab.press("p")
  expect figures(tab)[0] == "1" and figures(tab)[2] == "0%"
}
