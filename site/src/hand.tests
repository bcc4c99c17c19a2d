import test_tabs { BrowserTab, wait }
import ./canvases { gouge_red, hold_by_mouse, wheel_color, wheel_picture }
import ./keys
import ./player {
  advice, figures, gouge_warning, held_pose, open_order, open_workshop, press_keys, wheel_canvas,
}
import ./rules/book
import ./rules/pose { Pose }

with test_tabs

// This leaves the fin's middle 42 mm up and 53.9 mm out.
fn open_with_fin_on_line() -> BrowserTab {
  tab = open_workshop()
  tab.click("Fin")
  tab.click("To the line")
  tab
}

test "a rib that's dragged a little too far stops at the outline" {
  set_time_limit(2m)
  tab = open_with_fin_on_line()
  wheel_picture(tab).drag(Point(60, 42), Point(55, 37))
  expect tab.name_of(wheel_canvas) == "Fin rib, turned 0°, 37 mm up and 53.9 mm out"

  wheel_picture(tab).point_at(Point(90, 70))
  expect tab.name_of(wheel_canvas) == "Fin rib, turned 0°, 37 mm up and 53.9 mm out"
}

test "a rib that's forced through is warned of, and gouges if it's pressed anyway" {
  set_time_limit(2m)
  tab = open_with_fin_on_line()
  wheel_picture(tab).drag(Point(60, 42), Point(48, 42))
  expect advice(tab) == gouge_warning
  expect wheel_color(tab, -34, 35) == gouge_red

  tab.click("Press anyway")
  wait(2s)
  expect advice(tab) == "The pot is gouged. Undo, or glaze it as it is."
  expect figures(tab) == ["1", "2", "0%"]
  tab.click("Undo")
  expect advice(tab) == gouge_warning
}

test "the knob and the mouse wheel turn the rib" {
  set_time_limit(2m)
  tab = open_with_fin_on_line()

  // The knob is 50 mm from the rib's middle at 30 degrees, and this swings it up to 90.
  wheel_picture(tab).drag(Point(53.9 + 43.3, 42.0 + 25.0), Point(53.9, 92))
  expect tab.name_of(wheel_canvas).starts_with("Fin rib, turned 60°, 42 mm up")
  tab.scroll_by(wheel_canvas, 0, 120)
  expect tab.name_of(wheel_canvas).starts_with("Fin rib, turned 57°, 42 mm up")
  expect advice(tab).starts_with("Press here")
}

test "a trackpad's small steps add up to a notch, and a long scroll is just one" {
  set_time_limit(2m)
  tab = open_workshop()
  for (pixels_down, degrees) in [(-10.0, 0), (-10.0, 0), (-10.0, 3), (500.0, 0)] {
    tab.scroll_by(wheel_canvas, 0, pixels_down)
    expect tab.name_of(wheel_canvas).starts_with("Kidney rib, turned {degrees}°")
  }
}

test "a rib that's turned in the middle of a drag goes on resting on the outline" {
  set_time_limit(2m)
  tab = open_with_fin_on_line()
  wheel_picture(tab).point_at(Point(60, 42))
  tab.pointer_down()
  wheel_picture(tab).point_at(Point(58, 42))
  press_keys(tab, "a ".repeat(8))
  expect tab.name_of(wheel_canvas) == "Fin rib, turned 24°, 42 mm up and 63.5 mm out"

  wheel_picture(tab).point_at(Point(57.7, 42))
  expect tab.name_of(wheel_canvas) == "Fin rib, turned 24°, 42 mm up and 63.5 mm out"
}

test "a drag goes on from wherever any key has put the rib" {
  set_time_limit(3m)
  tab = open_with_fin_on_line()
  var hand = Point(40, 42)
  wheel_picture(tab).point_at(hand)
  tab.pointer_down()
  for command in keys.commands.filter(it => it.id != :glaze) {
    tab.press(command.keys)
    held = held_pose(tab)
    hand.x += 2.0
    wheel_picture(tab).point_at(hand)
    expect held_pose(tab) == Pose { ..held, distance: held.distance + 20 }
  }
}

test "a second finger is ignored, and an interrupted touch lets go" {
  set_time_limit(2m)
  tab = open_with_fin_on_line()
  picture = wheel_picture(tab)
  (low, high, aside) = (picture.pixel(80, 10), picture.pixel(80, 20), picture.pixel(-60, 80))
  tab.finger_down(wheel_canvas, high.x, high.y)
  tab.finger_down(wheel_canvas, aside.x, aside.y, finger: 2)
  tab.finger_move(wheel_canvas, aside.x, low.y, finger: 2)
  tab.finger_up(finger: 2)
  expect tab.name_of(wheel_canvas).contains("42 mm up")
  tab.finger_move(wheel_canvas, low.x, low.y)
  expect tab.name_of(wheel_canvas).contains("32 mm up")

  tab.cancel_touch()
  tab.finger_down(wheel_canvas, high.x, high.y)
  tab.finger_move(wheel_canvas, low.x, low.y)
  expect tab.name_of(wheel_canvas).contains("22 mm up")
}

test "a drag that's interrupted by a question doesn't leave the rib stuck to the pointer" {
  set_time_limit(2m)
  tab = open_with_fin_on_line()
  tab.click("Press")
  wheel_picture(tab).point_at(Point(60, 0))
  tab.pointer_down()
  tab.press("g")
  tab.pointer_up()
  tab.press("escape")
  wheel_picture(tab).point_at(Point(90, 70))
  expect tab.name_of(wheel_canvas) == "Fin rib, turned 0°, 42 mm up and 53.9 mm out"
}

test "every order can be made at par with a mouse, by a hand that overshoots the line" {
  set_time_limit(5m)
  order = book.orders[each(0..book.orders.size)]
  tab = open_order(order)
  for wanted in order.recipe {
    hold_by_mouse(tab, wanted)
    tab.click("Press")
  }

  expect figures(tab) == ["{order.par()}", "{order.par()}", "100%"]
  tab.click("Glaze")
  expect tab.is_visible("{order.title}, 3 of 3 stars")
}
