import test_tabs { BrowserTab, css, role, wait }
import ./player { color_at, figures, is_clay, open_workshop, wheel }

with test_tabs

fn is_in_view(tab: BrowserTab, target: Str, width: Int, height: Int) -> Bool {
  tab.bounding_boxes(target).all(box => {
    min(box.x, box.y) >= 0.0
      and box.x + box.width <= F64(width)
      and box.y + box.height <= F64(height)
  })
}

test "the page opens at the first order" {
  set_time_limit(2m)
  tab = open_workshop()
  expect tab.texts(css(".ticket h2")) == ["Tea cup"]
  expect figures(tab) == ["0", "2", "0%"]
}

// At 43 mm up, the cup's outline has a radius of 39 mm, and its blank has one of about 49 mm.
test "the blank is drawn, and is shaded outside the outline" {
  set_time_limit(2m)
  tab = open_workshop()
  expect is_clay(color_at(tab, -47, 43)) and not is_clay(color_at(tab, -52, 43))
  expect color_at(tab, -41, 43).r < color_at(tab, -37, 43).r - 30
}

test "the wheel and Press are in view together, on a phone or a small laptop" {
  set_time_limit(2m)
  (width, height) = each((360, 700), (1024, 640))
  tab = open_workshop()
  tab.resize(width, height)
  tab.click("Prize urn")
  wait(400ms)
  press = tab.bounding_box("Press")
  expect tab.bounding_box(wheel).y >= 0.0 and press.y + press.height <= F64(height)
  expect not tab.overflows_horizontally(css("html"))
}

test "a phone that's on its side shows the gouge warning and Press together" {
  set_time_limit(2m)
  tab = open_workshop()
  tab.resize(740, 300)
  for key in ["s", "left"] { tab.press(key) }
  tab.focus("Press anyway")
  expect is_in_view(tab, css("#advice.alarm"), 740, 300)
}

fn expect_playable(tab: BrowserTab, width: Int, height: Int) {
  tab.resize(width, height)
  tab.focus(role(:button, "How to play"))  // This scrolls to the top.
  (stage, tools) = (tab.bounding_box(wheel), tab.bounding_box(css(".tools")))
  expect max(stage.y + stage.height, tools.y + tools.height) - stage.y <= F64(height)
  expect not stage.overlaps(tools) and not tab.overflows_horizontally(css("html"))

  // A finger on the wheel drags the rib, so it needs somewhere else to scroll by.
  expect max(F64(width) - stage.width, F64(height) - stage.height) >= 100.0

  // The banner lets the pointer through to the wheel, so this fails if anything else is there.
  banner = tab.bounding_box(css("#advice.alarm"))
  tab.point_at(wheel, banner.x - stage.x + banner.width / 2.0, banner.y - stage.y + 10.0)
  expect is_in_view(tab, css("#advice.alarm"), width, height)
}

test "the wheel, its warning and the tools fit in the window, whichever way it's turned" {
  set_time_limit(5m)
  tab = open_workshop()
  tab.click("Candlestick")
  for key in ["s", "left"] { tab.press(key) }
  for long in [568, 667, 900, 932, 1280] {
    for short in [320, 375, 430, 544, 545, 800] {
      expect_playable(tab, long, short)
      expect_playable(tab, short, long)
    }
  }
}

test "nothing that's done at random breaks the page" {
  set_time_limit(5m)
  tab = open_workshop()
  tab.set_frame_rate(1)
  expect tab.run_random_steps(60) succeeds
}

test "sound stays off after a reload" {
  tab = open_workshop()
  tab.click("Turn sound off")
  tab.reload()
  expect tab.is_visible("Turn sound on")
}
