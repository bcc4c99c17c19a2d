// Redoing presses on the page. wheel.tests also compares it with a model, through random keys.
import test_tabs { BoundingBox, BrowserTab, css }
import ./canvases { gouge_red, wheel_color }
import ./drafter { draw, take_copy, try_order }
import ./player {
  advice, figures, fire_after, gouge_warning, held_pose, is_inside, open_order, open_workshop,
  press_keys, saved_piece, wheel_canvas,
}
import ./rules/book

with test_tabs

const urn = book.orders[8]

// Presses those keys, and returns the presses and "On the line".
fn score_after(tab: BrowserTab, keys: Str) -> Text {
  press_keys(tab, keys)
  "{figures(tab)[0]} and {figures(tab)[2]}"
}

fn verdict(tab: BrowserTab) -> List<Text> { tab.texts(css(".verdict h2")) }

fn expect_none_waiting(tab: BrowserTab) {
  expect tab.is_disabled("Redo")
  before = tab.screen()
  tab.press("y")
  expect tab.screen() == before
}

test "Redo holds each rib as it was held, and doesn't forgive a hint" {
  set_time_limit(2m)
  tab = open_workshop()
  expect_none_waiting(tab)
  expect score_after(tab, "h p h p") == "2 and 100%"
  last_held = held_pose(tab)
  expect score_after(tab, "z z") == "0 and 0%" and held_pose(tab) == last_held

  expect score_after(tab, "up up up up up y") == "1 and 69%"
  expect tab.name_of(wheel_canvas)
    == "Kidney rib, flipped and turned 348°, 25 mm up and 47.0 mm out"
  tab.click("Redo")
  expect score_after(tab, "") == "2 and 100%"
  expect tab.name_of(wheel_canvas) == "Wave rib, flipped and turned 174°, 84 mm up and 53.1 mm out"
  expect_none_waiting(tab)

  // The keys still work, though the button that had the focus is now dimmed.
  expect score_after(tab, "z") == "1 and 69%"
  fire_after(tab, "y")
  expect verdict(tab) == ["Fine work"]
}

test "the urn's first press is put right, and the other five come back without a pause" {
  set_time_limit(3m)
  tab = open_order(urn)
  expect score_after(tab, "h right p {"h p ".repeat(5)}") == "6 and 99%"
  expect score_after(tab, "z z z z z z h p") == "1 and 25%"
  for index, percent in [46, 65, 78, 89, 100] {
    expect score_after(tab, "y") == "{index + 2} and {percent}%"
  }

  expect_none_waiting(tab)
  tab.press("g")
  redone = saved_piece(tab, urn) else panic("it wasn't shelved")

  tab.store(:local, "shelf", none)
  tab.click(urn.title)
  press_keys(tab, "{"h p ".repeat(6)} g")
  expect saved_piece(tab, urn) == redone
}

test "a redone press that takes no clay moves the rib, isn't counted, and is used up" {
  set_time_limit(2m)
  tab = open_workshop()
  expect score_after(tab, "h right right p left p") == "2 and 67%"
  expect score_after(tab, "z z h p") == "1 and 69%"
  expect score_after(tab, "y") == "1 and 69%"
  expect tab.name_of(wheel_canvas)
    == "Kidney rib, flipped and turned 348°, 25 mm up and 48.0 mm out"
  expect_none_waiting(tab)
  expect score_after(tab, "z") == "0 and 0%"
  expect score_after(tab, "y") == "1 and 69%"
}

test "a fresh press takes the place of the next that's waiting, and the rest still wait" {
  set_time_limit(2m)
  tab = open_workshop()
  expect score_after(tab, "s p") == "1 and 27%"
  expect score_after(tab, "h p h p") == "3 and 100%"
  expect score_after(tab, "z z z p") == "1 and 39%" and held_pose(tab).rib == :wave
  expect score_after(tab, "z") == "0 and 0%"
  for score in ["1 and 39%", "2 and 100%", "2 and 100%"] { expect score_after(tab, "y") == score }
  expect_none_waiting(tab)
}

test "a press that takes no clay, the board and Keep trimming leave the waiting press alone" {
  set_time_limit(3m)
  tab = open_workshop()
  press_keys(tab, "h p h p z {"right ".repeat(30)} p")
  tab.click("Draw an order")
  tab.type("Name", "Yew tray")
  for target in ["Name", "Cancel"] { tab.press_in(target, "y") }
  tab.click("Cancel")
  for step in ["New blank", "Glaze", "Goblet"] {
    tab.click(step)
    tab.press("y")
    tab.click("Keep trimming")
  }

  expect take_copy(tab, "Twin") == ""
  tab.click("Keep trimming")
  expect score_after(tab, "") == "1 and 69%"
  expect score_after(tab, "y") == "2 and 100%"
}

test "any new blank clears the waiting presses, and so does a reload" {
  set_time_limit(2m)
  tab = open_workshop()
  press_keys(tab, "h p z")
  tab.click("New blank")
  expect_none_waiting(tab)

  press_keys(tab, "h p z")
  for title in ["Goblet", "Tea cup"] {
    tab.click(title)
    expect_none_waiting(tab)
  }

  press_keys(tab, "h p z")
  tab.reload()
  expect_none_waiting(tab)
}

test "no press is redone after a firing, on that pot or the next" {
  set_time_limit(2m)
  tab = open_workshop()
  fire_after(tab, "h p h p z")
  expect score_after(tab, "y") == "1 and 69%" and tab.name_of(wheel_canvas) == "The glazed pot"
  tab.click("Try again")
  expect_none_waiting(tab)
}

test "Redo works on an own order, and isn't a hint" {
  set_time_limit(3m)
  tab = open_workshop()
  draw(tab, "Tumbler", [(0, 35), (60, 35)], [:fin, :kidney, :comma])
  expect try_order(tab) == ""
  tab.click("Fin")
  press_keys(tab, "{"down ".repeat(6)} s p z")
  tab.click("Comma")
  expect score_after(tab, "y") == "1 and 100%"
  expect tab.texts(css(".rib[aria-pressed=true]")) == ["Fin"]
  fire_after(tab, "")
  expect verdict(tab) == ["A masterwork"]
}

// The second press lies within the first one's gouge, so it's harmless until that's replaced.
test "Redo stops short of a gouge, even by a press that needed no warning when it was made" {
  set_time_limit(2m)
  (tab, warning) = (open_workshop(), css(".tool.risky", text: "Redo"))
  press_keys(tab, "3 s left p down")
  expect advice(tab) == "The pot is gouged. Undo, or glaze it as it is."
  expect score_after(tab, "p").starts_with("2 and")
  tab.press("z")
  expect tab.is_enabled("Redo") and not tab.is_visible(warning)

  expect score_after(tab, "z h p") == "1 and 69%" and tab.is_visible(warning)
  expect tab.attribute("Redo", "data-tip") == "Gouge! It would cut inside the outline"
  expect score_after(tab, "y") == "1 and 69%" and advice(tab) == gouge_warning
  expect tab.name_of(wheel_canvas) == "Fin rib, turned 0°, 41 mm up and 52.9 mm out"
  expect wheel_color(tab, -39.4, 31) == gouge_red

  held = held_pose(tab)
  tab.press("y")
  tab.click("Redo")
  expect score_after(tab, "") == "1 and 69%" and held_pose(tab) == held
  expect advice(tab) == gouge_warning and tab.is_visible(warning)

  tab.click("Press anyway")
  expect score_after(tab, "") == "2 and 48%" and not tab.is_visible(warning)
  expect_none_waiting(tab)
}

test "a Redo that stops short is warned of on a small phone, and a better press takes its place" {
  set_time_limit(2m)
  tab = open_workshop()
  tab.resize(320, 568)
  press_keys(tab, "s left p z right right right right right")
  if each(true, false) { tab.press("y") } else { tab.click("Redo") }
  expect score_after(tab, "") == "0 and 0%" and advice(tab) == gouge_warning
  expect held_pose(tab).rib == :kidney and held_pose(tab).distance == 508
  window = BoundingBox { x: 0, y: 0, width: 320, height: 568 }
  expect is_inside(tab.bounding_box(css("#advice")), window)

  expect score_after(tab, "s p") == "1 and 27%"
  expect_none_waiting(tab)
}

test "Y without a pause stops at the urn's one gouge, and the presses after it still wait" {
  set_time_limit(3m)
  tab = open_order(urn)
  press_keys(tab, "{"h p ".repeat(6)} z z z z h left p z z z")
  expect score_after(tab, "y y y y y y") == "2 and 46%" and advice(tab) == gouge_warning
  held = held_pose(tab)
  expect (held.rib, held.row, held.distance) == (:comma, 135, 504)

  expect score_after(tab, "h p") == "3 and 65%"
  expect score_after(tab, "y y y") == "6 and 100%"
  expect_none_waiting(tab)
}

test "the instructions list Redo, with its key" {
  tab = open_workshop()
  tab.click("How to play")
  index = tab.texts(css(".keys dt")).find("Redo") else panic("it isn't listed")
  expect tab.texts(css(".keys dd"))[index] == "Y"
}
