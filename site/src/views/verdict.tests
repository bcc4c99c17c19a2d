import test_tabs { css, wait }
import ../player { color_at, drag, figures, open_workshop }
import ../rules/point { Point }

with test_tabs

test "a finished pot is fired and judged, and the next order follows" {
  set_time_limit(2m)
  tab = open_workshop()
  expect tab.is_disabled("Glaze")
  for step in ["Hint", "Press", "Hint", "Press", "Glaze"] { tab.click(step) }
  expect tab.is_disabled("Next order")
  wait(5s)
  expect tab.name_of(css(".verdict .stars")) == "2 of 3 stars"
  expect tab.count(css(".verdict .earned")) == 2
  expect tab.texts(css(".verdict :is(h2, p)")) == [
    "Fine work",
    "“It sits in my hands as if it grew there.”",
    "2 presses, and par is 2. The hint cost a star.",
  ]

  tab.click("Next order")
  expect tab.texts(css(".ticket h2")) == ["Noodle bowl"]
  expect figures(tab) == ["0", "3", "0%"]
}

// The fin leaves a wall of 39.9 mm from row 16 up. Below it is the blank, where the outline is
// only 33 mm at row 10.
test "an unfinished pot is glazed as it is, after a question" {
  set_time_limit(2m)
  tab = open_workshop()
  for step in ["Fin", "To the line", "Press", "Glaze", "Keep trimming"] { tab.click(step) }
  expect tab.is_enabled("Undo")
  for step in ["Glaze", "Glaze it anyway", "Oxblood"] { tab.click(step) }
  wait(5s)
  expect tab.texts(css(".verdict h2")) == ["Still thick"]

  (lump, hollow) = (color_at(tab, -44, 10), color_at(tab, -44, 30))
  expect lump.r > 2 * lump.g and hollow.r < hollow.g
}

test "a gouged pot earns no stars" {
  set_time_limit(2m)
  tab = open_workshop()
  for step in ["Fin", "To the line"] { tab.click(step) }
  drag(tab, Point(60, 42), Point(45, 42))
  for step in ["Press anyway", "Glaze"] { tab.click(step) }
  wait(5s)
  expect tab.texts(css(".verdict h2")) == ["Gouged"]
  expect tab.name_of(css(".verdict .stars")) == "0 of 3 stars"
}
