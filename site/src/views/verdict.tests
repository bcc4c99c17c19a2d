import test_tabs { css, role, wait }
import ../canvases { hold_by_mouse, wheel_color, wheel_picture }
import ../player {
  fate, figures, fire_after, goes_on_shelf, keeps_better, open_small, open_workshop, press_keys,
  saved_piece, title_on_wheel, wheel_canvas,
}
import ../rules/book
import ../rules/point { Point }

with test_tabs

test "a finished pot is fired and judged, and the next order follows" {
  set_time_limit(2m)
  tab = open_workshop()
  expect tab.is_disabled("Glaze")
  for step in ["Hint", "Press", "Hint", "Press", "Glaze"] { tab.click(step) }
  expect tab.is_disabled("Next order")
  wait(5s)
  expect tab.name_of(css(".verdict .stars")) == "2 of 3 stars"
  expect tab.count(css(".verdict .earned")) == 2
  expect tab.texts(css(".verdict :is(h2, p)")) == [
    "Fine work",
    "“It sits in my hands as if it grew there.”",
    "2 presses, and par is 2. The hint cost a star.",
    "This one goes on your shelf.",
  ]

  expect tab.is_focused("Next order")
  tab.click("Next order")
  expect title_on_wheel(tab) == "Noodle bowl"
  expect figures(tab) == ["0", "3", "0%"]
}

test "Enter chooses the glaze that was tabbed to, even if the kiln has cooled since" {
  set_time_limit(2m)
  tab = open_workshop()
  press_keys(tab, "h p h p g")
  tab.focus("Cobalt")
  wait(5s)
  tab.press("enter")
  expect tab.texts(css(".ticket h2, .glazes [aria-pressed=true]")) == ["Tea cup", "Cobalt"]
}

test "a firing never scrolls the page, and gives Next order the focus unless the player moved it" {
  set_time_limit(5m)
  control = each("", "How to play", "Snow", "Prize urn")
  tab = open_workshop()
  tab.resize(320, 480)
  tab.focus("Turn sound off")
  press_keys(tab, "h p h p g")
  if control != "" { tab.focus(control) }

  before = tab.bounding_box(wheel_canvas)
  wait(10s)
  expect tab.bounding_box(wheel_canvas) == before
  expect tab.is_focused(role(:button, if control == "" { "Next order" } else { control }))
}

test "a hint costs the third star, whatever is done to that blank afterward" {
  set_time_limit(2m)
  tab = open_workshop()
  for step in ["Hint", "Press", "New blank", "Keep trimming", "Glaze", "Keep trimming"] {
    tab.click(step)
  }

  for step in ["Tea cup", "Hint", "Press", "Undo", "Turn left", "Turn right"] { tab.click(step) }
  wheel_picture(tab).drag(Point(60, 42), Point(58, 42))
  for step in ["Press", "Glaze", "Cobalt"] { tab.click(step) }
  wait(5s)
  expect tab.texts(css(".verdict .score")) == ["2 presses, and par is 2. The hint cost a star."]
  expect tab.is_visible("Tea cup, 2 of 3 stars")
}

test "undoing all the way back to the blank doesn't forgive a hint" {
  set_time_limit(3m)
  tab = open_workshop()
  press_keys(tab, "h p z z p")
  hold_by_mouse(tab, book.orders[0].recipe[1])
  for step in ["Press", "Glaze"] { tab.click(step) }
  expect figures(tab) == ["2", "2", "100%"] and tab.is_visible("Tea cup, 2 of 3 stars")
}

// The fin leaves a wall of 39.9 mm from row 16 up. Below it is the blank, where the outline is
// only 33 mm at row 10.
test "an unfinished pot is glazed as it is, after a question" {
  set_time_limit(2m)
  tab = open_workshop()
  for step in ["Fin", "To the line", "Press", "Glaze", "Keep trimming"] { tab.click(step) }
  expect tab.is_enabled("Undo")
  for step in ["Glaze", "Glaze it anyway", "Oxblood"] { tab.click(step) }
  wait(5s)
  expect tab.texts(css(".verdict h2")) == ["Still thick"]

  (lump, hollow) = (wheel_color(tab, -44, 10), wheel_color(tab, -44, 30))
  expect lump.r > 2 * lump.g and hollow.r < hollow.g
}

test "a gouged pot earns no stars" {
  set_time_limit(2m)
  tab = open_workshop()
  for step in ["Fin", "To the line"] { tab.click(step) }
  wheel_picture(tab).drag(Point(60, 42), Point(45, 42))
  for step in ["Press anyway", "Glaze"] { tab.click(step) }
  wait(5s)
  expect tab.texts(css(".verdict h2")) == ["Gouged"]
  expect tab.name_of(css(".verdict .stars")) == "0 of 3 stars"
}

test "a cup that's three presses over par earns one star, with nothing said of the hint" {
  set_time_limit(2m)
  tab = open_workshop()
  steps = [
    ("h right right right p", "0%"),
    ("left p", "3%"),
    ("left p", "67%"),
    ("left p", "69%"),
    ("h p", "100%"),
  ]

  for (keys, progress) in steps {
    press_keys(tab, keys)
    expect figures(tab)[2] == progress
  }

  press_keys(tab, "g")
  wait(5s)
  expect tab.texts(css(".verdict :is(h2, .score)")) == ["A sound pot", "5 presses, and par is 2."]
  expect tab.texts(css("#tally")) == ["1 of 27 stars"]
  tab.reload()
  expect title_on_wheel(tab) == "Noodle bowl"
}

test "a gouged pot is glazed unasked, a thick one after a question, and each has its own remark" {
  set_time_limit(2m)
  tab = open_workshop()
  press_keys(tab, "s left p")
  expect figures(tab)[2] == "13%"
  press_keys(tab, "g")
  expect not tab.is_visible("Glaze it unfinished?")
  wait(5s)
  expect tab.texts(css(".verdict :is(h2, .remark, .score)"))
    == ["Gouged", "“It isn't what I drew. It has character, I suppose.”", "1 press, and par is 2."]

  tab.click("Try again")
  press_keys(tab, "h p g")
  expect tab.is_visible("Glaze it unfinished?")
  tab.click("Glaze it anyway")
  wait(5s)
  expect tab.texts(css(".verdict :is(h2, .remark, .fate)")) == [
    "Still thick",
    "“I think that mine is still in there somewhere.”",
    "This one goes on your shelf.",
  ]
}

// Four ways to make the cup, from the worst to the best.
const tries: List<Text> = ["s left p", "h p", "s p h p h p", "h p h p"]

test "with a verdict open in two tabs, each tells the truth, and only the kept pot is reglazed" {
  set_time_limit(3m)
  (earlier, later) = each((0, 1), (1, 0), (1, 1), (1, 2), (2, 1), (3, 2), (3, 3))
  (first, second) = (open_small(), open_small())
  fire_after(first, tries[earlier])
  first.click("Honey")
  expect fate(first) == goes_on_shelf

  fire_after(second, tries[later])
  (winner, loser) = if later >= earlier { (second, first) } else { (first, second) }
  winner.click("Snow")
  saved = winner.stored(:local, "shelf")
  loser.click("Cobalt")
  expect fate(winner) == goes_on_shelf and fate(loser) == keeps_better
  expect loser.stored(:local, "shelf") == saved
  expect saved_piece(winner, book.orders[0])?.glaze == :snow
}

test "the verdict doesn't speak of a pot that has since gone from the shelf" {
  set_time_limit(2m)
  tab = open_workshop()
  fire_after(tab, "h p h p")
  tab.store(:local, "shelf", none)
  tab.click("Cobalt")
  expect fate(tab) == "This one isn't on your shelf." and tab.stored(:local, "shelf") is none
}
