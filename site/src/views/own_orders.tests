// The player's own orders on the shelf and the wheel. board.tests draws them.
import test_tabs { BrowserTab, css }
import ../drafter { take_copy }
import ../player {
  advice, fate, figures, fire_after, goes_on_shelf, gouge_warning, keeps_better, make_small,
  open_small, open_with_own, open_workshop, own_shelf, press_keys, saved_orders, saved_piece,
  title_on_wheel,
}
import ../rules/own_order { planned, twin }
import ../rules/samples { groove }

with test_tabs

fn remove(tab: BrowserTab, name: Str) {
  tab.click("Remove {name}")
  tab.click("Remove it")
}

test "an own order is warned of, judged and shelved as the nine are, with its own tally" {
  set_time_limit(3m)
  tab = open_with_own([planned("Tumbler", [(0, 35), (60, 35)], [:fin, :kidney, :comma])])
  expect own_shelf(tab) == ["Tumbler", "0 of 3 stars"] and title_on_wheel(tab) == "Tea cup"
  for step in ["Tumbler", "Fin"] { tab.click(step) }
  expect tab.texts(css(".customer")) == ["for yourself"] and figures(tab) == ["0", "1", "0%"]
  fire_after(tab, "{"down ".repeat(6)} s p")
  expect tab.texts(css(".verdict h2")) == ["A masterwork"] and fate(tab) == goes_on_shelf
  expect tab.texts(css(".glazes [aria-pressed=true]")) == ["Celadon"]

  for step in ["Try again", "Fin"] { tab.click(step) }
  press_keys(tab, "s left")
  expect advice(tab) == gouge_warning
  fire_after(tab, "p")
  expect fate(tab) == keeps_better
  tab.reload()
  expect own_shelf(tab) == ["Tumbler, 3 of 3 stars", "3 of 3 stars"]
  expect tab.texts(css("#tally")) == ["0 of 27 stars"]
}

test "Next order goes round the player's own, and the nine go round without them" {
  set_time_limit(3m)
  (from, to) = each(("One", "Two"), ("Two", "One"), ("Prize urn", "Tea cup"))
  tab = open_with_own([twin("One"), twin("Two")])
  tab.click(from)
  fire_after(tab, "h p")
  tab.click("Next order")
  expect title_on_wheel(tab) == to
}

test "an order is removed with its pot, once that's confirmed, and the others stay" {
  set_time_limit(3m)
  tab = open_with_own([twin("One"), twin("Two"), twin("Three")])
  for name in ["Tea cup", "One", "Two"] {
    tab.click(name)
    press_keys(tab, "h p h p g")
  }

  tab.click("Three")
  press_keys(tab, "h p")
  for step in ["Remove One", "Keep it"] { tab.click(step) }
  expect own_shelf(tab) == ["One, 2 of 3 stars", "Two, 2 of 3 stars", "Three", "4 of 9 stars"]

  remove(tab, "One")
  expect own_shelf(tab) == ["Two, 2 of 3 stars", "Three", "2 of 6 stars"]
  expect title_on_wheel(tab) == "Three" and figures(tab)[0] == "1"
  expect saved_piece(tab, twin("One").order()) is none

  remove(tab, "Three")
  expect title_on_wheel(tab) == "Noodle bowl" and figures(tab) == ["0", "3", "0%"]
  tab.reload()
  expect own_shelf(tab) == ["Two, 2 of 3 stars", "2 of 3 stars"]
  expect tab.texts(css("#tally")) == ["2 of 27 stars"]
}

test "an order that's kept keeps its waiting press, and one that's removed takes its presses too" {
  set_time_limit(2m)
  tab = open_workshop()
  expect take_copy(tab, "Twin") == ""
  press_keys(tab, "h p h p z")
  for step in ["Remove Twin", "Keep it"] { tab.click(step) }
  press_keys(tab, "y")
  expect figures(tab) == ["2", "2", "100%"]

  press_keys(tab, "z")
  remove(tab, "Twin")
  expect tab.count(css("dialog[open]")) == 0
  expect title_on_wheel(tab) == "Tea cup" and figures(tab)[0] == "0"
  expect tab.is_disabled("Undo") and tab.is_disabled("Redo")
}

const not_on_shelf = "This one isn't on your shelf."

test "a pot whose order another tab removed is never shelved, and doesn't bring it back" {
  set_time_limit(3m)
  (onward, next) = each(("Try again", "Tea cup"), ("Next order", "Right"))
  (first, second) = (open_with_own([twin("Left"), twin("Right")]), open_small())
  make_small(first)
  first.click("Left")
  press_keys(first, "h p")
  remove(second, "Left")
  expect title_on_wheel(first) == "Left" and own_shelf(first) == ["Right", "0 of 3 stars"]

  saved = second.stored(:local, "shelf")
  fire_after(first, "h p")
  first.click("Cobalt")
  expect fate(first) == not_on_shelf
  first.click(onward)
  expect title_on_wheel(first) == next and first.stored(:local, "shelf") == saved
}

test "nor is it shelved by a tab that slept through the removal" {
  set_time_limit(2m)
  tab = open_with_own([twin("Left")])
  tab.click("Left")
  press_keys(tab, "h p")
  tab.store(:local, "shelf", `{"pieces":{},"own":[]}`, is_heard: false)
  fire_after(tab, "h p")
  expect fate(tab) == not_on_shelf and own_shelf(tab).is_empty()
  expect tab.stored(:local, "shelf") == `{"pieces":{},"own":[]}`
}

test "a removal in another tab replaces an untouched blank, and corrects an open verdict" {
  set_time_limit(3m)
  (first, second) = (open_with_own([twin("Left"), twin("Right")]), open_small())
  make_small(first)
  first.click("Right")
  remove(second, "Right")
  expect title_on_wheel(first) == "Tea cup"

  first.click("Left")
  fire_after(first, "h p h p")
  expect fate(first) == goes_on_shelf
  remove(second, "Left")
  expect fate(first) == not_on_shelf
}

test "a saved order that can't be made is set aside, and the rest stay" {
  set_time_limit(3m)
  tab = open_with_own([twin("Twin"), planned("Groove", groove, [:kidney, :wave, :comma])])
  press_keys(tab, "h p h p g")
  tab.click("Twin")
  press_keys(tab, "h p h p g")
  expect tab.count(css(".cabinet p")) == 0

  (part, damage) = each(
    ("comma", "ginkgo"),
    ("comma", "spoon"),
    ("[35,38]", "[35,-9223372036854775808]"),
    (`"Groove"`, `""`),
  )

  damaged = (tab.stored(:local, "shelf") else "").replace(part, damage)
  tab.store(:local, "shelf", damaged)
  tab.reload()
  expect own_shelf(tab) == ["Twin, 2 of 3 stars", "2 of 3 stars"]
  expect tab.texts(css(".cabinet p")) == ["Some saved pots couldn't be read."]
  expect tab.texts(css("#tally")) == ["2 of 27 stars"]

  press_keys(tab, "s left p g")
  expect tab.stored(:local, "shelf.unread") == damaged
  expect saved_orders(tab) == [twin("Twin").order()]
}
