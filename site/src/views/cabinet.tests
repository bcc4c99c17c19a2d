import json
import test_tabs { BrowserTab, TestColor, css, wait }
import ../canvases { niche_color }
import ../player {
  book_shelf, fate, figures, fire_after, goes_on_shelf, keeps_better, open_order, open_workshop,
  press_keys, saved_piece, title_on_wheel,
}
import ../rules/piece { Piece }
import ../rules/shelf { Shelf }

with test_tabs

fn make_with_hints(tab: BrowserTab) {
  while tab.is_enabled("Hint") {
    tab.click("Hint")
    tab.click("Press")
  }

  tab.click("Glaze")
}

// Reads the shelf's picture of the cup, low down and a share of the way across.
fn color_of_cup(tab: BrowserTab, across: F64 = 0.5) -> TestColor {
  niche_color(tab, css(".niches > :first-child canvas"), across, 0.88)
}

test "a fired pot goes on the shelf in its glaze, and is there after a reload" {
  set_time_limit(2m)
  tab = open_workshop()
  expect tab.texts(css("#tally")) == ["0 of 27 stars"] and color_of_cup(tab).a < 50
  make_with_hints(tab)
  expect color_of_cup(tab).g > color_of_cup(tab).r
  tab.click("Oxblood")
  tab.reload()
  expect color_of_cup(tab).r > 2 * color_of_cup(tab).g
  expect tab.is_visible("Tea cup, 2 of 3 stars")
  expect title_on_wheel(tab) == "Noodle bowl"
}

test "the shelf shows the lump that was left on a pot, until a better one is made" {
  set_time_limit(2m)
  tab = open_workshop()
  for step in ["Fin", "To the line", "Press", "Glaze", "Glaze it anyway"] { tab.click(step) }
  expect color_of_cup(tab, across: 0.17).a == 255
  tab.click("Tea cup, 0 of 3 stars")
  make_with_hints(tab)
  expect color_of_cup(tab, across: 0.17).a == 0
}

test "a worse try leaves the better pot on the shelf" {
  set_time_limit(2m)
  tab = open_workshop()
  make_with_hints(tab)
  wait(5s)
  for step in ["Try again", "Hint", "Press", "Glaze", "Glaze it anyway"] { tab.click(step) }
  expect tab.texts(css("#tally")) == ["2 of 27 stars"]
}

test "two tabs fill one shelf" {
  set_time_limit(2m)
  (first, second) = (open_workshop(), open_workshop())
  second.click("Honey jar")
  make_with_hints(first)
  make_with_hints(second)
  expect first.texts(css("#tally")) == ["4 of 27 stars"]
}

test "leaving a half-trimmed pot asks first" {
  set_time_limit(2m)
  tab = open_workshop()
  for step in ["Hint", "Press", "Tea cup", "Goblet", "Keep trimming"] { tab.click(step) }
  expect figures(tab)[..2] == ["1", "2"]
  for step in ["Goblet", "Scrap it"] { tab.click(step) }
  expect figures(tab) == ["0", "4", "0%"]
  expect tab.texts(css(".rib")) == ["Ginkgo", "Anvil", "Fin"]
}

test "every order can be made at par on the page" {
  set_time_limit(3m)
  tab = open_workshop()
  for title in tab.texts(css(".niches .name")) {
    tab.click(title)
    make_with_hints(tab)
    expect figures(tab)[0] == figures(tab)[1]
  }

  expect tab.texts(css("#tally")) == ["18 of 27 stars"]
}

const notice = "Some saved pots couldn't be read."

fn saved_text(tab: BrowserTab) -> Text { tab.stored(:local, "shelf") else panic("none is saved") }

test "a pot whose glaze is unknown is set aside, and the others stay on the shelf" {
  set_time_limit(2m)
  tab = open_workshop()
  make_with_hints(tab)
  tab.click("Noodle bowl")
  make_with_hints(tab)
  damaged = saved_text(tab).replace("tenmoku", "shino")
  tab.store(:local, "shelf", damaged)
  tab.reload()
  expect book_shelf(tab) == ["Tea cup, 2 of 3 stars", "2 of 27 stars"]
  expect tab.texts(css(".cabinet p")) == [notice]
  expect title_on_wheel(tab) == "Noodle bowl"

  tab.click("Honey jar")
  press_keys(tab, "h p h p h p")
  expect tab.is_visible(notice)
  tab.click("Glaze")
  tab.reload()
  expect book_shelf(tab) == ["Tea cup, 2 of 3 stars", "Honey jar, 2 of 3 stars", "4 of 27 stars"]
  expect tab.stored(:local, "shelf.unread") == damaged
}

test "text that isn't a shelf gets the notice, and an empty or an intact shelf doesn't" {
  set_time_limit(2m)
  tab = open_workshop()
  expect not tab.is_visible(notice)
  tab.store(:local, "shelf", "not a shelf")
  tab.reload()
  expect book_shelf(tab) == ["0 of 27 stars"] and tab.is_visible(notice)

  make_with_hints(tab)
  tab.reload()
  expect book_shelf(tab) == ["Tea cup, 2 of 3 stars", "2 of 27 stars"]
    and not tab.is_visible(notice)
  expect tab.stored(:local, "shelf.unread") == "not a shelf"
}

test "a second text that can't be read is set aside next to the first" {
  set_time_limit(2m)
  tab = open_workshop()
  for text in ["first", "second"] {
    tab.store(:local, "shelf", text)
    tab.reload()
    expect title_on_wheel(tab) == "Tea cup"
    expect book_shelf(tab) == ["0 of 27 stars"] and tab.is_visible(notice)
    press_keys(tab, "h p h p g")
  }

  tab.reload()
  expect tab.stored(:local, "shelf.unread") == "first"
  expect tab.stored(:local, "shelf.unread.2") == "second"
  expect tab.texts(css("#tally")) == ["2 of 27 stars"] and not tab.is_visible(notice)
}

fn one_star_piece(order: Order) -> Piece {
  Piece { radii: order.outline, glaze: :snow, presses: 9, grade: :sound }
}

// Each of these turns a part of a saved pot into something that no pot can have.
const damages: List<(Text, Text)> = [
  (`"snow"`, `"shino"`),
  (`"sound"`, `"superb"`),
  (`"glaze":"snow",`, ""),
  (`"presses":9`, `"presses":"nine"`),
  (`"presses":9`, `"presses":9,"presses":8`),
  ("[", "[-"),
  ("[", "[300,"),
  (`"radii":`, `"radii":null,"was":`),
]

// This has a pot for every order but the cup.
fn shelf_text(spoiled: Order, damage: (Text, Text)) -> Text {
  entries = book.orders[1..].map(order => {
    text = json.encode(one_star_piece(order))
    "\"{order.id}\":{if order == spoiled { text.replace(damage.0, damage.1) } else { text }}"
  })

  "\{\"pieces\":\{{entries.join(",")}\}\}"
}

test "whichever pot is damaged, and however, every other one is shown and outlasts a firing" {
  set_time_limit(3m)
  pick = each(0..damages.size)
  spoiled = book.orders[1 + pick]
  text = shelf_text(spoiled, damages[pick])
  others = book.orders[1..].filter(order => order != spoiled)
  names = others.map(order => "{order.title}, 1 of 3 stars")

  // A tab that was asleep doesn't hear of the change until it saves.
  is_heard = pick % 3 != 2
  tab = open_workshop()
  tab.store(:local, "shelf", text, is_heard: is_heard)
  if is_heard {
    expect book_shelf(tab) == names + ["7 of 27 stars"] and tab.is_visible(notice)
  }

  press_keys(tab, "h p h p g")
  expect book_shelf(tab) == ["Tea cup, 2 of 3 stars"] + names + ["9 of 27 stars"]
  kept = json.decode<Shelf>(saved_text(tab))
  expect others.all(order => kept.piece_for(order) == one_star_piece(order))
  expect tab.stored(:local, "shelf.unread") == text
}

test "a damaged shelf isn't written over until there's room to set it aside" {
  set_time_limit(2m)
  text = shelf_text(book.orders[1], damages[0])
  tab = open_workshop()
  tab.store(:local, "shelf", text)
  tab.set_storage_full(true)
  press_keys(tab, "h p h p g")
  expect saved_text(tab) == text and tab.texts(css("#tally")) == ["9 of 27 stars"]

  tab.set_storage_full(false)
  tab.click("Noodle bowl")
  make_with_hints(tab)
  tab.reload()
  expect tab.stored(:local, "shelf.unread") == text
  expect tab.texts(css("#tally")) == ["11 of 27 stars"]
}

test "choosing a glaze sets new damage aside, and leaves the notice up" {
  set_time_limit(2m)
  tab = open_workshop()
  make_with_hints(tab)
  damaged = saved_text(tab).replace(`"cup":`, `"bowl":7,"cup":`)
  tab.store(:local, "shelf", damaged)
  tab.click("Cobalt")
  expect tab.is_visible(notice) and tab.stored(:local, "shelf.unread") == damaged
  expect saved_piece(tab, book.orders[0])?.glaze == :cobalt
}

const bowl = book.orders[1]

test "a bowl that's gouged in one press doesn't replace one that's 86% done in two" {
  set_time_limit(2m)
  tab = open_order(bowl)
  fire_after(tab, "h p h p")
  expect figures(tab) == ["2", "3", "86%"] and fate(tab) == goes_on_shelf

  tab.click("Try again")
  fire_after(tab, "s left p")
  expect figures(tab) == ["1", "3", "17%"] and fate(tab) == keeps_better
  tab.click("Cobalt")
  expect fate(tab) == keeps_better
  tab.reload()
  expect saved_piece(tab, bowl)
    is some(Piece { presses: 2, grade: :unfinished, glaze: :tenmoku, .. })
}

test "a starless bowl gives way to one with more on the line, and then to its equal" {
  set_time_limit(2m)
  tab = open_order(bowl)
  fire_after(tab, "s left p")

  tab.click("Try again")
  fire_after(tab, "h p h p s left p")
  expect figures(tab) == ["3", "3", "53%"] and fate(tab) == goes_on_shelf
  tab.click("Oxblood")
  expect fate(tab) == goes_on_shelf
  expect saved_piece(tab, bowl) is some(Piece { presses: 3, grade: :gouged, glaze: :oxblood, .. })

  tab.click("Try again")
  fire_after(tab, "h p h p s left p")
  expect fate(tab) == goes_on_shelf
  expect saved_piece(tab, bowl) is some(Piece { presses: 3, grade: :gouged, glaze: :tenmoku, .. })
}

test "a cup that took more presses isn't kept, a masterwork is, and the verdict says which" {
  set_time_limit(3m)
  tab = open_workshop()
  fire_after(tab, "h p h p")

  tab.click("Try again")
  fire_after(tab, "s p h p h p")
  expect figures(tab) == ["3", "2", "100%"] and tab.texts(css(".verdict h2")) == ["Fine work"]
  expect fate(tab) == keeps_better and saved_piece(tab, book.orders[0])?.presses == 2

  tab.click("Try again")
  press_keys(tab, "f {"a ".repeat(56)} {"down ".repeat(17)} s p")
  fire_after(tab, "2 {"d ".repeat(58)} {"up ".repeat(59)} s p")
  expect tab.texts(css(".verdict h2")) == ["A masterwork"] and fate(tab) == goes_on_shelf
  expect book_shelf(tab) == ["Tea cup, 3 of 3 stars", "3 of 27 stars"]
}
