// What the board asks before it drops a drawing. views/drawing_board.tests has the rest of it.
import test_tabs { BrowserTab, css, wait }
import ./drafter { answer, marks_on_board, wait_for_answer }
import ./player { open_workshop, own_shelf }

with test_tabs

const question = "Scrap this drawing?"

// A small wheel is quicker to paint.
fn open_board() -> BrowserTab {
  tab = open_workshop()
  tab.resize(600, 400)
  tab.click("Draw an order")
  tab
}

fn open_mine() -> BrowserTab {
  tab = open_board()
  tab.type("Name", "Mine")
  tab.type("Mark 2 radius", "44")
  tab
}

fn is_mine(tab: BrowserTab) -> Bool {
  tab.value("Name") == "Mine" and marks_on_board(tab)[1] == (19, 44)
}

fn has_board(tab: BrowserTab) -> Bool { tab.count(css(".board")) == 1 }

fn reload_asks(tab: BrowserTab) -> Bool {
  tab.reload()
  tab.browser_messages() == ["Leave site?"]
}

test "the browser asks before a reload scraps a changed drawing" {
  set_time_limit(2m)
  expect reload_asks(open_mine())
}

test "Escape asks about a changed drawing, and no number of Escapes scraps it" {
  set_time_limit(2m)
  tab = open_mine()
  for _ in 0..4 {
    tab.press("escape")
    expect tab.is_visible(question)
    tab.press("escape")
    expect not tab.is_visible(question) and is_mine(tab)
  }
}

test "Surprise me asks about a changed drawing, but not about its own" {
  set_time_limit(2m)
  tab = open_mine()
  tab.click("Surprise me")
  wait(1s)
  expect tab.is_visible(question) and answer(tab) == ""
  tab.click("Keep drawing")
  wait(1s)
  expect is_mine(tab)

  for step in ["Surprise me", "Scrap it"] { tab.click(step) }
  wait_for_answer(tab)
  first = marks_on_board(tab)
  expect tab.value("Name") != "Mine"

  tab.click("Surprise me")
  expect not tab.is_visible(question)
  wait_for_answer(tab)
  expect marks_on_board(tab) != first
  tab.press("escape")
  expect not has_board(tab)
}

test "nothing asks about a drawing that's been changed back" {
  set_time_limit(2m)
  tab = open_board()
  for radius in ["44", "38"] { tab.type("Mark 2 radius", radius) }
  if each(true, false) {
    tab.press("escape")
    expect not has_board(tab)
  }

  expect not reload_asks(tab)
}

test "Cancel scraps a changed drawing at once, and Escape does once that's confirmed" {
  set_time_limit(2m)
  tab = open_mine()
  if each(true, false) {
    tab.click("Cancel")
  } else {
    tab.press("escape")
    tab.click("Scrap it")
  }

  expect not has_board(tab) and not tab.is_visible(question) and own_shelf(tab).is_empty()
  expect not reload_asks(tab)
}
