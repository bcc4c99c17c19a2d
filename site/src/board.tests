// What the board asks before it drops a drawing. views/drawing_board.tests has the rest of it.
import random
import test_tabs { BrowserTab, css, wait }
import ./drafter {
  answer, marks_on_board, ribs_on_board, take_copy, take_order, type_marks, wait_for_answer,
}
import ./player { figures, open_small, open_workshop, own_shelf, press_keys, title_on_wheel }

with test_tabs

const question = "Scrap this drawing?"

fn open_board() -> BrowserTab {
  tab = open_small()
  tab.click("Draw an order")
  tab
}

fn open_mine() -> BrowserTab {
  tab = open_board()
  tab.type("Name", "Mine")
  tab.type("Mark 2 radius", "44")
  tab
}

fn is_mine(tab: BrowserTab) -> Bool {
  tab.value("Name") == "Mine" and marks_on_board(tab)[1] == (19, 44)
}

fn has_board(tab: BrowserTab) -> Bool { tab.count(css(".board")) == 1 }

fn reload_asks(tab: BrowserTab) -> Bool {
  tab.reload()
  tab.browser_messages() == ["Leave site?"]
}

test "the browser asks before a reload scraps a changed drawing" {
  set_time_limit(2m)
  expect reload_asks(open_mine())
}

test "Escape asks about a changed drawing, and no number of Escapes scraps it" {
  set_time_limit(2m)
  tab = open_mine()
  for _ in 0..4 {
    tab.press("escape")
    expect tab.is_visible(question)
    tab.press("escape")
    expect not tab.is_visible(question) and is_mine(tab) and tab.is_focused("Mark 2 radius")
  }
}

test "Surprise me asks about a changed drawing, but not about its own" {
  set_time_limit(2m)
  tab = open_mine()
  tab.click("Surprise me")
  wait(1s)
  expect tab.is_visible(question) and answer(tab) == ""
  tab.click("Keep drawing")
  wait(1s)
  expect is_mine(tab)

  for step in ["Surprise me", "Scrap it"] { tab.click(step) }
  wait_for_answer(tab)
  first = marks_on_board(tab)
  expect tab.value("Name") != "Mine"

  tab.click("Surprise me")
  expect not tab.is_visible(question)
  wait_for_answer(tab)
  expect marks_on_board(tab) != first
  tab.press("escape")
  expect not has_board(tab)
}

test "nothing asks about a drawing that's been changed back" {
  set_time_limit(2m)
  tab = open_board()
  for radius in ["44", "38"] { tab.type("Mark 2 radius", radius) }
  if each(true, false) {
    tab.press("escape")
    expect not has_board(tab)
  }

  expect not reload_asks(tab)
}

test "marks count by height however they're listed, and a name of spaces is no name" {
  set_time_limit(2m)
  swapped: List<Mark> = [(0, 26), (43, 39), (19, 38), (65, 34), (83, 40)]
  tab = open_board()
  tab.type("Name", "   ")
  type_marks(tab, swapped)
  tab.press("escape")
  expect not has_board(tab) and not tab.is_visible(question)

  tab.click("Draw an order")
  tab.type("Name", "Swap")
  type_marks(tab, swapped)
  expect take_order(tab) == "" and title_on_wheel(tab) == "Swap" and figures(tab)[1] == "2"
  tab.click("Draw an order")
  expect marks_on_board(tab)[1] == (19, 38) and tab.value("Name") == ""
}

test "Escape closes only the question about a removal, and a removal leaves the drawing changed" {
  set_time_limit(5m)
  tab = open_small()
  for number in 1..=12 { expect take_copy(tab, "Cup {number}") == "" }
  for step in ["Draw an order", "Name = Mine", "Choose an order to remove"] { do_step(tab, step) }
  (removal, removal_question) = (css(".board button", showing: "Remove Cup 12"), "Remove “Cup 12”?")
  tab.click(removal)
  expect tab.is_visible(removal_question)
  tab.press("escape")
  expect not tab.is_visible(removal_question) and not tab.is_visible(question)
  expect tab.value("Name") == "Mine" and tab.count(css(".own > *")) == 12

  for step in [removal, "Remove it"] { tab.click(step) }
  expect tab.count(css(".own > *")) == 11 and title_on_wheel(tab) == "Tea cup"
  expect tab.value("Name") == "Mine"
  tab.press("escape")
  expect tab.is_visible(question)
}

test "Cancel scraps a changed drawing at once, and Escape does once that's confirmed" {
  set_time_limit(2m)
  tab = open_mine()
  if each(true, false) {
    tab.click("Cancel")
  } else {
    tab.press("escape")
    tab.click("Scrap it")
  }

  expect not has_board(tab) and not tab.is_visible(question) and own_shelf(tab).is_empty()
  expect not reload_asks(tab)
}

// All that the player sees of the drawing, as a plain model of whether it has changed.
fn sight(tab: BrowserTab) -> List<Text> {
  [tab.value("Name")] + ribs_on_board(tab) + List.filled_by(tab.count(css("#marks li")), index => {
    "{tab.value("Mark {index + 1} height")}, {tab.value("Mark {index + 1} radius")}"
  })
}

fn do_step(tab: BrowserTab, step: Str) {
  match step.cut_text(" = ") {
    (field, some(typed)) => tab.type(field, typed)
    ("Escape", _) => tab.press("escape")
    ("Fin" | "Comma", _) => tab.click(css(".ribs button", text: step))
    else => tab.click(step)
  }
}

// Some of these come back to where they began.
const edits = [
  "", "Name = Mine", "Name = Mine; Name = ", "Mark 2 radius = 44", "Mark 2 height = ", "Fin",
  "Fin; Fin", "Comma; Comma", "Add a mark", "Delete mark 2; Add a mark",
]

test "through random edits, a drawing is asked about just when it's changed, and goes only by choice" {
  set_time_limit(10m)
  var generator = random.new(each(u64(1), 2, 3)), seen = Set<Text>()
  tab = open_board()
  var at_first = sight(tab)
  for _ in 0..20 {
    for step in edits[generator.below(edits.size)].split_text("; ") {
      if step != "" { do_step(tab, step) }
    }

    (drawn, threat) = (sight(tab), ["Escape", "Surprise me"][generator.below(2)])
    do_step(tab, threat)
    expect tab.is_visible(question) == (drawn != at_first)
    reply = if drawn == at_first { "unasked" } else { replies[generator.below(replies.size)] }
    if reply != "unasked" { do_step(tab, reply) }
    wait(400ms)
    seen.add(reply)

    if reply is "Keep drawing" | "Escape" {
      expect sight(tab) == drawn
      continue
    }

    expect has_board(tab) == (threat == "Surprise me")
    if has_board(tab) { expect sight(tab) != drawn } else { tab.click("Draw an order") }
    at_first = sight(tab)
  }

  differs = sight(tab) != at_first
  expect reload_asks(tab) == differs and seen.size == 4
}

const replies = ["Keep drawing", "Escape", "Scrap it", "Scrap it"]

test "nothing that was under way takes or replaces a drawing while it's asked about" {
  set_time_limit(2m)
  tab = open_mine()
  steps =
    each("Take the order; Escape", "Take the order; Surprise me", "Surprise me; Scrap it; Escape")

  for step in steps.split_text("; ") { do_step(tab, step) }
  wait(2s)
  tab.click("Keep drawing")
  wait(2s)
  expect is_mine(tab) and own_shelf(tab).is_empty()
}

test "a refusal stays with a drawing that's kept, and a taken one leaves nothing to ask about" {
  set_time_limit(2m)
  tab = open_board()
  tab.type("Mark 2 radius", "39")
  said = take_order(tab)
  for step in ["Surprise me", "Keep drawing"] { tab.click(step) }
  expect answer(tab) == said and said != ""

  tab.type("Name", "Mine")
  expect take_order(tab) == "" and not reload_asks(tab)
}

test "the browser still asks about a pot once a drawing has gone" {
  set_time_limit(2m)
  tab = open_workshop()
  press_keys(tab, "h p")
  for step in ["Draw an order", "Name = Mine", "Cancel"] { do_step(tab, step) }
  expect reload_asks(tab)
}
