// The drawing board: first taking an order, and then what it asks before it drops a drawing.
// pencil.tests drags its marks, and views/sheet.tests reads its picture.
import random
import test_tabs { BrowserTab, css, wait }
import ./drafter {
  answer, choose_ribs, draw, marks_on_board, ribs_on_board, take_copy, try_order, type_marks,
  wait_for_answer,
}
import ./player {
  click_times, figures, fire_after, held_pose, make_small, open_small, open_with_own, open_workshop,
  own_niche, own_shelf, press_keys, saved_orders, saved_piece, title_on_wheel, wheel_canvas,
}
import ./rules/book
import ./rules/curve { Mark }
import ./rules/own_order { twin }
import ./rules/ribs { Rib }
import ./rules/samples { beads, groove }

with test_tabs

fn open_board() -> BrowserTab {
  tab = open_small()
  tab.click("Draw an order")
  tab
}

const question = "Scrap this drawing?"

fn open_mine() -> BrowserTab {
  tab = open_board()
  tab.type("Name", "Mine")
  tab.type("Mark 2 radius", "44")
  tab
}

fn is_mine(tab: BrowserTab) -> Bool {
  tab.value("Name") == "Mine" and marks_on_board(tab)[1] == (19, 44)
}

fn has_board(tab: BrowserTab) -> Bool { tab.count(css(".board")) == 1 }

fn reload_asks(tab: BrowserTab) -> Bool {
  tab.reload()
  tab.browser_messages() == ["Leave site?"]
}

fn do_step(tab: BrowserTab, step: Str) {
  match step.cut_text(" = ") {
    (field, some(typed)) => tab.type(field, typed)
    ("Escape", _) => tab.press("escape")
    ("Fin" | "Comma", _) => tab.click(css(".ribs button", text: step))
    else => tab.click(step)
  }
}

test "a twin of the tea cup is taken, made and kept, and drawing from it makes another" {
  set_time_limit(3m)
  tab = open_board()
  expect marks_on_board(tab) == [(0, 26), (19, 38), (43, 39), (65, 34), (83, 40)]
  expect ribs_on_board(tab) == ["Kidney", "Fin", "Wave"] and tab.value("Name") == ""
  tab.type("Name", " Twin ")
  tab.click("Take the order")
  expect answer(tab) == "Trying the ribs against your outline…"
  wait_for_answer(tab)
  expect title_on_wheel(tab) == "Twin" and figures(tab) == ["0", "2", "0%"]
  expect tab.texts(css(".rib")) == ["Kidney", "Wave", "Fin"]

  fire_after(tab, "h p h p")
  tab.reload()
  [first] = saved_orders(tab) else panic("one order is saved")
  piece = saved_piece(tab, first)
  expect first.outline == book.orders[0].outline and piece?.glaze == :celadon
  expect own_shelf(tab) == ["Twin, 2 of 3 stars", "2 of 3 stars"]
  expect tab.texts(css("#tally")) == ["0 of 27 stars"] and saved_piece(tab, book.orders[0]) is none

  for step in [own_niche(0), "Draw an order"] { tab.click(step) }
  expect tab.value("Name") == ""
  tab.type("Name", "Twin")
  choose_ribs(tab, [:fin, :wave, :anvil])
  expect try_order(tab) == "" and figures(tab) == ["0", "3", "0%"]
  expect own_shelf(tab) == ["Twin, 2 of 3 stars", "Twin", "2 of 6 stars"]
  expect saved_orders(tab)[0] == first and saved_piece(tab, first) == piece

  fire_after(tab, "h p h p h p")
  tab.click("Next order")
  expect figures(tab) == ["0", "2", "0%"] and tab.attribute(own_niche(0), "aria-current") == "true"
}

test "a groove is refused until there's a rib that reaches it" {
  set_time_limit(3m)
  tab = open_small()
  draw(tab, "Groove", groove, [:kidney, :wave, :ginkgo])
  expect try_order(tab) == "These ribs can't reach the outline from 33 to 37 mm up."
  choose_ribs(tab, [:kidney, :wave, :anvil])
  expect answer(tab) == ""
  expect try_order(tab) == "These ribs can't reach the outline at 35 mm up."
  expect marks_on_board(tab) == groove and tab.stored(:local, "shelf") is none

  choose_ribs(tab, [:kidney, :wave, :comma])
  expect try_order(tab) == ""
  press_keys(tab, "h p h p h p h p")
  expect figures(tab) == ["4", "4", "100%"]
}

const width_limit = "The outline has to stay 8 to 70 mm from the axis."

const bad_shapes: List<(List<Mark>, Text)> = [
  ([(0, 40), (10, 20), (50, 20), (60, 40)], "{width_limit} It's too narrow at 21 mm up."),
  ([(0, 40), (10, 60), (50, 60), (60, 40)], "{width_limit} It's too wide at 18 mm up."),
  ([(0, 70), (5, 8), (170, 8), (175, 70)], "{width_limit} It's too narrow at 6 mm up."),
  (
    [(0, 30), (20, 30), (24, 30), (60, 30)],
    "Each mark has to be at least 5 mm above the last, but two are at 20 and 24 mm.",
  ),
  ([(0, 30), (39, 30)], "The highest mark has to be at 40 to 175 mm."),
  ([(0, 30), (176, 30)], "The highest mark has to be at 40 to 175 mm."),
  ([(0, 30), (9_000_000_000, 30)], "The highest mark has to be at 40 to 175 mm."),
  ([(2, 30), (60, 30)], "The lowest mark has to be at height 0."),
]

test "a refusal says which limit is broken, saves nothing, and keeps the drawing" {
  set_time_limit(3m)
  tab = open_board()
  for name in ["", "   ", "a".repeat(21)] {
    tab.type("Name", name)
    expect try_order(tab) == "The name has to have 1 to 20 characters, without outer spaces."
    expect tab.value("Name") == name
  }

  tab.type("Name", "Mug")
  for count in [2, 4] {
    choose_ribs(tab, Rib.all[..count])
    expect try_order(tab) == "Choose three different ribs." and ribs_on_board(tab).size == count
  }

  choose_ribs(tab, Rib.all[..3])
  for typed in ["", "30.5"] {
    tab.type("Mark 2 radius", typed)
    expect try_order(tab) == "Each mark needs a height and a radius, in whole millimeters."
  }

  for (marks, refusal) in bad_shapes {
    type_marks(tab, marks)
    expect try_order(tab) == refusal and marks_on_board(tab) == marks
  }

  expect tab.stored(:local, "shelf") is none
}

test "marks count by height however they're listed, and a name of spaces is no name" {
  set_time_limit(2m)
  swapped: List<Mark> = [(0, 26), (43, 39), (19, 38), (65, 34), (83, 40)]
  tab = open_board()
  tab.type("Name", "   ")
  type_marks(tab, swapped)
  tab.press("escape")
  expect not has_board(tab) and not tab.is_visible(question)

  tab.click("Draw an order")
  tab.type("Name", "Swap")
  type_marks(tab, swapped)
  expect try_order(tab) == "" and title_on_wheel(tab) == "Swap" and figures(tab)[1] == "2"
  tab.click("Draw an order")
  expect marks_on_board(tab)[1] == (19, 38) and tab.value("Name") == ""
}

test "marks can be added up to 14, and deleted down to 2" {
  set_time_limit(2m)
  tab = open_small()
  for step in ["Draw an order", "Delete mark 2", "Delete mark 4"] { tab.click(step) }
  expect marks_on_board(tab) == [(0, 26), (43, 39), (65, 34)]
  tab.click("Delete mark 3")
  expect tab.is_disabled("Delete mark 1") and tab.is_disabled("Delete mark 2")
  tab.click("Add a mark")
  expect marks_on_board(tab) == [(0, 26), (21, 32), (43, 39)] and tab.is_focused("Mark 2 height")
  while tab.is_enabled("Add a mark") { tab.click("Add a mark") }
  expect marks_on_board(tab).size == 14
}

test "tall orders that take many presses are accepted, and hints finish them at par" {
  set_time_limit(3m)
  tube: List<Mark> = [(0, 35), (175, 35)]
  (marks, most) = each((beads, 11), (tube, 6))
  tab = open_small()
  draw(tab, "Tall", marks, [:kidney, :ginkgo, :comma])
  expect try_order(tab) == ""
  par = saved_orders(tab)[0].par()
  press_keys(tab, "h p ".repeat(par))
  expect par <= most and figures(tab) == ["{par}", "{par}", "100%"]
}

test "the wheel is left as it was by the board's keys, by Cancel, and by Keep trimming" {
  set_time_limit(2m)
  tab = open_small()
  press_keys(tab, "s p")
  (before, pose) = (figures(tab), held_pose(tab))
  tab.click("Draw an order")
  press_keys(tab, "h p z g")
  tab.type("Name", "Sharp fig dish 123")
  expect tab.value("Name") == "Sharp fig dish 123"

  // The button that has the focus goes with its mark.
  tab.click("Delete mark 2")
  press_keys(tab, "f left p")
  if each(true, false) {
    tab.click("Cancel")
  } else {
    tab.press("escape")
    press_keys(tab, "h z y")
    tab.click("Scrap it")
  }

  expect figures(tab) == before and before[0] == "1" and held_pose(tab) == pose

  expect take_copy(tab, "Later") == ""
  tab.click("Keep trimming")
  expect title_on_wheel(tab) == "Tea cup" and figures(tab) == before and held_pose(tab) == pose
  expect own_shelf(tab) == ["Later", "0 of 3 stars"] and saved_orders(tab)[0].marks.size == 5

  expect take_copy(tab, "Now") == ""
  tab.click("Scrap it")
  expect title_on_wheel(tab) == "Now" and figures(tab)[0] == "0"
}

test "an order isn't taken if it's canceled or changed while the ribs are being tried" {
  set_time_limit(2m)
  tab = open_board()
  tab.type("Name", "Never")
  tab.click("Take the order")
  tab.click(each("Cancel", "Delete mark 2"))
  wait(5s)
  expect title_on_wheel(tab) == "Tea cup" and tab.stored(:local, "shelf") is none
}

test "Surprise me fills the board afresh each time, with an order that's taken at a par of 3 to 6" {
  set_time_limit(5m)
  tab = open_small()
  var outlines = Set<List<Mark>>()
  tab.click("Draw an order")
  for round in 1..=20 {
    tab.click("Surprise me")
    expect answer(tab) == "Thinking of a pot…"
    wait_for_answer(tab)
    outlines.add(marks_on_board(tab))
    if round % 5 == 0 {
      name = tab.value("Name")
      expect try_order(tab) == "" and title_on_wheel(tab) == name
      expect figures(tab)[1] is "3" | "4" | "5" | "6"
      tab.click("Draw an order")
    }
  }

  expect outlines.size == 20
}

test "of a surprise and an order that are both under way, only the later one comes" {
  set_time_limit(2m)
  tab = open_board()
  for step in ["Surprise me", "Take the order"] { tab.click(step) }
  wait(2s)
  expect answer(tab).starts_with("The name has to") and marks_on_board(tab) == book.orders[0].marks

  tab.click("Surprise me")
  expect answer(tab) == "Thinking of a pot…"
  wait_for_answer(tab)
  first = marks_on_board(tab)
  for step in ["Take the order", "Surprise me"] { tab.click(step) }
  wait(2s)
  expect marks_on_board(tab) != first and own_shelf(tab).is_empty()
}

test "a second click on Surprise me or Take the order changes nothing" {
  set_time_limit(2m)
  tab = open_mine()
  for step in ["Surprise me", "Scrap it", "Surprise me"] { tab.click(step) }
  expect answer(tab) == "Thinking of a pot…" and not tab.is_visible(question)
  wait_for_answer(tab)
  click_times(tab, "Take the order", 2)
  wait(2s)
  expect saved_orders(tab).size == 1 and not has_board(tab)
}

test "a surprise that's still to come doesn't land on later work" {
  set_time_limit(2m)
  tab = open_small()
  for step in ["Draw an order", "Surprise me", "Cancel", "Draw an order"] { tab.click(step) }
  wait(1s)
  expect marks_on_board(tab) == book.orders[0].marks
  for step in ["Surprise me", "Delete mark 2"] { tab.click(step) }
  wait(1s)
  expect marks_on_board(tab).size == 4 and tab.value("Name") == ""
}

const no_room = "Remove one of your orders first."

test "a thirteenth order waits on the board until another is removed, and then stands last" {
  set_time_limit(3m)
  tab = open_with_own([twin("Later")] + List.filled_by(10, index => twin("{index + 2}")))
  make_small(tab)
  expect take_copy(tab, "12") == ""
  saved = tab.stored(:local, "shelf")
  expect take_copy(tab, "13") == no_room and tab.stored(:local, "shelf") == saved

  tab.click("Choose an order to remove")
  expect tab.texts(css("details small"))[0] == "par 2, 0 of 3 stars"
  tab.click(css(".board button", showing: "Remove Later"))
  tab.click("Remove it")
  expect answer(tab) == "" and try_order(tab) == ""
  expect own_shelf(tab).join(" ") == "2 3 4 5 6 7 8 9 10 11 12 13 0 of 36 stars"
}

test "two tabs that take orders at once keep both, unless there's only room for one" {
  set_time_limit(3m)
  count = each(0, 11)
  (first, second) = (open_with_own(List.filled_by(count, index => twin("{index}"))), open_small())
  make_small(first)
  for (tab, name) in [(first, "Left"), (second, "Right")] {
    tab.click("Draw an order")
    tab.type("Name", name)
  }

  for tab in [first, second] { tab.click("Take the order") }
  for tab in [first, second] { wait_for_answer(tab) }
  expect answer(first) == "" and answer(second) == if count == 0 { "" } else { no_room }
  first.reload()
  expect own_shelf(first)[count..].join(", ")
    == if count == 0 { "Left, Right, 0 of 6 stars" } else { "Left, 0 of 36 stars" }
}

test "an order that's taken in a tab that was asleep doesn't undo another's" {
  set_time_limit(2m)
  tab = open_with_own([twin("Left")])
  saved = (tab.stored(:local, "shelf") else "").replace("Left", "Middle")
  tab.store(:local, "shelf", saved, is_heard: false)
  expect take_copy(tab, "Right") == "" and own_shelf(tab) == ["Middle", "Right", "0 of 6 stars"]
}

test "with storage full, an order stays until the player leaves, and the browser asks first" {
  set_time_limit(2m)
  tab = open_small()
  tab.set_storage_full(true)
  expect take_copy(tab, "Fleeting") == "" and title_on_wheel(tab) == "Fleeting"
  press_keys(tab, "h p h p g")
  expect own_shelf(tab) == ["Fleeting, 2 of 3 stars", "2 of 3 stars"]
  tab.reload()
  expect tab.browser_messages() == ["Leave site?"]
}

fn tab_to(tab: BrowserTab, target: Str) {
  for _ in 0..60 {
    if tab.is_focused(target) { return }
    tab.press("tab")
  }

  panic("the focus never gets there")
}

test "an order can be drawn by keys alone, and a phone then shows it on the wheel" {
  set_time_limit(3m)
  tab = open_workshop()
  tab.resize(320, 568)
  steps = [
    ("Draw an order", "enter"),
    ("Name", "a s h"),
    (css(".ribs button", text: "Wave"), "space"),
    (css(".ribs button", text: "Comma"), "space"),
    ("Mark 1 radius", "up up"),
    ("Delete mark 2", "enter"),
    ("Add a mark", "enter down"),
    ("Take the order", "enter"),
  ]

  for (target, keys) in steps {
    tab_to(tab, target)
    press_keys(tab, keys)
  }

  wait_for_answer(tab)
  wait(400ms)
  [drawn] = saved_orders(tab) else panic("one order is saved")
  expect drawn.title == "ash" and drawn.ribs == [:kidney, :fin, :comma]
  expect drawn.marks == [(0, 28), (20, 35), (43, 39), (65, 34), (83, 40)]
  expect 0.0 <= tab.bounding_box(wheel_canvas).y < 200.0
  press_keys(tab, "h p")
  expect figures(tab)[0] == "1"
}

test "nothing that's done at random on the drawing board breaks the page" {
  set_time_limit(5m)
  tab = open_workshop()
  tab.set_frame_rate(1)
  tab.click("Draw an order")
  expect tab.run_random_steps(60) succeeds
}

// The rest are about "Scrap this drawing?".

test "the browser asks before a reload scraps a changed drawing" {
  set_time_limit(2m)
  expect reload_asks(open_mine())
}

test "Escape asks about a changed drawing, and no number of Escapes scraps it" {
  set_time_limit(2m)
  tab = open_mine()
  for _ in 0..4 {
    tab.press("escape")
    expect tab.is_visible(question)
    tab.press("escape")
    expect not tab.is_visible(question) and is_mine(tab) and tab.is_focused("Mark 2 radius")
  }
}

test "Surprise me asks about a changed drawing, but not about its own" {
  set_time_limit(2m)
  tab = open_mine()
  tab.click("Surprise me")
  wait(1s)
  expect tab.is_visible(question) and answer(tab) == ""
  tab.click("Keep drawing")
  wait(1s)
  expect is_mine(tab)

  for step in ["Surprise me", "Scrap it"] { tab.click(step) }
  wait_for_answer(tab)
  first = marks_on_board(tab)
  expect tab.value("Name") != "Mine"

  tab.click("Surprise me")
  expect not tab.is_visible(question)
  wait_for_answer(tab)
  expect marks_on_board(tab) != first
  tab.press("escape")
  expect not has_board(tab)
}

test "nothing asks about a drawing that's been changed back" {
  set_time_limit(2m)
  tab = open_board()
  for radius in ["44", "38"] { tab.type("Mark 2 radius", radius) }
  if each(true, false) {
    tab.press("escape")
    expect not has_board(tab)
  }

  expect not reload_asks(tab)
}

test "Escape closes only the question about a removal, and a removal leaves the drawing changed" {
  set_time_limit(5m)
  tab = open_small()
  for number in 1..=12 { expect take_copy(tab, "Cup {number}") == "" }
  for step in ["Draw an order", "Name = Mine", "Choose an order to remove"] { do_step(tab, step) }
  (removal, removal_question) = (css(".board button", showing: "Remove Cup 12"), "Remove “Cup 12”?")
  tab.click(removal)
  expect tab.is_visible(removal_question)
  tab.press("escape")
  expect not tab.is_visible(removal_question) and not tab.is_visible(question)
  expect tab.value("Name") == "Mine" and tab.count(css(".own > *")) == 12

  for step in [removal, "Remove it"] { tab.click(step) }
  expect tab.count(css(".own > *")) == 11 and title_on_wheel(tab) == "Tea cup"
  expect tab.value("Name") == "Mine" and tab.is_focused(css(".board"))
  tab.press("escape")
  expect tab.is_visible(question)
}

test "Cancel scraps a changed drawing at once, and Escape does once that's confirmed" {
  set_time_limit(2m)
  tab = open_mine()
  if each(true, false) {
    tab.click("Cancel")
  } else {
    tab.press("escape")
    tab.click("Scrap it")
  }

  expect not has_board(tab) and not tab.is_visible(question) and own_shelf(tab).is_empty()
  expect not reload_asks(tab)
}

// All that the player sees of the drawing, as a plain model of whether it has changed.
fn sight(tab: BrowserTab) -> List<Text> {
  [tab.value("Name")] + ribs_on_board(tab) + List.filled_by(tab.count(css("#marks li")), index => {
    "{tab.value("Mark {index + 1} height")}, {tab.value("Mark {index + 1} radius")}"
  })
}

// Some of these come back to where they began.
const edits = [
  "", "Name = Mine", "Name = Mine; Name = ", "Mark 2 radius = 44", "Mark 2 height = ", "Fin",
  "Fin; Fin", "Comma; Comma", "Add a mark", "Delete mark 2; Add a mark",
]

test "through random edits, a drawing is asked about just when it's changed, and goes only by choice" {
  set_time_limit(10m)
  var generator = random.new(each(u64(1), 2, 3)), seen = Set<Text>()
  tab = open_board()
  var at_first = sight(tab)
  for _ in 0..20 {
    for step in edits[generator.below(edits.size)].split_text("; ") {
      if step != "" { do_step(tab, step) }
    }

    (drawn, threat) = (sight(tab), ["Escape", "Surprise me"][generator.below(2)])
    do_step(tab, threat)
    expect tab.is_visible(question) == (drawn != at_first)
    reply = if drawn == at_first { "unasked" } else { replies[generator.below(replies.size)] }
    if reply != "unasked" { do_step(tab, reply) }
    wait(400ms)
    seen.add(reply)

    if reply is "Keep drawing" | "Escape" {
      expect sight(tab) == drawn
      continue
    }

    expect has_board(tab) == (threat == "Surprise me")
    if has_board(tab) { expect sight(tab) != drawn } else { tab.click("Draw an order") }
    at_first = sight(tab)
  }

  differs = sight(tab) != at_first
  expect reload_asks(tab) == differs and seen.size == 4
}

const replies = ["Keep drawing", "Escape", "Scrap it", "Scrap it"]

test "nothing that was under way takes or replaces a drawing while it's asked about" {
  set_time_limit(2m)
  tab = open_mine()
  steps =
    each("Take the order; Escape", "Take the order; Surprise me", "Surprise me; Scrap it; Escape")

  for step in steps.split_text("; ") { do_step(tab, step) }
  wait(2s)
  tab.click("Keep drawing")
  wait(2s)
  expect is_mine(tab) and own_shelf(tab).is_empty()
}

test "a refusal stays with a drawing that's kept, and a taken one leaves nothing to ask about" {
  set_time_limit(2m)
  tab = open_board()
  tab.type("Mark 2 radius", "39")
  said = try_order(tab)
  for step in ["Surprise me", "Keep drawing"] { tab.click(step) }
  expect answer(tab) == said and said != ""

  tab.type("Name", "Mine")
  expect try_order(tab) == "" and not reload_asks(tab)
}

test "the browser still asks about a pot once a drawing has gone" {
  set_time_limit(2m)
  tab = open_workshop()
  press_keys(tab, "h p")
  for step in ["Draw an order", "Name = Mine", "Cancel"] { do_step(tab, step) }
  expect reload_asks(tab)
}
