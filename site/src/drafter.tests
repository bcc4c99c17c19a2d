// What the tests of the drawing board share.
import test_tabs { BrowserTab, becomes_true, css }
import ./rules/curve { Mark }
import ./rules/ribs { Rib }

pub fn marks_on_board(tab: BrowserTab) -> List<Mark> {
  List.filled_by(tab.count(css("#marks li")), index => {
    (number_in(tab, "Mark {index + 1} height"), number_in(tab, "Mark {index + 1} radius"))
  })
}

fn number_in(tab: BrowserTab, field: Str) -> Int {
  tab.value(field).to_int() else panic("it isn't a whole number")
}

pub fn ribs_on_board(tab: BrowserTab) -> List<Text> { tab.texts(css(".ribs [aria-pressed=true]")) }

pub fn choose_ribs(tab: BrowserTab, ribs: [Rib]) {
  chosen = ribs_on_board(tab)
  for rib in Rib.all {
    if chosen.has(rib.label) != ribs.has(rib) { tab.click(css(".ribs button", text: rib.label)) }
  }
}

pub fn type_marks(tab: BrowserTab, marks: [Mark]) {
  while tab.count(css("#marks li")) < marks.size { tab.click("Add a mark") }
  while tab.count(css("#marks li")) > marks.size { tab.click("Delete mark 2") }
  for index, (height, radius) in marks {
    tab.type("Mark {index + 1} height", "{height}")
    tab.type("Mark {index + 1} radius", "{radius}")
  }
}

pub fn draw(tab: BrowserTab, name: Str, marks: [Mark], ribs: [Rib]) {
  tab.click("Draw an order")
  tab.type("Name", name)
  choose_ribs(tab, ribs)
  type_marks(tab, marks)
}

pub fn answer(tab: BrowserTab) -> Text { tab.texts(css("#answer p")).join(" ") }

pub fn wait_for_answer(tab: BrowserTab) {
  expect becomes_true(5s, () => tab.count(css("#answer .spinner")) == 0)
}

// Chooses "Take the order", and returns the refusal, which is empty if there's none.
pub fn try_order(tab: BrowserTab) -> Text {
  tab.click("Take the order")
  wait_for_answer(tab)
  answer(tab)
}

// Takes a copy of the order that's on the wheel.
pub fn take_copy(tab: BrowserTab, name: Str) -> Text {
  tab.click("Draw an order")
  tab.type("Name", name)
  try_order(tab)
}
