// How the page tests play the game, and read the page. canvases.tests reads its pictures.
import json
import test_tabs { BoundingBox, BrowserTab, css, open_tab, wait }
import ./rules/clay { to_tenths }
import ./rules/order { Order }
import ./rules/own_order { OwnOrder }
import ./rules/piece { Piece }
import ./rules/pose { Pose }
import ./rules/ribs { Rib }
import ./rules/shelf { Shelf }

pub const wheel_canvas = css("#wheel")
pub const sheet_canvas = css("#sheet")

pub const gouge_warning = "Gouge! The rib would cut inside the outline."

// The page opens at the tea cup.
pub fn open_workshop() -> BrowserTab {
  tab = open_tab("/")
  tab.set_frame_rate(5)
  tab
}

// A small wheel is quicker to paint.
pub fn make_small(tab: BrowserTab) { tab.resize(600, 400) }

pub fn open_small() -> BrowserTab {
  tab = open_workshop()
  make_small(tab)
  tab
}

pub fn open_order(order: Order) -> BrowserTab {
  tab = open_workshop()
  tab.click(order.title)
  tab
}

// Opens the page on a shelf that has these orders of the player's own, and no pots.
pub fn open_with_own(orders: [OwnOrder]) -> BrowserTab {
  tab = open_workshop()
  tab.store(:local, "shelf", json.fill(`{"pieces":{},"own":?}`, orders.list()))
  tab.reload()
  tab.set_frame_rate(5)
  tab
}

pub fn saved_orders(tab: BrowserTab) -> List<Order> {
  json.decode<Shelf>(tab.stored(:local, "shelf") else return []).own_orders()
}

pub fn title_on_wheel(tab: BrowserTab) -> Text { tab.texts(css(".ticket h2"))[0] }

// The name of each niche in a row, which has its stars if it has a pot.
fn niche_names(tab: BrowserTab, niche: fn(Int) -> Text, count: Int) -> List<Text> {
  List.filled_by(count, index => tab.name_of(niche(index)))
}

fn book_niche(index: Int) -> Text { css(".niches > :nth-child({index + 1})") }

pub fn own_niche(index: Int) -> Text { css(".own > :nth-child({index + 1}) > :first-child") }

// The name of each of the nine that has a pot, and then their tally.
pub fn book_shelf(tab: BrowserTab) -> List<Text> {
  niche_names(tab, book_niche, 9).filter(name => name.ends_with("stars")) + tab.texts(css("#tally"))
}

// The name of each order under "Your own orders", and then their tally.
pub fn own_shelf(tab: BrowserTab) -> List<Text> {
  niche_names(tab, own_niche, tab.count(css(".own > *"))) + tab.texts(css("#own-tally"))
}

// Reads a label such as "Fin rib, flipped and turned 6°, 42 mm up and 53.9 mm out".
pub fn held_pose(tab: BrowserTab) -> Pose {
  label = tab.name_of(wheel_canvas).replace("°,", "")
  numbers = label.words().list().filter_map(word => word.to_float())
  Pose {
    rib: Rib.all.first_where(rib => label.starts_with(rib.label)) else panic("no rib is held"),
    is_flipped: label.contains("flipped"),
    notch: numbers[0].to_int_clamped() / 3,
    row: numbers[1].to_int_clamped(),
    distance: to_tenths(numbers[2]),
  }
}

// Returns the presses, the par and the progress.
pub fn figures(tab: BrowserTab) -> List<Text> { tab.texts(css(".ticket dd")) }

// This is empty while the advice is hidden.
pub fn advice(tab: BrowserTab) -> Text { tab.texts(css("#advice")).join("") }

pub fn click_times(tab: BrowserTab, target: Str, times: Int) {
  for _ in 0..times { tab.click(target) }
}

// Presses keys that are written as in "s left p".
pub fn press_keys(tab: BrowserTab, keys: Str) {
  for key in keys.words() { tab.press(key) }
}

// Glazes the pot, whether or not it's finished.
pub fn glaze_anyway(tab: BrowserTab) {
  tab.click("Glaze")
  if tab.is_visible("Glaze it anyway") { tab.click("Glaze it anyway") }
}

// Presses those keys, glazes the pot, and waits for the verdict.
pub fn fire_after(tab: BrowserTab, keys: Str) {
  press_keys(tab, keys)
  glaze_anyway(tab)
  tab.set_frame_rate(1)
  wait(5s)
  tab.set_frame_rate(5)
}

pub fn saved_piece(tab: BrowserTab, order: Order) -> Piece? {
  json.decode<Shelf>(try tab.stored(:local, "shelf")).piece_for(order)
}

pub const goes_on_shelf = "This one goes on your shelf."
pub const keeps_better = "Your shelf keeps your better pot."

// What the verdict says that the shelf did with the pot.
pub fn fate(tab: BrowserTab) -> Text { tab.texts(css(".verdict .fate")).join("") }

pub fn is_inside(inner: BoundingBox, outer: BoundingBox) -> Bool {
  outer.x <= inner.x <= outer.x + outer.width - inner.width
    and outer.y <= inner.y <= outer.y + outer.height - inner.height
}
