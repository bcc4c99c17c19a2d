// What the page tests share. Places on the wheel are in millimeters from the middle of the foot.
import json
import test_tabs { BoundingBox, BrowserTab, TestColor, css, open_tab, wait }
import ./paint/camera { Camera, Cover }
import ./paint/knob
import ./rules/book
import ./rules/clay { to_tenths }
import ./rules/order { Order }
import ./rules/own_order { OwnOrder }
import ./rules/piece { Piece }
import ./rules/point { Point }
import ./rules/pose { Pose }
import ./rules/ribs { Rib }
import ./rules/shelf { Shelf }

pub const wheel = css("#wheel")

pub const gouge_warning = "Gouge! The rib would cut inside the outline."
pub const gouge_red = TestColor { r: 240, g: 34, b: 43, a: 255 }

// The page opens at the tea cup.
pub fn open_workshop() -> BrowserTab {
  tab = open_tab("/")
  tab.set_frame_rate(5)
  tab
}

// A small wheel is quicker to paint.
pub fn make_small(tab: BrowserTab) { tab.resize(600, 400) }

pub fn open_small() -> BrowserTab {
  tab = open_workshop()
  make_small(tab)
  tab
}

pub fn open_order(order: Order) -> BrowserTab {
  tab = open_workshop()
  tab.click(order.title)
  tab
}

// Opens the page on a shelf that has these orders of the player's own, and no pots.
pub fn open_with_own(orders: [OwnOrder]) -> BrowserTab {
  tab = open_workshop()
  tab.store(:local, "shelf", json.fill(`{"pieces":{},"own":?}`, orders.list()))
  tab.reload()
  tab.set_frame_rate(5)
  tab
}

pub fn saved_orders(tab: BrowserTab) -> List<Order> {
  json.decode<Shelf>(tab.stored(:local, "shelf") else return []).own_orders()
}

pub fn title_on_wheel(tab: BrowserTab) -> Text { tab.texts(css(".ticket h2"))[0] }

// The name of each niche in a row, which has its stars if it has a pot.
fn niche_names(tab: BrowserTab, niche: fn(Int) -> Text, count: Int) -> List<Text> {
  List.filled_by(count, index => tab.name_of(niche(index)))
}

fn book_niche(index: Int) -> Text { css(".niches > :nth-child({index + 1})") }

pub fn own_niche(index: Int) -> Text { css(".own > :nth-child({index + 1}) > :first-child") }

// The name of each of the nine that has a pot, and then their tally.
pub fn book_shelf(tab: BrowserTab) -> List<Text> {
  niche_names(tab, book_niche, 9).filter(name => name.ends_with("stars")) + tab.texts(css("#tally"))
}

// The name of each order under "Your own orders", and then their tally.
pub fn own_shelf(tab: BrowserTab) -> List<Text> {
  niche_names(tab, own_niche, tab.count(css(".own > *"))) + tab.texts(css("#own-tally"))
}

pub fn camera_of(tab: BrowserTab) -> Camera {
  title = title_on_wheel(tab)
  order = book.orders.first_where(it => it.title == title)
    else saved_orders(tab).first_where(it => it.title == title)
    else panic("there's no such order")
  (box, clearing) = (tab.bounding_box(wheel), tab.bounding_box(css("#clearing")))
  cover = Cover { top: 1.0 - clearing.height / box.height, right: 1.0 - clearing.width / box.width }
  Camera(box.width, box.height, order.blank(), cover: cover)
}

pub fn pixel(tab: BrowserTab, x: F64, y: F64) -> Point { camera_of(tab).to_pixel(Point(x, y)) }

// Reads a label such as "Fin rib, flipped and turned 6°, 42 mm up and 53.9 mm out".
pub fn held_pose(tab: BrowserTab) -> Pose {
  label = tab.name_of(wheel).replace("°,", "")
  numbers = label.words().list().filter_map(word => word.to_float())
  Pose {
    rib: Rib.all.first_where(rib => label.starts_with(rib.label)) else panic("no rib is held"),
    is_flipped: label.contains("flipped"),
    notch: numbers[0].to_int_clamped() / 3,
    row: numbers[1].to_int_clamped(),
    distance: to_tenths(numbers[2]),
  }
}

pub fn color_at(tab: BrowserTab, x: F64, y: F64) -> TestColor {
  wait(400ms)
  at = pixel(tab, x, y)
  tab.color_at(wheel, at.x, at.y)
}

// The wall is a bluish green, and clay is reddish however it's shaded.
pub fn is_clay(color: TestColor) -> Bool { color.r > color.g + 10 }

// Returns the presses, the par and the progress.
pub fn figures(tab: BrowserTab) -> List<Text> { tab.texts(css(".ticket dd")) }

// This is empty while the advice is hidden.
pub fn advice(tab: BrowserTab) -> Text { tab.texts(css("#advice")).join("") }

pub fn click_times(tab: BrowserTab, target: Str, times: Int) {
  for _ in 0..times { tab.click(target) }
}

pub fn point_at(tab: BrowserTab, place: Point) {
  at = pixel(tab, place.x, place.y)
  tab.point_at(wheel, at.x, at.y)
}

pub fn drag(tab: BrowserTab, from: Point, to: Point) {
  point_at(tab, from)
  tab.pointer_down()
  point_at(tab, to)
  tab.pointer_up()
}

fn turn_by_knob(tab: BrowserTab, notch: Int) {
  held = held_pose(tab)
  start = knob.place(held, knob.resting_bearing, camera_of(tab))
  arm = start.minus(held.middle()).turned(F64(3 * (notch - held.notch)))
  drag(tab, start, held.middle().plus(arm))
}

// Takes a rib to a pose that rests on the outline, with a drag that goes 4 mm too far.
pub fn hold_by_mouse(tab: BrowserTab, wanted: Pose) {
  tab.click(wanted.rib.label)
  if held_pose(tab).is_flipped != wanted.is_flipped { tab.click("Flip") }
  turn_by_knob(tab, wanted.notch)
  drag(tab, held_pose(tab).middle(), wanted.middle().minus(Point(4, 0)))
  expect held_pose(tab) == wanted
}

// Presses keys that are written as in "s left p".
pub fn press_keys(tab: BrowserTab, keys: Str) {
  for key in keys.words() { tab.press(key) }
}

// Glazes the pot, whether or not it's finished.
pub fn glaze_anyway(tab: BrowserTab) {
  tab.click("Glaze")
  if tab.is_visible("Glaze it anyway") { tab.click("Glaze it anyway") }
}

// Presses those keys, glazes the pot, and waits for the verdict.
pub fn fire_after(tab: BrowserTab, keys: Str) {
  press_keys(tab, keys)
  glaze_anyway(tab)
  tab.set_frame_rate(1)
  wait(5s)
  tab.set_frame_rate(5)
}

pub fn saved_piece(tab: BrowserTab, order: Order) -> Piece? {
  json.decode<Shelf>(try tab.stored(:local, "shelf")).piece_for(order)
}

pub const goes_on_shelf = "This one goes on your shelf."
pub const keeps_better = "Your shelf keeps your better pot."

// What the verdict says that the shelf did with the pot.
pub fn fate(tab: BrowserTab) -> Text { tab.texts(css(".verdict .fate")).join("") }

pub fn sixty_windows() -> List<(Int, Int)> {
  var windows = List<(Int, Int)>()
  for long in [568, 667, 900, 932, 1280] {
    for short in [320, 375, 430, 544, 545, 800] { windows += [(long, short), (short, long)] }
  }

  windows
}

// The last four are sizes that other tests of the layout use.
pub fn every_window() -> List<(Int, Int)> {
  sixty_windows() + [(320, 480), (360, 700), (740, 300), (1024, 640)]
}

pub fn is_inside(inner: BoundingBox, outer: BoundingBox) -> Bool {
  outer.x <= inner.x <= outer.x + outer.width - inner.width
    and outer.y <= inner.y <= outer.y + outer.height - inner.height
}
