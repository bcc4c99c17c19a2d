// That the page fits the window, and that nothing on it covers what the player has to see.
import test_tabs { BoundingBox, BrowserTab, css, open_blank_tab, role, wait }
import ./canvases {
  gouge_red, is_clay, knob_middle, niche_color, sheet_picture, wheel_color, wheel_picture,
}
import ./paint/knob
import ./paint/pen { tilt }
import ./player {
  figures, fire_after, held_pose, is_inside, open_order, open_with_own, open_workshop, press_keys,
  sheet_canvas, wheel_canvas,
}
import ./rules/book
import ./rules/clay { to_mm }
import ./rules/order { Order }
import ./rules/own_order { planned }
import ./rules/point { Point }

with test_tabs

// The 64 sizes of window that the page has to fit. Most are tried both ways up.
fn every_window() -> List<(Int, Int)> {
  var windows: List<(Int, Int)> = [(320, 480), (360, 700), (740, 300), (1024, 640)]
  for long in [568, 667, 900, 932, 1280] {
    for short in [320, 375, 430, 544, 545, 800] { windows += [(long, short), (short, long)] }
  }

  windows
}

fn is_in_view(tab: BrowserTab, target: Str, width: Int, height: Int) -> Bool {
  tab.bounding_boxes(target).all(box => {
    min(box.x, box.y) >= 0.0
      and box.x + box.width <= F64(width)
      and box.y + box.height <= F64(height)
  })
}

test "the wheel and Press are in view together, on a phone or a small laptop" {
  set_time_limit(2m)
  (width, height) = each((360, 700), (1024, 640))
  tab = open_workshop()
  tab.resize(width, height)
  tab.click("Prize urn")
  wait(400ms)
  press = tab.bounding_box("Press")
  expect tab.bounding_box(wheel_canvas).y >= 0.0 and press.y + press.height <= F64(height)
  expect not tab.overflows_horizontally(css("html"))
}

test "a phone that's on its side shows the gouge warning and Press together" {
  set_time_limit(2m)
  tab = open_workshop()
  tab.resize(740, 300)
  press_keys(tab, "s left")
  tab.focus("Press anyway")
  expect is_in_view(tab, css("#advice.alarm"), 740, 300)
}

fn expect_playable(tab: BrowserTab, width: Int, height: Int) {
  tab.resize(width, height)
  tab.focus(role(:button, "How to play"))  // This scrolls to the top.
  (stage, tools) = (tab.bounding_box(wheel_canvas), tab.bounding_box(css(".tools")))
  expect max(stage.y + stage.height, tools.y + tools.height) - stage.y <= F64(height)
  expect not stage.overlaps(tools) and not tab.overflows_horizontally(css("html"))

  // A finger on the wheel drags the rib, so it needs somewhere else to scroll by.
  expect max(F64(width) - stage.width, F64(height) - stage.height) >= 100.0

  // The banner lets the pointer through to the wheel, so this fails if anything else is there.
  banner = tab.bounding_box(css("#advice.alarm"))
  tab.point_at(wheel_canvas, banner.x - stage.x + banner.width / 2.0, banner.y - stage.y + 10.0)
  expect is_in_view(tab, css("#advice.alarm"), width, height)
}

test "the wheel, its warning and the tools fit in the window, whichever way it's turned" {
  set_time_limit(5m)
  tab = open_workshop()
  tab.click("Candlestick")
  press_keys(tab, "s left")

  // At 320x480, the wheel and the four lines of tools are taller than the window, so it scrolls.
  for (width, height) in every_window().filter(size => size != (320, 480)) {
    expect_playable(tab, width, height)
  }
}

// Where a rectangle of the wheel's picture is in the window.
fn box_in_window(tab: BrowserTab, top_left: Point, bottom_right: Point) -> BoundingBox {
  (camera, stage) = (wheel_picture(tab).camera, tab.bounding_box(wheel_canvas))
  (from, to) = (camera.to_pixel(top_left), camera.to_pixel(bottom_right))
  BoundingBox {
    x: stage.x + from.x,
    y: stage.y + from.y,
    width: to.x - from.x,
    height: to.y - from.y,
  }
}

fn pot_reach(order: Order) -> F64 { to_mm(order.blank().clay.radii.max() else 0) }

// This holds the blank, and so every pot that can be made of it.
fn pot_box(tab: BrowserTab, order: Order) -> BoundingBox {
  widest = pot_reach(order)
  top = F64(order.outline.size) + tilt * widest
  box_in_window(tab, Point(-widest, top), Point(widest, -tilt * widest))
}

fn knob_box(tab: BrowserTab) -> BoundingBox {
  (middle, corner) = (knob_middle(tab), Point(knob.radius, -knob.radius))
  box_in_window(tab, middle.minus(corner), middle.plus(corner))
}

fn expect_apart_on_stage(tab: BrowserTab, words: Str, things: [BoundingBox]) {
  (cover, stage) = (tab.bounding_box(words), tab.bounding_box(wheel_canvas))
  expect is_inside(cover, stage)
  for thing in things { expect is_inside(thing, stage) and not thing.overlaps(cover) }
}

fn is_knob_painted(tab: BrowserTab) -> Bool {
  middle = knob_middle(tab)
  color = wheel_color(tab, middle.x, middle.y)
  (color.r, color.g, color.b) == (244, 234, 214)
}

const urn = book.orders[8]

test "on a small phone, the banner leaves the urn's rim, its red mark and the knob in sight" {
  set_time_limit(5m)
  tab = open_order(urn)
  tab.resize(320, 568)
  press_keys(tab, "{"up ".repeat(90)} s left")
  tab.resize(320, 568, pixel_ratio: 2.0)  // The mark is read on a phone's finer screen.
  expect is_in_view(tab, wheel_canvas, 320, 568) and is_knob_painted(tab)
  expect_apart_on_stage(tab, css("#advice.alarm"), [pot_box(tab, urn), knob_box(tab)])

  row = urn.blank().pressed(held_pose(tab).edge()).fits().find(:gouged) else panic("it's a gouge")
  mark = wheel_color(tab, 0.7 - to_mm(urn.outline[row]), F64(row) + 0.5)
  expect row > 165 and mark == gouge_red
}

test "on a small phone that's on its side, the verdict leaves the whole urn in sight" {
  set_time_limit(2m)
  tab = open_order(urn)
  tab.resize(568, 320)
  fire_after(tab, "h p ".repeat(6))
  expect is_in_view(tab, wheel_canvas, 568, 320)
  expect_apart_on_stage(tab, css(".verdict"), [pot_box(tab, urn)])
}

// Painting is slow, so each window's picture is only compared with its boxes for one of the orders.
test "in every window and order, the banner covers neither the pot nor the knob" {
  set_time_limit(15m)
  pick = each(0..book.orders.size)
  order = book.orders[pick]
  tab = open_order(order)
  wheel_picture(tab).drag(held_pose(tab).middle(), Point(10, F64(order.outline.size)))
  tab.press("left")  // At a narrow neck, the drag stops on the outline.
  for index, (width, height) in every_window() {
    tab.resize(width, height)
    expect_apart_on_stage(tab, css("#advice.alarm"), [pot_box(tab, order), knob_box(tab)])
    if index % book.orders.size == pick { expect is_knob_painted(tab) }
  }
}

test "the pot holds still, however many lines the advice takes" {
  set_time_limit(2m)
  (width, height) = each((568, 320), (667, 375), (320, 568), (932, 545))
  tab = open_workshop()
  tab.resize(width, height)
  before = wheel_picture(tab).camera
  for keys in ["3 s", "left", "right p f", "left p", "z z h p h p"] {
    press_keys(tab, keys)
    expect wheel_picture(tab).camera == before
  }
}

fn expect_verdict_off_pot(tab: BrowserTab, order: Order, pick: Int) {
  tab.click("Oxblood")
  for index, (width, height) in every_window() {
    tab.resize(width, height)
    pot = pot_box(tab, order)
    expect_apart_on_stage(tab, css(".verdict"), [pot])
    expect max(pot.width, pot.height) >= 90.0 and not tab.overflows_horizontally(css(".verdict"))
    if index % book.orders.size == pick {
      side = to_mm(order.outline[10])
      expect is_clay(wheel_color(tab, side - 4.0, 10))
        and not is_clay(wheel_color(tab, pot_reach(order) + 2.0, 10))
    }
  }
}

test "in every window and order, the verdict is whole and doesn't cover the pot" {
  set_time_limit(15m)
  pick = each(0..book.orders.size)
  order = book.orders[pick]
  tab = open_order(order)
  fire_after(tab, "h p ".repeat(order.par()))
  expect_verdict_off_pot(tab, order, pick)
}

test "nor does the verdict on a wide pot that's gouged, and isn't kept" {
  set_time_limit(5m)
  tab = open_order(book.orders[1])
  fire_after(tab, "h p h p")
  tab.click("Try again")
  fire_after(tab, "s left p")
  expect_verdict_off_pot(tab, book.orders[1], 1)
}

// Opens the page at the smallest, the largest, the thinnest or the flattest order that can be
// drawn.
fn open_extreme(pick: Int) -> (BrowserTab, Order) {
  (height, radius) = [(40, 8), (175, 70), (175, 8), (40, 70)][pick]
  own = planned("W".repeat(20), [(0, radius), (height, radius)], [:fin, :kidney, :wave])
  tab = open_with_own([own])
  tab.click(own.drawing.name)
  (tab, own.order())
}

test "in every window, the banner and the verdict stay off the extremes of the player's orders" {
  set_time_limit(15m)
  pick = each(0..4)
  (tab, order) = open_extreme(pick)
  windows = if pick < 2 { every_window() } else { [(320, 568), (568, 320)] }
  wheel_picture(tab).drag(held_pose(tab).middle(), Point(10, F64(order.outline.size)))
  tab.press("left")
  for (width, height) in windows {
    tab.resize(width, height)
    expect_apart_on_stage(tab, css("#advice.alarm"), [pot_box(tab, order), knob_box(tab)])
  }

  tab.resize(568, 320)
  fire_after(tab, "h p ".repeat(order.par()))
  for (width, height) in windows {
    tab.resize(width, height)
    expect_apart_on_stage(tab, css(".verdict"), [pot_box(tab, order)])
  }
}

// Returns how opaque the shelf's picture is at its top, at its bottom, and just above the foot.
fn miniature_opacities(tab: BrowserTab) -> List<Int> {
  [0.001, 0.999, 0.9].map(down => niche_color(tab, css(".own canvas"), 0.5, down).a)
}

test "on a small phone, the smallest and the largest pots are whole on the wheel and the shelf" {
  set_time_limit(5m)
  (width, height) = each((320, 568), (568, 320))
  pick = each(0, 1)
  (tab, order) = open_extreme(pick)
  tab.resize(width, height)
  expect_apart_on_stage(tab, css("#advice"), [pot_box(tab, order), knob_box(tab)])
  expect miniature_opacities(tab)[..2] == [0, 0]
  press_keys(tab, "s left")
  expect_playable(tab, width, height)
  expect is_in_view(tab, wheel_canvas, width, height)

  fire_after(tab, "h p ".repeat(order.par()))
  expect miniature_opacities(tab) == [0, 0, 255] and not tab.overflows_horizontally(css("html"))
}

fn expect_redo_beside_undo(tab: BrowserTab) {
  (undo, redo) = (tab.bounding_box("Undo"), tab.bounding_box("Redo"))
  expect redo.y == undo.y and -0.1 < redo.x - undo.x - undo.width < 4.0
  expect is_inside(redo, tab.bounding_box(css(".tools")))
  expect not tab.overflows_horizontally("Redo")
}

test "a tap on Redo makes the press again, on a phone or a laptop" {
  set_time_limit(2m)
  (width, height) = each((320, 568), (568, 320), (390, 800), (1280, 800))
  tab = open_blank_tab()
  tab.add_touch_screen()
  tab.resize(width, height)
  tab.visit("/")
  tab.set_frame_rate(5)
  press_keys(tab, "h p z")
  expect_redo_beside_undo(tab)
  tab.tap("Redo")
  expect figures(tab) == ["1", "2", "69%"]

  // A touch screen isn't shown the list of keys.
  tab.tap("How to play")
  expect tab.has_text(css(".help"), "Redo, or Y,")
}

test "in every window, Redo is beside Undo, and the bench has no more lines than it needs" {
  set_time_limit(5m)
  tab = open_workshop()
  press_keys(tab, "s left")
  for (width, height) in every_window() + [(390, 800), (901, 800), (1241, 800)] {
    tab.resize(width, height)
    expect_redo_beside_undo(tab)
    for label in ["Press anyway", "Glaze"] { expect not tab.overflows_horizontally(label) }

    bench = tab.bounding_box(css(".tools"))
    lines = if bench.width < 360.0 { 4.0 } else if bench.width < 800.0 { 2.0 } else { 1.0 }
    expect bench.height <= 60.0 * lines + 30.0
  }
}

test "in every window, the board fits, a finger can drag a mark, and each control can be reached" {
  set_time_limit(15m)
  share = each(0..4)
  tab = open_workshop()
  for step in ["Prize urn", "Draw an order"] { tab.click(step) }
  for index, (width, height) in every_window() {
    if index % 4 != share { continue }
    tab.resize(width, height)
    tab.type("Mark 7 radius", "54")
    sheet_picture(tab).drag_by_finger(Point(54, 95), Point(44, 95))
    expect tab.value("Mark 7 radius") == "44"

    // The longest refusal leaves the least room.
    tab.type("Mark 7 radius", "71")
    tab.click("Take the order")
    window = BoundingBox { x: 0, y: 0, width: F64(width), height: F64(height) }
    (sheet, fields) = (tab.bounding_box(sheet_canvas), tab.bounding_box(css(".fields")))
    expect min(sheet.width, sheet.height) >= 200.0 and fields.height >= 110.0
    expect is_inside(sheet, window) and is_inside(fields, window) and not sheet.overlaps(fields)
    for box in tab.bounding_boxes(css(".board > :is(header, footer) :is(button, p)")) {
      expect is_inside(box, window) and not box.overlaps(sheet) and not box.overlaps(fields)
    }

    expect not tab.overflows_horizontally(css(".board, .board > *, .ribs button"))
    for control in ["Name", "Add a mark"] {
      tab.focus(control)
      expect tab.bounding_box(control).overlaps(fields)
    }
  }
}
