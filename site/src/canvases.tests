// How the page tests look at a canvas, and point at it. A place is in millimeters from the middle
// of the pot's foot. The rib and the marks are on the side where x is positive.
import test_tabs { BrowserTab, TestColor, css, wait }
import ./paint/camera { Camera, Cover }
import ./paint/knob
import ./paint/sheet { sheet_camera }
import ./player { held_pose, saved_orders, sheet_canvas, title_on_wheel, wheel_canvas }
import ./rules/book
import ./rules/point { Point }
import ./rules/pose { Pose }

pub const gouge_red = TestColor { r: 240, g: 34, b: 43, a: 255 }

// The wall is a bluish green, and clay is reddish however it's shaded.
pub fn is_clay(color: TestColor) -> Bool { color.r > color.g + 10 }

// Celadon is green, and the sheet's paper is cream.
pub fn is_celadon(color: TestColor) -> Bool { color.g > color.r + 8 }

// A canvas, as it's laid out at one moment.
pub data Picture { tab: BrowserTab, canvas: Text, camera: Camera }

pub fn wheel_picture(tab: BrowserTab) -> Picture {
  title = title_on_wheel(tab)
  order = book.orders.first_where(it => it.title == title)
    else saved_orders(tab).first_where(it => it.title == title)
    else panic("there's no such order")
  (box, clearing) = (tab.bounding_box(wheel_canvas), tab.bounding_box(css("#clearing")))
  cover = Cover { top: 1.0 - clearing.height / box.height, right: 1.0 - clearing.width / box.width }
  camera = Camera(box.width, box.height, order.blank(), cover: cover)
  Picture { tab, canvas: wheel_canvas, camera }
}

pub fn sheet_picture(tab: BrowserTab) -> Picture {
  box = tab.bounding_box(sheet_canvas)
  Picture { tab, canvas: sheet_canvas, camera: sheet_camera(box.width, box.height) }
}

pub fn Picture.pixel(self, x: F64, y: F64) -> Point { @camera.to_pixel(Point(x, y)) }

pub fn Picture.color_at(self, x: F64, y: F64) -> TestColor {
  at = @pixel(x, y)
  @tab.color_at(@canvas, at.x, at.y)
}

pub fn wait_for_paint() { wait(400ms) }

// These two wait for the latest change to be painted, and then read one place.
pub fn wheel_color(tab: BrowserTab, x: F64, y: F64) -> TestColor {
  wait_for_paint()
  wheel_picture(tab).color_at(x, y)
}

pub fn sheet_color(tab: BrowserTab, x: F64, y: F64) -> TestColor {
  wait_for_paint()
  sheet_picture(tab).color_at(x, y)
}

// A niche has no scale, so it's read by shares of its width and its height.
pub fn niche_color(tab: BrowserTab, canvas: Str, across: F64, down: F64) -> TestColor {
  box = tab.bounding_box(canvas)
  tab.color_at(canvas, box.width * across, box.height * down)
}

pub fn Picture.point_at(self, place: Point) {
  at = @pixel(place.x, place.y)
  @tab.point_at(@canvas, at.x, at.y)
}

pub fn Picture.drag(self, from: Point, to: Point) {
  @point_at(from)
  @tab.pointer_down()
  @point_at(to)
  @tab.pointer_up()
}

pub fn Picture.drag_by_finger(self, from: Point, to: Point) {
  (start, end) = (@pixel(from.x, from.y), @pixel(to.x, to.y))
  @tab.finger_down(@canvas, start.x, start.y)
  @tab.finger_move(@canvas, end.x, end.y)
  @tab.finger_up()
}

pub fn knob_middle(tab: BrowserTab) -> Point {
  knob.place(held_pose(tab), knob.resting_bearing, wheel_picture(tab).camera)
}

fn turn_by_knob(tab: BrowserTab, notch: Int) {
  (held, start) = (held_pose(tab), knob_middle(tab))
  arm = start.minus(held.middle()).turned(F64(3 * (notch - held.notch)))
  wheel_picture(tab).drag(start, held.middle().plus(arm))
}

// Takes a rib to a pose that rests on the outline, with a drag that goes 4 mm too far.
pub fn hold_by_mouse(tab: BrowserTab, wanted: Pose) {
  tab.click(wanted.rib.label)
  if held_pose(tab).is_flipped != wanted.is_flipped { tab.click("Flip") }
  turn_by_knob(tab, wanted.notch)
  wheel_picture(tab).drag(held_pose(tab).middle(), wanted.middle().minus(Point(4, 0)))
  expect held_pose(tab) == wanted
}
