// What the page tests share. Places on the wheel are in millimeters from the middle of the foot.
import test_tabs { BrowserTab, TestColor, css, open_tab, wait }
import ./paint/camera { Camera }
import ./rules/book
import ./rules/point { Point }

pub const wheel = css("#wheel")

// The page opens at the tea cup.
pub fn open_workshop() -> BrowserTab {
  tab = open_tab("/")
  tab.set_frame_rate(5)
  tab
}

pub fn pixel(tab: BrowserTab, x: F64, y: F64) -> Point {
  box = tab.bounding_box(wheel)
  Camera(box.width, box.height, book.orders[0].blank()).to_pixel(Point(x, y))
}

pub fn color_at(tab: BrowserTab, x: F64, y: F64) -> TestColor {
  wait(400ms)
  at = pixel(tab, x, y)
  tab.color_at(wheel, at.x, at.y)
}

// The wall is a bluish green, and clay is reddish however it's shaded.
pub fn is_clay(color: TestColor) -> Bool { color.r > color.g + 10 }

// Returns the presses, the par and the progress.
pub fn figures(tab: BrowserTab) -> List<Text> { tab.texts(css(".ticket dd")) }

pub fn advice(tab: BrowserTab) -> Text { tab.texts(css("#advice")).join("") }

pub fn click_times(tab: BrowserTab, target: Str, times: Int) {
  for _ in 0..times { tab.click(target) }
}

pub fn point_at(tab: BrowserTab, place: Point) {
  at = pixel(tab, place.x, place.y)
  tab.point_at(wheel, at.x, at.y)
}

pub fn drag(tab: BrowserTab, from: Point, to: Point) {
  point_at(tab, from)
  tab.pointer_down()
  point_at(tab, to)
  tab.pointer_up()
}
