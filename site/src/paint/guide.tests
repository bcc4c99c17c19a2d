import test_tabs { BrowserTab, TestColor, wait }
import ../player { advice, camera_of, held_pose, open_workshop, press_keys, wheel }
import ../rules/book
import ./camera { Camera }

with test_tabs

const cup = book.orders[0]
const solid_red = TestColor { r: 240, g: 34, b: 43, a: 255 }

// The wheel as it's painted at one moment. The rib is on the side where x is positive.
type Picture { tab: BrowserTab, camera: Camera }

fn picture_of(tab: BrowserTab) -> Picture {
  wait(400ms)
  Picture { tab, camera: camera_of(tab) }
}

fn Picture.at(self, x: F64, row: Int) -> TestColor {
  place = @camera.to_pixel(Point(x, F64(row)))
  @tab.color_at(wheel, place.x, place.y)
}

fn redness(color: TestColor) -> Int { color.r - color.g }

// Red that's seen through steel is still red, but a good deal lighter.
fn is_tinted_steel(color: TestColor) -> Bool { redness(color) > 100 and color.g > solid_red.g + 25 }

// The outline is at 39.1 mm in row 42. The kidney's middle is level with it, and 12.7 mm behind its
// edge, which rests at 39.1 mm too.
test "a rib that's deep in the cup shows through the red" {
  set_time_limit(2m)
  tab = open_workshop()
  press_keys(tab, "s {"left ".repeat(25)}")
  picture = picture_of(tab)
  expect advice(tab).starts_with("Gouge!")
  expect [-16.0, -26.0, -38.0].all(x => picture.at(x, 42) == solid_red)

  // The red beyond the rib's back is solid, which is how that side of its shape shows.
  expect [16.0, 22.0, 31.0].all(x => is_tinted_steel(picture.at(x, 42)))
  expect picture.at(36, 42) == solid_red
}

test "on a gouged cup, the red is only the 5 mm that would go next" {
  set_time_limit(2m)
  tab = open_workshop()
  press_keys(tab, "s {"left ".repeat(10)} p {"left ".repeat(5)}")
  wait(1s)
  picture = picture_of(tab)
  expect [-24.5, -26.5, -28.7].all(x => picture.at(x, 42) == solid_red)
  expect [-23.7, -29.5].all(x => picture.at(x, 42) != solid_red)
  expect is_tinted_steel(picture.at(26.5, 42))

  // What has gone is paler than that on both sides, but redder than what's outside the outline.
  for side in [-1.0, 1.0] {
    gone = redness(picture.at(side * 32.0, 42))
    expect redness(picture.at(side * 42.0, 42)) + 30 < gone < 80
  }
}
