import test_tabs { BrowserTab, TestColor, css, wait }
import ../drafter { draw, groove, take_order, type_marks }
import ../player { open_workshop }
import ../rules/point { Point }

with test_tabs

const paper = css("#sheet")

// Places are a radius and a height, in millimeters.
fn pixel(tab: BrowserTab, x: F64, y: F64) -> Point {
  box = tab.bounding_box(paper)
  sheet_camera(box.width, box.height).to_pixel(Point(x, y))
}

fn color_at(tab: BrowserTab, x: F64, y: F64) -> TestColor {
  wait(400ms)
  at = pixel(tab, x, y)
  tab.color_at(paper, at.x, at.y)
}

// Celadon is green, and the paper is cream.
fn is_pot(color: TestColor) -> Bool { color.g > color.r + 8 }

fn is_red(color: TestColor) -> Bool { (color.r, color.g, color.b) == (240, 34, 43) }

test "the pot is redrawn as its numbers are typed, with a smooth curve" {
  set_time_limit(2m)
  tab = open_workshop()
  tab.click("Draw an order")
  expect is_pot(color_at(tab, -37, 31)) and not is_pot(color_at(tab, -42, 31))

  // Straight lines would be at 40 mm in row 20, where the curve is at 45.
  type_marks(tab, [(0, 20), (40, 60), (80, 20)])
  expect is_pot(color_at(tab, -43, 20)) and not is_pot(color_at(tab, -47, 20))
}

test "every stretch that's out of reach is marked, until the drawing changes" {
  set_time_limit(3m)
  tab = open_workshop()
  draw(
    tab,
    "Grooves",
    groove[..6] + [(70, 50), (75, 50), (80, 38), (85, 50), (90, 50), (110, 50)],
    [:kidney, :wave, :ginkgo],
  )
  expect not is_red(color_at(tab, -38, 35))
  expect take_order(tab) == "These ribs can't reach the outline from 33 to 37 mm up."
  expect tab.name_of(paper)
    == "Your drawing, out of reach from 33 to 37 mm up and from 78 to 82 mm up"
  for height in [35.0, 80.0] { expect is_red(color_at(tab, -38, height)) }
  for height in [30.0, 40.0, 75.0] { expect not is_red(color_at(tab, -50, height)) }

  tab.type("Mark 1 radius", "49")
  expect not is_red(color_at(tab, -38, 35)) and tab.name_of(paper) == "Your drawing"
}

test "a single row that's out of reach is marked, even on a small phone" {
  set_time_limit(3m)
  tab = open_workshop()
  tab.resize(320, 568)
  draw(tab, "Groove", groove, [:kidney, :wave, :anvil])
  expect take_order(tab) == "These ribs can't reach the outline at 35 mm up."
  expect is_red(color_at(tab, -38, 35)) and not is_red(color_at(tab, -50, 25))
}

test "an outline that's too wide is red there, and no numbers stop the painting" {
  set_time_limit(3m)
  tab = open_workshop()
  tab.click("Draw an order")
  for marks in [[(0, 0), (1, 0)], [(9, 80), (9, 3)], [(-4, 30), (999_999_999, 30)]] {
    type_marks(tab, marks)
    expect not is_pot(color_at(tab, -20, 31))
  }

  type_marks(tab, [(0, 40), (10, 60), (50, 60), (60, 40)])
  expect is_red(color_at(tab, -76, 30)) and not is_red(color_at(tab, -60, 10))
}
