import test_tabs { TestColor }
import ../canvases { gouge_red, is_celadon, sheet_color }
import ../drafter { draw, try_order, type_marks }
import ../player { open_workshop, sheet_canvas }
import ../rules/samples { groove }

with test_tabs

fn is_red(color: TestColor) -> Bool { color == gouge_red }

test "the pot is redrawn as its numbers are typed, with a smooth curve" {
  set_time_limit(2m)
  tab = open_workshop()
  tab.click("Draw an order")
  expect is_celadon(sheet_color(tab, -37, 31)) and not is_celadon(sheet_color(tab, -42, 31))

  // Straight lines would be at 40 mm in row 20, where the curve is at 45.
  type_marks(tab, [(0, 20), (40, 60), (80, 20)])
  expect is_celadon(sheet_color(tab, -43, 20)) and not is_celadon(sheet_color(tab, -47, 20))
}

test "every stretch that's out of reach is marked, until the drawing changes" {
  set_time_limit(3m)
  tab = open_workshop()
  draw(
    tab,
    "Grooves",
    groove[..6] + [(70, 50), (75, 50), (80, 38), (85, 50), (90, 50), (110, 50)],
    [:kidney, :wave, :ginkgo],
  )
  expect not is_red(sheet_color(tab, -38, 35))
  expect try_order(tab) == "These ribs can't reach the outline from 33 to 37 mm up."
  expect tab.name_of(sheet_canvas)
    == "Your drawing, out of reach from 33 to 37 mm up and from 78 to 82 mm up"
  for height in [35.0, 80.0] { expect is_red(sheet_color(tab, -38, height)) }
  for height in [30.0, 40.0, 75.0] { expect not is_red(sheet_color(tab, -50, height)) }

  tab.type("Mark 1 radius", "49")
  expect not is_red(sheet_color(tab, -38, 35)) and tab.name_of(sheet_canvas) == "Your drawing"
}

test "a single row that's out of reach is marked, even on a small phone" {
  set_time_limit(3m)
  tab = open_workshop()
  tab.resize(320, 568)
  draw(tab, "Groove", groove, [:kidney, :wave, :anvil])
  expect try_order(tab) == "These ribs can't reach the outline at 35 mm up."
  expect is_red(sheet_color(tab, -38, 35)) and not is_red(sheet_color(tab, -50, 25))
}

test "an outline that's too wide is red there, and no numbers stop the painting" {
  set_time_limit(3m)
  tab = open_workshop()
  tab.click("Draw an order")
  for marks in [[(0, 0), (1, 0)], [(9, 80), (9, 3)], [(-4, 30), (999_999_999, 30)]] {
    type_marks(tab, marks)
    expect not is_celadon(sheet_color(tab, -20, 31))
  }

  type_marks(tab, [(0, 40), (10, 60), (50, 60), (60, 40)])
  expect is_red(sheet_color(tab, -76, 30)) and not is_red(sheet_color(tab, -60, 10))
}
