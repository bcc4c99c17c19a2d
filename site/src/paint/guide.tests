import test_tabs { TestColor, wait }
import ../canvases { gouge_red, wait_for_paint, wheel_picture }
import ../player { advice, held_pose, open_order, open_workshop, press_keys }
import ../rules/book

with test_tabs

const cup = book.orders[0]

fn redness(color: TestColor) -> Int { color.r - color.g }

// Red that's seen through steel is still red, but a good deal lighter.
fn is_tinted_steel(color: TestColor) -> Bool { redness(color) > 100 and color.g > gouge_red.g + 25 }

// The outline is at 39.1 mm in row 42. The kidney's middle is level with it, and 12.7 mm behind its
// edge, which rests at 39.1 mm too.
test "a rib that's deep in the cup shows through the red" {
  set_time_limit(2m)
  tab = open_workshop()
  press_keys(tab, "s {"left ".repeat(25)}")
  wait_for_paint()
  picture = wheel_picture(tab)
  expect advice(tab).starts_with("Gouge!")
  expect [-16.0, -26.0, -38.0].all(x => picture.color_at(x, 42) == gouge_red)

  // The red beyond the rib's back is solid, which is how that side of its shape shows.
  expect [16.0, 22.0, 31.0].all(x => is_tinted_steel(picture.color_at(x, 42)))
  expect picture.color_at(36, 42) == gouge_red
}

test "on a gouged cup, the red is only the 5 mm that would go next" {
  set_time_limit(2m)
  tab = open_workshop()
  press_keys(tab, "s {"left ".repeat(10)} p {"left ".repeat(5)}")
  wait(1s)
  wait_for_paint()
  picture = wheel_picture(tab)
  expect [-24.5, -26.5, -28.7].all(x => picture.color_at(x, 42) == gouge_red)
  expect [-23.7, -29.5].all(x => picture.color_at(x, 42) != gouge_red)
  expect is_tinted_steel(picture.color_at(26.5, 42))

  // What has gone is paler than that on both sides, but redder than what's outside the outline.
  for side in [-1.0, 1.0] {
    gone = redness(picture.color_at(side * 32.0, 42))
    expect redness(picture.color_at(side * 42.0, 42)) + 30 < gone < 80
  }
}

// Each order has its own rib and depth, and every other one has been gouged already.
test "in every order, red marks the clay to be gouged and stops at its end, and the rib shows" {
  set_time_limit(3m)
  pick = each(0..book.orders.size)
  order = book.orders[pick]
  tab = open_order(order)
  var clay = order.blank().clay
  press_keys(tab, "{pick % 3 + 1} s")
  if pick % 2 == 1 {
    press_keys(tab, "left left p")
    clay = clay.pressed(held_pose(tab).edge())
  }

  press_keys(tab, "left ".repeat(5 + pick))
  wait(3s)
  wait_for_paint()
  (picture, edge) = (wheel_picture(tab), held_pose(tab).edge())
  ends = List.filled_by(clay.height(), row => to_mm(min(clay.radii[row], order.outline[row])))
  var marked_rows = 0
  for row in 1..clay.height() - 1 by 4 {
    expect picture.color_at(-0.4 - (ends[row - 1..row + 2].max() else 0.0), F64(row)) != gouge_red
    start = to_mm(edge.reach(row) else continue)
    if ends[row] - start < 4.0 { continue }
    expect picture.color_at(-(start + ends[row]) / 2.0, F64(row)) == gouge_red

    // A rib's tips are too thin to have steel 2 mm behind the edge.
    if not (2 <= row - edge.bottom < edge.distances.size - 2) { continue }
    expect is_tinted_steel(picture.color_at(start + 2.0, F64(row)))
    marked_rows += 1
  }

  expect marked_rows > 0
}

test "a gouge of a tenth of a millimeter has a solid mark that's 1.3 mm wide, on both sides" {
  set_time_limit(2m)
  tab = open_workshop()
  tab.resize(1280, 1400, pixel_ratio: 2.0)
  press_keys(tab, "s left {"up ".repeat(8)}")
  edge = held_pose(tab).edge()
  expect cup.blank().clearance(edge) == -1

  row = cup.blank().pressed(edge).fits().find(:gouged) else panic("it's a gouge")
  wait_for_paint()
  picture = wheel_picture(tab)
  for side in [-1.0, 1.0] {
    across = List.filled_by(41, tenth => side * to_mm(cup.outline[row] - 20 + tenth))

    // A blurred pixel is lost at each side of the mark.
    expect across.count(x => picture.color_at(x, F64(row)) == gouge_red) >= 11
  }
}
