import test_tabs { BrowserTab, TestColor, wait }
import ../canvases { is_clay, wait_for_paint, wheel_color, wheel_picture }
import ../player { advice, held_pose, open_order, open_workshop, press_keys }
import ../rules/book
import ../rules/clay { to_mm }
import ../rules/ribs { Rib }

with test_tabs

const cup = book.orders[0]

// At 43 mm up, the cup's outline has a radius of 39 mm, and its blank has one of about 49 mm.
test "the blank is drawn, and is shaded outside the outline" {
  set_time_limit(2m)
  tab = open_workshop()
  expect is_clay(wheel_color(tab, -47, 43)) and not is_clay(wheel_color(tab, -52, 43))
  expect wheel_color(tab, -41, 43).r < wheel_color(tab, -37, 43).r - 30
}

// Steel is a pale, cool gray, whatever is behind it.
fn is_steel(color: TestColor) -> Bool { color.b > 120 and color.b > max(color.r, color.g) - 10 }

// Looks a millimeter to each side of the edge that cuts, in five rows.
fn expect_steel_along_edge(tab: BrowserTab, pose: Pose) {
  (picture, edge) = (wheel_picture(tab), pose.edge())
  for sixth in 1..=5 {
    index = edge.distances.size * sixth / 6
    (x, y) = (to_mm(edge.distances[index]), F64(edge.bottom + index))
    expect is_steel(picture.color_at(x + 1.0, y)) and not is_steel(picture.color_at(x - 1.0, y))
  }
}

test "each rib is drawn where its edge cuts, when it's turned and when it's flipped" {
  set_time_limit(5m)
  rib = each(Rib.all)
  tab = open_order(book.orders.first_where(it => it.ribs.has(rib)) else panic("no order has it"))

  // The rib stays off the line, where the forecast's glow would tint it.
  for step in [rib.label, "Turn left", "Turn left"] { tab.click(step) }
  wait_for_paint()
  expect_steel_along_edge(tab, held_pose(tab))

  tab.click("Flip")
  wait_for_paint()
  expect_steel_along_edge(tab, held_pose(tab))
}

test "a flipped rib is drawn flipped as it cuts, and leaves that edge in the clay" {
  set_time_limit(2m)
  tab = open_order(cup)
  for step in ["Wave", "Flip", "To the line", "Press"] { tab.click(step) }
  pose = held_pose(tab)
  var stroke = Stroke(cup.blank().clay, pose)
  stroke.advance(0.4)
  wait(400ms)
  expect_steel_along_edge(tab, stroke.pose())

  // The far side of the pot is clear of the rib.
  wait(3s)
  for row in [14, 26, 56, 70] {
    radius = to_mm(pose.edge().reach(row) else panic("the rib covers that row"))
    expect is_clay(wheel_color(tab, 1.0 - radius, F64(row)))
    expect not is_clay(wheel_color(tab, -1.0 - radius, F64(row)))
  }
}

// The fin leaves a wall of 39.9 mm from row 16 up. The outline is at 34 mm in row 65, and at 33 mm
// in row 10.
test "after a press, the shading covers the excess that's left, and no more" {
  set_time_limit(2m)
  tab = open_order(cup)
  for step in ["Fin", "To the line", "Press"] { tab.click(step) }
  wait(3s)
  expect wheel_color(tab, -36, 65).r < wheel_color(tab, -32, 65).r - 30
  expect wheel_color(tab, -35, 10).r < wheel_color(tab, -31, 10).r - 30

  (trimmed_away, bare_wall) = (wheel_color(tab, -46, 65), wheel_color(tab, -54, 65))
  expect (trimmed_away.g - bare_wall.g).abs() <= 4
}

// Looks up a line that's 10 mm outside the cup's blank.
fn shows_ribbon(tab: BrowserTab) -> Bool {
  picture = wheel_picture(tab)
  List.filled_by(25, step => F64(10 + 4 * step)).any(y => is_clay(picture.color_at(60, y)))
}

test "a ribbon curls away from a press, and then falls" {
  set_time_limit(2m)
  tab = open_order(cup)
  for step in ["Fin", "To the line"] { tab.click(step) }
  wait_for_paint()
  expect not shows_ribbon(tab)
  tab.click("Press")
  wait(1400ms)
  expect shows_ribbon(tab)
  wait(2s)
  expect not shows_ribbon(tab)
}

test "a redone press has its ribbon too" {
  set_time_limit(2m)
  tab = open_order(cup)
  press_keys(tab, "3 s p z 1 y")
  wait(1400ms)
  expect shows_ribbon(tab)
  wait(2s)
  expect not shows_ribbon(tab)
}

test "taking another order in the middle of a cut shows the new blank at once" {
  set_time_limit(2m)
  tab = open_order(cup)
  for step in ["Fin", "To the line", "Press", "Noodle bowl", "Scrap it"] { tab.click(step) }
  expect is_clay(wheel_color(tab, -70, 40)) and advice(tab).starts_with("Drag the rib")
}
