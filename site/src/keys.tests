import test_tabs { css, wait }
import ./player { advice, figures, gouge_warning, open_workshop, press_keys, wheel_canvas }
import ./rules/book
import ./rules/pose { Pose }
import ./rules/pot { Pot }

with test_tabs

test "the cup can be made at par by keys alone, for three stars" {
  set_time_limit(2m)
  tab = open_workshop()

  // A hint on an earlier blank isn't held against this one.
  tab.press("h")
  tab.click("New blank")
  press_keys(tab, "2 f d d {"up ".repeat(42)} s p p")
  press_keys(tab, "1 {"down ".repeat(59)} {"a ".repeat(58)} p g")
  wait(5s)
  expect tab.texts(css(".verdict :is(h2, .score)")) == ["A masterwork", "2 presses, and par is 2."]
  expect tab.texts(css("#tally")) == ["3 of 27 stars"]
}

fn move_by_key(edit pose: Pose, pot: Pot, key: Str, times: Int = 1) {
  some(:move(move)) = commands.first_where(it => it.keys == key)?.id else panic("it isn't a move")
  for _ in 0..times { pose = aim.moved(pose, move, pot) }
}

// This takes thousands of keys, which is too slow in a browser. hand.tests makes them on the page.
test "every order can be made at par by the moves that the keys stand for" {
  set_time_limit(2m)
  order = book.orders[each(0..book.orders.size)]
  var pot = order.blank(), pose = order.first_pose()
  for wanted in order.recipe {
    pose = aim.moved(pose, :swap(wanted.rib), pot)
    if pose.is_flipped != wanted.is_flipped { move_by_key(edit pose, pot, "f") }
    move_by_key(edit pose, pot, "a", (wanted.notch - pose.notch).floor_mod(120))
    rows = wanted.row - pose.row
    move_by_key(edit pose, pot, if rows > 0 { "up" } else { "down" }, rows.abs())
    move_by_key(edit pose, pot, "s")
    expect pose == wanted
    pot = pot.pressed(pose.edge())
  }

  expect pot.matches_order() and pot.presses == order.par()
}

test "one step in from the line brings the warning, and one step out clears it" {
  set_time_limit(2m)
  tab = open_workshop()
  press_keys(tab, "3 s left")
  expect advice(tab) == gouge_warning
  tab.press("right")
  expect advice(tab) == "Press here, and 39% will be on the line."
  press_keys(tab, "right right right")
  expect advice(tab) == "This takes clay, but stops short of the line."
}

test "keys don't glaze a blank, or change a pot that's fired" {
  set_time_limit(2m)
  tab = open_workshop()
  press_keys(tab, "g p z h p h p g z left p g")
  expect figures(tab) == ["2", "2", "100%"]
  expect tab.name_of(wheel_canvas) == "The glazed pot"
}

test "keys do nothing behind the instructions" {
  set_time_limit(2m)
  tab = open_workshop()
  tab.click("How to play")
  press_keys(tab, "s p")
  tab.click("Back to the wheel")
  expect figures(tab)[0] == "0"
  press_keys(tab, "s p")
  expect figures(tab)[0] == "1"
}
