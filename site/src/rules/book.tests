import ./aim
import ./search

expect Set.of(orders.map(order => order.id)).size == orders.size
expect after(orders[0]).id == "bowl" and after(orders[8]).id == "cup"
expect orders[0].marks == [(0, 26), (19, 38), (43, 39), (65, 34), (83, 40)]

// No steel is more than 42 mm from its rib's middle, so a rib at 125 mm is clear of every outline.
expect orders.all(order => order.outline.all(radius => radius + 420 < 1250))

test "each order has three different ribs, and a blank that's too thick everywhere" {
  order = orders[each(0..orders.size)]
  expect Set.of(order.ribs).size == 3
  expect order.blank().fits().all(it => it == :thick)
  expect aim.is_in_reach(order.first_pose(), order.blank())
  expect not order.blank().clay.is_cut_by(order.first_pose().edge())
}

test "the search finds each par, and can't beat it" {
  set_time_limit(5m)
  order = orders[each(0..orders.size)]
  expect search.shortest_recipe(order.blank(), order.ribs, order.par())?.size == order.par()
}

test "an order can't be made if its recipe stops short, gouges or borrows a rib" {
  var short = copy orders[0], gouging = copy orders[0], borrowing = copy orders[0]
  short.recipe.truncate(1)
  gouging.recipe[0].distance -= 1
  borrowing.ribs[0] = :anvil
  expect orders[0].can_be_made()
  expect not (short.can_be_made() or gouging.can_be_made() or borrowing.can_be_made())
}

// A tube of 40 rows, which one press of the fin's straight side would finish.
fn tube_made_by(pose: Pose, radius: Int = 400) -> Order {
  Order { ..orders[0], outline: List.filled(40, radius), recipe: [pose] }
}

test "an order can't be made by a recipe that works, but that no player could follow" {
  fin = Pose { rib: :fin, row: 2, distance: 540 }
  expect tube_made_by(fin).can_be_made()

  through_wheel = tube_made_by(Pose { ..fin, row: 1 })
  too_far_out = tube_made_by(Pose { ..fin, distance: 1251 }, radius: 1111)
  in_core = tube_made_by(Pose { ..fin, distance: 189 }, radius: 49)
  off_the_line = tube_made_by(Pose { ..fin, distance: 541 })
  for order in [through_wheel, too_far_out, in_core, off_the_line] {
    expect order.blank().pressed_with_all(order.recipe_edges()).matches_order()
    expect not order.can_be_made()
  }
}

test "hints finish a pot, whatever safe presses came first" (pick: u8, tries: [(u8, u8); 3]) {
  order = orders[pick % orders.size]
  var pot = order.blank()
  for index, (notch, row) in tries {
    pot = pot.pressed(aim.moved(Pose { rib: order.ribs[index], notch, row }, :snug, pot).edge())
  }

  for _ in 0..order.par() {
    if order.hint(pot) is some(pose) { pot = pot.pressed(pose.edge()) }
  }

  expect pot.matches_order() and order.hint(pot) is none
}
