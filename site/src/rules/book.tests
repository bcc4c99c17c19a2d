import ./search

expect Set.of(orders.map(order => order.id)).size == orders.size

test "each order has three different ribs, and a blank that's too thick everywhere" {
  order = orders[each(0..orders.size)]
  expect Set.of(order.ribs).size == 3
  expect order.blank().fits().all(it => it == :thick)
}

test "no par can be beaten" {
  set_time_limit(5m)
  order = orders[each(0..orders.size)]
  expect search.shortest_recipe(order.blank(), order.ribs, order.par() - 1) is none
}

test "an order can't be made if its recipe stops short, gouges or borrows a rib" {
  var short = copy orders[0], gouging = copy orders[0], borrowing = copy orders[0]
  short.recipe.truncate(1)
  gouging.recipe[0].distance -= 1
  borrowing.ribs[0] = :anvil
  expect orders[0].can_be_made()
  expect not (short.can_be_made() or gouging.can_be_made() or borrowing.can_be_made())
}
