import ./book

test "the clay that's shown only ever shrinks, and ends as the press left it" {
  order = book.orders[each(0..book.orders.size)]
  (blank, target) = (order.blank().clay, order.recipe[0])
  var stroke = Stroke(blank, target)
  expect stroke.clay() == blank
  while stroke.is_cutting() {
    before = stroke.clay()
    stroke.advance(0.07)
    for row, radius in stroke.clay().radii { expect radius <= before.radii[row] }
  }

  expect stroke.pose() == target and stroke.clay() == blank.pressed(target.edge())
}
