import ./book
import ./curve { Mark, outline_through }
import ./planner { plan }
import ./ribs { Rib }

pub fn planned(name: Str, marks: [Mark], ribs: [Rib]) -> OwnOrder {
  :recipe(recipe) = plan(outline_through(marks), ribs) else panic("it's out of reach")
  OwnOrder { id: "own-{name}", drawing: Drawing { name, marks, ribs }, recipe }
}

// The tea cup under another name, which needs no planning.
pub fn twin(name: Str) -> OwnOrder {
  cup = book.orders[0]
  drawing = Drawing { name, marks: cup.marks, ribs: cup.ribs }
  OwnOrder { id: "own-{name}", drawing, recipe: cup.recipe }
}

test "an own order is for yourself, in Celadon, with the outline of its marks" {
  made = twin("Twin").order()
  expect made is Order { title: "Twin", customer: "yourself", glaze: :celadon, .. }
  expect made.outline == book.orders[0].outline and made.par() == 2 and twin("Twin").is_valid()
}

test "an order isn't valid if it breaks a limit, or its recipe doesn't make it in just par" {
  var own = twin("Twin")
  match each(0..9) {
    0 => own.drawing.name = " Twin"
    1 => own.drawing.ribs.truncate(2)
    2 => own.drawing.ribs[0] = :anvil
    3 => own.drawing.marks[2].1 += 3
    4 => own.drawing.marks.clear()
    5 => own.recipe.truncate(1)
    6 => own.recipe.clear()
    7 => own.recipe.push(copy own.recipe[0])
    else => own.recipe[0].distance -= 1
  }

  expect not own.is_valid()
}

test "no saved pose is too wild to be judged" (pose: Pose) {
  var own = twin("Twin")
  own.recipe.push(pose)
  expect not own.is_valid()
}

test "no pose that can be held is thought too wild" (rib: Rib, notch: u8, row: i16, distance: i16) {
  tallest = Order { ..book.orders[0], outline: List.filled(176, 80) }.blank()
  expect is_near_wheel(aim.within_reach(Pose { rib, notch: notch % 120, row, distance }, tallest))
}

test "the extreme orders are valid, and each rib begins in reach and clear of the blank" {
  set_time_limit(2m)
  (height, radius) = each((40, 8), (175, 8), (40, 70), (175, 70))
  own = planned("Extreme", [(0, radius), (height, radius)], [:fin, :kidney, :wave])
  blank = own.order().blank()
  expect own.is_valid() and blank.fits().all(it => it == :thick)
  for rib in Rib.all {
    pose = aim.at_rest(rib, blank)
    expect aim.is_in_reach(pose, blank) and not blank.clay.is_cut_by(pose.edge())
  }
}
