import random
import ./book
import ./curve { Mark, outline_through }
import ./drawing { Drawing }
import ./order { Order }
import ./pot { Pot }
import ./samples { beads, groove }
import ./search

fn order_for(marks: [Mark], ribs: [Rib; 3], recipe: [Pose] = []) -> Order {
  Order { ..book.orders[0], marks, outline: outline_through(marks), ribs, recipe }
}

// Returns par, once it has seen that a player could follow the recipe, and that hints give it.
fn checked_par(marks: [Mark], ribs: [Rib; 3]) -> Int {
  :recipe(recipe) = plan(outline_through(marks), ribs) else panic("it was refused")
  order = order_for(marks, ribs, recipe: recipe)
  var pot = order.blank()
  while order.hint(pot) is some(pose) {
    expect aim.moved(Pose { ..pose, distance: 1000 }, :snug, pot) == pose
    pot = pot.pressed(pose.edge())
  }

  expect order.can_be_made() and pot.matches_order() and pot.presses == order.par()
  order.par()
}

test "known drawings get their pars" {
  set_time_limit(2m)
  expect checked_par(book.orders[0].marks, [:fin, :wave, :anvil]) == 3
  expect checked_par([(0, 35), (60, 35)], [:kidney, :wave, :comma]) == 2
  expect checked_par([(0, 35), (60, 35)], [:fin, :kidney, :comma]) == 1
  expect checked_par(groove, [:kidney, :wave, :comma]) == 4
  expect checked_par([(0, 8), (40, 8)], [:fin, :kidney, :wave]) == 1
  expect checked_par([(0, 70), (175, 70)], [:fin, :kidney, :wave]) == 3
  expect checked_par(beads, [:kidney, :ginkgo, :comma]) <= 11
  expect checked_par([(0, 35), (175, 35)], [:kidney, :ginkgo, :comma]) <= 6
}

test "each of the nine, drawn again, has its own par" {
  set_time_limit(2m)
  order = book.orders[each(0..book.orders.size)]
  expect checked_par(order.marks, order.ribs) == order.par()
}

test "a groove that's too tight for the ribs is out of reach" {
  outline = outline_through(groove)
  expect plan(outline, [:kidney, :wave, :ginkgo]) == :out_of_reach([Run { start: 33, end: 38 }])
  expect plan(outline, [:kidney, :wave, :anvil]) == :out_of_reach([Run { start: 35, end: 36 }])
}

test "the order in which the ribs were chosen doesn't matter" {
  outline = outline_through(groove)
  expect plan(outline, [:comma, :wave, :kidney]) == plan(outline, [:kidney, :comma, :wave])
}

test "a rib that the core stops short of the outline can still be part of a recipe" {
  marks: List<Mark> = [(0, 10), (7, 19), (56, 26), (65, 9)]
  :recipe(recipe) = plan(outline_through(marks), [:fin, :comma, :anvil]) else panic("it's refused")
  expect not order_for(marks, [:fin, :comma, :anvil], recipe: recipe).rests_on_outline()
  expect checked_par(marks, [:fin, :comma, :anvil]) == 2
}

// The rest is a slow model, which moves and presses the ribs by the game's own rules. This lists
// which rows are on the line after each press that a player could make.
fn every_safe_press(blank: Pot, ribs: [Rib]) -> List<List<Bool>> {
  var seen = Set<List<Bool>>(), presses = List<List<Bool>>()
  for pose in search.snug_poses(blank, ribs) {
    after = blank.pressed(pose.edge())
    done = after.fits().map(it => it == :right)
    if after.is_gouged() or seen.has(done) { continue }
    seen.add(done)
    presses.push(done)
  }

  presses
}

// Works from the foot up, each press finishing the longest unbroken stretch that it can. Where
// presses tie, this tries them all, and so counts for the luckiest player.
fn presses_from_foot(presses: [List<Bool>], height: Int) -> Int {
  var pots = Set.of([List.filled(height, false)]), count = 0
  loop {
    var next = Set<List<Bool>>()
    for done in pots {
      lowest = done.find(false) else return count
      afters = presses
        .filter(press => press[lowest])
        .map(press => List.filled_by(height, row => done[row] or press[row]))
      longest = afters.map(after => after.find(false) else height).max()
      for after in afters {
        if (after.find(false) else height) == longest { next.add(after) }
      }
    }

    pots = next
    count += 1
  }
}

// Returns whether the drawing was accepted.
fn agrees_with_model(marks: [Mark], ribs: [Rib; 3]) -> Bool {
  blank = order_for(marks, ribs).blank()
  presses = every_safe_press(blank, ribs)
  missed = runs(blank.height(), row => not presses.any(press => press[row]))
  if missed.is_empty() {
    expect checked_par(marks, ribs) <= presses_from_foot(presses, blank.height())
  } else {
    expect plan(blank.outline, ribs) == :out_of_reach(missed)
  }

  missed.is_empty()
}

test "random drawings are refused just where the model can't reach, or get at most its par" {
  set_time_limit(5m)
  var generator = random.new(each(0..10))
  loop {
    var marks: List<Mark> = [(0, generator.between(8, 70))]
    for _ in 0..generator.between(2, 8) {
      (height, radius) = marks[marks.size - 1]
      marks.push((height + generator.between(5, 16), radius + generator.between(-14, 14)))
    }

    ribs = generator.sample(Rib.all, 3)
    if Drawing { name: "Any", marks, ribs }.fault() is none {
      _ = agrees_with_model(marks, [ribs[0], ribs[1], ribs[2]])
      return
    }
  }
}

test "the model agrees on two grooves, a narrow neck, and a tall string of beads" {
  set_time_limit(5m)
  grooves: List<Mark> = groove[..6] + [(50, 38), (55, 50), (60, 50)]
  match each(0..3) {
    0 => expect not agrees_with_model(grooves, [:kidney, :wave, :ginkgo])
    1 => expect agrees_with_model([(0, 8), (5, 22), (44, 38), (52, 9)], [:ginkgo, :kidney, :comma])
    else => expect agrees_with_model(beads, [:kidney, :ginkgo, :comma])
  }
}
