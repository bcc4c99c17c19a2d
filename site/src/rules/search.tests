// Finds the fewest presses that finish a pot, by trying every way to hold each rib. The book's
// recipes came from here, and its tests use this to check that no par can be beaten.
import ./aim
import ./pose { Pose, notches_per_turn }
import ./pot { Pot, allowance }
import ./ribs { Rib }

// A set of up to 192 rows, with a bit for each.
type Rows { words: [u64; 3] = [0; 3] }

fn Rows.add(edit self, row: Int) { @words[row / 64] |= u64(1) << (row % 64) }

fn Rows.has(self, row: Int) -> Bool { ((@words[row / 64] >> (row % 64)) & 1) == 1 }

fn Rows.count(self) -> Int { @words.sum(word => Int(word.count_ones())) }

fn Rows.without(self, other: Rows) -> Rows {
  var rest = self
  for index, word in other.words { rest.words[index] &= ~word }
  rest
}

// A press, and the rows that are still too thick after it.
type Choice { pose: Pose, left: Rows }

// This is none if it would take more than `limit` presses.
pub fn shortest_recipe(pot: Pot, ribs: [Rib], limit: Int) -> List<Pose>? {
  choices = best_of(snug_poses(pot, ribs).map(pose => Choice { pose, left: left_by(pose, pot) }))
  for presses in 1..=limit {
    if finish(choices, presses) is some(recipe) { return recipe }
  }

  none
}

// A rib that's further in would gouge, and one that's further out finishes no more rows.
pub fn snug_poses(pot: Pot, ribs: [Rib]) -> List<Pose> {
  var poses = List<Pose>()
  for rib in ribs {
    for is_flipped in [false, true] {
      for notch in 0..notches_per_turn {
        for row in aim.wheel_row..=pot.height() + aim.rows_above_rim {
          poses.push(aim.moved(Pose { rib, is_flipped, notch, row }, :snug, pot))
        }
      }
    }
  }

  poses
}

fn left_by(pose: Pose, pot: Pot) -> Rows {
  var left = Rows {}
  for row, radius in pot.clay.pressed(pose.edge()).radii {
    if radius > pot.outline[row] + allowance { left.add(row) }
  }

  left
}

// Drops each choice that leaves all that another one does.
fn best_of(choices: [Choice]) -> List<Choice> {
  var best = List<Choice>()
  for choice in choices.sorted_by(it => it.left.count()) {
    if not best.any(other => other.left.without(choice.left) == Rows {}) { best.push(choice) }
  }

  best
}

// The choices are sorted, with the one that leaves least first.
fn finish(choices: [Choice], presses: Int) -> List<Pose>? {
  if choices[0].left == Rows {} { return [choices[0].pose] }
  if presses == 1 { return none }

  // Some press has to finish this row, and the order of the presses doesn't matter.
  row = hardest_row(choices)
  for first in choices {
    if first.left.has(row) { continue }
    rest = choices.map(it => Choice { ..it, left: it.left.without(it.left.without(first.left)) })

    // It's hopeless if the best of the next presses doesn't do its share of what's left.
    most_done = first.left.count() - (rest.map(it => it.left.count()).min() else 0)
    if most_done * (presses - 1) < first.left.count() { continue }
    if finish(best_of(rest), presses - 1) is some(recipe) { return [first.pose] + recipe }
  }

  none
}

// Returns the row that the most choices leave too thick.
fn hardest_row(choices: [Choice]) -> Int {
  counts = List.filled_by(192, row => (choices.count(it => it.left.has(row)), row))
  (counts.max() else panic("there are always rows")).1
}

test "a straight wall takes one press of the fin for each 65 rows" {
  (height, presses) = each((60, 1), (125, 2), (150, 3))
  tube = Pot(List.filled(height, 400), List.filled(height, 600))
  recipe = shortest_recipe(tube, [:fin], 3) else panic("none was found")
  expect recipe.size == presses
  expect tube.pressed_with_all(recipe.map(pose => pose.edge())).matches_order()
}
