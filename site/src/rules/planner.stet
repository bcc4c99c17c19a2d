// Finds a short recipe for an outline, or the stretches of it that the ribs can't reach.
import ./aim
import ./clay { Edge, Radius, core_radius }
import ./pose { Pose, notches_per_turn }
import ./pot { allowance }
import ./ribs { Rib }
import ./rows { Rows }
import ./runs { Run, runs }

// How many attempts are carried from one press to the next.
const attempts_kept = 64

pub type Plan = recipe(List<Pose>) | out_of_reach(List<Run>)

// A press that doesn't gouge, and the rows that it brings onto the line.
type SafePress { pose: Pose, rows: Rows }

// The start of a recipe, and the rows that it has finished.
type Attempt { presses: List<SafePress> = [], rows: Rows = Rows() }

// The recipe may not be the shortest, since proving that could take far too long.
pub fn plan(outline: [Radius], ribs: [Rib]) -> Plan {
  by_row = useful_presses(outline, ribs)
  gaps = runs(outline.size, row => by_row[row].is_empty())
  if not gaps.is_empty() { return :out_of_reach(gaps) }
  :recipe(without_spares(work_upward(by_row)).map(press => press.pose))
}

// Lists the presses that finish each row, apart from those that do no more than another.
fn useful_presses(outline: [Radius], ribs: [Rib]) -> List<List<SafePress>> {
  var by_row = List.filled(outline.size, List<SafePress>())
  for press in safe_presses(outline, ribs).sorted_by(it => -it.rows.count()) {
    lowest = press.rows.first() else continue
    if by_row[lowest].any(other => other.rows.includes(press.rows)) { continue }
    for row in lowest..outline.size {
      if press.rows.has(row) { by_row[row].push(press) }
    }
  }

  by_row
}

// Tries every way to hold each rib. They're taken in a fixed order, so the player's doesn't matter.
fn safe_presses(outline: [Radius], ribs: [Rib]) -> List<SafePress> {
  var presses = List<SafePress>()
  for rib in Rib.all.filter(it => ribs.has(it)) {
    for is_flipped in [false, true] {
      for notch in 0..notches_per_turn {
        held = Pose { rib, is_flipped, notch }
        edge = held.edge()
        closest = core_radius - (edge.distances.min() else panic("every rib has an edge"))
        for row in aim.wheel_row - edge.bottom..=outline.size + aim.rows_above_rim {
          press = pushed_home(Pose { ..held, row, distance: closest }, edge, outline)

          // Most presses do no more than their neighbor, and it's cheapest to drop those here.
          if presses.last()?.rows.includes(press.rows) != true { presses.push(press) }
        }
      }
    }
  }

  presses
}

// Backs a rib out from the core until it clears the outline. Any further out, it would finish no
// more rows. `edge` is the one that it has at row 0, on the axis.
fn pushed_home(start: Pose, edge: Edge, outline: [Radius]) -> SafePress {
  bottom = start.row + edge.bottom
  (low, high) = (max(bottom, 0), min(bottom + edge.distances.size, outline.size))
  var distance = start.distance, rows = Rows()
  for row in low..high {
    distance = max(distance, outline[row] - edge.distances[row - bottom])
  }

  for row in low..high {
    if distance + edge.distances[row - bottom] - outline[row] <= allowance { rows.add(row) }
  }

  SafePress { pose: Pose { ..start, distance }, rows }
}

// Each round tries, on each attempt, every press that finishes its lowest thick row. The one that
// has got highest is always kept, so this does at least as well as taking the longest stretch.
fn work_upward(by_row: [List<SafePress>]) -> List<SafePress> {
  var attempts: List<Attempt> = [Attempt {}]
  while attempts[0].rows.first_gap() < by_row.size {
    var tries = List<(Int, SafePress, Rows)>()
    for index, attempt in attempts {
      for press in by_row[attempt.rows.first_gap()] {
        tries.push((index, press, attempt.rows.plus(press.rows)))
      }
    }

    var best = List<Attempt>()
    for (index, press, rows) in tries.sorted_by(it => (-it.2.first_gap(), -it.2.count())) {
      if best.size == attempts_kept { break }
      if best.any(other => other.rows.includes(rows)) { continue }
      best.push(Attempt { presses: attempts[index].presses + [press], rows })
    }

    attempts = best
  }

  attempts[0].presses
}

// Later presses may do all that an earlier one did, and hints would then finish under par.
fn without_spares(take presses: List<SafePress>) -> List<SafePress> {
  for index in reverse 0..presses.size {
    var others = Rows()
    for other, press in presses {
      if other != index { others = others.plus(press.rows) }
    }

    if others.includes(presses[index].rows) { presses.remove(index) }
  }

  presses
}
