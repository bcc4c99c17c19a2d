// What the player most needs to know about the pot and the rib as they stand.
import ./aim
import ./clay { Edge, core_radius }
import ./pose { Pose }
import ./pot { Pot }

pub type Advice =
  | would_gouge
  | is_gouged
  | is_finished
  | misses_clay
  | roughs_out  // The press would take clay, but bring none of it to the outline.
  | meets_core  // The same, but the core keeps the rib from going further in.
  | retraces  // The same, but the rib is already on the outline, where the clay is right.
  | gains(percent: Int)  // This is the progress that the pot would then have.
  | would_finish

pub fn advise(pot: Pot, edge: Edge) -> Advice {
  // No other advice ever takes the warning's place.
  claim (result == :would_gouge) == pot.would_gouge(edge)

  // Otherwise it calls a pot gouged or finished exactly when it is.
  claim (result == :is_gouged) == (pot.is_gouged() and not pot.would_gouge(edge))
  claim (result == :is_finished) == (pot.matches_order() and not pot.would_gouge(edge))

  // What it says of the next press is true. A rib that's said to be off the line is clear of it.
  claim if result == :misses_clay { pot.pressed(edge).clay == pot.clay }
  claim if result is :roughs_out | :meets_core {
    pot.clay.is_cut_by(edge) and (pot.clearance(edge) else 0) > 0
  }

  claim if result == :retraces {
    pot.clay.is_cut_by(edge) and (pot.clearance(edge) else 1) <= 0
  }

  claim if result == :would_finish { pot.pressed(edge).matches_order() }
  claim if result is :gains(percent) { percent == pot.pressed(edge).percent_right() }

  if pot.would_gouge(edge) { return :would_gouge }
  if pot.is_gouged() { return :is_gouged }
  if pot.matches_order() { return :is_finished }
  if not pot.clay.is_cut_by(edge) { return :misses_clay }

  after = pot.pressed(edge)
  if after.matches_order() { return :would_finish }
  if after.thick_rows() != pot.thick_rows() { return :gains(after.percent_right()) }
  is_clear_of_line = pot.clearance(edge) is some(gap) and gap > 0
  if not is_clear_of_line { return :retraces }
  if edge.distances.all(distance => distance > core_radius) { :roughs_out } else { :meets_core }
}

// A rib that's said to stop short really goes further in, by a push or by To the line. One that's
// said to be unable to doesn't.
pub proof fn advice_on_going_in_is_true(pot: Pot, pose: Pose, move: aim.Move) {
  require aim.can_be_held(pose, pot)
  require move is :snug or (move is :push(tenths) and tenths > 0)

  claim if advise(pot, pose.edge()) returns advice and aim.moved(pose, move, pot) returns next {
    if advice == :roughs_out { next.distance < pose.distance }
  }

  claim if advise(pot, pose.edge()) returns advice and aim.moved(pose, move, pot) returns next {
    if advice == :meets_core { next == pose }
  }
}
