// How a rib follows the player's hand. The outline acts as a soft stop that a rib can rest on and
// roll along, so the game is about finding a matching curve and not about a steady hand.
import ./clay { Edge, core_radius }
import ./pose { Pose, edge_follows_rib, notches_per_turn }
import ./pot { Pot }
import ./ribs { Rib }

// The pot stands on a chuck, which lets a rib hang this far below its foot.
pub const wheel_row = -24
pub const rows_above_rim = 24
pub const farthest = 1250

// A rib that's dragged more than 9 mm past the outline breaks through the stop.
const stop_depth = 90

pub type Move = slide(rows: Int) | push(tenths: Int) | turn(notches: Int) | flip | swap(Rib) | snug

// A rib that's resting on the outline stays on it, unless it's pushed. One that's clear of the
// outline stops there.
pub fn moved(pose: Pose, move: Move, pot: Pot) -> Pose {
  // Nothing stops a swap, a flip or a turn, and no other move makes one.
  claim result.rib == if move is :swap(rib) { rib } else { pose.rib }
  claim (result.is_flipped != pose.is_flipped) == (move is :flip)
  claim result.notch == match move {
    :turn(notches) => (pose.notch + notches).floor_mod(120)
    :flip => (60 - pose.notch).floor_mod(120)
    else => pose.notch
  }

  // Only a push on a rib that's already resting takes it across the outline. This leaves out a rib
  // at 125 mm, which can't back off.
  claim if pot.clearance(pose.edge()) returns was and pot.clearance(result.edge()) returns now {
    if (now else 0) < 0 and result.distance < 1250 {
      (was == 0 and move is :push(_)) or ((was else 0) < 0 and move is not :snug)
    }
  }

  next = within_reach(moved_freely(pose, move), pot)
  if move is :snug { return snug(next, pot) }

  before = pot.clearance(pose.edge())
  after = pot.clearance(next.edge()) else return next
  keeps_resting = before == 0 and move is not :push(_)
  was_clear = if before is some(gap) { gap > 0 } else { true }
  if keeps_resting or (was_clear and after < 0) { snug(next, pot) } else { next }
}

fn moved_freely(pose: Pose, move: Move) -> Pose {
  match move {
    :slide(rows) => Pose { ..pose, row: pose.row + rows }
    :push(tenths) => Pose { ..pose, distance: pose.distance - tenths }
    :turn(notches) => Pose { ..pose, notch: (pose.notch + notches).floor_mod(notches_per_turn) }
    :flip => upside_down(pose)
    :swap(rib) => Pose { ..pose, rib }
    :snug => pose
  }
}

// A flip swaps top and bottom, so the same side of the rib goes on facing the clay.
fn upside_down(pose: Pose) -> Pose {
  notch = (notches_per_turn / 2 - pose.notch).floor_mod(notches_per_turn)
  Pose { ..pose, is_flipped: not pose.is_flipped, notch }
}

// Returns where a rib ends up when it's dragged to `wanted`.
pub fn dragged(wanted: Pose, pot: Pot) -> Pose {
  claim result == Pose { ..wanted, row: result.row, distance: result.distance }

  // A drag can put a rib anywhere that it can be held without crossing the outline.
  claim if can_be_held(wanted, pot) and (pot.clearance(wanted.edge()) else 0) >= 0 {
    result == wanted
  }

  // It never leaves a rib just across the outline: that takes more than 9 mm of force.
  claim if pot.clearance(result.edge()) returns gap {
    not (-90 <= (gap else 0) < 0) or result.distance == 1250
  }

  pose = within_reach(wanted, pot)
  clearance = pot.clearance(pose.edge()) else return pose
  if -stop_depth <= clearance < 0 { snug(pose, pot) } else { pose }
}

// Moves a rib straight in or out, until it just touches the outline.
fn snug(pose: Pose, pot: Pot) -> Pose {
  claim if pose.edge() returns edge and pot.clearance(result.edge()) returns gap {
    if pose.row == pot.height() + 24 or (pose.row < pot.height() + 24 and edge.bottom >= -24) {
      (gap else 0) >= 0 or result.distance == 1250
    }
  }

  clearance = pot.clearance(pose.edge()) else return pose
  held = within_reach(Pose { ..pose, distance: pose.distance - clearance }, pot)
  proof edge_follows_rib(pose, held)
  held
}

// A player can hold a rib at any notch, if it's above the wheel and out of the core, and its middle
// is at most 24 mm above the pot and 125 mm from the axis.
pub spec fn can_be_held(pose: Pose, pot: Pot) -> Bool {
  0 <= pose.notch < 120
    and pose.edge().bottom >= -24
    and pose.row <= pot.height() + 24
    and pose.distance <= 1250
    and every distance in pose.edge().distances { distance >= 50 }
}

pub fn is_in_reach(pose: Pose, pot: Pot) -> Bool {
  claim result == can_be_held(pose, pot)

  edge = pose.edge()
  0 <= pose.notch < notches_per_turn
    and edge.bottom >= wheel_row
    and depth_in_core(edge) == 0
    and within_reach(pose, pot) == pose
}

// Keeps a rib above the wheel, out of the core, and near enough to the pot to be seen.
pub fn within_reach(pose: Pose, pot: Pot) -> Pose {
  claim if can_be_held(pose, pot) { result == pose }
  claim result.row <= pot.height() + 24 and result.distance <= 1250
  claim if result.edge() returns steel { steel.bottom >= -24 or result.row == pot.height() + 24 }

  edge = pose.edge()
  lifted = pose.row + max(wheel_row - edge.bottom, 0)
  Pose {
    ..pose,
    row: min(lifted, pot.height() + rows_above_rim),
    distance: min(pose.distance + depth_in_core(edge), farthest),
  }
}

fn depth_in_core(edge: Edge) -> Int {
  nearest = edge.distances.min() else return 0
  max(core_radius - nearest, 0)
}

// A new blank begins with the rib held beside it, 8 mm from its widest part.
pub fn at_rest(rib: Rib, pot: Pot) -> Pose {
  pose = Pose { rib, row: pot.height() / 2 }
  widest = pot.clay.radii.max() else 0
  Pose { ..pose, distance: widest + 80 - (pose.edge().distances.min() else 0) }
}
