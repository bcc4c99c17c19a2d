// A press as it's seen: the rib draws back clear of the clay, and then sinks into it. The pot has
// already changed by then, so a stroke can be cut short at any moment.
import ./clay { Clay }
import ./easing { eased }
import ./pose { Pose }

// These are in seconds from the start.
pub const cut_begins = 0.3
pub const cut_ends = 1.6
const ribbons_land = 2.5

pub type Stroke {
  before: Clay,
  target: Pose,
  pub readonly depths: List<Int>,  // How much comes off each row.
  pub readonly is_gouge: Bool,
  seconds: F64 = 0.0,
}

pub fn Stroke.new(take before: Clay, target: Pose, is_gouge: Bool = false) -> Stroke {
  after = before.pressed(target.edge())
  depths = List.filled_by(before.height(), row => before.radii[row] - after.radii[row])
  Stroke { before, target, depths, is_gouge }
}

pub fn Stroke.advance(edit self, seconds: F64) { @seconds += seconds }

pub fn Stroke.finish_cut(edit self) { @seconds = max(@seconds, cut_ends) }

pub fn Stroke.is_cutting(self) -> Bool { @seconds < cut_ends }

pub fn Stroke.is_over(self) -> Bool { @seconds >= ribbons_land }

pub fn Stroke.seconds_falling(self) -> F64 { max(@seconds - cut_ends, 0.0) }

// How much of the cut has been made, from 0 to 1.
pub fn Stroke.progress(self) -> F64 { eased(@seconds, cut_begins, cut_ends) }

pub fn Stroke.pose(self) -> Pose {
  // The rib moves straight out and in, and never deeper than it was pressed.
  claim result == Pose { ..@target, distance: result.distance }
  claim result.distance >= @target.distance

  drawn_back = eased(@seconds, 0.0, cut_begins) - @progress()
  gap = (F64(@depths.max() else 0) * drawn_back).to_int_clamped(0)
  Pose { ..@target, distance: @target.distance + gap }
}

pub fn Stroke.clay(self) -> Clay {
  if @seconds < cut_begins { @before } else { @before.pressed(@pose().edge()) }
}
