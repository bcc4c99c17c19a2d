// The presses on one blank: those that Undo can take back, and those that wait for Redo.
import extra/undo { History }
import ./pose { Pose }
import ./pot { Pot }

// The pot that a press was made on, and how the rib was held.
pub data MadePress { before: Pot, pose: Pose }

// `waiting` has the next to be redone last. The history's own redo won't do, since it brings back
// the old pot, and is forgotten at a fresh press.
pub type PressLog { pub readonly made: History<MadePress>, pub readonly waiting: List<Pose> }

pub fn PressLog.new() -> PressLog {
  claim not result.made.can_undo() and result.waiting.is_empty()

  PressLog { made: History<MadePress>.new(), waiting: [] }
}

// A press takes the place of the next that's waiting.
pub fn PressLog.record(edit self, take press: MadePress) {
  @made.record(press)
  @drop_next()
}

// Puts the pot back as it was before the last press, which then waits. The history swaps that press
// for another, so it's given one that's made up from `pot` and `held`.
pub fn PressLog.undo(edit self, edit pot: Pot, held: Pose) {
  var last = MadePress { before: pot, pose: held }
  if not @made.undo(edit last) { return }
  pot = last.before
  @waiting.push(last.pose)
}

pub fn PressLog.drop_next(edit self) { _ = @waiting.pop() }

pub fn PressLog.drop_waiting(edit self) { @waiting.clear() }

pub fn PressLog.would_next_gouge(self, pot: Pot) -> Bool {
  @waiting.last() is some(next) and pot.would_gouge(next.edge())
}

// Lets a claim see the press that Undo would take back. If there's none, it's `now` and `held`.
pub fn PressLog.last_made(self, now: Pot, held: Pose) -> MadePress {
  var steps = copy @made, last = MadePress { before: now, pose: held }
  steps.undo(edit last)
  last
}

pub spec fn PressLog.all_but_next(self) -> [Pose] { @waiting[..max(@waiting.size - 1, 0)] }
