// The pot and the rib that are at the wheel, and each step of trimming.
import extra/undo { History }
import ./rules/aim { Move }
import ./rules/order { Order }
import ./rules/point { Point }
import ./rules/pose { Pose }
import ./rules/pot { Pot }
import ./rules/stroke { Stroke }
import ./sound
import ./storeroom

// A press that was made: the pot that it was made on, and how the rib was held.
type Press { before: Pot, pose: Pose }

pub var order = storeroom.shelf.first_open_order()
pub var pot = @order.blank()
pub var pose = @order.first_pose()
pub var stroke: Stroke? = none
pub var had_hint = false
var history = History<Press>.new()

// The presses that were undone, with the next to be redone last. The history's own redo won't do,
// since it brings back the old pot, and is forgotten at a fresh press.
pub var waiting = List<Pose>()

pub live edge = @pose.edge()
pub live would_cut = @pot.clay.is_cut_by(@edge)
pub live would_gouge = @pot.would_gouge(@edge)
pub live is_cutting = @stroke?.is_cutting() else false
pub live hint = @order.hint(@pot)
pub live can_undo = @history.can_undo()
pub live can_redo = not @waiting.is_empty()
pub live redo_would_gouge = would_next_gouge(@waiting, @pot)

// The warning isn't shown while a cut plays out, so there must be nothing to warn of then.
tested claim if @is_cutting { not @would_gouge }

// The pot and the rib are this order's, and the rib is where the search for par would have looked.
tested claim @pot.outline == @order.outline
tested claim @order.ribs.has(@pose.rib) and aim.is_in_reach(@pose, @pot)

// Whichever way an order came to be on the wheel, it can be made in par presses.
tested claim @order.can_be_made()

pub fn set_out_blank(next: Order) {
  // No press is carried over from another blank.
  claim not @can_undo and not @can_redo

  @order = next
  @pot = next.blank()
  @pose = next.first_pose()
  @stroke = none
  @had_hint = false
  @history.clear()
  @waiting.clear()
}

pub fn move_rib(move: Move) {
  claim @pot == old @pot and @had_hint == old @had_hint and @waiting == old @waiting
  claim if @pose != old @pose { not @is_cutting }

  hold_at(aim.moved(@pose, move, @pot))
}

pub fn drag_rib(middle: Point) {
  claim @pot == old @pot and @had_hint == old @had_hint and @waiting == old @waiting
  claim if @pose != old @pose { not @is_cutting }

  hold_at(aim.dragged(@pose.centered_on(middle), @pot))
}

pub fn take_hint() {
  claim if @pose != old @pose or old @had_hint { @had_hint }
  claim if @pose != old @pose { not @is_cutting }
  claim @pot == old @pot and @waiting == old @waiting

  hold_at(@hint else return)
  @had_hint = true
}

// A player who moves on isn't kept waiting for the last cut to play out.
fn hold_at(next: Pose) {
  claim @pose == next and @pot == old @pot and @had_hint == old @had_hint
  claim @waiting == old @waiting
  claim if @pose != old @pose { not @is_cutting }

  if next == @pose { return }
  @pose = next
  if edit @stroke is some(stroke) { stroke.finish_cut() }
}

pub fn press() {
  sound_cut(@pose)
  cut_afresh()
}

pub fn redo_press() {
  if not @redo_would_gouge { sound_cut(@waiting.last() else return) }
  cut_again()
}

// This is kept out of the cuts, since a proof loses track of the vars at a call to the browser.
fn sound_cut(held: Pose) {
  steel = held.edge()
  if @pot.clay.is_cut_by(steel) { sound.scrape(@pot.would_gouge(steel)) }
}

fn would_next_gouge(presses: [Pose], now: Pot) -> Bool {
  presses.last() is some(next) and now.would_gouge(next.edge())
}

spec fn all_but_next(presses: [Pose]) -> [Pose] { presses[..max(presses.size - 1, 0)] }

fn cut_afresh() {
  claim @pot == (old @pot).pressed((old @pose).edge())
  claim @pose == old @pose and @had_hint == old @had_hint

  // It replaces the next press that's waiting, and only if it takes clay.
  spec takes_clay = (old @pot).clay.is_cut_by((old @pose).edge())
  claim @waiting == if takes_clay { all_but_next(old @waiting) } else { old @waiting }

  if not @would_cut { return }
  cut()
  _ = @waiting.pop()
}

fn cut_again() {
  // It never takes clay from inside the outline, even of a pot that's already gouged.
  claim @pot.outline == (old @pot).outline
  claim every row, radius in (old @pot).clay.radii {
    @pot.clay.radii[row] >= min(radius, @pot.outline[row])
  }

  // It takes up the next press that's waiting. Unless that would gouge, it's made as by hand, and
  // only the rest still wait.
  claim @pose == ((old @waiting).last() else old @pose)
  claim if (old @waiting).is_empty() or (old @pot).would_gouge(@pose.edge()) {
    @pot == old @pot and @waiting == old @waiting
  } else {
    @pot == (old @pot).pressed(@pose.edge()) and @waiting == all_but_next(old @waiting)
  }

  // It isn't a hint, and doesn't forgive one.
  claim @had_hint == old @had_hint

  // The button warns beforehand, exactly when it's going to stop short.
  claim would_next_gouge(old @waiting, old @pot)
    == (not @waiting.is_empty() and @waiting == old @waiting)

  hold_at(@waiting.last() else return)

  // The banner now warns of the rib in hand, and the choice is the player's.
  if @would_gouge { return }
  _ = @waiting.pop()
  if @would_cut { cut() }
}

fn cut() {
  claim (old @pot).pressed((old @pose).edge()) returns _
  claim @pot == (old @pot).pressed((old @pose).edge())
  claim @pose == old @pose and @had_hint == old @had_hint and @waiting == old @waiting

  // This is the press that Undo will take back. The history has room for a thousand.
  claim if @history.max_steps > 0 {
    last_press(@history, @pot, @pose) == Press { before: old @pot, pose: old @pose }
  }

  @history.record(Press { before: @pot, pose: @pose })
  @stroke = Stroke(@pot.clay, @pose)
  @pot = @pot.pressed(@edge)
}

pub fn undo_press() {
  claim not @is_cutting

  // Undo can't make a player forget a hint.
  claim @had_hint == old @had_hint

  // The rib stays where it is, and the only press that begins to wait is the one that's undone.
  spec last = last_press(old @history, old @pot, old @pose)
  claim @pose == old @pose and @pot == last.before
  claim @waiting
    == if (old @history).can_undo() { old @waiting + [last.pose] } else { old @waiting }

  @stroke = none
  var undone = Press { before: @pot, pose: @pose }
  if not @history.undo(edit undone) { return }
  @pot = undone.before
  @waiting.push(undone.pose)
}

// Lets a claim see the press that Undo would take back. If there's none, it's `now` and `held`.
fn last_press(take steps: History<Press>, now: Pot, held: Pose) -> Press {
  var last = Press { before: now, pose: held }
  steps.undo(edit last)
  last
}

// A pot that goes to the kiln is trimmed no more.
pub fn stop_trimming() {
  claim @pot == old @pot and @order == old @order and @had_hint == old @had_hint and not @can_redo

  @stroke = none
  @waiting.clear()
}

pub fn advance(seconds: F64) {
  claim @pot == old @pot and @pose == old @pose and @had_hint == old @had_hint
  claim @waiting == old @waiting

  if edit @stroke is some(stroke) { stroke.advance(seconds) }
  if @stroke?.is_over() == true { @stroke = none }
}
