// The pot and the rib that are at the wheel, and each step of trimming.
import ./audio
import ./rules/aim { Move }
import ./rules/order { Order }
import ./rules/point { Point }
import ./rules/pose { Pose }
import ./rules/press_log { MadePress, PressLog }
import ./rules/stroke { Stroke }
import ./storeroom

pub var order = storeroom.shelf.first_open_order()
pub var pot = @order.blank()
pub var pose = @order.first_pose()
pub var stroke: Stroke? = none
pub var had_hint = false
pub var log = PressLog()

pub live edge = @pose.edge()
pub live would_cut = @pot.clay.is_cut_by(@edge)
pub live would_gouge = @pot.would_gouge(@edge)
pub live is_cutting = @stroke?.is_cutting() else false
pub live hint = @order.hint(@pot)
pub live can_undo = @log.made.can_undo()
pub live can_redo = not @log.waiting.is_empty()
pub live redo_would_gouge = @log.would_next_gouge(@pot)

// The warning isn't shown while a cut plays out, so there must be nothing to warn of then.
tested claim if @is_cutting { not @would_gouge }

// The pot and the rib are this order's, and the rib is where the search for par would have looked.
tested claim @pot.outline == @order.outline
tested claim @order.ribs.has(@pose.rib) and aim.is_in_reach(@pose, @pot)

// Whichever way an order came to be on the wheel, it can be made in par presses.
tested claim @order.can_be_made()

pub fn set_out_blank(next: Order) {
  // No press is carried over from another blank.
  claim not @can_undo and not @can_redo

  @order = next
  @pot = next.blank()
  @pose = next.first_pose()
  @stroke = none
  @had_hint = false
  @log = PressLog()
}

pub fn move_rib(move: Move) {
  claim @pot == old @pot and @had_hint == old @had_hint and @log.waiting == old @log.waiting
  claim if @pose != old @pose { not @is_cutting }

  hold_at(aim.moved(@pose, move, @pot))
}

pub fn drag_rib(middle: Point) {
  claim @pot == old @pot and @had_hint == old @had_hint and @log.waiting == old @log.waiting
  claim if @pose != old @pose { not @is_cutting }

  hold_at(aim.dragged(@pose.centered_on(middle), @pot))
}

pub fn take_hint() {
  claim if @pose != old @pose or old @had_hint { @had_hint }
  claim if @pose != old @pose { not @is_cutting }
  claim @pot == old @pot and @log.waiting == old @log.waiting

  hold_at(@hint else return)
  @had_hint = true
}

// A player who moves on isn't kept waiting for the last cut to play out.
fn hold_at(next: Pose) {
  claim @pose == next and @pot == old @pot and @had_hint == old @had_hint
  claim @log.waiting == old @log.waiting
  claim if @pose != old @pose { not @is_cutting }

  if next == @pose { return }
  @pose = next
  if edit @stroke is some(stroke) { stroke.finish_cut() }
}

pub fn press() {
  claim (old @pot).pressed((old @pose).edge()) returns _
  claim @pot == (old @pot).pressed((old @pose).edge())
  claim @pose == old @pose and @had_hint == old @had_hint

  // It replaces the next press that's waiting, and only if it takes clay.
  spec takes_clay = (old @pot).clay.is_cut_by((old @pose).edge())
  claim @log.waiting == if takes_clay { (old @log).all_but_next() } else { old @log.waiting }

  // It's then the press that Undo will take back. The history has room for a thousand.
  claim if takes_clay and @log.made.max_steps > 0 {
    @log.last_made(@pot, @pose) == MadePress { before: old @pot, pose: old @pose }
  }

  if not @would_cut { return }
  @log.record(MadePress { before: @pot, pose: @pose })
  @stroke = Stroke(@pot.clay, @pose, is_gouge: @would_gouge)
  @pot = @pot.pressed(@edge)
}

// `press` doesn't start the scrape, since a proof loses track of the vars at a call to the browser.
task scrape_at_each_cut {
  run while @is_cutting
  restart on @pot

  if @stroke is some(stroke) { audio.scrape(stroke.is_gouge) }
}

pub fn undo_press() {
  claim not @is_cutting

  // Undo can't make a player forget a hint.
  claim @had_hint == old @had_hint

  // The rib stays where it is, and the only press that begins to wait is the one that's undone.
  spec last = (old @log).last_made(old @pot, old @pose)
  claim @pose == old @pose and @pot == last.before
  claim @log.waiting
    == if (old @log).made.can_undo() { old @log.waiting + [last.pose] } else { old @log.waiting }

  @stroke = none
  @log.undo(edit @pot, @pose)
}

pub fn redo_press() {
  // It never takes clay from inside the outline, even of a pot that's already gouged.
  claim @pot.outline == (old @pot).outline
  claim every row, radius in (old @pot).clay.radii {
    @pot.clay.radii[row] >= min(radius, @pot.outline[row])
  }

  // It takes up the next press that's waiting. Unless that would gouge, it's made as by hand, and
  // only the rest still wait.
  claim @pose == ((old @log.waiting).last() else old @pose)
  claim if (old @log.waiting).is_empty() or (old @pot).would_gouge(@pose.edge()) {
    @pot == old @pot and @log.waiting == old @log.waiting
  } else {
    @pot == (old @pot).pressed(@pose.edge()) and @log.waiting == (old @log).all_but_next()
  }

  // It isn't a hint, and doesn't forgive one.
  claim @had_hint == old @had_hint

  // The button warns beforehand, exactly when it's going to stop short.
  claim (old @log).would_next_gouge(old @pot)
    == (not @log.waiting.is_empty() and @log.waiting == old @log.waiting)

  hold_at(@log.waiting.last() else return)

  // The banner now warns of the rib in hand, and the choice is the player's.
  if @would_gouge { return }
  if @would_cut { press() } else { @log.drop_next() }
}

// A pot that goes to the kiln is trimmed no more.
pub fn stop_trimming() {
  claim @pot == old @pot and @order == old @order and @had_hint == old @had_hint and not @can_redo

  @stroke = none
  @log.drop_waiting()
}

pub fn advance(seconds: F64) {
  claim @pot == old @pot and @pose == old @pose and @had_hint == old @had_hint
  claim @log.waiting == old @log.waiting

  if edit @stroke is some(stroke) { stroke.advance(seconds) }
  if @stroke?.is_over() == true { @stroke = none }
}
