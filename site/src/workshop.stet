// What's on the wheel, and everything that the player can do to it.
import extra/undo { History }
import ./rules/aim { Move }
import ./rules/book
import ./rules/order { Order }
import ./rules/point { Point }
import ./rules/pose { Pose }
import ./rules/pot { Pot }
import ./rules/stroke { Stroke }

pub var order = book.orders[0]
pub var pot = book.orders[0].blank()
pub var pose = book.orders[0].first_pose()
pub var stroke: Stroke? = none
pub var had_hint = false
var history = History<Pot>.new()

pub live edge = @pose.edge()
pub live would_cut = @pot.clay.is_cut_by(@edge)
pub live would_gouge = @pot.would_gouge(@edge)
pub live is_cutting = @stroke?.is_cutting() else false
pub live hint = @order.hint(@pot)
pub live can_undo = @history.can_undo()

pub fn begin(next: Order) {
  @order = next
  @pot = next.blank()
  @pose = next.first_pose()
  @stroke = none
  @had_hint = false
  @history.clear()
}

pub fn start_over() { begin(@order) }

pub fn move_rib(move: Move) { hold_at(aim.moved(@pose, move, @pot)) }

pub fn drag_rib(middle: Point) { hold_at(aim.dragged(@pose.centered_on(middle), @pot)) }

pub fn take_hint() {
  hold_at(@hint else return)
  @had_hint = true
}

// A player who moves on isn't kept waiting for the last cut to play out.
fn hold_at(next: Pose) {
  if next == @pose { return }
  @pose = next
  if edit @stroke is some(stroke) { stroke.finish_cut() }
}

pub fn press() {
  if not @would_cut { return }
  @history.record(@pot)
  @stroke = Stroke(@pot.clay, @pose)
  @pot = @pot.pressed(@edge)
}

pub fn undo_press() {
  @history.undo(edit @pot)
  @stroke = none
}

pub fn advance(seconds: F64) {
  if edit @stroke is some(stroke) { stroke.advance(seconds) }
  if @stroke?.is_over() == true { @stroke = none }
}
