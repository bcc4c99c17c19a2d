// What's on the wheel, and everything that the player can do to it.
import extra/undo { History }
import widgets/dialog
import ./rules/aim { Move }
import ./rules/book
import ./rules/firing { Firing }
import ./rules/grade { judge }
import ./rules/order { Order }
import ./rules/piece { Glaze, Piece }
import ./rules/point { Point }
import ./rules/pose { Pose }
import ./rules/pot { Pot }
import ./rules/stroke { Stroke }

pub var order = book.orders[0]
pub var pot = book.orders[0].blank()
pub var pose = book.orders[0].first_pose()
pub var stroke: Stroke? = none
pub var firing: Firing? = none
var had_hint = false
var history = History<Pot>.new()

pub live edge = @pose.edge()
pub live would_cut = @pot.clay.is_cut_by(@edge)
pub live would_gouge = @pot.would_gouge(@edge)
pub live is_cutting = @stroke?.is_cutting() else false
pub live hint = @order.hint(@pot)
pub live is_fired = @firing is not none
pub live is_cool = @firing?.is_done() else false
pub live can_undo = @history.can_undo()

pub fn begin(next: Order) {
  @order = next
  @pot = next.blank()
  @pose = next.first_pose()
  @stroke = none
  @firing = none
  @had_hint = false
  @history.clear()
}

pub fn start_over() { begin(@order) }

pub fn next_order() { begin(book.after(@order)) }

pub fn move_rib(move: Move) { hold_at(aim.moved(@pose, move, @pot)) }

pub fn drag_rib(middle: Point) { hold_at(aim.dragged(@pose.centered_on(middle), @pot)) }

pub fn take_hint() {
  hold_at(@hint else return)
  @had_hint = true
}

// A player who moves on isn't kept waiting for the last cut to play out.
fn hold_at(next: Pose) {
  if next == @pose { return }
  @pose = next
  if edit @stroke is some(stroke) { stroke.finish_cut() }
}

pub fn press() {
  if not @would_cut { return }
  @history.record(@pot)
  @stroke = Stroke(@pot.clay, @pose)
  @pot = @pot.pressed(@edge)
}

pub fn undo_press() {
  @history.undo(edit @pot)
  @stroke = none
}

pub action glaze() {
  skip if running

  if not (@pot.matches_order() or @pot.is_gouged()) {
    detail = "Some clay is still shaded, so the pot would earn no stars."
    is_sure = await dialog.confirm(
      "Glaze it unfinished?",
      detail: detail,
      accept: "Glaze it anyway",
      decline: "Keep trimming",
    )
    if not is_sure { return }
  }

  @stroke = none
  @firing = Firing { piece: Piece(@pot, @order.glaze, judge(@pot, @order.par(), @had_hint)) }
}

pub fn reglaze(choice: Glaze) {
  if edit @firing is some(firing) { firing.piece.glaze = choice }
}

pub fn advance(seconds: F64) {
  if not @is_cool and edit @firing is some(firing) { firing.seconds += seconds }
  if edit @stroke is some(stroke) { stroke.advance(seconds) }
  if @stroke?.is_over() == true { @stroke = none }
}
