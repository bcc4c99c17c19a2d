// What's on the wheel, and everything that the player can do to it.
import extra/undo { History }
import ./rules/aim { Move }
import ./rules/book
import ./rules/order { Order }
import ./rules/point { Point }
import ./rules/pot { Pot }

pub var order = book.orders[0]
pub var pot = book.orders[0].blank()
pub var pose = book.orders[0].first_pose()
var history = History<Pot>.new()

pub live edge = @pose.edge()
pub live would_cut = @pot.clay.is_cut_by(@edge)
pub live would_gouge = @pot.would_gouge(@edge)
pub live can_undo = @history.can_undo()

pub fn begin(next: Order) {
  @order = next
  @pot = next.blank()
  @pose = next.first_pose()
  @history.clear()
}

pub fn start_over() { begin(@order) }

pub fn move_rib(move: Move) { @pose = aim.moved(@pose, move, @pot) }

pub fn drag_rib(middle: Point) { @pose = aim.dragged(@pose.centered_on(middle), @pot) }

pub fn press() {
  if not @would_cut { return }
  @history.record(@pot)
  @pot = @pot.pressed(@edge)
}

pub fn undo_press() { @history.undo(edit @pot) }
