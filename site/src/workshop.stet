// What's on the wheel, and everything that the player can do to it.
import router
import extra/undo { History }
import widgets/dialog
import ./rules/aim { Move }
import ./rules/firing { Firing }
import ./rules/grade { judge }
import ./rules/order { Order }
import ./rules/piece { Glaze, Piece }
import ./rules/point { Point }
import ./rules/pose { Pose }
import ./rules/pot { Pot }
import ./rules/stroke { Stroke }
import ./sound
import ./storeroom

// A press that was made: the pot that it was made on, and how the rib was held.
type Press { before: Pot, pose: Pose }

pub var order = storeroom.shelf.first_open_order()
pub var pot = @order.blank()
pub var pose = @order.first_pose()
pub var stroke: Stroke? = none
pub var firing: Firing? = none
var had_hint = false
var history = History<Press>.new()

// The presses that were undone, with the next to be redone last. The history's own redo won't do,
// since it brings back the old pot, and is forgotten at a fresh press.
var waiting = List<Pose>()

pub live edge = @pose.edge()
pub live would_cut = @pot.clay.is_cut_by(@edge)
pub live would_gouge = @pot.would_gouge(@edge)
pub live is_cutting = @stroke?.is_cutting() else false
pub live hint = @order.hint(@pot)
pub live is_fired = @firing is not none
pub live is_cool = @firing?.is_done() else false
pub live has_work = @pot.presses > 0 and not @is_fired
pub live can_undo = @history.can_undo()
pub live can_redo = not @waiting.is_empty()
pub live redo_would_gouge = would_next_gouge(@waiting, @pot)

// The warning isn't shown while a cut plays out, so there must be nothing to warn of then.
tested claim if @is_cutting { not @would_gouge }

// The pot and the rib are this order's, and the rib is where the search for par would have looked.
tested claim @pot.outline == @order.outline
tested claim @order.ribs.has(@pose.rib) and aim.is_in_reach(@pose, @pot)

// Whichever way an order came to be on the wheel, it can be made in par presses.
tested claim @order.can_be_made()

// What's in the kiln is what was on the wheel, and no choice of glaze changes its grade.
tested claim if @firing is some(firing) { firing.piece.radii == @pot.clay.radii }

tested claim if @firing is some(firing) {
  firing.piece.grade == judge(@pot, @order.par(), @had_hint)
}

// No press waits to be made on a pot that's fired.
tested claim if @is_fired { not @can_redo }

pub action take_order(next: Order) {
  skip if running

  detail = "It hasn't been glazed, so it won't be kept."
  if @has_work and not await is_sure("Scrap this pot?", detail, "Scrap it") { return }

  // Another tab may have removed it.
  put_on_wheel(
    if storeroom.shelf.has_order(next.id) { next } else { storeroom.shelf.first_open_order() }
  )
}

fn put_on_wheel(next: Order) {
  set_out_blank(next)

  // On a phone, the shelf that the order was chosen from is below the wheel.
  Window.scroll_into_view("top")
}

fn set_out_blank(next: Order) {
  // No press is carried over from another blank.
  claim not @can_undo and not @can_redo

  @order = next
  @pot = next.blank()
  @pose = next.first_pose()
  @stroke = none
  @firing = none
  @had_hint = false
  @history.clear()
  @waiting.clear()
}

pub action remove_order(unwanted: Order) {
  skip if running

  is_confirmed = await dialog.confirm(
    "Remove “{unwanted.title}”?",
    detail: "Its pot goes with it, and neither can be brought back.",
    accept: "Remove it",
    decline: "Keep it",
    is_destructive: true,
  )

  if not is_confirmed { return }
  storeroom.remove_order(unwanted.id)
  if @order.id == unwanted.id { put_on_wheel(storeroom.shelf.first_open_order()) }
}

// When another tab removes the order, a pot that has been begun isn't snatched away.
task replace_removed_order {
  run while not storeroom.shelf.has_order(@order.id)

  if @pot.presses == 0 { put_on_wheel(storeroom.shelf.first_open_order()) }
}

// The pot on the wheel isn't saved, and nor is a shelf that the browser had no room for.
task ask_before_leaving {
  run while @has_work or storeroom.has_failed_to_save

  await router.ask_before_leaving("Leave, and lose your pot?")
}

pub fn start_over() { take_order(@order) }

pub fn next_order() { take_order(storeroom.shelf.order_after(@order)) }

pub fn move_rib(move: Move) {
  claim @pot == old @pot and @had_hint == old @had_hint and @waiting == old @waiting
  claim if @pose != old @pose { not @is_cutting }

  hold_at(aim.moved(@pose, move, @pot))
}

pub fn drag_rib(middle: Point) {
  claim @pot == old @pot and @had_hint == old @had_hint and @waiting == old @waiting
  claim if @pose != old @pose { not @is_cutting }

  hold_at(aim.dragged(@pose.centered_on(middle), @pot))
}

pub fn take_hint() {
  claim if @pose != old @pose or old @had_hint { @had_hint }
  claim if @pose != old @pose { not @is_cutting }
  claim @pot == old @pot and @waiting == old @waiting

  hold_at(@hint else return)
  @had_hint = true
}

// A player who moves on isn't kept waiting for the last cut to play out.
fn hold_at(next: Pose) {
  claim @pose == next and @pot == old @pot and @had_hint == old @had_hint
  claim @waiting == old @waiting
  claim if @pose != old @pose { not @is_cutting }

  if next == @pose { return }
  @pose = next
  if edit @stroke is some(stroke) { stroke.finish_cut() }
}

pub fn press() {
  sound_cut(@pose)
  cut_afresh()
}

pub fn redo_press() {
  if not @redo_would_gouge { sound_cut(@waiting.last() else return) }
  cut_again()
}

// This is kept out of the cuts, since a proof loses track of the vars at a call to the browser.
fn sound_cut(held: Pose) {
  steel = held.edge()
  if @pot.clay.is_cut_by(steel) { sound.scrape(@pot.would_gouge(steel)) }
}

fn would_next_gouge(presses: [Pose], now: Pot) -> Bool {
  presses.last() is some(next) and now.would_gouge(next.edge())
}

spec fn all_but_next(presses: [Pose]) -> [Pose] { presses[..max(presses.size - 1, 0)] }

fn cut_afresh() {
  claim @pot == (old @pot).pressed((old @pose).edge())
  claim @pose == old @pose and @had_hint == old @had_hint

  // It replaces the next press that's waiting, and only if it takes clay.
  spec takes_clay = (old @pot).clay.is_cut_by((old @pose).edge())
  claim @waiting == if takes_clay { all_but_next(old @waiting) } else { old @waiting }

  if not @would_cut { return }
  cut()
  _ = @waiting.pop()
}

fn cut_again() {
  // It never takes clay from inside the outline, even of a pot that's already gouged.
  claim @pot.outline == (old @pot).outline
  claim every row, radius in (old @pot).clay.radii {
    @pot.clay.radii[row] >= min(radius, @pot.outline[row])
  }

  // It takes up the next press that's waiting. Unless that would gouge, it's made as by hand, and
  // only the rest still wait.
  claim @pose == ((old @waiting).last() else old @pose)
  claim if (old @waiting).is_empty() or (old @pot).would_gouge(@pose.edge()) {
    @pot == old @pot and @waiting == old @waiting
  } else {
    @pot == (old @pot).pressed(@pose.edge()) and @waiting == all_but_next(old @waiting)
  }

  // It isn't a hint, and doesn't forgive one.
  claim @had_hint == old @had_hint

  // The button warns beforehand, exactly when it's going to stop short.
  claim would_next_gouge(old @waiting, old @pot)
    == (not @waiting.is_empty() and @waiting == old @waiting)

  hold_at(@waiting.last() else return)

  // The banner now warns of the rib in hand, and the choice is the player's.
  if @would_gouge { return }
  _ = @waiting.pop()
  if @would_cut { cut() }
}

fn cut() {
  claim (old @pot).pressed((old @pose).edge()) returns _
  claim @pot == (old @pot).pressed((old @pose).edge())
  claim @pose == old @pose and @had_hint == old @had_hint and @waiting == old @waiting

  // This is the press that Undo will take back. The history has room for a thousand.
  claim if @history.max_steps > 0 {
    last_press(@history, @pot, @pose) == Press { before: old @pot, pose: old @pose }
  }

  @history.record(Press { before: @pot, pose: @pose })
  @stroke = Stroke(@pot.clay, @pose)
  @pot = @pot.pressed(@edge)
}

pub fn undo_press() {
  claim not @is_cutting

  // Undo can't make a player forget a hint.
  claim @had_hint == old @had_hint

  // The rib stays where it is, and the only press that begins to wait is the one that's undone.
  spec last = last_press(old @history, old @pot, old @pose)
  claim @pose == old @pose and @pot == last.before
  claim @waiting
    == if (old @history).can_undo() { old @waiting + [last.pose] } else { old @waiting }

  @stroke = none
  var undone = Press { before: @pot, pose: @pose }
  if not @history.undo(edit undone) { return }
  @pot = undone.before
  @waiting.push(undone.pose)
}

// Lets a claim see the press that Undo would take back. If there's none, it's `now` and `held`.
fn last_press(take steps: History<Press>, now: Pot, held: Pose) -> Press {
  var last = Press { before: now, pose: held }
  steps.undo(edit last)
  last
}

pub action glaze() {
  skip if running

  if not @has_work { return }
  if not (@pot.matches_order() or @pot.is_gouged()) {
    detail = "Some clay is still shaded, so the pot would earn no stars."
    if not await is_sure("Glaze it unfinished?", detail, "Glaze it anyway") { return }
  }

  fire()
  if @firing is some(firing) { storeroom.offer(@order, firing.piece) }
}

fn fire() {
  claim @firing is some(firing) and firing.piece.radii == @pot.clay.radii
  claim @firing?.piece.grade == judge(@pot, @order.par(), @had_hint)
  claim @pot == old @pot and @had_hint == old @had_hint and not @can_redo

  @stroke = none
  @waiting.clear()
  @firing = Firing { piece: Piece(@pot, @order.glaze, judge(@pot, @order.par(), @had_hint)) }
}

task ring_when_cool {
  run while @is_cool

  if @firing is some(firing) { sound.ring(firing.piece.grade.stars) }
}

pub fn reglaze(choice: Glaze) {
  piece = @firing?.piece else return
  if edit @firing is some(firing) { firing.piece.glaze = choice }
  storeroom.reglaze(@order, piece, choice)
}

fn is_sure(question: Str, detail: Str, accept: Str) -> Bool {
  await dialog.confirm(question, detail: detail, accept: accept, decline: "Keep trimming")
}

pub fn advance(seconds: F64) {
  claim @pot == old @pot and @pose == old @pose and @had_hint == old @had_hint
  claim @waiting == old @waiting

  if not @is_cool and edit @firing is some(firing) { firing.seconds += seconds }
  if edit @stroke is some(stroke) { stroke.advance(seconds) }
  if @stroke?.is_over() == true { @stroke = none }
}
