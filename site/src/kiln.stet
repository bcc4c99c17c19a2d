// Glazing and firing the pot that's on the wheel.
import widgets/dialog
import ./audio
import ./rules/firing { Firing }
import ./rules/grade { judge }
import ./rules/piece { Glaze, Piece }
import ./storeroom
import ./wheel

pub var firing: Firing? = none

pub live is_fired = @firing is not none
pub live is_cool = @firing?.is_done() else false
pub live can_fire = wheel.pot.presses > 0 and not @is_fired

// What's in the kiln is what was on the wheel, and no choice of glaze changes its grade.
tested claim if @firing is some(firing) { firing.piece.radii == wheel.pot.clay.radii }

tested claim if @firing is some(firing) {
  firing.piece.grade == judge(wheel.pot, wheel.order.par(), wheel.had_hint)
}

// No press waits to be made on a pot that's fired.
tested claim if @is_fired { not wheel.can_redo }

pub action glaze() {
  skip if running

  if not @can_fire { return }
  is_unfinished = not (wheel.pot.matches_order() or wheel.pot.is_gouged())
  if is_unfinished and not await may_glaze_unfinished() { return }
  fire()
  if @firing is some(firing) { storeroom.offer(wheel.order, firing.piece) }
}

fn may_glaze_unfinished() -> Bool {
  await dialog.confirm(
    "Glaze it unfinished?",
    detail: "Some clay is still shaded, so the pot would earn no stars.",
    accept: "Glaze it anyway",
    decline: "Keep trimming",
  )
}

fn fire() {
  claim @firing is some(firing) and firing.piece.radii == wheel.pot.clay.radii
  claim @firing?.piece.grade == judge(wheel.pot, wheel.order.par(), wheel.had_hint)
  claim wheel.pot == old wheel.pot and wheel.had_hint == old wheel.had_hint and not wheel.can_redo

  wheel.stop_trimming()
  grade = judge(wheel.pot, wheel.order.par(), wheel.had_hint)
  @firing = Firing { piece: Piece(wheel.pot, wheel.order.glaze, grade) }
}

pub fn reglaze(choice: Glaze) {
  piece = @firing?.piece else return
  if edit @firing is some(firing) { firing.piece.glaze = choice }
  storeroom.reglaze(wheel.order, piece, choice)
}

pub fn advance(seconds: F64) {
  claim wheel.pot == old wheel.pot and wheel.pose == old wheel.pose
  claim wheel.had_hint == old wheel.had_hint and wheel.log.waiting == old wheel.log.waiting

  if not @is_cool and edit @firing is some(firing) { firing.seconds += seconds }
}

task ring_when_cool {
  run while @is_cool

  if @firing is some(firing) { audio.ring(firing.piece.grade.stars) }
}

pub fn unload() { @firing = none }
