// What a mouse or a finger does on the drawing. It drags the nearest mark, or else adds one where
// the outline is pressed.
import ./board
import ./grip { Grip }
import ./paint/camera { Camera }
import ./paint/sheet { place_of, sheet_camera }
import ./rules/board_fields { is_on_paper }
import ./rules/point { Point }

// How near the pointer has to be, in pixels.
const mark_reach = 22.0
const outline_reach = 12.0

// `offset` is from the pointer to its mark, so that a mark doesn't jump when it's picked up.
type HeldMark { id: Int, offset: Point }

var grip = Grip<HeldMark>.new()

pub live is_holding = @grip.held is not none

fn camera_for(event: PointerEvent) -> Camera { sheet_camera(event.width, event.height) }

pub fn take_hold(event: PointerEvent) {
  if not @grip.can_take_hold(event) { return }

  camera = camera_for(event)
  at = camera.to_world(event.x, event.y)
  if nearest_mark(at, mark_reach / camera.scale) is none { add_on_outline(at, camera) }
  (id, place) = nearest_mark(at, mark_reach / camera.scale) else return
  @grip.hold(event, HeldMark { id, offset: place.minus(at) })
  board.choose(id)
  show_numbers(id)
}

fn nearest_mark(at: Point, reach: F64) -> (Int, Point)? {
  board.fields.entries
    .filter_map(entry => {
      mark = try entry.mark()
      if is_on_paper(mark) { (entry.id, place_of(mark)) } else { none }
    })
    .filter(it => it.1.minus(at).length() <= reach)
    .min_by(it => it.1.minus(at).length())
}

fn add_on_outline(at: Point, camera: Camera) {
  mark = board.fields.on_outline(at.y.round().to_int_clamped()) else return
  is_near = place_of(mark).minus(at).length() <= outline_reach / camera.scale
  if is_near and board.can_add { _ = board.add_mark(mark) }
}

action show_numbers(id: Int) {
  restart if running

  await next_draw()
  Window.scroll_into_view("height-{id}")
}

pub fn follow(event: PointerEvent) {
  held = @grip.held_by(event) else return
  to = camera_for(event).to_world(event.x, event.y).plus(held.offset)
  board.drag_mark(held.id, (to.y.round().to_int_clamped(), to.x.round().to_int_clamped()))
}

pub fn let_go(event: PointerEvent) { @grip.let_go(event) }

// Escape can close the board, or bring up a question, in the middle of a drag.
task drop_grip {
  run while board.state is :closed | :asking(_)

  @grip = Grip<HeldMark>.new()
}
