// What's on the drawing board, and everything that the player can do to it.
import page
import worker
import ./rules/draft { Draft }
import ./rules/drawing { Fault, fewest_marks, most_marks }
import ./rules/own_order { OwnOrder }
import ./rules/planner { plan }
import ./rules/ribs { Rib }
import ./rules/runs { Run }
import ./rules/sketch { Mark, outline_through }
import ./rules/surprise { surprise }
import ./workshop

pub type Refusal = not_whole | breaks(Fault) | out_of_reach(List<Run>)

pub var is_open = false
pub var draft = Draft("", [], [])
pub var refusal: Refusal? = none
pub var chosen: Int? = none  // The id of the mark that's being worked on.

pub live out_of_reach: List<Run> = if @refusal is some(:out_of_reach(runs)) { runs } else { [] }
pub live can_add = @draft.entries.size < most_marks
pub live can_delete = @draft.entries.size > fewest_marks

pub fn open() {
  @draft = Draft("", workshop.order.marks, workshop.order.ribs)
  @refusal = none
  @chosen = none
  @is_open = true
}

pub fn cancel() {
  stop_working()
  @is_open = false
}

fn stop_working() {
  take_order.stop()
  surprise_me.stop()
}

// An answer is about the drawing as it was, so a change drops it, even one that's still to come.
fn revise(change: fn(edit Draft)) {
  var revised = copy @draft
  change(edit revised)
  if revised == @draft { return }

  stop_working()
  @refusal = none
  @draft = revised
}

pub fn choose(id: Int) { @chosen = id }

pub fn set_name(name: Str) { revise(it => it.name = name) }

pub fn set_height(index: Int, typed: Str) { revise(it => it.entries[index].height = typed) }

pub fn set_radius(index: Int, typed: Str) { revise(it => it.entries[index].radius = typed) }

pub fn toggle_rib(rib: Rib) { revise(it => it.toggle(rib)) }

pub fn add_mark(mark: Mark) -> Int {
  var id = 0
  revise(it => id = it.add(mark))
  id
}

pub fn drag_mark(id: Int, to: Mark) { revise(it => it.drag(id, to)) }

pub fn delete_mark(id: Int) { revise(it => it.delete(id)) }

pub action surprise_me() {
  skip if running

  take_order.stop()
  @refusal = none

  // A page that has gone offline can't load a worker, and does the work itself.
  (seed, stale) = (Random.below(1 << 48), @draft.drawn_marks())
  made = await worker.run(() => surprise(seed, stale)) else surprise(seed, stale)
  @draft = Draft(made.drawing.name, made.drawing.marks, made.drawing.ribs)
  @chosen = none
}

pub action take_order() {
  skip if running

  surprise_me.stop()
  @refusal = none
  drawn = @draft.drawing() else return refuse(:not_whole)
  if drawn.fault() is some(fault) { return refuse(:breaks(fault)) }

  (outline, ribs) = (outline_through(drawn.marks), drawn.ribs)
  recipe = match await worker.run(() => plan(outline, ribs)) else plan(outline, ribs) {
    :recipe(poses) => poses
    :out_of_reach(stretches) => return refuse(:out_of_reach(stretches))
  }

  own = OwnOrder { id: page.uuid(), drawing: drawn, recipe }
  if not own.is_sound() { panic("the planner's recipe doesn't make the pot") }

  // If there's no room, the board is already saying so.
  if not workshop.add_order(own) { return }

  // The board has to close first, since that moves the focus, which can scroll the page.
  @is_open = false
  await next_draw()
  workshop.take_order(own.order())
}

fn refuse(reason: Refusal) { @refusal = reason }
