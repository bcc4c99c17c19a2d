// What's on the drawing board, and everything that the player can do to it.
import page
import router
import worker
import widgets/dialog
import ./rules/draft { Draft }
import ./rules/drawing { Drawing, Fault, fewest_marks, most_marks }
import ./rules/own_order { OwnOrder }
import ./rules/planner { plan }
import ./rules/ribs { Rib }
import ./rules/runs { Run }
import ./rules/sketch { Mark, outline_through }
import ./rules/surprise { surprise }
import ./storeroom
import ./wheel
import ./workshop

pub type Refusal = not_whole | breaks(Fault) | out_of_reach(List<Run>)

pub var is_open = false
pub var draft = Draft("", [], [])
pub var refusal: Refusal? = none
pub var chosen: Int? = none  // The id of the mark that's being worked on.

// What the board opened with, or else the last surprise since then.
var original = Drawing { name: "", marks: [], ribs: [] }

live is_changed = @is_open and not @draft.shows(@original)
pub live is_asking = escape.running or surprise_me.running
pub live out_of_reach: List<Run> = if @refusal is some(:out_of_reach(runs)) { runs } else { [] }
pub live can_add = @draft.entries.size < most_marks
pub live can_delete = @draft.entries.size > fewest_marks

pub fn open() {
  start_from(Drawing { name: "", marks: wheel.order.marks, ribs: wheel.order.ribs })
  @is_open = true
}

fn start_from(fresh: Drawing) {
  @original = fresh
  @draft = Draft(fresh.name, fresh.marks, fresh.ribs)
  @refusal = none
  @chosen = none
}

pub fn cancel() {
  stop_working()
  @is_open = false
}

pub action escape() {
  skip if running

  if await may_scrap() { cancel() }
}

fn may_scrap() -> Bool {
  if not @is_changed { return true }

  // Or an answer that's still to come would take or replace the drawing behind the question.
  stop_working()
  await dialog.confirm(
    "Scrap this drawing?",
    accept: "Scrap it",
    decline: "Keep drawing",
    is_destructive: true,
  )
}

// The question goes with whatever asked it.
pub fn keep_drawing() {
  escape.stop()
  surprise_me.stop()
}

task ask_before_leaving {
  run while @is_changed

  await router.ask_before_leaving("Leave, and lose your drawing?")
}

fn stop_working() {
  take_order.stop()
  make_surprise.stop()
}

// An answer is about the drawing as it was, so a change drops it, even one that's still to come.
fn revise(change: fn(edit Draft)) {
  var revised = copy @draft
  change(edit revised)
  if revised == @draft { return }

  stop_working()
  @refusal = none
  @draft = revised
}

pub fn choose(id: Int) { @chosen = id }

pub fn set_name(name: Str) { revise(it => it.name = name) }

pub fn set_height(index: Int, typed: Str) { revise(it => it.entries[index].height = typed) }

pub fn set_radius(index: Int, typed: Str) { revise(it => it.entries[index].radius = typed) }

pub fn toggle_rib(rib: Rib) { revise(it => it.toggle(rib)) }

pub fn add_mark(mark: Mark) -> Int {
  var id = 0
  revise(it => id = it.add(mark))
  id
}

pub fn drag_mark(id: Int, to: Mark) { revise(it => it.drag(id, to)) }

pub fn delete_mark(id: Int) { revise(it => it.delete(id)) }

pub action surprise_me() {
  skip if running

  if not make_surprise.running and await may_scrap() { make_surprise() }
}

pub action make_surprise() {
  skip if running

  take_order.stop()
  @refusal = none

  // A page that has gone offline can't load a worker, and does the work itself.
  (seed, stale) = (Random.below(1 << 48), @draft.drawn_marks())
  made = await worker.run(() => surprise(seed, stale)) else surprise(seed, stale)
  start_from(made.drawing)
}

pub action take_order() {
  skip if running

  make_surprise.stop()
  @refusal = none
  drawn = @draft.drawing() else return refuse(:not_whole)
  if drawn.fault() is some(fault) { return refuse(:breaks(fault)) }

  (outline, ribs) = (outline_through(drawn.marks), drawn.ribs)
  recipe = match await worker.run(() => plan(outline, ribs)) else plan(outline, ribs) {
    :recipe(poses) => poses
    :out_of_reach(stretches) => return refuse(:out_of_reach(stretches))
  }

  own = OwnOrder { id: page.uuid(), drawing: drawn, recipe }
  if not own.is_sound() { panic("the planner's recipe doesn't make the pot") }

  // If there's no room, the board is already saying so.
  if not storeroom.add_order(own) { return }

  // The board has to close first, since that moves the focus, which can scroll the page.
  @is_open = false
  await next_draw()
  workshop.take_order(own.order())
}

fn refuse(reason: Refusal) { @refusal = reason }
