// What's on the drawing board, and everything that the player can do to it.
import page
import router
import worker
import widgets/dialog
import ./rules/board_fields { BoardFields }
import ./rules/curve { Mark, outline_through }
import ./rules/drawing { Drawing, Fault, fewest_marks, most_marks }
import ./rules/order { Order }
import ./rules/own_order { OwnOrder }
import ./rules/planner { plan }
import ./rules/ribs { Rib }
import ./rules/runs { Run }
import ./rules/surprise { surprise }
import ./storeroom
import ./wheel
import ./workshop

// The board is in one state at a time. Leaving one calls off the answer that it was waiting for.
pub type State =
  | closed
  | editing
  | asking(if_scrapped: State)  // "Scrap this drawing?" is up.
  | inventing                   // A surprise is being made up.
  | planning(Drawing)           // The ribs are being tried against a drawing that's to be taken.

pub type Refusal = not_whole | breaks(Fault) | out_of_reach(List<Run>)

pub var state = State.closed
pub var fields = BoardFields("", [], [])
pub var refusal: Refusal? = none
pub var chosen: Int? = none  // The id of the mark that's being worked on.

// What the board opened with, or else the last surprise since then.
var original = Drawing { name: "", marks: [], ribs: [] }

pub live is_open = @state is not :closed
live is_changed = @is_open and not @fields.shows(@original)
pub live out_of_reach: List<Run> = if @refusal is some(:out_of_reach(runs)) { runs } else { [] }
pub live can_add = @fields.entries.size < most_marks
pub live can_delete = @fields.entries.size > fewest_marks

pub fn open() {
  start_from(Drawing { name: "", marks: wheel.order.marks, ribs: wheel.order.ribs })
}

fn start_from(fresh: Drawing) {
  @original = fresh
  @fields = BoardFields(fresh.name, fresh.marks, fresh.ribs)
  @refusal = none
  @chosen = none
  @state = :editing
}

pub fn cancel() { @state = :closed }

pub fn escape() {
  if @state is :asking(_) { @state = :editing } else { scrap_for(:closed) }
}

pub fn surprise_me() {
  if @state is not :inventing { scrap_for(:inventing) }
}

// Goes to a state that loses the drawing, by way of the question if it's changed.
fn scrap_for(next: State) {
  @state = if @is_changed { :asking(next) } else { next }
}

pub fn take_order() {
  drawn = @fields.drawing() else return refuse(:not_whole)
  if drawn.fault() is some(fault) { return refuse(:breaks(fault)) }
  @refusal = none
  @state = :planning(drawn)
}

fn refuse(reason: Refusal) {
  @refusal = reason
  @state = :editing
}

task await_answer {
  restart on @state

  match @state {
    :closed | :editing => {}
    :asking(next) => if await may_scrap() { @state = next }
    :inventing => await invent_drawing()
    :planning(drawn) => await plan_order(drawn)
  }
}

// A wait may lead to no other state: the drawing is kept, the shelf is full, or the work panics.
// Tasks are checked from the top down, so `await_answer` has already begun any new wait.
task resume_editing {
  run while @is_open and @state is not :editing and not await_answer.running

  @state = :editing
}

fn may_scrap() -> Bool {
  await dialog.confirm(
    "Scrap this drawing?",
    accept: "Scrap it",
    decline: "Keep drawing",
    is_destructive: true,
  )
}

fn invent_drawing() {
  @refusal = none

  // A page that has gone offline can't load a worker, and does the work itself.
  (seed, stale) = (Random.below(1 << 48), @fields.drawn_marks())
  made = await worker.run(() => surprise(seed, stale)) else surprise(seed, stale)
  start_from(made.drawing)
}

fn plan_order(drawn: Drawing) {
  (outline, ribs) = (outline_through(drawn.marks), drawn.ribs)
  match await worker.run(() => plan(outline, ribs)) else plan(outline, ribs) {
    :recipe(recipe) => save_order(OwnOrder { id: page.uuid(), drawing: drawn, recipe })
    :out_of_reach(stretches) => refuse(:out_of_reach(stretches))
  }
}

fn save_order(own: OwnOrder) {
  if not own.is_valid() { panic("the planner's recipe doesn't make the pot") }

  // If there's no room, the board is already saying so.
  if storeroom.add_order(own) { close_for(own.order()) }
}

// The board has to close first, since that moves the focus, which can scroll the page.
action close_for(order: Order) {
  restart if running

  @state = :closed
  await next_draw()
  workshop.start_order(order)
}

task ask_before_leaving {
  run while @is_changed

  await router.ask_before_leaving("Leave, and lose your drawing?")
}

// An answer is about the drawing as it was, so a change drops it, even one that's still to come.
fn revise(change: fn(edit BoardFields)) {
  var revised = copy @fields
  change(edit revised)
  if revised == @fields { return }

  if @state is :inventing | :planning(_) { @state = :editing }
  @refusal = none
  @fields = revised
}

pub fn choose(id: Int) { @chosen = id }

pub fn set_name(name: Str) { revise(it => it.name = name) }

pub fn set_height(index: Int, typed: Str) { revise(it => it.entries[index].height = typed) }

pub fn set_radius(index: Int, typed: Str) { revise(it => it.entries[index].radius = typed) }

pub fn toggle_rib(rib: Rib) { revise(it => it.toggle(rib)) }

pub fn add_mark(mark: Mark) -> Int {
  var id = 0
  revise(it => id = it.add(mark))
  id
}

pub fn drag_mark(id: Int, to: Mark) { revise(it => it.drag(id, to)) }

pub fn delete_mark(id: Int) { revise(it => it.delete(id)) }
