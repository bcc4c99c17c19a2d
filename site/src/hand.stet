// What a mouse or a finger does on the wheel. A drag on the rib's knob turns it, and a drag
// anywhere else slides it, so a finger needn't cover what it's moving.
import ./grip { Grip }
import ./kiln
import ./paint/camera { Camera }
import ./paint/knob
import ./rules/point { Point }
import ./rules/pose { degrees_per_notch }
import ./stage
import ./wheel

type Slide {
  offset: Point,  // From the pointer to where it wants the rib's middle.
  pixel: Point,   // Where the pointer last was.
  middle: Point,  // Where that left the rib's middle.
}

type Hold =
  | sliding(Slide)
  | turning(pivot: Point, degrees: F64)  // The bearing of the pointer at the latest notch.

var grip = Grip<Hold>.new()
var scrolled = 0.0
pub var is_over_knob = false

pub live is_holding = @grip.held is not none

// The knob goes round with the pointer, and then springs back to where it's easy to reach.
pub live knob_bearing = if @grip.held is some(:turning(_, degrees)) {
  degrees
} else {
  knob.resting_bearing
}

fn camera_for(event: PointerEvent) -> Camera { stage.camera_for(event.width, event.height) }

fn is_on_knob(event: PointerEvent) -> Bool {
  camera = camera_for(event)
  middle = camera.to_pixel(knob.place(wheel.pose, knob.resting_bearing, camera))
  middle.minus(Point(event.x, event.y)).length() <= max(knob.radius * camera.scale + 4.0, 26.0)
}

pub fn take_hold(event: PointerEvent) {
  if not @grip.can_take_hold(event) or kiln.is_fired { return }

  pivot = wheel.pose.middle()
  at = camera_for(event).to_world(event.x, event.y)
  hold: Hold = if is_on_knob(event) {
    :turning(pivot, at.minus(pivot).bearing())
  } else {
    :sliding(Slide { offset: pivot.minus(at), pixel: Point(event.x, event.y), middle: pivot })
  }

  @grip.hold(event, hold)
}

pub fn follow(event: PointerEvent) {
  if not @is_holding { @is_over_knob = is_on_knob(event) }
  hold = @grip.held_by(event) else return
  match hold {
    :sliding(slide) => @grip.hold(event, :sliding(slide_on(slide, event)))
    :turning(pivot, degrees) => {
      at = camera_for(event).to_world(event.x, event.y)
      swing = (at.minus(pivot).bearing() - degrees + 180.0).floor_mod(360.0) - 180.0
      notches = (swing / F64(degrees_per_notch)).round().to_int_clamped()
      wheel.move_rib(:turn(notches))
      @grip.hold(event, :turning(pivot, degrees + F64(notches * degrees_per_notch)))
    }
  }
}

// A key, a button or the mouse wheel may move a rib that's being held. The drag then goes on from
// there, as if the hand had just taken hold.
fn slide_on(last: Slide, event: PointerEvent) -> Slide {
  camera = camera_for(event)
  offset = if wheel.pose.middle() == last.middle {
    last.offset
  } else {
    wheel.pose.middle().minus(camera.to_world(last.pixel.x, last.pixel.y))
  }

  wheel.drag_rib(camera.to_world(event.x, event.y).plus(offset))
  Slide { offset, pixel: Point(event.x, event.y), middle: wheel.pose.middle() }
}

pub fn let_go(event: PointerEvent) { @grip.let_go(event) }

// A mouse wheel's click is one notch. A trackpad sends many small steps, which are added up.
pub fn scroll(event: PointerEvent) {
  is_zooming_page = event.ctrl or event.meta
  if is_zooming_page or kiln.is_fired { return }

  event.prevent_default()
  @scrolled += event.dy
  if @scrolled.abs() < 24.0 { return }
  wheel.move_rib(:turn(if @scrolled < 0.0 { 1 } else { -1 }))
  @scrolled = 0.0
}
