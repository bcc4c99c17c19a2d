// How one pointer takes hold of something on a canvas, and lets go. Any other is ignored meanwhile.

pub type Grip<T> { pointer: Int = 0, pub readonly held: T? = none }

pub fn Grip.new<T>() -> Grip<T> { Grip {} }

// Only the main button takes hold, and a second finger can't.
pub fn Grip.can_take_hold(self, event: PointerEvent) -> Bool {
  event.button == 0 and (@held is none or @pointer == event.id)
}

pub fn Grip.hold(edit self, event: PointerEvent, take thing: T) {
  @pointer = event.id
  @held = thing
}

pub fn Grip.held_by(self, event: PointerEvent) -> read T? {
  if @pointer == event.id { @held } else { none }
}

pub fn Grip.let_go(edit self, event: PointerEvent) {
  if @pointer == event.id { @held = none }
}
