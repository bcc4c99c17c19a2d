// The canvas that shows the wheel.
import browser
import ../hand
import ../kiln
import ../paint/camera { Camera }
import ../paint/knob
import ../paint/pen { match_screen, when_wiped }
import ../paint/scene { Painter }
import ../rules/pose { Pose }
import ../stage
import ../wheel

pub view Wheel() {
  task paint_wheel {
    await next_draw()
    canvas = document.element("canvas#wheel")
    var painter = Painter(canvas.get_context("2d") else return)
    when_wiped(canvas, painter.kept_pictures(), () => paint_wheel.restart())
    await animate(canvas, edit painter)
  }

  <canvas
    id="wheel"
    role="img"
    aria-label={if kiln.is_fired { "The glazed pot" } else { describe(wheel.pose) }}
    class.fired={kiln.is_fired}
    class.holding={hand.is_holding}
    class.over-knob={hand.is_over_knob}
    on.pointerdown={hand.take_hold(event)}
    on.pointermove={hand.follow(event)}
    on.pointerup={hand.let_go(event)}
    on.pointercancel={hand.let_go(event)}
    on.wheel={hand.scroll(event)}
  ></canvas>
}

fn describe(pose: Pose) -> Text {
  flipped = if pose.is_flipped { "flipped and " } else { "" }
  place = "{pose.row} mm up and {pose.middle().x.to_fixed(1)} mm out"
  "{pose.rib.label} rib, {flipped}turned {pose.degrees()}°, {place}"
}

fn animate(canvas: HTMLCanvasElement, edit painter: Painter) {
  var spin = 0.0
  var last_frame = await Window.next_frame()
  loop {
    match_screen(canvas)
    paint(edit painter, stage.camera_for(F64(canvas.width), F64(canvas.height)), spin)

    now = await Window.next_frame()
    seconds = (now - last_frame) / 1000.0
    last_frame = now
    wheel.advance(seconds)
    kiln.advance(seconds)
    spin += seconds * radians_a_second()
  }
}

fn radians_a_second() -> F64 {
  if Window.matches_media("(prefers-reduced-motion: reduce)") { return 0.0 }
  if kiln.is_fired { 0.6 } else { 5.0 }
}

fn paint(edit painter: Painter, camera: Camera, spin: F64) {
  painter.paint_studio(camera, spin)
  if kiln.firing is some(firing) {
    painter.paint_firing(firing, wheel.pot.outline, camera, spin)
    return
  }

  if wheel.stroke is some(stroke) and stroke.is_cutting() {
    painter.paint_cutting(wheel.pot, stroke, spin)
  } else {
    painter.paint_aiming(wheel.pot, wheel.pose, spin)
    knob.paint_knob(painter.pen, wheel.pose, hand.knob_bearing, camera)
  }

  painter.paint_ribbons(wheel.pot.presses, wheel.stroke)
}
