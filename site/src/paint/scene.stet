// Paints one frame of the workshop.
import browser
import ../rules/clay { Radius }
import ../rules/firing { Firing }
import ../rules/pose { Pose }
import ../rules/pot { Pot }
import ../rules/stroke { Stroke }
import ./body
import ./camera { Camera }
import ./glazing
import ./guide
import ./light { Light }
import ./pen { Pen, look_through, snapshot }
import ./ribbon
import ./steel
import ./studio
import ./wall { Wall }

pub type Painter { pub readonly pen: Pen, damp: Light, glossy: Light, room: Room }

// The room's gradients are slow to paint and never move, so a picture of them is kept. It has no
// camera until it's painted.
type Room { camera: Camera? = none, picture: OffscreenCanvas }

pub fn Painter.new(pen: Pen) -> Painter {
  room = Room { picture: OffscreenCanvas(1, 1) }
  Painter { pen, damp: Light(:damp), glossy: Light(:glossy), room }
}

pub fn Painter.kept_pictures(self) -> List<OffscreenCanvas> {
  [@damp.picture, @glossy.picture, @room.picture]
}

pub fn Painter.paint_studio(edit self, camera: Camera, spin: F64) {
  if @room.camera == camera {
    @pen.reset_transform()
    @pen.draw_image(@room.picture, 0, 0)
    look_through(@pen, camera)
  } else {
    look_through(@pen, camera)
    studio.paint_room(@pen, camera)
    snapshot(@pen.canvas, @room.picture)
    @room.camera = camera
  }

  studio.paint_wheel(@pen, spin)
}

pub fn Painter.paint_aiming(self, pot: Pot, pose: Pose, spin: F64) {
  // The rib that's painted, and the cut that's forecast, are both this pose's.
  claim steel.paint_rib.calls.size == 1 and guide.paint_forecast called
  claim before steel.paint_rib(_, painted, is_red) {
    painted == pose and is_red == pot.would_gouge(pose.edge())
  }

  claim before guide.paint_forecast(_, from, to, held) {
    from == pot and to == pot.pressed(pose.edge()) and held == pose
  }

  edge = pose.edge()
  after = pot.pressed(edge)
  body.paint_clay(@pen, Wall(pot.clay.radii, pot.outline), @damp, spin)
  guide.paint_excess(@pen, pot.clay, pot.outline)
  guide.paint_cut(@pen, pot, after.clay)
  steel.paint_rib(@pen, pose, would_gouge: pot.would_gouge(edge))
  guide.paint_outline(@pen, pot.clay, pot.outline)
  guide.paint_forecast(@pen, pot, after, pose)
}

pub fn Painter.paint_cutting(self, pot: Pot, stroke: Stroke, spin: F64) {
  claim before steel.paint_rib(_, painted, _) { painted == stroke.pose() }

  clay = stroke.clay()
  body.paint_clay(@pen, Wall(clay.radii, pot.outline), @damp, spin)
  guide.paint_excess(@pen, clay, pot.outline)
  steel.paint_rib(@pen, stroke.pose())
  guide.paint_outline(@pen, clay, pot.outline)
}

pub fn Painter.paint_ribbons(self, presses: Int, stroke: Stroke?) {
  ribbon.paint_trimmings(@pen, if stroke is none { presses } else { presses - 1 })
  if stroke is some(latest) { ribbon.paint_ribbons(@pen, latest) }
}

pub fn Painter.paint_firing(self, firing: Firing, outline: [Radius], camera: Camera, spin: F64) {
  // Each stage of the firing shows the pot that was made.
  spec made = Wall(firing.piece.radii, outline)
  claim before body.paint_clay(_, shown, _, _) { identical(shown, made) }
  claim before glazing.paint_raw_glaze(_, shown, _, _, _) { identical(shown, made) }
  claim before glazing.paint_heat(_, shown, _, _) { identical(shown, made) }
  claim before glazing.paint_glazed(_, shown, _, _, _) { identical(shown, made) }

  wall = Wall(firing.piece.radii, outline)
  if firing.has_melted() {
    glazing.paint_glazed(@pen, wall, @glossy, firing.piece.glaze, spin)
  } else {
    body.paint_clay(@pen, wall, @damp, spin)
    glazing.paint_raw_glaze(@pen, wall, @damp, firing.coverage(), spin)
  }

  if firing.heat() > 0.0 { glazing.paint_heat(@pen, wall, camera, firing.heat()) }
}
