// The canvas that shows the drawing.
import browser
import ../board
import ../paint/light { Light }
import ../paint/pen { match_screen, when_wiped }
import ../paint/sheet { Sheet, sheet_camera }
import ../pencil
import ../rules/runs { Run }

pub view DrawingSheet() {
  task paint_sheet {
    await next_draw()
    (canvas, light) = (document.element("canvas#sheet"), Light(:glossy))
    when_wiped(canvas, [light.picture], () => paint_sheet.restart())
    await paint_changes(canvas, light)
  }

  <div class="paper">
    <canvas
      id="sheet"
      role="img"
      aria-label={describe(board.out_of_reach)}
      class.holding={pencil.is_holding}
      on.pointerdown={pencil.take_hold(event)}
      on.pointermove={pencil.follow(event)}
      on.pointerup={pencil.let_go(event)}
      on.pointercancel={pencil.let_go(event)}
    ></canvas>
  </div>
}

fn describe(out_of_reach: [Run]) -> Text {
  if out_of_reach.is_empty() { return "Your drawing" }
  "Your drawing, out of reach {out_of_reach.map(run => run.heights()).join(" and ")}"
}

// Nothing on the sheet moves by itself, so it's only painted after a change.
fn paint_changes(canvas: HTMLCanvasElement, light: Light) {
  pen = canvas.get_context("2d") else return
  var painted: (Sheet, Int, Int)? = none
  loop {
    match_screen(canvas)
    sheet = Sheet { fields: board.fields, chosen: board.chosen, out_of_reach: board.out_of_reach }
    if painted != (sheet, canvas.width, canvas.height) and canvas.client_width > 0 {
      camera = sheet_camera(F64(canvas.client_width), F64(canvas.client_height))
      sheet.paint(pen, light, camera, F64(canvas.width) / camera.width)
      painted = (sheet, canvas.width, canvas.height)
    }

    _ = await Window.next_frame()
  }
}
