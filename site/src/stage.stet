// The banner and the verdict lie over the wheel's canvas. The styles lay them out around an empty
// element, the clearing, and the pot is fitted into that.
import browser
import ./paint/camera { Camera, Cover }
import ./wheel

// `width` and `height` are the canvas's, in whichever pixels the caller works in.
pub fn camera_for(width: F64, height: F64) -> Camera {
  canvas = document.element("canvas#wheel").get_bounding_client_rect()
  clearing = document.element("div#clearing").get_bounding_client_rect()

  // A page that's in a hidden frame has no layout.
  if canvas.width == 0.0 { return Camera(width, height, wheel.pot) }
  cover = Cover {
    top: 1.0 - clearing.height / canvas.height,
    right: 1.0 - clearing.width / canvas.width,
  }

  Camera(width, height, wheel.pot, cover: cover)
}
