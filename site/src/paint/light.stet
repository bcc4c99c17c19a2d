// Makes a flat silhouette look round.
//
// On a turned pot, the light at a point depends only on how far across the pot it is and on how
// the wall leans there. So it's worked out once, as a small picture with a row for each degree of
// lean, and each slice of a pot is overlaid with the row for its own lean.
import browser
import ./pen { Pen }
import ./wall { Wall }

const columns = 128
const leans = 180

pub table Finish | ambient: F64 | shine: F64 | sharpness: F64 | reflection: F64 {
  damp           | 0.28         | 0.20       | 14.0           | 0.0
  glossy         | 0.40         | 0.22       | 24.0           | 0.72
}

pub type Light { pub readonly picture: OffscreenCanvas }

// A light is quickest if it's kept in the same place as the canvas that it falls on.
pub fn Light.new(finish: Finish, is_off_gpu: Bool = false) -> Light {
  var pixels = List<u8>()
  for row in 0..leans {
    for column in 0..columns {
      across = (F64(column) + 0.5) / F64(columns) * 2.0 - 1.0
      pixels.extend(overlay(Normal(across, F64(row - leans / 2).to_radians()), finish))
    }
  }

  picture = OffscreenCanvas(columns, leans)

  // With none, the browser chooses where to keep it. False would tie it to the GPU.
  will_read: Bool? = if is_off_gpu { true } else { none }
  if picture.get_context("2d", will_read_frequently: will_read) is some(pen) {
    pen.put_image_data(ImageData(Uint8ClampedArray(pixels), columns), 0, 0)
  }

  Light { picture }
}

// The caller clips to the wall's silhouette first.
pub fn Light.fall_on(self, pen: Pen, wall: Wall) {
  // Slices have to meet exactly between pixels, or their seams show.
  pixel = 1.0 / pen.get_transform().a
  thickness = pixel * (0.4 / pixel).ceil()
  first = (-12.0 / thickness).to_int_clamped()
  last = (wall.top() / thickness).to_int_clamped()
  for slice in first..=last {
    height = F64(slice) * thickness
    radius = max(wall.radius(height), wall.radius(height + thickness)) + pixel / 2.0
    row = (wall.lean(height).to_degrees() + F64(leans / 2)).to_int_clamped(0, leans - 1)
    pen.draw_image(@picture, 0, row, columns, 1, -radius, height, 2.0 * radius, thickness)
  }
}

// The way that a surface faces, with z toward the player.
type Normal { x: F64, y: F64, z: F64 }

fn Normal.new(across: F64, lean: F64) -> Normal {
  Normal { x: across * lean.cos(), y: lean.sin(), z: (1.0 - across * across).sqrt() * lean.cos() }
}

fn Normal.facing(self, x: F64, y: F64, z: F64) -> F64 { max(@x * x + @y * y + @z * z, 0.0) }

// The light comes from a window that's high on the left, and a little bounces back from the right.
fn overlay(normal: Normal, finish: Finish) -> [u8; 4] {
  direct = 0.76 * normal.facing(-0.50, 0.42, 0.76)
  lit = finish.ambient + direct + 0.24 * normal.facing(0.9, -0.3, -0.3)
  shadow = (1.0 - lit).clamp(0.0, 1.0)
  sheen = finish.shine * normal.facing(-0.40, 0.22, 0.89).pow(finish.sharpness)
  gleam = min(sheen + finish.reflection * reflected(normal), 1.0)

  // This is a warm white gleam laid over a dark shadow, as one translucent color.
  opacity = 1.0 - (1.0 - shadow) * (1.0 - gleam)
  white = gleam / max(opacity, 0.001)
  [byte(0.09 + 0.91 * white), byte(0.04 + 0.94 * white), byte(0.06 + 0.87 * white), byte(opacity)]
}

// A glaze mirrors the window's two panes, and catches a faint streak on its far side.
fn reflected(normal: Normal) -> F64 {
  panes = band(normal.x, -0.56, 0.055, 0.03) + band(normal.x, -0.41, 0.065, 0.03)
  streak = 0.22 * band(normal.x, 0.80, 0.05, 0.08) * band(normal.y, 0.0, 0.45, 0.4)
  panes * band(normal.y, 0.17, 0.34, 0.30) + streak
}

// This is 1 within `reach` of `middle` and 0 beyond it, with an edge that's `blur` wide.
fn band(value: F64, middle: F64, reach: F64, blur: F64) -> F64 {
  ((reach - (value - middle).abs()) / blur + 0.5).clamp(0.0, 1.0)
}

fn byte(share: F64) -> u8 { u8((share * 255.0).to_int_clamped(0, 255)) }
