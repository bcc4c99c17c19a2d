// A pot that has been glazed and fired, and can't be trimmed any more.
import json { Json }
import ./clay { Radius }
import ./grade { Grade }
import ./pot { Pot }

// A glaze shades from `low` at the foot to `high`, and `drip` runs down over it from the rim.
pub table Glaze | label: Str | low: Literal | high: Literal | drip: Literal {
  celadon       | "Celadon"  | "#4f9c86"    | "#9ad4b8"     | "#eaf6e2"
  tenmoku       | "Tenmoku"  | "#24140f"    | "#5a2a14"     | "#dc9440"
  honey         | "Honey"    | "#b05c10"    | "#eeb23a"     | "#fff0c8"
  cobalt        | "Cobalt"   | "#172a78"    | "#3466cc"     | "#c4e4f8"
  oxblood       | "Oxblood"  | "#640c1c"    | "#c02832"     | "#f2dcd0"
  snow          | "Snow"     | "#d8cfbc"    | "#fbf7ee"     | "#238c92"
}

Glaze is Json

pub data Piece { radii: List<Radius>, glaze: Glaze, presses: Size, grade: Grade }
Piece is Json

pub fn Piece.new(pot: Pot, glaze: Glaze, grade: Grade) -> Piece {
  // What's glazed is the pot that was made, and not the one that was ordered.
  claim result.radii == pot.clay.radii and result.presses == pot.presses

  Piece { radii: pot.clay.radii, glaze, presses: pot.presses, grade }
}
