// The player's best pot for each order.
import json { Json }
import ./book
import ./order { Order }
import ./piece { Glaze, Piece }
import ./pot { Pot }

pub type Shelf { pieces: Map<Text, Piece> = Map() }
pub Shelf is Json

pub fn Shelf.new() -> Shelf { Shelf {} }

// Reads a saved shelf a pot at a time, and leaves out those that can't be read. A pot for an order
// that isn't in the book may be a newer version's, so it's kept.
pub fn salvage(text: Str) -> Shelf? {
  // These let a fault inside one pot wait until that pot is read.
  lenient = json.Options { allow_duplicates: true, keep_deeper_raw: true }
  saved = json.parse_with(text, lenient) catch _ { return none }
  entries = saved.at("pieces").entries() catch _ { return none }
  var shelf = Shelf()
  for entry in entries {
    piece = entry.value.decode<Piece>() catch _ { continue }
    if book.orders.first_where(order => order.id == entry.name) is some(order) {
      shelf.offer(order, piece)
    } else {
      shelf.pieces[entry.name] = piece
    }
  }

  shelf
}

// Reads a saved shelf, unless `salvage` would have to leave some of it out.
pub fn read_whole(text: Str) -> Shelf? {
  shelf = try json.try_decode<Shelf>(text)
  if salvage(text) == shelf { shelf } else { none }
}

// A saved piece of the wrong height was made for some other outline, and is passed over.
pub fn Shelf.piece_for(self, order: Order) -> Piece? {
  claim result is none or result == @pieces.get(order.id)
  claim (result is not none) == (@pieces.get(order.id)?.radii.size == order.outline.size)

  piece = try @pieces.get(order.id)
  if piece.radii.size == order.outline.size { piece } else { none }
}

pub fn Shelf.stars_for(self, order: Order) -> Int {
  claim result == if @piece_for(order) is some(piece) { piece.grade.stars } else { 0 }

  @piece_for(order)?.grade.stars else 0
}

pub fn Shelf.stars(self) -> Int { book.orders.sum(order => @stars_for(order)) }

// The newer piece wins a tie.
pub fn Shelf.offer(edit self, order: Order, piece: Piece) {
  // Trying an order again never loses stars, and the other orders' pots stay as they were.
  claim @stars_for(order) >= (old self).stars_for(order)
  claim every id: Text { id == order.id or @pieces.get(id) == (old @pieces).get(id) }

  // A pot is never lost, except to one that's at least as good.
  claim if (old self).piece_for(order) is some(had) {
    @piece_for(order) is some(has) and not is_better(had, has, order)
  }

  // This order keeps the new pot, unless its old one is better.
  spec is_beaten = (old self).piece_for(order) is some(kept) and is_better(kept, piece, order)
  claim if piece.radii.size == order.outline.size and not is_beaten {
    @piece_for(order) == piece
  } else {
    identical(self, old self)
  }

  claim if piece.radii.size == order.outline.size {
    @stars_for(order) == max((old self).stars_for(order), piece.grade.stars)
  }

  // So the verdict says that it goes on the shelf, or else that the better pot stays.
  claim if piece.radii.size == order.outline.size {
    @fate_of(order, piece) == (if is_beaten { Fate.outdone } else { Fate.kept })
  }

  if piece.radii.size != order.outline.size { return }
  if @piece_for(order) is some(kept) and merit(kept, order) > merit(piece, order) { return }
  @pieces[order.id] = piece
}

// More stars are better, and then fewer presses. With no stars, only "On the line" counts.
spec fn is_better(one: Piece, other: Piece, order: Order) -> Bool {
  if one.radii.size != order.outline.size or other.radii.size != order.outline.size { return false }
  if one.grade.stars != other.grade.stars { return one.grade.stars > other.grade.stars }
  if one.grade.stars > 0 { return one.presses < other.presses }
  Pot(order.outline, one.radii).percent_right() > Pot(order.outline, other.radii).percent_right()
}

// The figure is worked out from the radii, so pots that were saved long ago have one too.
fn merit(piece: Piece, order: Order) -> (Int, Int) {
  if piece.grade.stars > 0 { return (piece.grade.stars, -piece.presses) }
  (0, Pot(order.outline, piece.radii).percent_right())
}

// What became of a pot that was offered. It's only missing if the saved shelf has since been
// cleared or damaged.
pub type Fate = kept | outdone | missing

pub fn Shelf.fate_of(self, order: Order, piece: Piece) -> Fate {
  claim (result == :kept) == (@piece_for(order) == piece)
  claim if result == :outdone {
    @piece_for(order) is some(other) and not is_better(piece, other, order)
  }

  held = @piece_for(order) else return :missing
  if held == piece { return :kept }
  if piece.radii.size != order.outline.size { return :missing }
  if merit(held, order) >= merit(piece, order) { :outdone } else { :missing }
}

// This changes nothing unless that very piece is on the shelf.
pub fn Shelf.reglaze(edit self, order: Order, piece: Piece, glaze: Glaze) {
  claim every id: Text { id == order.id or @pieces.get(id) == (old @pieces).get(id) }
  claim if (old self).piece_for(order) == piece {
    @piece_for(order) == Piece { ..piece, glaze }
  } else {
    identical(self, old self)
  }

  if @piece_for(order) == piece { @pieces[order.id] = Piece { ..piece, glaze } }
}

pub fn Shelf.first_open_order(self) -> Order {
  book.orders.first_where(order => @stars_for(order) == 0) else book.orders[0]
}
