// The orders that the player has drawn, and their best pot for each order.
import json { Json }
import ./book
import ./order { Order }
import ./own_order { OwnOrder }
import ./piece { Glaze, Piece }
import ./pot { Pot }

pub const most_own_orders = 12

// `own` has the oldest first.
pub type Shelf { pieces: Map<Text, Piece> = Map(), pub readonly own: List<OwnOrder> = [] }
pub Shelf is Json

pub fn Shelf.new() -> Shelf {
  claim result.is_valid()

  Shelf {}
}

// There are at most 12 own orders. Each is within the limits, can be made, and has an id to itself.
pub spec fn Shelf.is_valid(self) -> Bool {
  @own.size <= 12
    and (every it in @own { it.is_valid() and not book.has(it.id) })
    and every later in 0..@own.size {
      every earlier in 0..later { @own[earlier].id != @own[later].id }
    }
}

// Reads a saved shelf an order and a pot at a time, and leaves out those that can't be read. A pot
// for an order that isn't known may be a newer version's, so it's kept.
pub fn salvage(text: Str) -> Shelf? {
  claim if result is some(shelf) { shelf.is_valid() }

  // These let a fault inside one pot wait until that pot is read.
  lenient = json.Options { allow_duplicates: true, keep_deeper_raw: true }
  saved = json.parse_with(text, lenient) catch _ { return none }
  var shelf = salvage_orders(saved.at("own"))
  entries = saved.at("pieces").entries() catch _ { return shelf }
  orders = book.orders + shelf.own_orders()
  for entry in entries {
    piece = entry.value.decode<Piece>() catch _ { continue }
    if orders.first_where(order => order.id == entry.name) is some(order) {
      shelf.offer(order, piece)
    } else {
      shelf.pieces[entry.name] = piece
    }
  }

  shelf
}

fn salvage_orders(saved: json.Node) -> Shelf {
  claim result.is_valid()

  var shelf = Shelf()
  items = saved.items() catch _ { return shelf }
  for item in items {
    own = item.decode<OwnOrder>() catch _ { continue }
    _ = shelf.add(own)
  }

  shelf
}

// Reads a saved shelf, unless `salvage` would have to leave some of it out.
pub fn read_whole(text: Str) -> Shelf? {
  claim if result is some(shelf) { shelf.is_valid() }

  // Every shelf is saved with its pieces, even if there are none, so one without has lost them.
  _ = json.parse(text).at("pieces").entries() catch _ { return none }
  whole = try json.try_decode<Shelf>(text)
  salvaged = try salvage(text)
  if salvaged == whole { salvaged } else { none }
}

pub fn Shelf.own_orders(self) -> List<Order> {
  claim result.size == @own.size
  claim if @is_valid() {
    every order in result { order.can_be_made() }
  }

  @own.map(it => it.order())
}

// This is false once an order has been removed.
pub fn Shelf.has_order(self, id: Str) -> Bool {
  claim result == (book.has(id) or any it in @own { it.id == id })

  book.has(id) or @own.any(it => it.id == id)
}

pub fn Shelf.is_full(self) -> Bool { @own.size >= most_own_orders }

// Returns false if the order is refused.
pub fn Shelf.add(edit self, order: OwnOrder) -> Bool {
  claim result == (old @own.size < 12 and not (old self).has_order(order.id) and order.is_valid())
  claim if (old self).is_valid() { @is_valid() }

  // It stands last, and no other order or pot changes.
  claim if result { @own == old @own + [order] } else { @own == old @own }
  claim @pieces == old @pieces

  if @is_full() or @has_order(order.id) or not order.is_valid() { return false }
  @own.push(order)
  true
}

// Removes one of the player's own orders, with its pot.
pub fn Shelf.remove(edit self, id: Str) {
  claim if (old self).is_valid() { @is_valid() }
  claim if any it in old @own { it.id == id } { @pieces.get(id) is none }

  // The other orders and their pots stay as they were, and so do all of the nine's pots.
  claim if (old self).is_valid() { @own == (old @own).filter(it => it.id != id) }
  claim every other: Text {
    other == id or @pieces.get(other) == (old @pieces).get(other)
  }

  claim if (old self).is_valid() and book.has(id) { identical(self, old self) }

  if not @own.any(it => it.id == id) { return }
  @own = @own.filter(it => it.id != id)
  @pieces.swap_remove(id)
}

// The nine go round, and so do the player's own. One that has been removed leads to their first.
pub fn Shelf.order_after(self, current: Order) -> Order {
  if book.has(current.id) { return book.after(current) }
  if @own.is_empty() { return @first_open_order() }
  index = @own.find_where(it => it.id == current.id) else return @own[0].order()
  @own[(index + 1) % @own.size].order()
}

// A saved piece of the wrong height was made for some other outline, and is passed over.
pub fn Shelf.piece_for(self, order: Order) -> Piece? {
  claim result is none or result == @pieces.get(order.id)
  claim (result is not none) == (@pieces.get(order.id)?.radii.size == order.outline.size)

  piece = try @pieces.get(order.id)
  if piece.radii.size == order.outline.size { piece } else { none }
}

pub fn Shelf.stars_for(self, order: Order) -> Int {
  claim result == if @piece_for(order) is some(piece) { piece.grade.stars } else { 0 }

  @piece_for(order)?.grade.stars else 0
}

pub fn Shelf.stars(self) -> Int { book.orders.sum(order => @stars_for(order)) }

pub fn Shelf.own_stars(self) -> Int { @own_orders().sum(order => @stars_for(order)) }

// The newer piece wins a tie. A pot for an order that has been removed has no place.
pub fn Shelf.offer(edit self, order: Order, piece: Piece) {
  // The other orders' pots stay as they were.
  claim every id: Text { id == order.id or @pieces.get(id) == (old @pieces).get(id) }

  // No order is changed, and none that was removed comes back.
  claim @own == old @own

  // This order keeps the new pot, unless its old one is better.
  spec is_beaten = (old self).piece_for(order) is some(kept) and is_better(kept, piece, order)
  spec has_place = piece.radii.size == order.outline.size and (old self).has_order(order.id)
  claim if has_place and not is_beaten {
    @piece_for(order) == piece
  } else {
    identical(self, old self)
  }

  // No star is ever lost. This doesn't rely on `is_better`, so it would catch a wrong ranking too.
  claim if has_place {
    @stars_for(order) == max((old self).stars_for(order), piece.grade.stars)
  }

  // So the verdict says that it goes on the shelf, or else that the better pot stays.
  claim if has_place {
    @fate_of(order, piece) == (if is_beaten { Fate.outdone } else { Fate.kept })
  }

  if piece.radii.size != order.outline.size or not @has_order(order.id) { return }
  if @piece_for(order) is some(kept) and merit(kept, order) > merit(piece, order) { return }
  @pieces[order.id] = piece
}

// More stars are better, and then fewer presses. With no stars, only "On the line" counts.
spec fn is_better(one: Piece, other: Piece, order: Order) -> Bool {
  if one.radii.size != order.outline.size or other.radii.size != order.outline.size { return false }
  if one.grade.stars != other.grade.stars { return one.grade.stars > other.grade.stars }
  if one.grade.stars > 0 { return one.presses < other.presses }
  Pot(order.outline, one.radii).percent_right() > Pot(order.outline, other.radii).percent_right()
}

// The figure is worked out from the radii, so pots that were saved long ago have one too.
fn merit(piece: Piece, order: Order) -> (Int, Int) {
  if piece.grade.stars > 0 { return (piece.grade.stars, -piece.presses) }
  (0, Pot(order.outline, piece.radii).percent_right())
}

// What became of a pot that was offered. It's only missing if its order has been removed, or the
// saved shelf has since been cleared or damaged.
pub type Fate = kept | outdone | missing

pub fn Shelf.fate_of(self, order: Order, piece: Piece) -> Fate {
  claim (result == :kept) == (@has_order(order.id) and @piece_for(order) == piece)
  claim if result == :outdone {
    @piece_for(order) is some(other) and not is_better(piece, other, order)
  }

  if not @has_order(order.id) { return :missing }
  held = @piece_for(order) else return :missing
  if held == piece { return :kept }
  if piece.radii.size != order.outline.size { return :missing }
  if merit(held, order) >= merit(piece, order) { :outdone } else { :missing }
}

// This changes nothing unless that very piece is on the shelf.
pub fn Shelf.reglaze(edit self, order: Order, piece: Piece, glaze: Glaze) {
  claim @own == old @own
  claim every id: Text { id == order.id or @pieces.get(id) == (old @pieces).get(id) }
  claim if (old self).piece_for(order) == piece {
    @piece_for(order) == Piece { ..piece, glaze }
  } else {
    identical(self, old self)
  }

  if @piece_for(order) == piece { @pieces[order.id] = Piece { ..piece, glaze } }
}

pub fn Shelf.first_open_order(self) -> Order {
  book.orders.first_where(order => @stars_for(order) == 0) else book.orders[0]
}
