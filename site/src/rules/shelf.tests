import ./grade { Grade }

const cup = book.orders[0]

fn made(grade: Grade, presses: Int) -> Piece {
  Piece { radii: cup.outline, glaze: :honey, presses, grade }
}

test "the shelf keeps the most stars, then the fewest presses, then the newest" {
  var shelf = Shelf()
  for piece in [made(:fine, 4), made(:fine, 3), made(:gouged, 1), made(:fine, 4)] {
    shelf.offer(cup, piece)
  }

  expect shelf.piece_for(cup) == made(:fine, 3)
  shelf.offer(cup, Piece { ..made(:fine, 3), glaze: :snow })
  expect shelf.piece_for(cup)?.glaze == :snow
}

test "an order is open until a pot has earned a star" {
  var shelf = Shelf()
  shelf.offer(cup, made(:gouged, 1))
  expect shelf.first_open_order().id == "cup"
  shelf.offer(cup, made(:sound, 9))
  expect shelf.first_open_order().id == "bowl"
}

test "a piece of the wrong height counts for nothing" {
  var shelf = Shelf()
  shelf.offer(cup, Piece { ..made(:masterwork, 2), radii: [] })
  expect shelf.piece_for(cup) is none and shelf.stars() == 0
}

test "a piece of the wrong height doesn't push a good one off, and a saved one gives way" {
  misfit = Piece { ..made(:masterwork, 2), radii: [] }
  var shelf = Shelf()
  shelf.pieces[cup.id] = misfit
  expect shelf.piece_for(cup) is none and shelf.stars() == 0
  shelf.offer(cup, made(:sound, 9))
  shelf.offer(cup, misfit)
  expect shelf.piece_for(cup) == made(:sound, 9)
}

test "each order keeps its own best pot, through every save" (tries: List<(u8, Grade, u8)>) {
  var shelf = Shelf(), offered = List<(Text, Piece)>()
  for (pick, grade, presses) in tries {
    order = book.orders[pick % book.orders.size]
    piece = Piece { ..made(grade, presses), radii: order.outline }
    shelf.offer(order, piece)
    shelf = json.decode<Shelf>(json.encode(shelf))
    offered.push((order.id, piece))
  }

  var stars = 0
  for order in book.orders {
    pieces = offered.filter(it => it.0 == order.id).map(it => it.1)
    best = pieces.sorted_by(it => 1000 * it.grade.stars - it.presses).last()
    expect shelf.piece_for(order) == best
    stars += best?.grade.stars else 0
  }

  expect shelf.stars() == stars
}

test "a shelf is read whole only if every pot is sound, and the sound ones are always salvaged" (
  entries: [(Bool, u8); 10],
  junk: Text,
) {
  var sound = Shelf(), text = json.object()
  for index, (is_sound, pick) in entries {
    // The last pot is for an order that isn't in the book.
    order = book.orders.get(index) else Order { ..cup, id: "teapot" }
    piece = Piece { ..made(:fine, pick), radii: order.outline }
    if is_sound { sound.pieces[order.id] = piece }
    text = match pick % 4 {
      _ if is_sound => text.put(order.id, piece)
      0 => text.put(order.id, junk)
      1 => text.put(order.id, [piece])
      2 if index < 9 => text.put(order.id, Piece { ..piece, radii: [] })
      else => text.put(order.id, Shelf())
    }
  }

  saved = "\{\"pieces\":{text.finish()}\}"
  expect salvage(saved) == sound
  expect (read_whole(saved) is not none) == entries.all(it => it.0)
  expect read_whole(json.encode(sound)) == sound
}

test "an order that's saved twice keeps its better pot" {
  (better, worse) = (made(:fine, 3), made(:sound, 9))
  saved = json.fill(`{"pieces": {"cup": ?, "mug": ?}}`, better, worse).replace("mug", "cup")
  expect salvage(saved)?.piece_for(cup) == better and read_whole(saved) is none
}

expect ["", "null", "[]", `{"pots":{}}`, `{"pieces":[]}`].all(text => read_whole(text) is none)
