import ./grade { Grade }

const cup = book.orders[0]

fn made(grade: Grade, presses: Int) -> Piece {
  Piece { radii: cup.outline, glaze: :honey, presses, grade }
}

test "the shelf keeps the most stars, then the fewest presses, then the newest" {
  var shelf = Shelf()
  for piece in [made(:fine, 4), made(:fine, 3), made(:gouged, 1), made(:fine, 4)] {
    shelf.offer(cup, piece)
  }

  expect shelf.piece_for(cup) == made(:fine, 3)
  shelf.offer(cup, Piece { ..made(:fine, 3), glaze: :snow })
  expect shelf.piece_for(cup)?.glaze == :snow
}

test "an order is open until a pot has earned a star" {
  var shelf = Shelf()
  shelf.offer(cup, made(:gouged, 1))
  expect shelf.first_open_order().id == "cup"
  shelf.offer(cup, made(:sound, 9))
  expect shelf.first_open_order().id == "bowl"
}

test "a piece of the wrong height counts for nothing" {
  var shelf = Shelf()
  shelf.offer(cup, Piece { ..made(:masterwork, 2), radii: [] })
  expect shelf.piece_for(cup) is none and shelf.stars() == 0
}
