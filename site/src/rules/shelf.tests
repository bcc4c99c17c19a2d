import ./clay { Radius }
import ./grade { Grade }
import ./own_order { twin }

const cup = book.orders[0]

fn made(grade: Grade, presses: Int) -> Piece {
  Piece { radii: cup.outline, glaze: :honey, presses, grade }
}

test "the shelf keeps the most stars, then the fewest presses, then the newest" {
  var shelf = Shelf()
  for piece in [made(:fine, 4), made(:fine, 3), made(:gouged, 1), made(:fine, 4)] {
    shelf.offer(cup, piece)
  }

  expect shelf.piece_for(cup) == made(:fine, 3)
  shelf.offer(cup, Piece { ..made(:fine, 3), glaze: :snow })
  expect shelf.piece_for(cup)?.glaze == :snow
}

test "an order is open until a pot has earned a star" {
  var shelf = Shelf()
  shelf.offer(cup, made(:gouged, 1))
  expect shelf.first_open_order().id == "cup"
  shelf.offer(cup, made(:sound, 9))
  expect shelf.first_open_order().id == "bowl"
}

test "a piece of the wrong height counts for nothing" {
  var shelf = Shelf()
  shelf.offer(cup, Piece { ..made(:masterwork, 2), radii: [] })
  expect shelf.piece_for(cup) is none and shelf.stars() == 0
}

test "a piece of the wrong height doesn't push a good one off, and a saved one gives way" {
  misfit = Piece { ..made(:masterwork, 2), radii: [] }
  var shelf = Shelf()
  shelf.pieces[cup.id] = misfit
  expect shelf.piece_for(cup) is none and shelf.stars() == 0
  shelf.offer(cup, made(:sound, 9))
  shelf.offer(cup, misfit)
  expect shelf.piece_for(cup) == made(:sound, 9)
}

// The lowest rows are gouged or left thick, as the grade says.
fn off_the_line(order: Order, rows: Int, grade: Grade) -> List<Radius> {
  error = if grade == :gouged { -1 } else { 21 }
  List.filled_by(
    order.outline.size,
    row => order.outline[row] + (if row < rows { error } else { 0 }),
  )
}

// Of the urn's 176 rows, 174 and 173 both make 98%, and 172 make 97%.
test "starless pots are compared by the figure that was shown, and not by their rows" {
  urn = book.orders[8]
  pieces =
    [2, 3, 4].map(rows => Piece { ..made(:gouged, rows), radii: off_the_line(urn, rows, :gouged) })
  var shelf = Shelf()
  for piece in pieces { shelf.offer(urn, piece) }
  expect shelf.piece_for(urn) == pieces[1]
}

test "each order keeps its own best pot, through every save" (tries: List<(u8, Grade, u8, u8)>) {
  var shelf = Shelf(), offered = List<(Text, Piece, Int)>()
  for (pick, grade, presses, spoiled_rows) in tries {
    order = book.orders[pick % book.orders.size]
    wrong_rows = if grade.stars > 0 { 0 } else { 1 + Int(spoiled_rows % 8) }
    piece = Piece { ..made(grade, presses), radii: off_the_line(order, wrong_rows, grade) }
    percent = 100 * (order.outline.size - wrong_rows) / order.outline.size
    score = if grade.stars > 0 { 1000 * grade.stars - presses } else { percent }
    shelf.offer(order, piece)
    shelf = json.decode<Shelf>(json.encode(shelf))
    offered.push((order.id, piece, score))
  }

  var stars = 0
  for order in book.orders {
    best = offered.filter(it => it.0 == order.id).sorted_by(it => it.2).map(it => it.1).last()
    expect shelf.piece_for(order) == best
    stars += best?.grade.stars else 0
  }

  expect shelf.stars() == stars
}

test "a shelf is read whole only if every pot is intact, and the intact ones are always salvaged" (
  entries: [(Bool, u8); 10],
  junk: Text,
) {
  var intact = Shelf(), text = json.object()
  for index, (is_intact, pick) in entries {
    // The last pot is for an order that isn't in the book.
    order = book.orders.get(index) else Order { ..cup, id: "teapot" }
    piece = Piece { ..made(:fine, pick), radii: order.outline }
    if is_intact { intact.pieces[order.id] = piece }
    text = match pick % 4 {
      _ if is_intact => text.put(order.id, piece)
      0 => text.put(order.id, junk)
      1 => text.put(order.id, [piece])
      2 if index < 9 => text.put(order.id, Piece { ..piece, radii: [] })
      else => text.put(order.id, Shelf())
    }
  }

  saved = "\{\"pieces\":{text.finish()}\}"
  expect salvage(saved) == intact
  expect (read_whole(saved) is not none) == entries.all(it => it.0)
  expect read_whole(json.encode(intact)) == intact
}

test "an order that's saved twice keeps its better pot" {
  (better, worse) = (made(:fine, 3), made(:sound, 9))
  saved = json.fill(`{"pieces": {"cup": ?, "mug": ?}}`, better, worse).replace("mug", "cup")
  expect salvage(saved)?.piece_for(cup) == better and read_whole(saved) is none
}

test "a pot that's nested too deeply to parse doesn't cost the others" {
  saved = json.fill(`{"pieces": {"bowl": "deep", "cup": ?}}`, made(:fine, 3))
  damaged = saved.replace(`"deep"`, "[".repeat(500) + "]".repeat(500))
  expect salvage(damaged)?.piece_for(cup) == made(:fine, 3) and read_whole(damaged) is none
}

expect ["", "null", "[]", `{"pots":{}}`, `{"pieces":[]}`].all(text => read_whole(text) is none)

fn shelf_of(names: [Str]) -> Shelf {
  var shelf = Shelf()
  for name in names { expect shelf.add(twin(name)) }
  shelf
}

fn titles(shelf: Shelf) -> List<Text> { shelf.own_orders().map(order => order.title) }

test "a shelf that was saved before there were own orders is read whole" {
  shelf = read_whole(json.fill(`{"pieces":{"cup":?}}`, made(:fine, 3))) else panic("it's damaged")
  expect shelf.piece_for(cup) == made(:fine, 3) and shelf.own.is_empty()
}

test "there's room for twelve own orders, and a thirteenth that's saved is left out" {
  var shelf = shelf_of("a b c d e f g h i j k l".words().list())
  expect not shelf.add(twin("m"))
  crowded = json.encode(Shelf { own: shelf.own + [twin("m")] })
  expect salvage(crowded) == shelf and read_whole(crowded) is none

  shelf.remove("own-b")
  expect shelf.add(twin("m")) and titles(shelf).join("") == "acdefghijklm"
}

test "a saved order can't take the place of another" {
  var shelf = shelf_of(["a"])
  shelf.offer(cup, made(:fine, 3))
  impostor = OwnOrder { ..twin("b"), id: each("cup", "own-a") }
  saved = json.encode(Shelf { ..shelf, own: shelf.own + [impostor] })
  expect salvage(saved) == shelf and read_whole(saved) is none
}

test "own orders and pots are salvaged whatever has become of the other" {
  var shelf = shelf_of(["a"])
  shelf.offer(cup, made(:fine, 3))
  lost_orders = json.encode(shelf).replace(`"own":`, `"own":7,"was":`)
  expect salvage(lost_orders)?.piece_for(cup) == made(:fine, 3) and read_whole(lost_orders) is none

  lost_pots = json.encode(shelf).replace(`"pieces":`, each(`"pieces":7,"was":`, `"was":`))
  expect salvage(lost_pots) == shelf_of(["a"]) and read_whole(lost_pots) is none
}

test "an own order outlasts its pot, if that's of the wrong height" {
  var shelf = shelf_of(["a"])
  shelf.pieces["own-a"] = Piece { ..made(:fine, 3), radii: [] }
  expect salvage(json.encode(shelf)) == shelf_of(["a"]) and read_whole(json.encode(shelf)) is none
}

test "the next order goes round the player's own, or round the nine" {
  shelf = shelf_of(["a", "b", "c"])
  expect shelf.own_orders().map(order => shelf.order_after(order).title) == ["b", "c", "a"]
  expect shelf.order_after(book.orders[8]) == cup
  expect shelf.order_after(twin("gone").order()).title == "a"
  expect Shelf().order_after(twin("gone").order()) == cup
}

type Name = cup | left | right | middle
type Step = add(Name) | make(Name, presses: u8) | remove(Name)
type Steps = List<Step> where it.size <= 16

test "adding, making and removing orders follows a plain list, through every save" (steps: Steps) {
  set_time_limit(2m)
  var shelf = Shelf(), model: List<(Text, Int?)> = [("cup", none)]
  for step in steps {
    match step {
      :add(name) => {
        is_new = not model.any(it => it.0 == name.name)
        expect shelf.add(OwnOrder { ..twin(name.name), id: name.name }) == is_new
        if is_new { model.push((name.name, none)) }
      }
      :make(name, presses) => {
        shelf.offer(Order { ..cup, id: name.name }, made(:fine, presses))
        for edit it in model {
          if it.0 == name.name { it.1 = min(it.1 else presses, presses) }
        }
      }
      :remove(name) => {
        shelf.remove(name.name)
        model.retain(it => it.0 == "cup" or it.0 != name.name)
      }
    }

    shelf = read_whole(json.encode(shelf)) else panic("it doesn't read back")
    orders = [cup] + shelf.own_orders()
    expect orders.map(it => (it.id, shelf.piece_for(it).map(piece => Int(piece.presses)))) == model
    expect shelf.pieces.size == model.count(it => it.1 is not none)
    expect shelf.own_stars() == 2 * model[1..].count(it => it.1 is not none)
    expect shelf.stars() == if model[0].1 is none { 0 } else { 2 }
  }
}
