// The shelf as it's saved in the browser. Nothing else reads or writes that.
import storage
import ./rules/order { Order }
import ./rules/own_order { OwnOrder }
import ./rules/piece { Glaze, Piece }
import ./rules/shelf { Shelf, read_whole, salvage }

// A damaged shelf has to keep what can be read, and also have its text set aside before the next
// save. One slot can't do both, since it only sets aside text that it couldn't read at all, and
// then shows its default. So there are two on the one key:
// - `salvaged` reads whatever it can, and is never written.
// - `saved` refuses any damage, so that the text is set aside, and has `salvaged` as its default.
live salvaged = storage.slot("shelf", Shelf(), from_text: salvage)
live saved = storage.slot("shelf", @salvaged.value, from_text: read_whole)

pub live shelf = @saved.value
pub live has_failed_to_save = @saved.has_failed
pub var had_unread_pots = false

// Any save mends the shelf, even a choice of glaze, so the notice is kept for the whole visit.
task notice_unread_pots {
  run while @saved.is_unreadable

  @had_unread_pots = true
}

// Returns false if there's no room for it.
pub fn add_order(own: OwnOrder) -> Bool {
  change_shelf(it => _ = it.add(own))
  @shelf.has_order(own.id)
}

pub fn remove_order(id: Str) { change_shelf(it => it.remove(id)) }

pub fn offer(order: Order, piece: Piece) { change_shelf(it => it.offer(order, piece)) }

pub fn reglaze(order: Order, piece: Piece, choice: Glaze) {
  if @shelf.fate_of(order, piece) == :kept { change_shelf(it => it.reglaze(order, piece, choice)) }
}

fn change_shelf(change: pure fn(edit Shelf)) {
  // A tab that was asleep may have missed another's save.
  @salvaged.read_again()
  @saved.change(change)
}
