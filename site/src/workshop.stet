// Which order is being made. Changing that takes the wheel, the kiln and the storeroom together.
import router
import widgets/dialog
import ./kiln
import ./rules/order { Order }
import ./storeroom
import ./wheel

pub action start_order(next: Order) {
  skip if running

  if kiln.can_fire and not await may_scrap_pot() { return }

  // Another tab may have removed it.
  shelf = storeroom.shelf
  put_on_wheel(if shelf.has_order(next.id) { next } else { shelf.first_open_order() })
}

pub fn start_over() { start_order(wheel.order) }

pub fn next_order() { start_order(storeroom.shelf.order_after(wheel.order)) }

fn may_scrap_pot() -> Bool {
  await dialog.confirm(
    "Scrap this pot?",
    detail: "It hasn't been glazed, so it won't be kept.",
    accept: "Scrap it",
    decline: "Keep trimming",
  )
}

// The wheel only sets out the blank. It knows nothing of the kiln, and a call to the browser would
// stop its claim from being proved.
fn put_on_wheel(next: Order) {
  kiln.unload()
  wheel.set_out_blank(next)

  // On a phone, the shelf that the order was chosen from is below the wheel.
  Window.scroll_into_view("top")
}

pub action remove_order(unwanted: Order) {
  skip if running

  is_confirmed = await dialog.confirm(
    "Remove “{unwanted.title}”?",
    detail: "Its pot goes with it, and neither can be brought back.",
    accept: "Remove it",
    decline: "Keep it",
    is_destructive: true,
  )

  if not is_confirmed { return }
  storeroom.remove_order(unwanted.id)
  if wheel.order.id == unwanted.id { put_on_wheel(storeroom.shelf.first_open_order()) }
}

// When another tab removes the order, a pot that has been begun isn't snatched away.
task replace_removed_order {
  run while not storeroom.shelf.has_order(wheel.order.id)

  if wheel.pot.presses == 0 { put_on_wheel(storeroom.shelf.first_open_order()) }
}

// A pot that's still to be fired isn't saved, and nor is a shelf that the browser had no room for.
task ask_before_leaving {
  run while kiln.can_fire or storeroom.has_failed_to_save

  await router.ask_before_leaving("Leave, and lose your pot?")
}
