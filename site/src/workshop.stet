// What's on the wheel, and everything that the player can do to it.
import ./rules/book

pub var order = book.orders[0]
pub var pot = book.orders[0].blank()
