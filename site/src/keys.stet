// The keyboard. One list feeds both the keys and the help sheet.
import widgets/shortcuts { Command, Listener }
import ./board
import ./kiln
import ./rules/aim { Move }
import ./wheel

pub type Wish = move(Move) | pick(slot: Int) | press | undo | redo | hint | glaze

pub const commands: List<Command<Wish>> = [
  Command { id: :move(:slide(1)), label: "Slide up", keys: "up" },
  Command { id: :move(:slide(-1)), label: "Slide down", keys: "down" },
  Command { id: :move(:push(10)), label: "Slide in", keys: "left" },
  Command { id: :move(:push(-10)), label: "Slide out", keys: "right" },
  Command { id: :move(:turn(1)), label: "Turn left", keys: "a" },
  Command { id: :move(:turn(-1)), label: "Turn right", keys: "d" },
  Command { id: :move(:flip), label: "Flip", keys: "f" },
  Command { id: :move(:snug), label: "To the line", keys: "s" },
  Command { id: :pick(0), label: "First rib", keys: "1" },
  Command { id: :pick(1), label: "Second rib", keys: "2" },
  Command { id: :pick(2), label: "Third rib", keys: "3" },
  Command { id: :press, label: "Press", keys: "p" },
  Command { id: :undo, label: "Undo", keys: "z" },
  Command { id: :redo, label: "Redo", keys: "y" },
  Command { id: :hint, label: "Hint", keys: "h" },
  Command { id: :glaze, label: "Glaze", keys: "g" },
]

var listener = Listener()

pub fn handle(event: KeyEvent) {
  if kiln.is_fired or board.is_open { return }
  wish = @listener.press(event, commands) else return
  match wish {
    :move(move) => wheel.move_rib(move)
    :pick(slot) => wheel.move_rib(:swap(wheel.order.ribs[slot]))
    :press => wheel.press()
    :undo => wheel.undo_press()
    :redo => wheel.redo_press()
    :hint => wheel.take_hint()
    :glaze => kiln.glaze()
  }
}
