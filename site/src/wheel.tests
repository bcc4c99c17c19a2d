import random
import test_tabs { BrowserTab, css, wait }
import ./player {
  advice, book_shelf, figures, glaze_anyway, held_pose, open_order, press_keys, saved_piece,
  wheel_canvas,
}
import ./rules/book
import ./rules/clay { Radius }

with test_tabs

// A plain model of a press, which shares only the rib's edge with the page.
fn trimmed(take radii: List<Int>, held: Pose) -> List<Int> {
  steel = held.edge()
  for index, distance in steel.distances {
    row = steel.bottom + index
    if 0 <= row < radii.size { radii[row] = min(radii[row], distance) }
  }

  radii
}

const busy_keys = [
  "p", "p", "p", "z", "z", "left", "left", "right", "s", "h", "f", "a", "up", "2", "3",
]

test "the warning, the figures and the saved pot follow a plain model through random keys" {
  set_time_limit(5m)
  pick = each(0, 4)
  ordered = book.orders[pick]
  (tab, rows) = (open_order(ordered), List.filled_by(ordered.outline.size, row => row))
  var generator = random.new(u64(pick)), earlier = List<List<Int>>(), warnings = 0, undos = 0
  var radii = ordered.blank().clay.radii.map(it => Int(it))

  // The last three keys make sure that there's something to glaze.
  keys = List.filled_by(60, _ => busy_keys[generator.below(busy_keys.size)]) + ["s", "left", "p"]
  for key in keys {
    tab.press(key)
    if generator.below(8) == 0 { wait(1s) }

    held = held_pose(tab)
    if key == "p" and trimmed(radii, held) != radii {
      earlier.push(radii)
      radii = trimmed(radii, held)
    } else if key == "z" and earlier.pop() is some(previous) {
      radii = previous
      undos += 1
    }

    after = trimmed(radii, held)
    is_gouge = rows.any(row => after[row] < radii[row] and after[row] < ordered.outline[row])
    expect advice(tab).starts_with("Gouge!") == is_gouge
    expect tab.texts(css(".finish .primary")) == [if is_gouge { "Press anyway" } else { "Press" }]
    if is_gouge { warnings += 1 }

    right = rows.count(row => 0 <= radii[row] - ordered.outline[row] <= 20)
    expect figures(tab) == ["{earlier.size}", "{ordered.par()}", "{100 * right / rows.size}%"]
  }

  expect 5 <= warnings <= 55 and undos >= 2

  glaze_anyway(tab)
  expect saved_piece(tab, ordered) is some(made) and made.radii.map(it => Int(it)) == radii
}

// A plain model of Undo and Redo. It keeps no old pots, and works the clay out from the presses
// that stand.
type Model { blank: List<Int>, made: List<Pose> = [], undone: List<Pose> = [] }

fn Model.radii(self) -> List<Int> {
  var radii = copy @blank
  for held in @made { radii = trimmed(radii, held) }
  radii
}

// Returns false if it takes no clay.
fn Model.press(edit self, held: Pose) -> Bool {
  if trimmed(@radii(), held) == @radii() { return false }
  @made.push(held)
  true
}

fn Model.would_gouge(self, held: Pose, outline: [Radius]) -> Bool {
  radii = @radii()
  for row, radius in trimmed(radii, held) {
    if radius < radii[row] and radius < outline[row] { return true }
  }

  false
}

const second_thoughts = ["h p", "h right p", "s left p", "up p", "2 s p", "z", "z z z", "y", "y y"]

test "Undo and Redo follow a plain model through random keys" {
  set_time_limit(10m)
  pick = each(0, 8)
  ordered = book.orders[pick]
  (tab, rows) = (open_order(ordered), List.filled_by(ordered.outline.size, row => row))
  var generator = random.new(u64(pick)), seen = Set<Text>()
  var model = Model { blank: ordered.blank().clay.radii.map(it => Int(it)) }

  // The first keys leave a press that's used up and one that's stopped, and the last make something
  // to glaze.
  keys = List.filled_by(45, _ => second_thoughts[generator.below(second_thoughts.size)]).join(" ")
  for key in "h right p left p z z h p y left p z y {keys} s left p".words() {
    was_held = held_pose(tab)
    tab.press(key)
    if generator.below(12) == 0 { wait(1s) }

    held = held_pose(tab)
    if key == "p" and model.press(held) and model.undone.pop() is not none {
      seen.add("replaced")
    } else if key == "z" and model.made.pop() is some(last) {
      model.undone.push(last)
      expect held == was_held
    } else if key == "y" {
      expect held == (model.undone.last() else was_held)
      if not model.undone.is_empty() and model.would_gouge(held, ordered.outline) {
        expect advice(tab).starts_with("Gouge!")
        seen.add("stopped")
      } else if model.undone.pop() is some(pose) {
        seen.add(if model.press(pose) { "redone" } else { "used up" })
      }
    }

    radii = model.radii()
    right = rows.count(row => 0 <= radii[row] - ordered.outline[row] <= 20)
    expect figures(tab) == ["{model.made.size}", "{ordered.par()}", "{100 * right / rows.size}%"]
    expect tab.is_disabled("Redo") == model.undone.is_empty()

    is_gouge = model.undone.last() is some(next) and model.would_gouge(next, ordered.outline)
    expect tab.is_visible(css(".tool.risky")) == is_gouge
    if is_gouge { seen.add("warned") }
  }

  expect seen == Set.of(["replaced", "redone", "used up", "warned", "stopped"])
  glaze_anyway(tab)
  expect saved_piece(tab, ordered) is some(made) and made.radii.map(it => Int(it)) == model.radii()
}

test "the browser asks before a reload scraps a finished pot that isn't glazed" {
  set_time_limit(2m)
  tab = open_order(book.orders[0])
  press_keys(tab, "h p h p")
  tab.reload()
  expect tab.browser_messages() == ["Leave site?"]
}

// The presses on the wheel, and the pots on the shelf.
fn things_made(tab: BrowserTab) -> List<Text> {
  presses: Text = if tab.name_of(wheel_canvas) == "The glazed pot" { "0" } else { figures(tab)[0] }
  [presses] + book_shelf(tab)
}

test "at each stage of a pot, a reload asks first exactly when it would lose something" {
  set_time_limit(5m)
  keys = ["h", "p", "z", "p", "h", "p", "g"]
  tab = open_order(book.orders[0])
  tab.set_storage_full(each(false, true))
  press_keys(tab, keys[..each(1..=keys.size)].join(" "))

  before = things_made(tab)
  tab.reload()
  expect tab.browser_messages().has("Leave site?") == (things_made(tab) != before)
}
