// The drawing board's fields. Their numbers are kept as they were typed, so they may be half
// written, out of order or beyond the limits. Once they're all whole, they make a Drawing.
import unicode
import ./clay { Radius }
import ./curve { Mark, curve_through }
import ./drawing { Drawing, highest_rim, least_rise, lowest_rim, narrowest, widest }
import ./ribs { Rib }

// How far the paper reaches, in millimeters. It has a margin round the limits.
pub const paper_top = 185
pub const paper_side = 80

pub data Entry { key id: Int, height: Text, radius: Text }

fn Entry.new(id: Int, mark: Mark) -> Entry { Entry { id, height: "{mark.0}", radius: "{mark.1}" } }

fn Entry.whole_height(self) -> Int? { @height.trim().to_int() }

pub fn Entry.mark(self) -> Mark? { (try @whole_height(), try @radius.trim().to_int()) }

pub data BoardFields { name: Text, entries: List<Entry>, ribs: List<Rib> }

pub fn BoardFields.new(name: Str, marks: [Mark], ribs: [Rib]) -> BoardFields {
  BoardFields { name, entries: List.filled_by(marks.size, id => Entry(id, marks[id])), ribs }
}

// This is none if a number is missing, or isn't whole.
pub fn BoardFields.drawing(self) -> Drawing? {
  marks = @entries.filter_map(entry => entry.mark())
  if marks.size < @entries.size { return none }
  Drawing { name: unicode.trim(@name), marks: marks.sorted(), ribs: @ribs }
}

// It doesn't matter how the marks are listed, or in what order the ribs were chosen.
pub fn BoardFields.shows(self, other: Drawing) -> Bool {
  drawn = @drawing() else return false
  drawn.name == other.name and drawn.marks == other.marks and Set.of(@ribs) == Set.of(other.ribs)
}

pub fn BoardFields.toggle(edit self, rib: Rib) {
  if @ribs.has(rib) { @ribs.retain(it => it != rib) } else { @ribs.push(rib) }
}

// Every mark that has a height takes up room there, even if it can't be drawn.
fn BoardFields.heights(self) -> List<Int> {
  @entries.filter_map(entry => entry.whole_height()).sorted()
}

// The marks that the pot can be drawn through, from the foot up. They're on the paper, and no two
// are level.
pub fn BoardFields.drawn_marks(self) -> List<Mark> {
  var marks = List<Mark>()
  for mark in @entries.filter_map(entry => entry.mark()).sorted() {
    if is_on_paper(mark) and marks.last()?.0 != mark.0 { marks.push(mark) }
  }

  marks
}

// The height of the lowest of those marks, and the outline from there up. A curve that breaks the
// limits is still drawn, as far as the axis and the edge of the paper.
pub fn BoardFields.drawn_outline(self) -> (Int, List<Radius>) {
  marks = @drawn_marks()
  foot = marks.first() else return (0, [])
  (foot.0, curve_through(marks).map(tenths => Radius(tenths.clamp(0, 10 * paper_side))))
}

pub fn is_on_paper(mark: Mark) -> Bool { 0 <= mark.0 <= paper_top and 0 <= mark.1 <= paper_side }

// A new mark goes on the outline, halfway up its longest gap. If that's too short to split, it goes
// above the rim. Where there's no outline, it's as wide as the nearest mark.
pub fn BoardFields.spare_place(self) -> Mark {
  heights = @heights().filter(it => 0 <= it <= paper_top)
  rim = heights.last() else return (0, 30)
  gaps = List.filled_by(heights.size - 1, index => (heights[index], heights[index + 1]))
  (low, high) = gaps.max_by(gap => gap.1 - gap.0) else (0, 0)
  can_split = high - low >= 2 * least_rise
  height = if can_split { (low + high) / 2 } else { min(rim + 2 * least_rise, highest_rim) }
  nearest = @drawn_marks().min_by(mark => (mark.0 - height).abs())
  @on_outline(height) else (height, nearest?.1 else 30)
}

// The place on the outline at this height, if there's room for a mark there.
pub fn BoardFields.on_outline(self, height: Int) -> Mark? {
  (foot, outline) = @drawn_outline()
  if not (foot <= height < foot + outline.size) { return none }
  if @heights().any(it => height - least_rise < it < height + least_rise) { return none }
  (height, ((outline[height - foot] + 5) / 10).clamp(narrowest, widest))
}

// Lists a mark by its height, and returns its id.
pub fn BoardFields.add(edit self, mark: Mark) -> Int {
  id = (@entries.map(entry => entry.id).max() else -1) + 1
  place = @entries.find_where(entry => entry.whole_height() is some(other) and other > mark.0)
  @entries.insert(place else @entries.size, Entry(id, mark))
  id
}

// While a height is missing, there's no telling who the neighbors are, so a mark only moves in and
// out.
pub fn BoardFields.drag(edit self, id: Int, wanted: Mark) {
  index = @entries.find_where(entry => entry.id == id) else return
  mark = @entries[index].mark() else return
  if not is_on_paper(mark) { return }

  others = @entries.filter(entry => entry.id != id).filter_map(entry => entry.whole_height())
  knows_all = others.size == @entries.size - 1
  height = if knows_all { dragged_height(mark.0, wanted.0, others) } else { mark.0 }
  @entries[index] = Entry(id, (height, wanted.1.clamp(narrowest, widest)))
}

// A dragged mark stops at the limits, and 5 mm short of its neighbors. The lowest stays on the
// ground, and one that has no room between its neighbors stays where it is.
fn dragged_height(from: Int, wanted: Int, others: [Int]) -> Int {
  // A mark that's level with it is on the side that it's leaving.
  lower = others.filter(it => it < from or it == from < wanted).max() else return 0
  (low, high) = match others.filter(it => it > from or it == from > wanted).min() {
    none => (max(lower + least_rise, lowest_rim), highest_rim)
    some(upper) => (max(lower + least_rise, 0), min(upper - least_rise, highest_rim))
  }

  if low <= high { wanted.clamp(low, high) } else { from }
}

pub fn BoardFields.delete(edit self, id: Int) { @entries.retain(entry => entry.id != id) }
