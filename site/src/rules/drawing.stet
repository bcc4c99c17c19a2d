// The name, marks and ribs of an order that the player drew, and the limits on those.
import json { Json }
import unicode
import ./curve { Mark, curve_through }
import ./ribs { Rib }

pub const fewest_marks = 2
pub const most_marks = 14
pub const longest_name = 20

// These are in millimeters.
pub const least_rise = 5
pub const lowest_rim = 40
pub const highest_rim = 175
pub const narrowest = 8
pub const widest = 70

pub data Drawing { name: Text, marks: List<Mark>, ribs: List<Rib> }
Drawing is Json

// The limit that a drawing breaks. Each number is the height where it does.
pub type Fault =
  | mark_count
  | foot
  | rim
  | crowded(lower: Int, upper: Int)
  | too_narrow(height: Int)
  | too_wide(height: Int)
  | ribs
  | name

pub spec fn is_within_limits(drawing: Drawing) -> Bool {
  is_shape_within_limits(drawing.marks)
    and drawing.ribs.size == 3
    and drawing.ribs[0] != drawing.ribs[1]
    and drawing.ribs[0] != drawing.ribs[2]
    and drawing.ribs[1] != drawing.ribs[2]
    and drawing.name == unicode.trim(drawing.name)
    and 1 <= unicode.grapheme_count(drawing.name) <= 20
}

spec fn is_shape_within_limits(marks: [Mark]) -> Bool {
  2 <= marks.size <= 14
    and marks[0].0 == 0
    and 40 <= marks[marks.size - 1].0 <= 175
    and (every index in 1..marks.size { marks[index].0 >= marks[index - 1].0 + 5 })
    and (every mark in marks { 8 <= mark.1 <= 70 })
    and every tenths in curve_through(marks) { 80 <= tenths <= 700 }
}

pub fn Drawing.fault(self) -> Fault? {
  claim (result is none) == is_within_limits(self)

  if fault_in_shape(@marks) is some(fault) { return fault }
  [first, second, third] = @ribs else return :ribs
  if first == second or first == third or second == third { return :ribs }
  if @name != unicode.trim(@name) { return :name }
  if 1 <= unicode.grapheme_count(@name) <= longest_name { none } else { :name }
}

// The marks may be any numbers at all, so the curve is only worked out once they're in bounds.
fn fault_in_shape(marks: [Mark]) -> Fault? {
  claim (result is none) == is_shape_within_limits(marks)

  if not (fewest_marks <= marks.size <= most_marks) { return :mark_count }
  if marks[0].0 != 0 { return :foot }
  if not (lowest_rim <= marks[marks.size - 1].0 <= highest_rim) { return :rim }
  for index in 1..marks.size {
    (lower, upper) = (marks[index - 1].0, marks[index].0)
    if i128(upper) - lower < least_rise { return :crowded(lower, upper) }
  }

  for (height, radius) in marks {
    if radius < narrowest { return :too_narrow(height) }
    if radius > widest { return :too_wide(height) }
  }

  for height, tenths in curve_through(marks) {
    if tenths < 10 * narrowest { return :too_narrow(height) }
    if tenths > 10 * widest { return :too_wide(height) }
  }

  none
}
