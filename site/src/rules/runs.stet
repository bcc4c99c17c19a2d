// Neighboring rows, from `start` up to but not including `end`.
pub data Run { start: Int, end: Int }

pub fn runs(height: Int, includes: fn(Int) -> Bool) -> List<Run> {
  var found = List<Run>()
  for row in 0..height {
    if not includes(row) { continue }
    if found.last()?.end == row {
      found[found.size - 1].end += 1
    } else {
      found.push(Run { start: row, end: row + 1 })
    }
  }

  found
}

expect runs(6, row => row != 2) == [Run { start: 0, end: 2 }, Run { start: 3, end: 6 }]

pub fn Run.heights(self) -> Text {
  if @end - @start == 1 { "at {@start} mm up" } else { "from {@start} to {@end - 1} mm up" }
}
