type Row = Int where 0 <= it < 192

fn rows_of(list: [Row]) -> Rows {
  var rows = Rows()
  for row in list { rows.add(row) }
  rows
}

test "a set of rows agrees with a plain list" (
  some_rows: List<Row>,
  others: List<Row>,
  filled: Row,
) {
  ones = some_rows + List.filled_by(filled, row => Row(row))
  (all, one, other) = (List.filled_by(192, row => Row(row)), rows_of(ones), rows_of(others))
  expect all.all(row => one.has(row) == ones.has(row)) and one.count() == Set.of(ones).size
  expect one.plus(other) == rows_of(ones + others)
  expect one.includes(other) == others.all(row => ones.has(row))
  expect other.first() == others.map(row => Int(row)).min()
  expect one.first_gap() == (all.find_where(row => not ones.has(row)) else 192)
}
