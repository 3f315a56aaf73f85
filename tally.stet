// Counting the tiles of a grid that pass a test. This is only for claims.

pub spec fn tally(columns: Int, rows: Int, is_in: fn(Int, Int) -> Bool) -> Int {
  decreases max(rows, 0)

  if rows <= 0 {
    0
  } else {
    tally(columns, rows - 1, is_in) + tally_row(columns, rows - 1, is_in)
  }
}

pub spec fn tally_row(columns: Int, row: Int, is_in: fn(Int, Int) -> Bool) -> Int {
  decreases max(columns, 0)
  claim 0 <= result <= max(columns, 0)

  if columns <= 0 {
    0
  } else {
    tally_row(columns - 1, row, is_in) + Int(is_in(columns - 1, row))
  }
}

proof fn row_is_less(
  columns: Int,
  row: Int,
  first: fn(Int, Int) -> Bool,
  second: fn(Int, Int) -> Bool,
  at: Int,
) {
  require every column in 0..columns {
    column == at or not first(column, row) or second(column, row)
  }

  decreases max(columns, 0)
  claim tally_row(columns, row, first) - Int(0 <= at < columns and first(at, row))
    <= tally_row(columns, row, second) - Int(0 <= at < columns and second(at, row))

  if columns > 0 { row_is_less(columns - 1, row, first, second, at) }
}

// Leaving one tile aside, a test that implies another passes no more tiles.
pub proof fn tally_is_less(
  columns: Int,
  rows: Int,
  first: fn(Int, Int) -> Bool,
  second: fn(Int, Int) -> Bool,
  at: Int,
  at_row: Int,
) {
  require every row in 0..rows {
    every column in 0..columns {
      column == at and row == at_row or not first(column, row) or second(column, row)
    }
  }

  decreases max(rows, 0)

  spec is_inside = 0 <= at < columns and 0 <= at_row < rows
  claim tally(columns, rows, first) - Int(is_inside and first(at, at_row))
    <= tally(columns, rows, second) - Int(is_inside and second(at, at_row))

  if rows > 0 {
    tally_is_less(columns, rows - 1, first, second, at, at_row)
    row_is_less(columns, rows - 1, first, second, if rows - 1 == at_row { at } else { -1 })
  }
}

proof fn row_of_union(
  columns: Int,
  row: Int,
  both: fn(Int, Int) -> Bool,
  first: fn(Int, Int) -> Bool,
  second: fn(Int, Int) -> Bool,
) {
  require every column in 0..columns {
    not both(column, row) or first(column, row) or second(column, row)
  }

  decreases max(columns, 0)
  claim tally_row(columns, row, both)
    <= tally_row(columns, row, first) + tally_row(columns, row, second)

  if columns > 0 { row_of_union(columns - 1, row, both, first, second) }
}

pub proof fn tally_of_union(
  columns: Int,
  rows: Int,
  both: fn(Int, Int) -> Bool,
  first: fn(Int, Int) -> Bool,
  second: fn(Int, Int) -> Bool,
) {
  require every row in 0..rows {
    every column in 0..columns {
      not both(column, row) or first(column, row) or second(column, row)
    }
  }

  decreases max(rows, 0)
  claim tally(columns, rows, both) <= tally(columns, rows, first) + tally(columns, rows, second)

  if rows > 0 {
    tally_of_union(columns, rows - 1, both, first, second)
    row_of_union(columns, rows - 1, both, first, second)
  }
}

pub proof fn tally_is_at_most_all(columns: Int, rows: Int, is_in: fn(Int, Int) -> Bool) {
  require columns >= 0, rows >= 0
  decreases rows
  claim tally(columns, rows, is_in) <= columns * rows

  if rows > 0 { tally_is_at_most_all(columns, rows - 1, is_in) }
}

// Two tests that agree on all tiles but one.
pub proof fn tally_differs(
  columns: Int,
  rows: Int,
  first: fn(Int, Int) -> Bool,
  second: fn(Int, Int) -> Bool,
  at: Int,
  at_row: Int,
) {
  require every row in 0..rows {
    every column in 0..columns {
      column == at and row == at_row or first(column, row) == second(column, row)
    }
  }

  spec is_inside = 0 <= at < columns and 0 <= at_row < rows
  claim tally(columns, rows, first) - Int(is_inside and first(at, at_row))
    == tally(columns, rows, second) - Int(is_inside and second(at, at_row))

  tally_is_less(columns, rows, first, second, at, at_row)
  tally_is_less(columns, rows, second, first, at, at_row)
}

pub proof fn row_between(left: Int, right: Int, row: Int, is_in: fn(Int, Int) -> Bool) {
  require 0 <= left <= right
  decreases right

  spec count = tally_row(right, row, is_in) - tally_row(left, row, is_in)
  claim 0 <= count <= right - left
  claim (count == 0) == every column in left..right { not is_in(column, row) }

  if left < right { row_between(left, right - 1, row, is_in) }
}

pub proof fn rows_between(
  columns: Int,
  top: Int,
  bottom: Int,
  most: Int,
  is_in: fn(Int, Int) -> Bool,
) {
  require 0 <= top <= bottom, every row in top..bottom { tally_row(columns, row, is_in) <= most }
  decreases bottom
  claim tally(columns, bottom, is_in) - tally(columns, top, is_in) <= most * (bottom - top)

  if top < bottom { rows_between(columns, top, bottom - 1, most, is_in) }
}
