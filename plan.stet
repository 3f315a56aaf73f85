// What a write ought to make of each tile, in what order, and how many slots that takes. This is
// only for claims. The rehearsal and the write are both proved against it.

part of write

// What a tile ought to become.
pub spec fn Write.sketch(self, column: Int, row: Int) -> Sketch {
  opaque

  claim @source.sketches(@area, column, row, @before, result)

  Sketch.of(@before.width - side * column, @before.height - side * row, (channel, i) => {
    (x, y) = (side * column + i % side, side * row + i / side)
    @source.dot(@area, @before, channel % 3, x, y)
  })
}

// Whether a tile becomes another one just as that's stored.
pub spec fn Write.moves_whole(self, column: Int, row: Int) -> Bool {
  @source is :surface(x, y)
    and x % side == 0
    and y % side == 0
    and @area.covers_tile(column, row)
    and @before.slot_at(column - x / side, row - y / side) < 0
}

// Whether a tile is drawn, and may be left in the pool.
pub spec fn Write.needs_slot(self, column: Int, row: Int) -> Bool {
  @area.touches(column, row)
    and not @moves_whole(column, row)
    and @sketch(column, row).needs_slot(@error_limit)
}

// Whether a tile's turn is over, once the write has come to the left edge of a column in some row.
pub spec fn Write.has_passed(self, edge: Int, at_row: Int, column: Int, row: Int) -> Bool {
  (leftward, upward) = @source.direction()
  @area.touches(column, row)
    and if row == at_row { (column < edge) != leftward } else { (row < at_row) != upward }
}

// The edge that the write has come to when a tile's turn starts, and when it's over.
pub spec fn Write.near_edge(self, column: Int) -> Int { column + Int(@source.direction().0) }
pub spec fn Write.far_edge(self, column: Int) -> Int { column + Int(not @source.direction().0) }

// The edge that it has come to after so many tiles of a run.
pub spec fn Write.edge_after(self, run: Run, tiles: Int) -> Int {
  if @source.direction().0 { run.right - tiles } else { run.left + tiles }
}

// The row that it has come to after so many rows.
pub spec fn Write.row_after(self, rows: Int) -> Int {
  tiles = @area.tiles()
  if @source.direction().1 { tiles.bottom - 1 - rows } else { tiles.top + rows }
}

pub spec fn Write.holds_slot(self, edge: Int, at_row: Int, column: Int, row: Int) -> Bool {
  if @has_passed(edge, at_row, column, row) {
    @needs_slot(column, row)
  } else {
    @before.slot_at(column, row) >= 0
  }
}

// The most slots that can be in use when the write has come to an edge.
pub spec fn Write.demand(self, edge: Int, at_row: Int) -> Int {
  opaque

  tally(@before.columns, @before.rows, (column, row) => @holds_slot(edge, at_row, column, row))
}

pub spec fn Write.last_demand(self) -> Int {
  @demand(0, @row_after(@area.tiles().bottom - @area.tiles().top))
}

// Whether so many slots are enough. A copy needs enough after each tile, and another write only at
// its end.
pub spec fn Write.fits_in(self, slots: Int) -> Bool {
  if @source is not :surface(_, _) { return @last_demand() <= slots }

  tiles = @area.tiles()
  every row in tiles.top..tiles.bottom {
    every column in tiles.left..tiles.right { @demand(@far_edge(column), row) <= slots }
  }
}
