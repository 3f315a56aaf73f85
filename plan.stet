// What a write ought to make of each tile, in what order, and how many slots that takes. This is
// only for claims. The rehearsal and the write are both proved against it.

part of write

// Whether the grid keeps its rules, and has all the pixels that the write draws or copies.
pub spec fn Write.suits(self, grid: Grid) -> Bool {
  grid.has_sound_pool()
    and grid.is_within(@error_limit)
    and @source.fits(@area, grid.width, grid.height)
}

pub spec fn Write.starts_on(self, grid: Grid) -> Bool { identical(@before, grid) and @suits(grid) }

// What a tile ought to become.
pub spec fn Write.sketch(self, column: Int, row: Int) -> Sketch {
  opaque

  claim @source.sketches(@area, column, row, @before, result)

  Sketch.of(@before.width - side * column, @before.height - side * row, (channel, i) => {
    (x, y) = (side * column + i % side, side * row + i / side)
    @source.dot(@area, @before, channel % 3, x, y)
  })
}

// Whether a tile becomes another one just as that's stored.
pub spec fn Write.moves_whole(self, column: Int, row: Int) -> Bool {
  @source is :copy_by(x, y)
    and x % side == 0
    and y % side == 0
    and @area.covers_tile(column, row)
    and @before.slot_at(column - x / side, row - y / side) < 0
}

// Whether a tile is drawn. The others are left as they're stored.
pub spec fn Write.draws(self, column: Int, row: Int) -> Bool {
  @area.touches(column, row) and not @source.is_clear_in(@area, column, row)
}

// Whether a tile is drawn, and may be left in the pool.
pub spec fn Write.needs_slot(self, column: Int, row: Int) -> Bool {
  @draws(column, row)
    and not @moves_whole(column, row)
    and @sketch(column, row).needs_slot(@error_limit)
}

pub spec fn Write.needs_a_slot(self) -> Bool {
  any row in 0..@before.rows {
    any column in 0..@before.columns { @needs_slot(column, row) }
  }
}

// Whether a tile has been drawn, once the write has come to the left edge of a column in some row.
pub spec fn Write.has_passed(self, edge: Int, at_row: Int, column: Int, row: Int) -> Bool {
  (leftward, upward) = (@source.goes_leftward(), @source.goes_upward())
  @draws(column, row)
    and if row == at_row { (column < edge) != leftward } else { (row < at_row) != upward }
}

// The edge that the write has come to when a tile's turn starts, and when it's over.
pub spec fn Write.near_edge(self, column: Int) -> Int { column + Int(@source.goes_leftward()) }
pub spec fn Write.far_edge(self, column: Int) -> Int { column + Int(not @source.goes_leftward()) }

// The edge that it has come to after so many tiles of a run.
pub spec fn Write.edge_after(self, run: Run, tiles: Int) -> Int {
  if @source.goes_leftward() { run.right - tiles } else { run.left + tiles }
}

// The row that it has come to after so many rows.
pub spec fn Write.row_after(self, rows: Int) -> Int {
  tiles = @area.tiles()
  if @source.goes_upward() { tiles.bottom - 1 - rows } else { tiles.top + rows }
}

pub spec fn Write.holds_slot(self, edge: Int, at_row: Int, column: Int, row: Int) -> Bool {
  if @has_passed(edge, at_row, column, row) {
    @needs_slot(column, row)
  } else {
    @before.slot_at(column, row) >= 0
  }
}

// The most slots that can be in use when the write has come to an edge.
pub spec fn Write.demand(self, edge: Int, at_row: Int) -> Int {
  opaque

  tally(@before.columns, @before.rows, (column, row) => @holds_slot(edge, at_row, column, row))
}

pub spec fn Write.last_demand(self) -> Int { @demand(0, @row_after(@area.tiles().height())) }

// Whether so many slots are enough. A copy needs enough after each tile, and another write only at
// its end.
pub spec fn Write.fits_in(self, slots: Int) -> Bool {
  if @source is not :copy_by(_, _) { return @last_demand() <= slots }

  tiles = @area.tiles()
  every row in tiles.top..tiles.bottom {
    every column in tiles.left..tiles.right { @demand(@far_edge(column), row) <= slots }
  }
}

// Whether the write began on a settled grid whose pool has room for it.
spec fn Write.is_cleared(self) -> Bool {
  opaque

  @before.is_settled() and @fits_in(@before.pool.size())
}

// Whether a tile keeps its sketch, and has a slot only if one was counted for it.
pub spec fn Write.is_finished(self, grid: Grid, column: Int, row: Int) -> Bool {
  grid.keeps(column, row, @sketch(column, row), @error_limit)
    and (grid.slot_at(column, row) < 0 or @needs_slot(column, row))
}

// Whether a tile has been left as it was, to be drawn at the end. A copy's tile never is.
spec fn Write.is_put_off(self, grid: Grid, column: Int, row: Int) -> Bool {
  @source is not :copy_by(_, _)
    and @before.slot_at(column, row) < 0
    and grid.tile_at(column, row) == @before.tile_at(column, row).waiting()
}

spec fn Write.is_untouched(self, grid: Grid, column: Int, row: Int) -> Bool {
  grid.stored(column, row) == @before.stored(column, row)
}

spec fn Write.is_under_way(self, grid: Grid) -> Bool {
  @is_cleared() and @suits(grid) and grid.has_shape_of(@before)
}

// The write has come to an edge in a row. It has also drawn some lanes of the strip that starts at
// the column `first`, out of turn.
spec data Place { row: Int, edge: Int, first: Int = 0, lanes: Lanes = 0 }

spec fn Place.has_early(self, column: Int, row: Int) -> Bool {
  row == @row and band.is_in(@lanes, @first, column)
}

spec fn Write.place(self, run: Run, tiles: Int) -> Place {
  Place { row: run.row, edge: @edge_after(run, tiles) }
}

// Whether the tiles before a place have been drawn or put off, and the rest are as they were.
spec fn Write.has_reached(self, grid: Grid, place: Place) -> Bool {
  @is_under_way(grid) and every row in 0..grid.rows {
    every column in 0..grid.columns {
      is_passed = @has_passed(place.edge, place.row, column, row)
      if is_passed or place.has_early(column, row) {
        @is_finished(grid, column, row)
            and (is_passed or @source is not :copy_by(_, _) or grid.slot_at(column, row) < 0)
          or @is_put_off(grid, column, row) and grid.has_waiting
      } else {
        @is_untouched(grid, column, row)
      }
    }
  }
}

spec fn Write.has_drawn(self, grid: Grid, run: Run, tiles: Int) -> Bool {
  @has_reached(grid, @place(run, tiles))
}

spec fn Write.is_ready_for(self, grid: Grid, run: Run) -> Bool {
  @area.reaches(run) and @has_drawn(grid, run, 0)
}

spec fn Write.has_drawn_rows(self, grid: Grid, rows: Int) -> Bool {
  @has_reached(grid, Place { row: @row_after(rows), edge: @edge_after(@area.tiles().run(0), 0) })
}

// Whether all that a tile is made from is still as the write found it.
spec fn Write.can_draw(self, grid: Grid, column: Int, row: Int) -> Bool {
  @suits(grid)
    and @area.touches(column, row)
    and @sketch(column, row).is_valid()
    and @source.sketches(@area, column, row, grid, @sketch(column, row))
}

// Whether one tile has been drawn, or marked as waiting, and nothing else has changed.
spec fn Write.has_put(self, grid: Grid, last: Grid, column: Int, row: Int) -> Bool {
  @suits(grid)
    and grid.is_same_beside(last, row, column, column + 1)
    and grid.has_drawn(last, column, row, @sketch(column, row), @error_limit)
    and (grid.has_waiting == last.has_waiting or grid.is_waiting(last, column, row))
}

// Whether all the write's tiles are finished, apart from some that are put off from (end, end_row)
// on, and the other tiles are as they were.
spec fn Write.has_finished_before(self, grid: Grid, end: Int, end_row: Int) -> Bool {
  @is_under_way(grid) and every row in 0..grid.rows {
    every column in 0..grid.columns {
      if @draws(column, row) {
        @is_finished(grid, column, row)
          or @is_put_off(grid, column, row) and (row > end_row or row == end_row and column >= end)
      } else {
        @is_untouched(grid, column, row)
      }
    }
  }
}

pub spec fn Write.has_finished(self, grid: Grid) -> Bool {
  @has_finished_before(grid, 0, grid.rows)
}
