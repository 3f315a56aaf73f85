// That the rehearsal's counts, and its shortcuts, agree with the write's plan.

part of rehearsal

// How many tiles need slots: in all, above a row, and in part of a row.
spec fn needy(write: Write) -> Int { needy_above(write, write.before.rows) }

spec fn needy_above(write: Write, rows: Int) -> Int {
  tally(write.before.columns, rows, (column, row) => write.needs_slot(column, row))
}

spec fn needy_in(write: Write, row: Int, left: Int, right: Int) -> Int {
  tally_row(right, row, (column, at) => write.needs_slot(column, at))
    - tally_row(left, row, (column, at) => write.needs_slot(column, at))
}

proof fn some_tile_is_needy(write: Write) { claim needy(write) <= 0 or write.needs_a_slot() }

proof fn row_is_needy(write: Write, grid: Grid, run: Run) {
  spec tiles = write.area.tiles()

  require write.starts_on(grid), tiles.left <= run.left, run.right <= tiles.right

  claim needy_in(write, run.row, 0, grid.columns)
    <= tiles.right - tiles.left - run.size() + needy_in(write, run.row, run.left, run.right)

  row_between(0, tiles.left, run.row, (column, row) => write.needs_slot(column, row))
  row_between(tiles.left, run.left, run.row, (column, row) => write.needs_slot(column, row))
  row_between(run.right, tiles.right, run.row, (column, row) => write.needs_slot(column, row))
}

proof fn only_touched_are_needy(write: Write, grid: Grid) {
  require write.starts_on(grid)

  spec tiles = write.area.tiles()
  claim needy_above(write, tiles.top) <= 0 and needy(write) <= needy_above(write, tiles.bottom)
  claim needy(write) <= tiles.size()

  prove every row in 0..grid.rows {
    needy_in(write, row, 0, grid.columns)
      <= if tiles.top <= row < tiles.bottom { tiles.right - tiles.left } else { 0 }
  } by {
    row_is_needy(write, grid, Run { row, left: tiles.left, right: tiles.left })
  }

  rows_between(
    grid.columns,
    tiles.top,
    tiles.bottom,
    tiles.right - tiles.left,
    (column, row) => write.needs_slot(column, row),
  )
}

proof fn demand_is_bounded(write: Write, grid: Grid) {
  require write.starts_on(grid)
  claim grid.pool.size() - grid.pool.free == grid.pooled()
  claim needy(write) <= write.area.tiles().size()
  claim every edge: Int {
    every row: Int {
      write.demand(edge, row) <= min(grid.columns * grid.rows, grid.pooled() + needy(write))
    }
  } by {
    one_demand_is_bounded(write, grid, edge, row)
  }

  used_counts_tiles(grid)
  only_touched_are_needy(write, grid)
}

proof fn one_demand_is_bounded(write: Write, grid: Grid, edge: Int, at: Int) {
  require write.starts_on(grid)
  claim write.demand(edge, at) <= min(grid.columns * grid.rows, grid.pooled() + needy(write))

  tally_is_at_most_all(
    grid.columns,
    grid.rows,
    (column, row) => write.holds_slot(edge, at, column, row),
  )
  tally_of_union(
    grid.columns,
    grid.rows,
    (column, row) => write.holds_slot(edge, at, column, row),
    (column, row) => grid.slot_at(column, row) >= 0,
    (column, row) => write.needs_slot(column, row),
  )
}

// A fill leaves one color in a tile that it covers, and a picture leaves no crisp pixel or slack.
proof fn covered_are_needy(write: Write, grid: Grid, run: Run) {
  require write.starts_on(grid), write.area.covers(run)

  spec is_safe = write.source is :solid(_)
    or write.source is :picture(_, _, _) and write.error_limit >= max_rounding_error
  claim needy_in(write, run.row, run.left, run.right) <= if is_safe { 0 } else { run.size() }

  prove every column in run.left..run.right {
    if is_safe { not write.needs_slot(column, run.row) }
  } by {
    if write.source is :solid(color) {
      filled_tile_fits(write, grid, column, run.row, color)
    } else {
      pictured_tile_fits(write, grid, column, run.row)
    }
  }
}

proof fn filled_tile_fits(write: Write, grid: Grid, column: Int, row: Int, color: u32) {
  require write.starts_on(grid), write.area.covers_tile(column, row)
  require write.source is :solid(filled) and filled == color
  claim not write.needs_slot(column, row)

  spec sketch = write.sketch(column, row)
  prove every i in 0..64 { sketch.has(i) and [Int(color); 16].has(sketch.color(i)) }
  few_colors_fit(sketch, write.error_limit)
}

proof fn pictured_tile_fits(write: Write, grid: Grid, column: Int, row: Int) {
  require write.starts_on(grid), write.area.covers_tile(column, row)
  require write.source is :picture(_, _, _), write.error_limit >= max_rounding_error
  claim not write.needs_slot(column, row)

  few_inks_fit(write.sketch(column, row), 0, Swatch { colors: [] }, write.error_limit)
}

proof fn moved_are_needy(write: Write, grid: Grid, run: Run, x: Int, y: Int, count: Int) {
  require write.starts_on(grid), write.area.covers(run), 0 <= count <= run.size(), run.size() > 0
  require write.source.is_move(x, y), x % side == 0, y % side == 0
  decreases count

  spec origin = Origin(run.left, run.row, x, y)
  claim needy_in(write, run.row, run.left, run.left + count)
    <= grid.band(origin.row).pooled(origin.column, origin.column + count)

  if count > 0 { moved_are_needy(write, grid, run, x, y, count - 1) }
}

proof fn shifted_are_needy(write: Write, grid: Grid, run: Run, x: Int, y: Int, count: Int) {
  require write.starts_on(grid), write.area.covers(run), 0 <= count <= run.size(), run.size() > 0
  require write.source.is_move(x, y)
  decreases count

  spec origin = Origin(run.left, run.row, x, y)
  claim needy_in(write, run.row, run.left, run.left + count)
    <= origin.risks(grid, count, write.error_limit)

  if count > 0 {
    shifted_are_needy(write, grid, run, x, y, count - 1)
    prove origin.sketches(grid, count - 1, write.sketch(run.left + count - 1, run.row))
  }
}

// Whether `needed` more slots are in use at an edge, and `peak` is the most so far.
spec fn is_rehearsed(write: Write, edge: Int, at: Int, needed: Int, peak: Int) -> Bool {
  opaque

  (tiles, used) = (write.area.tiles(), write.before.pooled())
  write.demand(edge, at) == used + needed
    and peak >= 0
    and (every row in tiles.top..tiles.bottom {
      every column in tiles.left..tiles.right {
        not write.has_passed(edge, at, column, row)
          or write.demand(write.far_edge(column), row) <= used + peak
      }
    })
    and (peak == 0 or any row in tiles.top..tiles.bottom {
      any column in tiles.left..tiles.right {
        write.demand(write.far_edge(column), row) == used + peak
      }
    })
}

proof fn demand_begins(write: Write, grid: Grid) {
  require write.starts_on(grid)

  spec (edge, at) = (write.edge_after(write.area.tiles().run(0), 0), write.row_after(0))
  claim is_rehearsed(write, edge, at, 0, 0)

  tally_differs(
    grid.columns,
    grid.rows,
    (column, row) => write.holds_slot(edge, at, column, row),
    (column, row) => grid.slot_at(column, row) >= 0,
    -1,
    -1,
  )
}

// The demand at two edges, between which at most one tile has its turn.
proof fn demand_differs(write: Write, edge: Int, at: Int, next: Int, next_at: Int, tile: Int) {
  require every row in 0..write.before.rows {
    every column in 0..write.before.columns {
      column == tile and row == at
        or write.has_passed(edge, at, column, row) == write.has_passed(next, next_at, column, row)
    }
  }

  spec is_tile = write.before.has_tile(tile, at)
  claim write.demand(edge, at) - Int(is_tile and write.holds_slot(edge, at, tile, at))
    == write.demand(next, next_at) - Int(is_tile and write.holds_slot(next, next_at, tile, at))

  tally_differs(
    write.before.columns,
    write.before.rows,
    (column, row) => write.holds_slot(edge, at, column, row),
    (column, row) => write.holds_slot(next, next_at, column, row),
    tile,
    at,
  )
}

proof fn tile_is_rehearsed(
  write: Write,
  grid: Grid,
  column: Int,
  row: Int,
  needed: Int,
  peak: Int,
) {
  require write.starts_on(grid), write.draws(column, row)
  require is_rehearsed(write, write.near_edge(column), row, needed, peak)

  spec next = needed + Int(write.needs_slot(column, row)) - Int(grid.slot_at(column, row) >= 0)
  claim is_rehearsed(write, write.far_edge(column), row, next, max(peak, next))

  demand_differs(write, write.near_edge(column), row, write.far_edge(column), row, column)
}

proof fn tile_is_skipped(write: Write, column: Int, row: Int, needed: Int, peak: Int) {
  require not write.draws(column, row),
    is_rehearsed(write, write.near_edge(column), row, needed, peak)
  claim is_rehearsed(write, write.far_edge(column), row, needed, peak)

  demand_differs(write, write.near_edge(column), row, write.far_edge(column), row, -1)
}

proof fn row_is_rehearsed(write: Write, rows: Int, needed: Int, peak: Int) {
  spec run = write.area.tiles().run(0)
  spec (start, end) = (write.edge_after(run, 0), write.edge_after(run, run.size()))

  require is_rehearsed(write, end, write.row_after(rows), needed, peak)

  claim is_rehearsed(write, start, write.row_after(rows + 1), needed, peak)

  demand_differs(write, end, write.row_after(rows), start, write.row_after(rows + 1), -1)
}

proof fn demand_ends(write: Write, needed: Int, peak: Int) {
  spec tiles = write.area.tiles()
  spec (edge, at) = (write.edge_after(tiles.run(0), 0), write.row_after(tiles.height()))

  require is_rehearsed(write, edge, at, needed, peak)

  claim every spare: Size {
    write.fits_in(write.before.pooled() + spare)
      == (spare >= if write.source is :copy_by(_, _) { peak } else { needed })
  }

  demand_differs(write, edge, at, 0, at, -1)
}
