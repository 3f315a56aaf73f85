// That a new limit covers each tile's error, and that packing the pool's tiles again loses nothing
// that's known about them.

part of grid

pub proof fn worst_is_the_lowest_limit(grid: Grid, error_limit: u8, worst: u8) {
  require grid.is_within(error_limit), grid.is_worst_before(worst, 0, grid.rows)
  claim grid.is_within(worst)

  prove every row in 0..grid.rows {
    every column in 0..grid.columns { grid.tile_at(column, row).is_within(worst) }
  } by {
    spec tile = grid.tile_at(column, row)
    prove tile.is_valid()
    unfold tile.recorded_wear()
    prove tile.error() == tile.recorded_wear().error
  }
}

proof fn unused_pool_has_no_tiles(grid: Grid) {
  require grid.has_sound_pool()
  claim grid.pool.free < grid.pool.size() or every row in 0..grid.rows {
    every column in 0..grid.columns { grid.slot_at(column, row) < 0 }
  }

  used_counts_tiles(grid)
  prove every row in 0..grid.rows {
    every column in 0..grid.columns {
      if grid.slot_at(column, row) >= 0 { grid.pooled() > 0 }
    }
  } by {
    tally_is_less(
      grid.columns,
      grid.rows,
      (_, _) => false,
      (x, y) => grid.slot_at(x, y) >= 0,
      column,
      row,
    )
  }
}

proof fn blank_stroke_is_sketched(grid: Grid, before: Grid, column: Int, row: Int) {
  require before.is_settled(), before.has_only_visible_tiles(), before.has_tile(column, row)
  require grid.has_shape_of(before), grid.stored(column, row) == before.stored(column, row)

  spec sketch = before.sketch(column, row)
  claim sketch.is_valid() and grid.is_stroked(column, row, blank_stroke, sketch)

  prove before.is_settled_at(column, row)
}

proof fn repacking_settles(grid: Grid, before: Grid, error_limit: u8) {
  require before.is_settled(), grid.has_repacked(before, 0, grid.rows, error_limit)
  claim grid.is_settled()

  prove every row in 0..grid.rows {
    every column in 0..grid.columns { grid.is_settled_at(column, row) }
  } by {
    if before.slot_at(column, row) >= 0 {
      spec stored = grid.stored(column, row)
      unfold before.sketch(column, row).is_kept_by(stored.tile, stored.spilled, error_limit)
    }
  }
}

proof fn repacking_keeps_the_truth(grid: Grid, before: Grid, error_limit: u8, truth: Screen) {
  require grid.has_repacked(before, 0, grid.rows, error_limit), before.stands_for(truth)
  claim grid.stands_for(truth)

  prove every channel in 0..3 {
    every y in 0..grid.height {
      every x in 0..grid.width { grid.dot(channel, x, y).allows(truth.at(channel, x, y)) }
    }
  } by {
    spec (column, row) = (x / side, y / side)
    if before.slot_at(column, row) >= 0 {
      spec stored = grid.stored(column, row)
      unfold before.sketch(column, row).is_kept_by(stored.tile, stored.spilled, error_limit)
      prove grid.dot(channel, x, y).covers(before.dot(channel, x, y))
    }
  }
}
