// That each way of drawing tiles follows the write's plan, and finds the slots that it needs.

part of write

proof fn dot_is_valid(grid: Grid, channel: Int, x: Int, y: Int) {
  require grid.is_settled(), 0 <= channel < 3, 0 <= x < grid.width, 0 <= y < grid.height
  claim grid.dot(channel, x, y).is_valid()
}

proof fn tile_was_settled(write: Write, column: Int, row: Int) {
  require write.is_cleared(), write.before.has_tile(column, row)
  claim write.before.tile_at(column, row).form & form.waiting_flag == 0
}

proof fn sketch_is_valid(write: Write, column: Int, row: Int) {
  require write.is_cleared(), write.area.touches(column, row)
  require write.source.fits(write.area, write.before.width, write.before.height)

  spec sketch = write.sketch(column, row)
  claim sketch.is_valid()

  prove every channel in 0..3 {
    every i in 0..64 {
      if sketch.has(i) { sketch.at(channel, i).is_valid() }
    }
  } by {
    spec (x, y) = (side * column + i % side, side * row + i / side)
    dot_is_valid(write.before, channel, x, y)
  }
}

// A copy goes from its leading corner, so no tile that it has drawn is a source of one to come.
proof fn sources_are_untouched(write: Write, grid: Grid, place: Place, column: Size) {
  spec row = place.row

  require write.has_reached(grid, place), write.area.touches(column, row)
  require not write.has_passed(place.edge, row, column, row), not place.has_early(column, row)
  require write.source is not :copy_by(_, _) or place.lanes == 0

  claim write.can_draw(grid, column, row)

  sketch_is_valid(write, column, row)
  prove every channel in 0..3 {
    every i in 0..64 {
      (x, y) = (side * column + i % side, side * row + i / side)
      write.source.dot(write.area, grid, channel, x, y)
        == write.source.dot(write.area, write.before, channel, x, y)
    }
  } by {
    spec (x, y) = (side * column + i % side, side * row + i / side)
    prove x / side == column and y / side == row and write.is_untouched(grid, column, row)
    if write.area.has(x, y) and write.source is :copy_by(across, down) {
      prove write.is_untouched(grid, (x - across) / side, (y - down) / side)
    }
  }
}

// If fewer tiles are in the pool than the plan has at some edge, a slot is free.
proof fn slot_is_free(write: Write, grid: Grid, edge: Int, at: Int, tile: Int, tile_row: Int) {
  require grid.has_sound_pool(), grid.has_shape_of(write.before), grid.has_tile(tile, tile_row)
  require write.demand(edge, at) <= grid.pool.size()
  require grid.slot_at(tile, tile_row) < 0, write.holds_slot(edge, at, tile, tile_row)
  require every row in 0..grid.rows {
    every column in 0..grid.columns {
      grid.slot_at(column, row) < 0 or write.holds_slot(edge, at, column, row)
    }
  }

  claim grid.pool.free > 0

  used_counts_tiles(grid)
  tally_is_less(
    grid.columns,
    grid.rows,
    (column, row) => grid.slot_at(column, row) >= 0,
    (column, row) => write.holds_slot(edge, at, column, row),
    tile,
    tile_row,
  )
}

proof fn tile_is_next(write: Write, grid: Grid, place: Place, column: Size) {
  spec (row, is_copy) = (place.row, write.source is :copy_by(_, _))

  require write.has_reached(grid, place), write.area.touches(column, row)
  require not write.has_passed(place.edge, row, column, row), not place.has_early(column, row)
  require not is_copy or place.edge == write.near_edge(column)

  claim write.sketch(column, row).is_valid() and write.is_untouched(grid, column, row)
  claim is_copy and place.lanes != 0 or write.can_draw(grid, column, row)

  // A copy's tile never has to wait.
  claim if is_copy and write.needs_slot(column, row) and grid.slot_at(column, row) < 0 {
    grid.pool.free > 0
  }

  sketch_is_valid(write, column, row)
  if not is_copy or place.lanes == 0 { sources_are_untouched(write, grid, place, column) }
  if is_copy and write.needs_slot(column, row) and grid.slot_at(column, row) < 0 {
    slot_is_free(write, grid, write.far_edge(column), row, column, row)
  }
}

proof fn tile_is_done(write: Write, grid: Grid, last: Grid, place: Place, column: Size) {
  spec row = place.row

  require write.has_reached(last, place), write.draws(column, row)
  require place.edge == write.near_edge(column), not place.has_early(column, row)
  require write.has_put(grid, last, column, row), not write.moves_whole(column, row)

  claim write.has_reached(grid, Place { ..place, edge: write.far_edge(column) })

  tile_is_next(write, last, place, column)
  prove write.is_finished(grid, column, row)
    or write.is_put_off(grid, column, row) and grid.has_waiting
}

proof fn lanes_are_done(write: Write, grid: Grid, last: Grid, run: Run, lanes: Lanes) {
  require write.is_ready_for(last, run),
    write.is_under_way(grid),
    grid.has_waiting == last.has_waiting
  require write.source is :copy_by(_, _),
    run.size() <= strip_tiles,
    band.fits(lanes, run.left, run.right)
  require every row in 0..grid.rows {
    every column in 0..grid.columns {
      if row == run.row and band.is_in(lanes, run.left, column) {
        write.is_finished(grid, column, row) and grid.slot_at(column, row) < 0
      } else {
        grid.stored(column, row) == last.stored(column, row)
      }
    }
  }

  claim write.has_reached(grid, Place { ..write.place(run, 0), first: run.left, lanes })
  claim lanes != first_lanes(run.size()) or write.has_drawn(grid, run, run.size())
}

proof fn waiting_tile_has_a_slot(write: Write, grid: Grid, column: Size, row: Size) {
  require write.has_finished_before(grid, column, row), write.draws(column, row)
  require grid.tile_at(column, row).form & form.waiting_flag != 0
  claim write.can_draw(grid, column, row) and write.is_put_off(grid, column, row)
  claim not write.needs_slot(column, row) or grid.pool.free > 0

  prove write.is_put_off(grid, column, row)

  sketch_is_valid(write, column, row)
  prove grid.slot_at(column, row) < 0
  prove grid.stored(column, row).spilled == no_slot,
    write.before.stored(column, row).spilled == no_slot
  like_has_the_same_dots(grid.tile_at(column, row), write.before.tile_at(column, row), no_slot)

  if write.needs_slot(column, row) {
    slot_is_free(write, grid, 0, write.area.tiles().bottom, column, row)
  }
}

proof fn waiting_tile_is_done(write: Write, grid: Grid, last: Grid, column: Size, row: Size) {
  require write.has_finished_before(last, column, row), write.draws(column, row)
  require last.tile_at(column, row).form & form.waiting_flag != 0,
    write.has_put(grid, last, column, row)
  claim write.has_finished_before(grid, column + 1, row) and grid.has_waiting == last.has_waiting

  waiting_tile_has_a_slot(write, last, column, row)
  prove write.is_finished(grid, column, row) and not grid.is_waiting(last, column, row)
}

proof fn finishing_settles(write: Write, grid: Grid) {
  require write.has_finished(grid)
  claim grid.is_settled()

  prove every row in 0..grid.rows {
    every column in 0..grid.columns { grid.is_settled_at(column, row) }
  } by {
    if write.draws(column, row) {
      spec stored = grid.stored(column, row)
      unfold write.sketch(column, row).is_kept_by(stored.tile, stored.spilled, write.error_limit)
    } else {
      prove write.before.is_settled_at(column, row) and write.is_untouched(grid, column, row)
    }
  }
}

proof fn stroke_is_sketched(write: Write, grid: Grid, column: Size, row: Size, stroke: Stroke) {
  require write.has_reached(grid, Place { row, edge: column }), write.area.touches(column, row)
  require write.source is not :copy_by(_, _), stroke.is_valid()
  require every channel in 0..3 {
    every i in 0..64 {
      (x, y) = (side * column + i % side, side * row + i / side)
      change = stroke.change(channel, i)
      if write.area.has(x, y) {
        change == write.source.change(channel, x, y)
      } else {
        change.under is none and change.share == 0
      }
    }
  }

  claim write.can_stroke(grid, column, row, stroke)

  tile_is_next(write, grid, Place { row, edge: column }, column)
  dots_of_tile(grid, column, row)
  unfold write.is_cleared()
  unfold write.before.is_settled()
  prove write.before.is_settled_at(column, row)
}

spec fn Write.can_stroke(self, grid: Grid, column: Size, row: Size, stroke: Stroke) -> Bool {
  @sketch(column, row).is_valid() and grid.is_stroked(column, row, stroke, @sketch(column, row))
}

proof fn fill_is_stroked(write: Write, grid: Grid, column: Size, row: Size, stroke: Stroke) {
  require write.has_reached(grid, Place { row, edge: column }), write.area.touches(column, row)
  require write.source is :solid(color)
    and stroke == Stroke { solid: write.area.mask_in(column, row), color }
  claim write.can_stroke(grid, column, row, stroke)

  stroke_is_sketched(write, grid, column, row, stroke)
}

proof fn glyph_is_stroked(
  write: Write,
  grid: Grid,
  column: Size,
  row: Size,
  lettering: Lettering,
  x: Int,
  y: Int,
  stroke: Stroke,
) {
  require write.has_reached(grid, Place { row, edge: column }), write.area.touches(column, row)
  require identical(write.source, :glyph(lettering, x, y)), stroke.is_valid()
  require lettering.is_drawn_by(stroke, side * column - x, side * row - y)

  spec part = write.area.mask_in(column, row)
  claim write.can_stroke(grid, column, row, stroke.within(part))

  lettering_changes(lettering, x, y, write.area, column, row, stroke, part)
  stroke_is_sketched(write, grid, column, row, stroke.within(part))
}

proof fn solid_is_finished(write: Write, grid: Grid, column: Int, row: Int, color: u32) {
  spec sketch = write.sketch(column, row)

  require sketch.is_valid(), grid.tile_at(column, row).is_like(Tile.solid(color))
  require every channel in 0..3 {
    every i in 0..64 {
      sketch.at(channel, i)
        == Dot { shown: Sample { value: channel_of(color, channel), is_crisp: true } }
    }
  }

  claim write.is_finished(grid, column, row)
}

proof fn filled_tiles_are_finished(write: Write, grid: Grid, run: Run, color: u32) {
  require write.is_under_way(grid), write.area.covers(run)
  require write.source is :solid(filled) and filled == color
  require every column in run.left..run.right {
    grid.tile_at(column, run.row).is_like(Tile.solid(color))
  }

  claim every column in run.left..run.right { write.is_finished(grid, column, run.row) } by {
    solid_is_finished(write, grid, column, run.row, color)
  }
}

proof fn moved_tile_is_finished(write: Write, grid: Grid, column: Size, row: Size, x: Int, y: Int) {
  require write.is_under_way(grid), write.source.is_move(x, y), write.moves_whole(column, row)

  spec (from, from_row) = (column - x / side, row - y / side)
  spec (tile, source) = (grid.tile_at(column, row), write.before.tile_at(from, from_row))

  require tile.is_like(source)

  claim write.is_finished(grid, column, row)

  sketch_is_valid(write, column, row)
  prove write.before.has_tile(from, from_row) and write.before.is_settled_at(from, from_row)
  like_has_the_same_dots(tile, source, no_slot)
  prove every channel in 0..3 {
    every i in 0..64 {
      write.sketch(column, row).at(channel, i)
        == write.before.dot(channel, side * from + i % side, side * from_row + i / side)
    }
  }

  bearing_keeps_the_sketch(write.sketch(column, row), tile, write.error_limit)
}

proof fn moved_tiles_are_finished(write: Write, grid: Grid, last: Grid, run: Run, x: Int, y: Int) {
  require write.is_ready_for(last, run), write.is_under_way(grid), write.area.covers(run)
  require write.source.is_move(x, y), write.source.moves_whole_tiles()
  require every column in run.left..run.right {
    grid.tile_at(column, run.row).is_like(last.tile_at(column - x / side, run.row - y / side))
      and grid.tile_at(column, run.row).kind() != form.overflow
  }

  claim every column in run.left..run.right { write.is_finished(grid, column, run.row) } by {
    prove write.is_untouched(last, column - x / side, run.row - y / side)
    moved_tile_is_finished(write, grid, column, run.row, x, y)
  }
}

// Whether `put_inkless` has stored these lanes.
spec fn has_rounded(
  grid: Grid,
  first: Int,
  row: Int,
  rows: Rows,
  worn: Worn,
  lanes: Lanes,
) -> Bool {
  every k in 0..8 {
    not has_lane(lanes, k)
      or inkless.is_rounding_of(grid.tile_at(first + k, row), rows, worn, k)
        and not has_few_colors(lane_of(rows, k))
  }
}

proof fn inkless_is_finished(write: Write, grid: Grid, column: Int, row: Int, block: Block) {
  spec (sketch, tile) = (write.sketch(column, row), grid.tile_at(column, row))

  require sketch.is_valid(), sketch.is_drawn_in(block), not has_few_colors(block.pixels)
  require tile.form & (form.kind_bits | form.waiting_flag) == form.inkless, tile.marks == 0
  require block.crisp == 0, tile.rounds(Block { pixels: block.pixels, crisp: 0, wear: block.wear })

  claim write.is_finished(grid, column, row) and grid.slot_at(column, row) < 0

  packing_keeps_the_sketch(sketch, block, tile, no_slot, write.error_limit)
}

proof fn inkless_picture_is_finished(
  write: Write,
  grid: Grid,
  run: Run,
  first: Size,
  image: Picture,
  x: Int,
  y: Int,
  rows: Rows,
  lanes: Lanes,
) {
  require write.is_under_way(grid), identical(write.source, :picture(image, x, y))
  require write.area.covers(run), run.left <= first, band.fits(lanes, first, run.right)
  require every row in 0..side {
    image.has_row(rows[row], side * first - x, side * run.row - y + row)
  }

  require has_rounded(grid, first, run.row, rows, Worn {}, lanes)
  claim every column in first..first + 8 {
    if has_lane(lanes, column - first) { write.is_finished(grid, column, run.row) }
  } by {
    spec sketch = write.sketch(column, run.row)
    spec block = Block { pixels: lane_of(rows, column - first), crisp: 0, exact: all_pixels }
    sketch_is_valid(write, column, run.row)
    prove every channel in 0..3 {
      every i in 0..64 {
        sketch.has(i)
          and sketch.at(channel, i)
            == Dot { shown: Sample { value: block.pixels[channel][i], is_crisp: false } }
      }
    }

    prove Worn {}.at(column - first) == block.wear
    inkless_is_finished(write, grid, column, run.row, block)
  }
}

proof fn lowest_lane(all: Lanes, lanes: Lanes) {
  require lanes != 0, lanes & ~all == 0

  spec lowest = lanes.trailing_zeros()
  claim has_lane(all, lowest) and not has_lane(all & ~lanes, lowest)
  claim every k in 0..8 {
    has_lane(all & ~(lanes & (lanes - 1)), k) == (has_lane(all & ~lanes, k) or k == lowest)
  } by bits
}

proof fn strip_is_next(write: Write, grid: Grid, run: Run, x: Int, y: Int) {
  require write.is_ready_for(grid, run), write.area.covers(run), write.source.is_move(x, y)
  require run.size() > 0
  claim every k in 0..run.size() {
    sketch = write.sketch(run.left + k, run.row)
    sketch.is_valid() and Origin(run.left, run.row, x, y).sketches(grid, k, sketch)
  } by {
    sources_are_untouched(write, grid, write.place(run, 0), run.left + k)
  }
}

spec fn Write.is_loaded(self, batch: Batch, run: Run) -> Bool {
  run.size() <= strip_tiles
    and every k in 0..run.size() { batch.has_sketch(k, @sketch(run.left + k, run.row)) }
}

proof fn inkless_batch_is_finished(write: Write, grid: Grid, run: Run, batch: Batch, lanes: Lanes) {
  require write.is_under_way(grid), write.area.covers(run), write.is_loaded(batch, run)
  require has_rounded(grid, run.left, run.row, batch.rows, batch.worn, lanes)
  require every k in 0..8 {
    not has_lane(lanes, k) or has_lane(batch.rounded_lanes(run.size()), k)
  }

  claim every column in run.left..run.left + 8 {
    if has_lane(lanes, column - run.left) {
      write.is_finished(grid, column, run.row) and grid.slot_at(column, run.row) < 0
    }
  } by {
    spec (sketch, block) = (write.sketch(column, run.row), batch.block(column - run.left))
    prove column < run.right and block.exact == 0 and sketch.is_drawn_in(block)
    sketch_is_valid(write, column, run.row)
    block_is_sketch(sketch, block)
    prove every i in 0..64 {
      sketch.has(i) and sketch.at(0, i).is_valid() and not has(block.crisp, i)
    }

    inkless_is_finished(write, grid, column, run.row, block)
  }
}
