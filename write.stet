// Draws on all the tiles of an area, or on none of them.

part plan, proofs/screen, proofs/tints, proofs/write

import ./band
import ./block { Block, faded, mixture }
import ./dot { Dot, Sample, change_keeps_the_truth }
import ./form
import ./grid { Grid, no_slot_moved, used_counts_tiles }
import ./inkless
import ./inks { Swatch }
import ./packed_wear { Worn }
import ./picture { Picture }
import ./pixels { Mask, all_pixels, channel_of, color_bits, has, has_few_colors, same_pixels, side }
import ./pool { no_slot }
import ./rect { Area, Rect, Run }
import ./rehearsal
import ./screen { Screen }
import ./shift { Batch, Origin }
import ./sketch {
  Sketch, bearing_keeps_the_sketch, block_is_sketch, few_colors_fit, few_inks_fit,
  packing_keeps_the_sketch,
}
import ./source { Lettering, Source, dots_of_tile, lettering_changes }
import ./strip { Lane, Lanes, Rows, first_lanes, has_lane, lane_of, strip_tiles }
import ./stroke { Stroke }
import ./tally { tally, tally_is_less }
import ./tile { Tile, like_has_the_same_dots, palette_has_colors, solid_has_dots }

// A write needed room for more tiles than the overflow pool had free, and so changed nothing.
pub data OverflowFull { needed: Size, free: Size }

OverflowFull is Shown {
  fn text(self) -> Text {
    "the write needs room for {@needed.with_noun("tile", "tiles")} in the overflow pool, which has "
      + "room for {@free}"
  }
}

// `before` is the grid as the write found it.
pub data Write { area: Area, source: Source, error_limit: u8, before: ProofOnly<Grid> }

internal fn apply(edit grid: Grid, area: Area, source: Source, error_limit: u8) fails OverflowFull {
  proved require grid.has_sound_pool(), grid.is_within(error_limit), grid.is_settled()
  proved require source.fits(area, grid.width, grid.height)
  claim grid.has_sound_pool() and grid.is_within(error_limit) and grid.is_settled()
  claim if fails { identical(grid, old grid) }
  claim grid.is_same_outside(old grid, area.left, area.top, area.right, area.bottom)

  spec plan = Write { area, source, error_limit, before: proof_only(old grid) }
  claim if fails { not plan.fits_in(grid.pool.size()) } else { plan.has_finished(grid) }
  claim every before: Screen {
    every after: Screen {
      if succeeds and (old grid).stands_for(before) and is_drawing(after, before, area, source) {
        grid.stands_for(after)
      }
    }
  } by {
    write_keeps_the_truth(plan, grid, before, after)
  }

  claim every wanted: Screen {
    if succeeds and is_drawing(wanted, (old grid).screen(), area, source) {
      grid.shows_few_colors_of(wanted)
    }
  } by {
    write_keeps_few_colors(plan, grid, wanted)
  }

  claim every wanted: Screen {
    if fails and is_drawing(wanted, (old grid).screen(), area, source) {
      plan.draws_many_colors(wanted)
        and wanted.has_many_colors_in(area.left, area.top, area.right, area.bottom)
    }
  } by {
    refusal_has_many_colors(plan, wanted)
  }

  write = Write { area, source, error_limit, before: proof_only(grid) }
  if rehearsal.shortage(write, grid) is some(needed) {
    fail OverflowFull { needed, free: grid.pool.free }
  }

  if source is :glyph(lettering, x, y) {
    write.draw_glyph(edit grid, lettering, x, y)
  } else {
    write.draw_rows(edit grid)
  }

  if grid.has_waiting { write.finish_waiting(edit grid) }
  proof finishing_settles(write, grid)
}

// The number from `start` up to `end` that comes after `count` others.
pub inline fn in_turn(start: Size, end: Size, is_reversed: Bool, count: Size) -> Size {
  if is_reversed { end - 1 - count } else { start + count }
}

inline fn Write.draw_rows(self, edit grid: Grid) {
  proved require @has_drawn_rows(grid, 0)
  claim @has_drawn_rows(grid, @area.tiles().height())

  tiles = @area.tiles()
  for count in 0..tiles.height() {
    @draw_row(edit grid, tiles.run(in_turn(tiles.top, tiles.bottom, @source.goes_upward(), count)))
  }
}

// Redraws the tiles at the area's edges, and leaves those that it covers to a faster way.
inline fn Write.draw_row(self, edit grid: Grid, run: Run) {
  proved require @is_ready_for(grid, run), run == @area.tiles().run(run.row)
  claim @has_drawn(grid, run, run.size())

  row = run.row
  if @area.covered_in(row) is some(inner) {
    before = Run { row, left: run.left, right: inner.left }
    after = Run { row, left: inner.right, right: run.right }
    leftward = @source.goes_leftward()
    @redraw(edit grid, if leftward { after } else { before })
    @cover(edit grid, inner)
    @redraw(edit grid, if leftward { before } else { after })
  } else {
    @redraw(edit grid, run)
  }
}

inline fn Write.cover(self, edit grid: Grid, run: Run) {
  proved require @is_ready_for(grid, run), @area.covers(run), run.size() > 0
  claim @has_drawn(grid, run, run.size())

  match @source {
    :solid(color) => {
      grid.fill_tiles(run, color)
      proof filled_tiles_are_finished(self, grid, run, color)
    }
    :picture(image, x, y) => @cover_with_picture(edit grid, run, image, x, y)
    :glyph(_, _, _) | :see_through(_, _, _) | :tint(_, _) => @redraw(edit grid, run)
    :copy_by(x, y) if @source.moves_whole_tiles() => @copy_tiles(edit grid, run, x, y)
    :copy_by(x, y) => @shift_tiles(edit grid, run, x, y)
  }
}

// This works for any tiles that the write touches, one at a time.
fn Write.redraw(self, edit grid: Grid, run: Run) {
  proved require @is_ready_for(grid, run)
  proved require every column in run.left..run.right { not @moves_whole(column, run.row) }
  claim @has_drawn(grid, run, run.size())

  if run.size() == 0 { return }
  if @source is :solid(color) { return @fill_parts(edit grid, run, color) }

  var block = Block {}
  for count in 0..run.size() {
    invariant @has_drawn(grid, run, count)

    column = in_turn(run.left, run.right, @source.goes_leftward(), count)
    if @source.skips(@area, column, run.row) { continue }

    proof tile_is_next(self, grid, @place(run, count), column)
    @redraw_in(edit block, edit grid, column, run.row)
  }
}

fn Write.redraw_one(self, edit grid: Grid, column: Size, row: Size) {
  proved require @can_draw(grid, column, row)
  claim @has_put(grid, old grid, column, row)

  var block = Block {}
  @redraw_in(edit block, edit grid, column, row)
}

inline fn Write.redraw_in(self, edit block: Block, edit grid: Grid, column: Size, row: Size) {
  proved require @can_draw(grid, column, row)
  claim @has_put(grid, old grid, column, row)

  @source.preview(@area, column, row, grid, edit block)
  grid.put(column, row, block, @error_limit)
}

simd fn Write.fill_parts(self, edit grid: Grid, run: Run, color: u32) {
  proved require @is_ready_for(grid, run), @source is :solid(filled) and filled == color
  claim @has_drawn(grid, run, run.size())

  for column in run.left..run.right {
    invariant @has_drawn(grid, run, column - run.left)

    stroke = Stroke { solid: @area.mask_in(column, run.row), color }
    proof fill_is_stroked(self, grid, column, run.row, stroke)
    grid.paint(column, run.row, stroke, @error_limit)
  }
}

simd fn Write.draw_glyph(self, edit grid: Grid, lettering: Lettering, x: Int, y: Int) {
  proved require @has_drawn_rows(grid, 0), identical(@source, :glyph(lettering, x, y))
  claim @has_drawn_rows(grid, @area.tiles().height())

  tiles = @area.tiles()
  for row in tiles.top..tiles.bottom {
    starts = lettering.glyph.row_starts(side * row - y)
    var stroke = Stroke { solid: 0, color: 0 }
    for column in tiles.left..tiles.right {
      // The row is drawn up to this tile.
      invariant @has_drawn(grid, tiles.run(row), column - tiles.left) and stroke.is_valid()
      invariant if tiles.left < column < tiles.right and lettering.glyph.width <= side {
        lettering.is_drawn_by(stroke, side * column - x, side * row - y)
      }

      // A narrow glyph's first stroke wraps around, and so serves for the next tile too.
      if column == tiles.left or lettering.glyph.width > side {
        stroke = lettering.stroke(starts, side * column - x)
      }

      proof glyph_is_stroked(self, grid, column, row, lettering, x, y, stroke)
      spec last = grid
      grid.paint(column, row, stroke.within(@area.mask_in(column, row)), @error_limit)
      proof tile_is_done(self, grid, last, Place { row, edge: column }, column)
    }
  }
}

simd fn Write.cover_with_picture(self, edit grid: Grid, run: Run, image: Picture, x: Int, y: Int) {
  require run.right <= grid.columns
  proved require @is_ready_for(grid, run), @area.covers(run)
  proved require identical(@source, :picture(image, x, y))
  claim @has_drawn(grid, run, run.size())

  var rows: Rows = [[[0; 64]; 3]; side]
  for number in 0..run.size().ceil_div(strip_tiles) {
    invariant @has_drawn(grid, run, min(strip_tiles * number, run.size()))

    first = run.left + strip_tiles * number
    all = first_lanes(min(strip_tiles, run.right - first))
    var lanes = all
    if image.load_strip(side * first - x, side * run.row - y, edit rows) {
      unpatched = lanes & ~inkless.with_repeats(rows)
      proof strip.fewer_lanes(lanes, unpatched)
      if unpatched != 0 {
        done = grid.put_inkless(first, run.row, rows, unpatched, Worn {}, @error_limit)
        proof inkless_picture_is_finished(self, grid, run, first, image, x, y, rows, done)
        lanes &= ~done
      }
    }

    while lanes != 0 {
      decreases lanes
      invariant @has_reached(grid, Place { row: run.row, edge: first, first, lanes: all & ~lanes })

      column = first + lanes.trailing_zeros()
      proof lowest_lane(all, lanes)
      proof tile_is_next(
        self,
        grid,
        Place { row: run.row, edge: first, first, lanes: all & ~lanes },
        column,
      )
      @redraw_one(edit grid, column, run.row)
      lanes &= lanes - 1
    }
  }
}

fn Write.copy_tiles(self, edit grid: Grid, run: Run, x: Int, y: Int) {
  proved require @is_ready_for(grid, run), @area.covers(run)
  proved require @source.is_move(x, y), @source.moves_whole_tiles()
  claim @has_drawn(grid, run, run.size())

  if grid.try_copy_tiles(run, x / side, y / side) {
    proof moved_tiles_are_finished(self, grid, old grid, run, x, y)
    return
  }

  for count in 0..run.size() {
    invariant @has_drawn(grid, run, count)

    column = in_turn(run.left, run.right, x > 0, count)
    spec last = grid
    if @source.whole_tile(column, run.row, grid) is some(tile) {
      grid.replace(column, run.row, tile)
      proof moved_tiles_are_finished(
        self,
        grid,
        last,
        Run { row: run.row, left: column, right: column + 1 },
        x,
        y,
      )
    } else {
      proof tile_is_next(self, grid, @place(run, count), column)
      @redraw_one(edit grid, column, run.row)
    }
  }
}

simd fn Write.shift_tiles(self, edit grid: Grid, run: Run, x: Int, y: Int) {
  require run.right <= grid.columns
  proved require @is_ready_for(grid, run), @area.covers(run), run.size() > 0
  proved require @source.is_move(x, y), not @source.moves_whole_tiles()
  claim @has_drawn(grid, run, run.size())

  var batch = Batch(), block = Block {}
  step = Origin(run.left, run.row, x, y).tiles_per_strip()
  strips = run.size().ceil_div(step)
  for count in 0..strips {
    invariant @has_drawn(
      grid,
      run,
      if x > 0 {
        max(run.size() - step * (strips - count), 0)
      } else {
        min(step * count, run.size())
      },
    )

    left = run.left + step * in_turn(0, strips, x > 0, count)
    part = Run { row: run.row, left, right: min(left + step, run.right) }
    @shift_strip(edit grid, part, x, y, edit batch, edit block)
  }
}

inline fn Write.shift_strip(
  self,
  edit grid: Grid,
  run: Run,
  x: Int,
  y: Int,
  edit batch: Batch,
  edit block: Block,
) {
  proved require @is_ready_for(grid, run), @area.covers(run)
  proved require @source.is_move(x, y), not @source.moves_whole_tiles()
  proved require 0 < run.size() <= Origin(run.left, run.row, x, y).tiles_per_strip()
  claim @has_drawn(grid, run, run.size())

  (first, row, size) = (run.left, run.row, run.size())
  batch.load(grid, Origin(first, row, x, y), size)
  proof strip_is_next(self, grid, run, x, y)
  prove @is_loaded(batch, run)
  var done = batch.rounded_lanes(size)
  if done != 0 {
    done = grid.put_inkless(first, row, batch.rows, done, batch.worn, @error_limit)
    proof inkless_batch_is_finished(self, grid, run, batch, done)
  }

  proof lanes_are_done(self, grid, old grid, run, done)
  if done == first_lanes(size) { return }

  batch.split_into_tiles()
  for count in 0..size {
    // The lanes that are done had no slots and took none, so the rest find those counted for them.
    invariant @has_reached(grid, Place { ..@place(run, count), first, lanes: done })

    lane = in_turn(0, size, x > 0, count)
    if has_lane(done, lane) { continue }

    spec (last, place) = (grid, Place { ..@place(run, count), first, lanes: done })
    proof tile_is_next(self, grid, place, first + lane)
    if batch.solid_color(lane) is some(color) {
      grid.replace(first + lane, row, Tile.solid(color))
      proof solid_is_finished(self, grid, first + lane, row, color)
    } else if batch.is_irregular(lane) {
      @redraw_one(edit grid, first + lane, row)
    } else {
      batch.unpack(lane, edit block)
      prove @sketch(first + lane, row).is_drawn_in(block)
      grid.put(first + lane, row, block, @error_limit)
    }

    prove @has_put(grid, last, first + lane, row)
    proof tile_is_done(self, grid, last, place, first + lane)
  }
}

// Every slot that the write gives up is free by now, so no tile has to wait again.
fn Write.finish_waiting(self, edit grid: Grid) {
  proved require @has_drawn_rows(grid, @area.tiles().height())
  claim @has_finished(grid) and not grid.has_waiting

  grid.has_waiting = false
  tiles = @area.tiles()
  for row in tiles.top..tiles.bottom {
    invariant @has_finished_before(grid, tiles.left, row) and not grid.has_waiting

    for column in tiles.left..tiles.right {
      invariant @has_finished_before(grid, column, row) and not grid.has_waiting

      prove (grid.band(row).form(column) & form.waiting_flag == 0)
          == (@is_finished(grid, column, row) or not @draws(column, row)) by {
        tile_was_settled(self, column, row)
        prove grid.band(row).form(column) == grid.band(row).tile(column).form
      }

      if grid.band(row).form(column) & form.waiting_flag != 0 {
        proof waiting_tile_has_a_slot(self, grid, column, row)
        spec last = grid
        @redraw_one(edit grid, column, row)
        proof waiting_tile_is_done(self, grid, last, column, row)
      }
    }
  }
}
