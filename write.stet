// Draws on all the tiles of an area, or on none of them.

import ./block { Block }
import ./form
import ./grid { Grid }
import ./picture { Picture }
import ./pixels { side }
import ./rect { Area, Run }
import ./rehearsal
import ./shift { Batch, Origin }
import ./smooth { Worn }
import ./source { Lettering, Source }
import ./strip { Rows, first_lanes, has_lane, strip_tiles }
import ./stroke { Stroke }
import ./tile { Tile }

// A write needed room for more tiles than the overflow pool had free, and so changed nothing.
pub data OverflowFull { needed: Size, free: Size }

OverflowFull is Shown {
  fn text(self) -> Text {
    "the write needs room for {@needed.with_noun("tile", "tiles")} in the overflow pool, which has "
      + "room for {@free}"
  }
}

pub data Write { area: Area, source: Source, error_limit: u8 }

pub fn apply(edit grid: Grid, area: Area, source: Source, error_limit: u8) fails OverflowFull {
  tested claim if (old grid).is_within(error_limit) { grid.is_within(error_limit) }
  claim if fails { identical(grid, old grid) }
  tested claim grid.is_same_outside(old grid, area.left, area.top, area.right, area.bottom)

  write = Write { area, source, error_limit }
  if rehearsal.shortage(write, grid) is some(needed) {
    fail OverflowFull { needed, free: grid.pool.free }
  }

  match source {
    :solid(color) => write.each_run(edit grid, (edit target, run) => target.fill_tiles(run, color))
    :picture(image, x, y) => {
      write.each_run(edit grid, (edit target, run) => write.cover(edit target, run, image, x, y))
    }
    :glyph(lettering, x, y) => write.draw_glyph(edit grid, lettering, x, y)
    :surface(x, y) if source.moves_whole_tiles() => {
      write.each_run(edit grid, (edit target, run) => write.copy_tiles(edit target, run, x, y))
    }
    :surface(x, y) => write.shift(edit grid, x, y)
  }

  if grid.has_waiting { write.finish_waiting(edit grid) }
}

pub inline fn in_order(start: Size, end: Size, is_reversed: Bool, visit: fn(Size)) {
  for i in start..end {
    visit(if is_reversed { start + (end - 1 - i) } else { i })
  }
}

// Redraws the tiles at the area's edges, and leaves each row's run of covered tiles to `cover`,
// which has a faster way with them.
inline fn Write.each_run(self, edit grid: Grid, cover: fn(edit Grid, Run)) {
  (tiles, covered) = (@area.tiles(), @area.whole_tiles())
  (leftward, upward) = @source.direction()
  in_order(tiles.top, tiles.bottom, upward, row => {
    if covered is some(inner) and inner.top <= row < inner.bottom {
      before = Run { row, left: tiles.left, right: inner.left }
      after = Run { row, left: inner.right, right: tiles.right }
      @redraw(edit grid, if leftward { after } else { before })
      cover(edit grid, inner.run(row))
      @redraw(edit grid, if leftward { before } else { after })
    } else {
      @redraw(edit grid, tiles.run(row))
    }
  })
}

// This works for any tiles that the write touches, one at a time.
fn Write.redraw(self, edit grid: Grid, run: Run) {
  if run.size() == 0 { return }
  if @source is :solid(color) { return @fill_parts(edit grid, run, color) }

  var block = Block {}
  in_order(run.left, run.right, @source.direction().0, column => {
    @source.redraw(@area, column, run.row, grid, edit block)
    grid.put(column, run.row, block, @error_limit)
  })
}

fn Write.redraw_one(self, edit grid: Grid, column: Size, row: Size) {
  @redraw(edit grid, Run { row, left: column, right: column + 1 })
}

simd fn Write.fill_parts(self, edit grid: Grid, run: Run, color: u32) {
  for column in run.left..run.right {
    stroke = Stroke { solid: @area.mask_in(column, run.row), color }
    grid.paint(column, run.row, stroke, @error_limit)
  }
}

simd fn Write.draw_glyph(self, edit grid: Grid, lettering: Lettering, x: Int, y: Int) {
  tiles = @area.tiles()
  for row in tiles.top..tiles.bottom {
    starts = lettering.glyph.row_starts(side * row - y)
    var stroke = Stroke { solid: 0, color: 0 }
    for column in tiles.left..tiles.right {
      // A narrow glyph's first stroke wraps around, and so serves for the next tile too.
      if column == tiles.left or lettering.glyph.width > side {
        stroke = lettering.stroke(starts, side * column - x)
      }

      grid.paint(column, row, stroke.within(@area.mask_in(column, row)), @error_limit)
    }
  }
}

simd fn Write.cover(self, edit grid: Grid, run: Run, image: Picture, x: Int, y: Int) {
  require run.right <= grid.columns

  var rows: Rows = [[[0; 64]; 3]; side]
  for first in run.left..run.right by strip_tiles {
    var lanes = first_lanes(min(strip_tiles, run.right - first))
    if image.load_strip(side * first - x, side * run.row - y, edit rows) {
      unpatched = lanes & ~smooth.with_repeats(rows)
      proof strip.fewer_lanes(lanes, unpatched)
      if unpatched != 0 {
        lanes &= ~grid.put_smooth(first, run.row, rows, unpatched, Worn {}, @error_limit)
      }
    }

    while lanes != 0 {
      decreases lanes

      @redraw_one(edit grid, first + lanes.trailing_zeros(), run.row)
      lanes &= lanes - 1
    }
  }
}

fn Write.copy_tiles(self, edit grid: Grid, run: Run, x: Int, y: Int) {
  if grid.try_copy_tiles(run, x / side, y / side) { return }

  in_order(run.left, run.right, x > 0, column => {
    if @source.whole_tile(column, run.row, grid) is some(tile) {
      grid.replace(column, run.row, tile)
    } else {
      @redraw_one(edit grid, column, run.row)
    }
  })
}

fn Write.shift(self, edit grid: Grid, x: Int, y: Int) {
  var batch = Batch()
  @each_run(edit grid, (edit target, run) => @shift_tiles(edit target, run, x, y, edit batch))
}

simd fn Write.shift_tiles(self, edit grid: Grid, run: Run, x: Int, y: Int, edit batch: Batch) {
  require run.right <= grid.columns

  var block = Block {}
  step = Origin(run.left, run.row, x, y).tiles_per_strip()
  in_order(0, run.size().ceil_div(step), x > 0, number => {
    first = run.left + step * number
    count = min(step, run.right - first)
    batch.load(grid, Origin(first, run.row, x, y), count)
    var done = batch.rounded_lanes(count)
    if done != 0 {
      done = grid.put_smooth(first, run.row, batch.rows, done, batch.worn, @error_limit)
    }

    if done == first_lanes(count) { return }

    batch.split_into_tiles()
    in_order(0, count, x > 0, lane => {
      if has_lane(done, lane) { return }

      if batch.solid_color(lane) is some(color) {
        grid.replace(first + lane, run.row, Tile.solid(color))
      } else if batch.is_irregular(lane) {
        @redraw_one(edit grid, first + lane, run.row)
      } else {
        batch.unpack(lane, edit block)
        grid.put(first + lane, run.row, block, @error_limit)
      }
    })
  })
}

// Every slot that the write gives up is free by now.
fn Write.finish_waiting(self, edit grid: Grid) {
  grid.has_waiting = false
  tiles = @area.tiles()
  for row in tiles.top..tiles.bottom {
    for column in tiles.left..tiles.right {
      if grid.band(row).form(column) & form.waiting_flag != 0 {
        @redraw_one(edit grid, column, row)
      }
    }
  }

  if grid.has_waiting { panic("the rehearsal found a slot for every tile") }
}
