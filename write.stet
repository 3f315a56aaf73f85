// Draws on all the tiles of an area, or on none of them.

part plan

import ./band
import ./block { Block }
import ./form
import ./grid { Grid, no_slot_moved }
import ./picture { Picture }
import ./pixels { side }
import ./rect { Area, Run }
import ./rehearsal
import ./shift { Batch, Origin }
import ./sketch { Sketch }
import ./smooth { Worn }
import ./source { Lettering, Source }
import ./strip { Rows, first_lanes, has_lane, strip_tiles }
import ./stroke { Stroke }
import ./tally { tally }
import ./tile { Tile }

// A write needed room for more tiles than the overflow pool had free, and so changed nothing.
pub data OverflowFull { needed: Size, free: Size }

OverflowFull is Shown {
  fn text(self) -> Text {
    "the write needs room for {@needed.with_noun("tile", "tiles")} in the overflow pool, which has "
      + "room for {@free}"
  }
}

// `before` is the grid as the write found it.
pub type Write {
  pub area: Area,
  pub source: Source,
  pub error_limit: u8,
  pub before: ProofOnly<Grid>,
}

pub fn apply(edit grid: Grid, area: Area, source: Source, error_limit: u8) fails OverflowFull {
  proved require grid.has_sound_pool(),
    grid.is_within(error_limit),
    source.fits(area, grid.width, grid.height)
  claim grid.is_within(error_limit)
  claim if fails { identical(grid, old grid) }
  claim grid.has_sound_pool()
  claim grid.is_same_outside(old grid, area.left, area.top, area.right, area.bottom)

  write = Write { area, source, error_limit, before: proof_only(grid) }
  if rehearsal.shortage(write, grid) is some(needed) {
    fail OverflowFull { needed, free: grid.pool.free }
  }

  if source is :glyph(lettering, x, y) {
    write.draw_glyph(edit grid, lettering, x, y)
  } else {
    write.draw_rows(edit grid)
  }

  if grid.has_waiting { write.finish_waiting(edit grid) }
}

// The number from `start` up to `end` that comes after `count` others.
pub inline fn in_turn(start: Size, end: Size, is_reversed: Bool, count: Size) -> Size {
  if is_reversed { end - 1 - count } else { start + count }
}

pub spec fn Write.starts_on(self, grid: Grid) -> Bool { identical(@before, grid) and @suits(grid) }

inline fn in_order(start: Size, end: Size, is_reversed: Bool, visit: fn(Size)) {
  for i in start..end {
    visit(if is_reversed { start + (end - 1 - i) } else { i })
  }
}

// Whether the grid keeps its rules, and has all the pixels that the write draws or copies.
pub spec fn Write.suits(self, grid: Grid) -> Bool {
  grid.has_sound_pool()
    and grid.is_within(@error_limit)
    and @source.fits(@area, grid.width, grid.height)
}

// Whether the grid keeps its rules, and no tile has changed unless the write touches it.
spec fn Write.is_confined(self, grid: Grid, before: Grid) -> Bool {
  @suits(grid) and grid.is_same_outside(before, @area.left, @area.top, @area.right, @area.bottom)
}

inline fn Write.draw_rows(self, edit grid: Grid) {
  proved require @suits(grid)
  claim @is_confined(grid, old grid)

  tiles = @area.tiles()
  in_order(tiles.top, tiles.bottom, @source.direction().1, row => {
    invariant @is_confined(grid, old grid)

    @draw_row(edit grid, tiles.run(row))
  })
}

// Redraws the tiles at the area's edges, and leaves those that it covers to a faster way.
inline fn Write.draw_row(self, edit grid: Grid, run: Run) {
  proved require @suits(grid), run.left == @area.tiles().left, run.right == @area.tiles().right
  proved require @area.reaches(run)
  claim @suits(grid) and grid.is_same_beside(old grid, run.row, run.left, run.right)

  row = run.row
  if @area.covered_in(row) is some(inner) {
    before = Run { row, left: run.left, right: inner.left }
    after = Run { row, left: inner.right, right: run.right }
    leftward = @source.direction().0
    @redraw(edit grid, if leftward { after } else { before })
    @cover(edit grid, inner)
    @redraw(edit grid, if leftward { before } else { after })
  } else {
    @redraw(edit grid, run)
  }
}

inline fn Write.cover(self, edit grid: Grid, run: Run) {
  proved require @suits(grid)
  proved require @area.covers(run)
  proved require @area.reaches(run)
  claim @suits(grid) and grid.is_same_beside(old grid, run.row, run.left, run.right)

  match @source {
    :solid(color) => grid.fill_tiles(run, color)
    :picture(image, x, y) => @cover_with_picture(edit grid, run, image, x, y)
    :glyph(_, _, _) => @redraw(edit grid, run)
    :surface(x, y) if @source.moves_whole_tiles() => @copy_tiles(edit grid, run, x, y)
    :surface(x, y) => @shift_tiles(edit grid, run, x, y)
  }
}

// This works for any tiles that the write touches, one at a time.
fn Write.redraw(self, edit grid: Grid, run: Run) {
  proved require @suits(grid)
  proved require @area.reaches(run)
  claim @suits(grid) and grid.is_same_beside(old grid, run.row, run.left, run.right)

  if run.size() == 0 { return }
  if @source is :solid(color) { return @fill_parts(edit grid, run, color) }

  var block = Block {}
  in_order(run.left, run.right, @source.direction().0, column => {
    invariant @suits(grid) and grid.is_same_beside(old grid, run.row, run.left, run.right)

    @source.redraw(@area, column, run.row, grid, edit block)
    grid.put(column, run.row, block, @error_limit)
  })
}

fn Write.redraw_one(self, edit grid: Grid, column: Size, row: Size) {
  proved require @suits(grid)
  proved require @area.touches(column, row)
  claim @suits(grid) and grid.is_same_beside(old grid, row, column, column + 1)

  @redraw(edit grid, Run { row, left: column, right: column + 1 })
}

simd fn Write.fill_parts(self, edit grid: Grid, run: Run, color: u32) {
  proved require @suits(grid)
  proved require @area.reaches(run)
  claim @suits(grid) and grid.is_same_beside(old grid, run.row, run.left, run.right)

  for column in run.left..run.right {
    invariant @suits(grid) and grid.is_same_beside(old grid, run.row, run.left, run.right)

    stroke = Stroke { solid: @area.mask_in(column, run.row), color }
    grid.paint(column, run.row, stroke, @error_limit)
  }
}

simd fn Write.draw_glyph(self, edit grid: Grid, lettering: Lettering, x: Int, y: Int) {
  proved require @suits(grid)
  claim @is_confined(grid, old grid)

  tiles = @area.tiles()
  for row in tiles.top..tiles.bottom {
    invariant @is_confined(grid, old grid)

    starts = lettering.glyph.row_starts(side * row - y)
    var stroke = Stroke { solid: 0, color: 0 }
    for column in tiles.left..tiles.right {
      invariant @is_confined(grid, old grid) and stroke.is_valid()

      // A narrow glyph's first stroke wraps around, and so serves for the next tile too.
      if column == tiles.left or lettering.glyph.width > side {
        stroke = lettering.stroke(starts, side * column - x)
      }

      grid.paint(column, row, stroke.within(@area.mask_in(column, row)), @error_limit)
    }
  }
}

simd fn Write.cover_with_picture(self, edit grid: Grid, run: Run, image: Picture, x: Int, y: Int) {
  require run.right <= grid.columns
  proved require @suits(grid)
  proved require @area.reaches(run)
  claim @suits(grid) and grid.is_same_beside(old grid, run.row, run.left, run.right)

  var rows: Rows = [[[0; 64]; 3]; side]
  for first in run.left..run.right by strip_tiles {
    invariant @suits(grid) and grid.is_same_beside(old grid, run.row, run.left, run.right)

    var lanes = first_lanes(min(strip_tiles, run.right - first))
    if image.load_strip(side * first - x, side * run.row - y, edit rows) {
      unpatched = lanes & ~smooth.with_repeats(rows)
      proof strip.fewer_lanes(lanes, unpatched)
      if unpatched != 0 {
        lanes &= ~grid.put_smooth(first, run.row, rows, unpatched, Worn {}, @error_limit)
      }
    }

    while lanes != 0 {
      decreases lanes
      invariant @suits(grid)
        and grid.is_same_beside(old grid, run.row, run.left, run.right)
        and band.fits(lanes, first, run.right)

      @redraw_one(edit grid, first + lanes.trailing_zeros(), run.row)
      lanes &= lanes - 1
    }
  }
}

fn Write.copy_tiles(self, edit grid: Grid, run: Run, x: Int, y: Int) {
  proved require @suits(grid)
  proved require @area.covers(run),
    @source is :surface(across, down) and across == x and down == y,
    x % side == 0,
    y % side == 0
  proved require @area.reaches(run)
  claim @suits(grid) and grid.is_same_beside(old grid, run.row, run.left, run.right)

  if grid.try_copy_tiles(run, x / side, y / side) { return }

  in_order(run.left, run.right, x > 0, column => {
    invariant @suits(grid) and grid.is_same_beside(old grid, run.row, run.left, run.right)

    if @source.whole_tile(column, run.row, grid) is some(tile) {
      grid.replace(column, run.row, tile)
    } else {
      @redraw_one(edit grid, column, run.row)
    }
  })
}

simd fn Write.shift_tiles(self, edit grid: Grid, run: Run, x: Int, y: Int) {
  require run.right <= grid.columns
  proved require @suits(grid)
  proved require @area.covers(run), @source is :surface(across, down) and across == x and down == y
  proved require @area.reaches(run)
  claim @suits(grid) and grid.is_same_beside(old grid, run.row, run.left, run.right)

  var batch = Batch(), block = Block {}
  step = Origin(run.left, run.row, x, y).tiles_per_strip()
  in_order(0, run.size().ceil_div(step), x > 0, number => {
    invariant @suits(grid) and grid.is_same_beside(old grid, run.row, run.left, run.right)

    first = run.left + step * number
    count = min(step, run.right - first)
    batch.load(grid, Origin(first, run.row, x, y), count)
    var done = batch.rounded_lanes(count)
    if done != 0 {
      done = grid.put_smooth(first, run.row, batch.rows, done, batch.worn, @error_limit)
    }

    if done == first_lanes(count) { return }

    batch.split_into_tiles()
    in_order(0, count, x > 0, lane => {
      invariant @suits(grid) and grid.is_same_beside(old grid, run.row, run.left, run.right)

      if has_lane(done, lane) { return }

      if batch.solid_color(lane) is some(color) {
        grid.replace(first + lane, run.row, Tile.solid(color))
      } else if batch.is_irregular(lane) {
        @redraw_one(edit grid, first + lane, run.row)
      } else {
        batch.unpack(lane, edit block)
        grid.put(first + lane, run.row, block, @error_limit)
      }
    })
  })
}

// Every slot that the write gives up is free by now.
fn Write.finish_waiting(self, edit grid: Grid) {
  proved require @suits(grid)
  claim @is_confined(grid, old grid)

  grid.has_waiting = false
  proof no_slot_moved(grid, old grid, 0, 0, 0)
  tiles = @area.tiles()
  for row in tiles.top..tiles.bottom {
    invariant @is_confined(grid, old grid)

    for column in tiles.left..tiles.right {
      invariant @is_confined(grid, old grid)

      if grid.band(row).form(column) & form.waiting_flag != 0 {
        @redraw_one(edit grid, column, row)
      }
    }
  }

  if grid.has_waiting { panic("the rehearsal found a slot for every tile") }
}
