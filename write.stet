// Draws on all the tiles of an area, or on none of them.
//
// There's no memory for undoing a write. So if the pool might run out, the write is rehearsed
// first, a tile at a time, to count the slots that it needs.

import hint
import ./block { Block }
import ./form
import ./grid { Grid }
import ./picture { Picture }
import ./pixels { all_pixels, side }
import ./rect { Area }
import ./shift { Batch, Origin }
import ./smooth { Worn }
import ./strip { Rows, has_lane, strip_tiles }
import ./source { Lettering, Source }
import ./stroke { Stroke }
import ./tile { Tile }

// A write needed room for more tiles than the overflow pool had free, and so changed nothing.
pub data OverflowFull { needed: Size, free: Size }

OverflowFull is Shown {
  fn text(self) -> Text {
    "the write needs room for {@needed.with_noun("tile", "tiles")} in the overflow pool, which has "
      + "room for {@free}"
  }
}

pub fn apply(edit grid: Grid, area: Area, source: Source, error_limit: u8) fails OverflowFull {
  tested claim if (old grid).is_within(error_limit) { grid.is_within(error_limit) }
  claim if fails { identical(grid, old grid) }
  tested claim grid.is_same_outside(old grid, area.left, area.top, area.right, area.bottom)

  write = Write { area, source, error_limit }
  if area.tiles().size() > grid.pool.free and write.tiles_at_risk(grid) > grid.pool.free {
    needed = write.slots_needed(grid)
    if needed > grid.pool.free { fail OverflowFull { needed, free: grid.pool.free } }
  }

  write.commit(edit grid)
  if grid.has_waiting { write.finish_waiting(edit grid) }
}

type Write { area: Area, source: Source, error_limit: u8 }

// At least as many as the tiles that will be in the pool after the write, among those it touches.
fn Write.tiles_at_risk(self, grid: Grid) -> Int {
  (touched, covered) = (@area.tiles().size(), @area.whole_tiles()?.size() else 0)
  if @source.always_compresses(@error_limit) { return touched - covered }
  if @source.moves_whole_tiles() { return touched - covered + grid.pool.used() }

  :surface(x, y) = @source else return touched
  inner = @area.whole_tiles() else return touched
  var count = touched - covered
  for row in inner.top..inner.bottom {
    origin = Origin(inner.left, row, x, y)
    count += shift.tiles_at_risk(grid, origin, inner.right - inner.left, @error_limit)
  }

  count
}

// How many slots have to be free. A write can normally count on those that it gives up. A copy
// within the surface can't put a tile off until they're free, since its source may be gone by then.
simd fn Write.slots_needed(self, grid: Grid) -> Int {
  var block = Block {}, needed = 0, peak = 0
  (leftward, upward) = @source.direction()
  tiles = @area.tiles()
  in_order(tiles.top, tiles.bottom, upward, row => {
    in_order(tiles.left, tiles.right, leftward, column => {
      needed += Int(@overflows(grid, column, row, edit block))
      needed -= Int(grid.band(row).is_overflow(column))
      peak = max(peak, needed)
    })
  })

  if @source is :surface(_, _) { peak } else { needed }
}

inline fn Write.overflows(self, grid: Grid, column: Size, row: Size, edit block: Block) -> Bool {
  if @area.mask_in(column, row) == all_pixels {
    if @source.always_compresses(@error_limit) { return false }
    if @source.whole_tile(column, row, grid) is not none { return false }
  }

  @source.redraw(@area, column, row, grid, edit block)
  Tile.compress(block, @error_limit) is none
}

inline fn in_order(start: Size, end: Size, is_reversed: Bool, visit: fn(Size)) {
  for i in start..end {
    visit(if is_reversed { start + (end - 1 - i) } else { i })
  }
}

// Fills and copies have faster ways with the tiles that they cover than with those at their edges.
fn Write.commit(self, edit grid: Grid) {
  match @source {
    :solid(color) => @each_run(
      edit grid,
      (edit target, left, right, row) => target.fill_tiles(left, right, row, color),
    )
    :surface(x, y) if @source.moves_whole_tiles() => {
      @each_run(
        edit grid,
        (edit target, left, right, row) => @copy_tiles(edit target, left, right, row, x, y),
      )
    }
    :surface(x, y) => @shift(edit grid, x, y)
    :glyph(lettering, x, y) => @draw_glyph(edit grid, lettering, x, y)
    :picture(image, x, y) => {
      @each_run(edit grid, (edit target, left, right, row) => {
        @cover_with_picture(edit target, left, right, row, image, x, y)
      })
    }
  }
}

simd fn Write.draw_glyph(self, edit grid: Grid, lettering: Lettering, x: Int, y: Int) {
  tiles = @area.tiles()
  for row in tiles.top..tiles.bottom {
    starts = lettering.glyph.row_starts(side * row - y)
    var stroke = Stroke { solid: 0, color: 0 }
    for column in tiles.left..tiles.right {
      if column == tiles.left or lettering.glyph.width > side {
        stroke = lettering.stroke(starts, side * column - x)
      }

      grid.paint(column, row, stroke.within(@area.mask_in(column, row)), @error_limit)
    }
  }
}

simd fn Write.fill_parts(self, edit grid: Grid, tiles: Area, color: u32) {
  for row in tiles.top..tiles.bottom {
    for column in tiles.left..tiles.right {
      grid.paint(column, row, Stroke { solid: @area.mask_in(column, row), color }, @error_limit)
    }
  }
}

// Redraws the tiles at the area's edges, and passes on each row's run of covered tiles between
// them.
inline fn Write.each_run(self, edit grid: Grid, cover: fn(edit Grid, Size, Size, Size)) {
  tiles = @area.tiles()
  inner = @area.whole_tiles() else return @redraw_all(edit grid)
  (leftward, upward) = @source.direction()
  before = (tiles.left, inner.left)
  after = (inner.right, tiles.right)
  leading = if leftward { after } else { before }
  trailing = if leftward { before } else { after }
  in_order(tiles.top, tiles.bottom, upward, row => {
    if not (inner.top <= row < inner.bottom) {
      return @redraw_tiles(edit grid, tiles.left, tiles.right, row, row + 1)
    }

    @redraw_tiles(edit grid, leading.0, leading.1, row, row + 1)
    cover(edit grid, inner.left, inner.right, row)
    @redraw_tiles(edit grid, trailing.0, trailing.1, row, row + 1)
  })
}

simd fn Write.cover_with_picture(
  self,
  edit grid: Grid,
  left: Size,
  right: Size,
  row: Size,
  image: Picture,
  x: Int,
  y: Int,
) {
  var rows: Rows = [[[0; 64]; 3]; side]
  for first in left..right by strip_tiles {
    var lanes = strip.first_lanes(min(strip_tiles, right - first))
    if image.load_strip(side * first - x, side * row - y, edit rows) {
      unpatched = lanes & ~smooth.with_repeats(rows)
      if unpatched != 0 {
        lanes &= ~grid.put_smooth(first, row, rows, unpatched, Worn {}, @error_limit)
      }
    }

    while lanes != 0 {
      decreases lanes

      column = first + lanes.trailing_zeros()
      @redraw_tiles(edit grid, column, column + 1, row, row + 1)
      lanes &= lanes - 1
    }
  }
}

fn Write.copy_tiles(self, edit grid: Grid, left: Size, right: Size, row: Size, x: Int, y: Int) {
  if grid.try_copy_tiles(left, right, row, x / side, y / side) { return }

  in_order(left, right, x > 0, column => {
    if @source.whole_tile(column, row, grid) is some(tile) {
      grid.replace(column, row, tile)
    } else {
      @redraw_tiles(edit grid, column, column + 1, row, row + 1)
    }
  })
}

fn Write.shift(self, edit grid: Grid, x: Int, y: Int) {
  // The batch would otherwise be on the stack of every write.
  hint.no_inline()
  var batch = Batch()
  @each_run(edit grid, (edit target, left, right, row) => {
    @shift_tiles(edit target, left, right, row, x, y, edit batch)
  })
}

simd fn Write.shift_tiles(
  self,
  edit grid: Grid,
  left: Size,
  right: Size,
  row: Size,
  x: Int,
  y: Int,
  edit batch: Batch,
) {
  var block = Block {}
  step = shift.tiles_per_strip(x)
  in_order(0, (right - left).ceil_div(step), x > 0, number => {
    first = left + step * number
    count = min(step, right - first)
    batch.load(grid, Origin(first, row, x, y), count)
    var done = batch.rounded_lanes(count)
    if done != 0 {
      done = grid.put_smooth(first, row, batch.rows, done, batch.worn, @error_limit)
    }

    if done == strip.first_lanes(count) { return }

    batch.split_into_tiles()
    in_order(0, count, x > 0, lane => {
      if has_lane(done, lane) { return }

      if batch.solid_color(lane) is some(color) {
        grid.replace(first + lane, row, Tile.solid(color))
      } else if batch.is_irregular(lane) {
        @redraw_tiles(edit grid, first + lane, first + lane + 1, row, row + 1)
      } else {
        batch.unpack(lane, edit block)
        grid.put(first + lane, row, block, @error_limit)
      }
    })
  })
}

fn Write.redraw_all(self, edit grid: Grid) {
  tiles = @area.tiles()
  @redraw_tiles(edit grid, tiles.left, tiles.right, tiles.top, tiles.bottom)
}

fn Write.redraw_tiles(self, edit grid: Grid, left: Size, right: Size, top: Size, bottom: Size) {
  if left == right { return }
  if @source is :solid(color) {
    return @fill_parts(edit grid, Area { left, top, right, bottom }, color)
  }

  var block = Block {}
  (leftward, upward) = @source.direction()
  in_order(top, bottom, upward, row => {
    in_order(left, right, leftward, column => {
      @source.redraw(@area, column, row, grid, edit block)
      grid.put(column, row, block, @error_limit)
    })
  })
}

// Every slot that the write gives up is free by now.
fn Write.finish_waiting(self, edit grid: Grid) {
  grid.has_waiting = false
  tiles = @area.tiles()
  for row in tiles.top..tiles.bottom {
    for column in tiles.left..tiles.right {
      if grid.band(row).form(column) & form.waiting_flag != 0 {
        @redraw_tiles(edit grid, column, column + 1, row, row + 1)
      }
    }
  }

  if grid.has_waiting { panic("the rehearsal found a slot for every tile") }
}
