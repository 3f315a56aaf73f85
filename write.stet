// Draws on all the tiles of an area, or on none of them.
//
// There's no memory for undoing a write. So if the pool might run out, the write is rehearsed
// first, a tile at a time, to count the slots that it needs.

import ./block { Block, Wear }
import ./form
import ./grid { Grid }
import ./pixels { all_pixels, side }
import ./rect { Area }
import ./source { Source }
import ./tile { Tile }

// A write needed room for more tiles than the overflow pool had free, and so changed nothing.
pub data OverflowFull { needed: Size, free: Size }

OverflowFull is Shown {
  fn text(self) -> Text {
    "the write needs room for {@needed.with_noun("tile", "tiles")} in the overflow pool, which has "
      + "room for {@free}"
  }
}

pub fn apply(edit grid: Grid, area: Area, source: Source, error_limit: u8) fails OverflowFull {
  tested claim if (old grid).is_within(error_limit) { grid.is_within(error_limit) }
  claim if fails { identical(grid, old grid) }
  tested claim grid.is_same_outside(old grid, area.left, area.top, area.right, area.bottom)

  write = Write { area, source, error_limit }
  if write.tiles_at_risk() > grid.pool.free {
    needed = write.slots_needed(grid)
    if needed > grid.pool.free { fail OverflowFull { needed, free: grid.pool.free } }
  }

  write.commit(edit grid)
}

type Write { area: Area, source: Source, error_limit: u8 }

fn Write.tiles_at_risk(self) -> Int {
  @area.tiles().size()
    - if @source.always_compresses(@error_limit) { @area.whole_tiles() } else { 0 }
}

// How many slots have to be free. A write can normally count on those that it gives up. A copy
// within the surface can't put a tile off until they're free, since its source may be gone by then.
fn Write.slots_needed(self, grid: Grid) -> Int {
  var block = Block {}, needed = 0, peak = 0
  @each_tile((column, row) => {
    is_safe =
      @source.always_compresses(@error_limit) and @area.part_in(column, row).mask() == all_pixels
    if not is_safe and @redraw(grid, column, row, edit block) is none { needed += 1 }
    if grid.tile(column, row).slot() is not none { needed -= 1 }
    peak = max(peak, needed)
  })

  if @source is :surface(_, _) { peak } else { needed }
}

fn Write.commit(self, edit grid: Grid) {
  var block = Block {}, has_waiting = false
  @each_tile((column, row) => {
    if not @try_store(edit grid, column, row, edit block) {
      grid.mark_waiting(column, row)
      has_waiting = true
    }
  })

  if not has_waiting { return }

  // Every slot that the write gives up is free by now.
  @each_tile((column, row) => {
    is_waiting = grid.band(row).form(column) & form.waiting_flag != 0
    if is_waiting and not @try_store(edit grid, column, row, edit block) {
      panic("the rehearsal found a slot for every tile")
    }
  })
}

// A copy within the surface starts at its leading corner, so that each tile is read before it's
// redrawn.
inline fn Write.each_tile(self, visit: fn(Size, Size)) {
  (leftward, upward) = if @source is :surface(x, y) { (x > 0, y > 0) } else { (false, false) }
  tiles = @area.tiles()
  for down in 0..tiles.bottom - tiles.top {
    row = if upward { tiles.bottom - 1 - down } else { tiles.top + down }
    for across in 0..tiles.right - tiles.left {
      visit(if leftward { tiles.right - 1 - across } else { tiles.left + across }, row)
    }
  }
}

// Replaces a tile with its redrawn self. Returns false, and leaves it alone, if it needs a slot and
// none is free.
simd fn Write.try_store(self, edit grid: Grid, column: Size, row: Size, edit block: Block) -> Bool {
  held = grid.tile(column, row).slot()
  if @redraw(grid, column, row, edit block) is some(tile) {
    if held is some(slot) { grid.pool.release(slot) }
    grid.set(column, row, tile)
  } else {
    slot = held else grid.pool.take_slot() else return false
    tile = Tile.overflow(block, slot, edit grid.pool)
    grid.set(column, row, tile)
  }

  true
}

// Returns what a tile becomes. If it won't compress, returns none and leaves its pixels in `block`.
simd fn Write.redraw(self, grid: Grid, column: Size, row: Size, edit block: Block) -> Tile? {
  part = @area.part_in(column, row)
  is_covered = part.mask() == all_pixels
  if is_covered and @source.whole_tile(part, grid) is some(tile) { return tile }

  hidden = ~grid.visible(column, row)
  if is_covered and @source.is_opaque() {
    block.wear = Wear {}
  } else {
    grid.tile(column, row).unpack(grid.pool, edit block)
  }

  // Pixels that nobody can see mustn't keep the tile's error from being forgotten.
  block.exact |= hidden
  @source.paint(edit block, part, grid)
  if hidden != 0 { block.pad(hidden) }
  Tile.compress(block, @error_limit)
}
