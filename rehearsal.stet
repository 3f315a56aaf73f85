// Finds out whether the pool has room for a write, before anything is changed.
//
// There's no memory for undoing a write. So if the pool might run out, the write is rehearsed
// first, a tile at a time, to count the slots that it needs.

import ./block { Block }
import ./gradient { max_rounding_error }
import ./grid { Grid }
import ./pixels { all_pixels }
import ./rect { Run }
import ./shift { Origin }
import ./tile { Tile }
import ./write { Write, in_order }

// Returns how many slots have to be free, if that's more than are.
pub fn shortage(write: Write, grid: Grid) -> Size? {
  proved require write.suits(grid)

  free = grid.pool.free
  unpooled = grid.columns * grid.rows - grid.pool.used()
  if min(write.area.tiles().size(), unpooled) <= free { return none }
  if tiles_at_risk(write, grid) <= free { return none }

  needed = slots_needed(write, grid)
  if needed > free { needed } else { none }
}

// At least as many as the tiles that the write will leave in the pool, among those that it touches.
fn tiles_at_risk(write: Write, grid: Grid) -> Int {
  proved require write.suits(grid)

  touched = write.area.tiles().size()
  covered = write.area.whole_tiles() else return touched
  var count = touched - covered.size()
  for row in covered.top..covered.bottom { count += covered_at_risk(write, grid, covered.run(row)) }
  count
}

// The same for a run of tiles that the write covers.
fn covered_at_risk(write: Write, grid: Grid, run: Run) -> Size {
  proved require write.suits(grid), write.area.covers(run), run.size() > 0

  match write.source {
    :solid(_) => 0
    :picture(_, _, _) if write.error_limit >= max_rounding_error => 0
    :picture(_, _, _) | :glyph(_, _, _) => run.size()
    :surface(x, y) if write.source.moves_whole_tiles() => {
      origin = Origin(run.left, run.row, x, y)
      grid.band(origin.row).count_overflow(origin.column, origin.column + run.size())
    }
    :surface(x, y) => {
      shift.tiles_at_risk(grid, Origin(run.left, run.row, x, y), run.size(), write.error_limit)
    }
  }
}

// A write can normally count on the slots that it gives up. A copy within the surface can't put a
// tile off until they're free, since its source may be gone by then.
fn slots_needed(write: Write, grid: Grid) -> Int {
  proved require write.suits(grid)

  var block = Block {}, needed = 0, peak = 0
  (leftward, upward) = write.source.direction()
  tiles = write.area.tiles()
  in_order(tiles.top, tiles.bottom, upward, row => {
    safe = safe_run(write, grid, row)
    in_order(tiles.left, tiles.right, leftward, column => {
      is_safe = safe is some(run) and run.left <= column < run.right
      needed += Int(not is_safe and overflows(write, grid, column, row, edit block))
      needed -= Int(grid.band(row).is_overflow(column))
      peak = max(peak, needed)
    })
  })

  if write.source is :surface(_, _) { peak } else { needed }
}

// A row's covered tiles, if none of them can need a slot.
fn safe_run(write: Write, grid: Grid, row: Size) -> Run? {
  proved require write.suits(grid)

  covered = try write.area.whole_tiles()
  if not (covered.top <= row < covered.bottom) { return none }
  if covered_at_risk(write, grid, covered.run(row)) == 0 { covered.run(row) } else { none }
}

simd fn overflows(write: Write, grid: Grid, column: Size, row: Size, edit block: Block) -> Bool {
  proved require write.suits(grid), write.area.touches(column, row)

  is_covered = write.area.mask_in(column, row) == all_pixels
  if is_covered and write.source.whole_tile(column, row, grid) is not none { return false }

  write.source.redraw(write.area, column, row, grid, edit block)
  Tile.compress(block, write.error_limit) is none
}
