// Finds out whether the pool has room for a write, before anything is changed.
//
// There's no memory for undoing a write. So if the pool might run out, the write is rehearsed
// first, a tile at a time, to count the slots that it needs.

part proofs/rehearsal

import ./block { Block }
import ./dot { Dot }
import ./form
import ./gradient { max_rounding_error }
import ./grid { Grid, used_counts_tiles }
import ./inks { Swatch }
import ./pixels { all_pixels, color_bits, has, side }
import ./rect { Run }
import ./shift { Origin }
import ./sketch { Sketch, few_colors_fit, few_inks_fit, one_block_decides }
import ./tally {
  row_between, rows_between, tally, tally_is_at_most_all, tally_differs, tally_of_union, tally_row,
}
import ./tile { Tile }
import ./write { Write, in_turn }

// Returns how many slots have to be free, if that's more than are.
internal fn shortage(write: Write, grid: Grid) -> Size? {
  proved require write.starts_on(grid)
  claim (result is none) == write.fits_in(grid.pool.size())
  claim result is none or write.needs_a_slot() by { some_tile_is_needy(write) }

  proof demand_is_bounded(write, grid)
  free = grid.pool.free
  unpooled = grid.columns * grid.rows - grid.pool.used()
  if min(write.area.tiles().size(), unpooled) <= free { return none }
  if tiles_at_risk(write, grid) <= free { return none }

  needed = slots_needed(write, grid)
  if needed > free { needed } else { none }
}

// At least as many as the tiles that the write will leave in the pool, among those that it touches.
fn tiles_at_risk(write: Write, grid: Grid) -> Int {
  proved require write.starts_on(grid)
  claim result >= needy(write)

  tiles = write.area.tiles()
  proof only_touched_are_needy(write, grid)
  var count = 0
  for row in tiles.top..tiles.bottom {
    invariant count >= needy_above(write, row)

    count += tiles.run(row).size()
    if write.area.covered_in(row) is some(run) {
      count += covered_at_risk(write, grid, run) - run.size()
      proof row_is_needy(write, grid, run)
    } else {
      proof row_is_needy(write, grid, Run { row, left: tiles.left, right: tiles.left })
    }
  }

  count
}

// The same for a run of tiles that the write covers.
fn covered_at_risk(write: Write, grid: Grid, run: Run) -> Size {
  proved require write.starts_on(grid), write.area.covers(run), run.size() > 0
  claim result >= needy_in(write, run.row, run.left, run.right)

  proof covered_are_needy(write, grid, run)
  match write.source {
    :solid(_) => 0
    :picture(_, _, _) if write.error_limit >= max_rounding_error => 0
    :picture(_, _, _) | :glyph(_, _, _) | :see_through(_, _, _) | :tint(_, _) => run.size()
    :copy_by(x, y) if write.source.moves_whole_tiles() => {
      origin = Origin(run.left, run.row, x, y)
      proof moved_are_needy(write, grid, run, x, y, run.size())
      grid.band(origin.row).count_overflow(origin.column, origin.column + run.size())
    }
    :copy_by(x, y) => {
      proof shifted_are_needy(write, grid, run, x, y, run.size())
      shift.estimate_slots(grid, Origin(run.left, run.row, x, y), run.size(), write.error_limit)
    }
  }
}

// A write can normally count on the slots that it gives up. A copy within the surface can't put a
// tile off until they're free, since its source may be gone by then.
fn slots_needed(write: Write, grid: Grid) -> Int {
  proved require write.starts_on(grid)
  claim every spare: Size { write.fits_in(grid.pooled() + spare) == (result <= spare) }

  var block = Block {}, needed = 0, peak = 0
  (leftward, upward) = (write.source.goes_leftward(), write.source.goes_upward())
  tiles = write.area.tiles()
  proof demand_begins(write, grid)
  for rows in 0..tiles.height() {
    run = tiles.run(in_turn(tiles.top, tiles.bottom, upward, rows))
    safe = safe_run(write, grid, run.row)
    for count in 0..run.size() {
      invariant is_rehearsed(write, write.edge_after(run, count), run.row, needed, peak)

      column = in_turn(run.left, run.right, leftward, count)
      is_safe = safe is some(part) and part.left <= column < part.right
      if write.source.skips(write.area, column, run.row) {
        proof tile_is_skipped(write, column, run.row, needed, peak)
        continue
      }

      spec (last_needed, last_peak) = (needed, peak)
      needed += Int(not is_safe and overflows(write, grid, column, run.row, edit block))
      needed -= Int(grid.band(run.row).is_overflow(column))
      peak = max(peak, needed)
      proof tile_is_rehearsed(write, grid, column, run.row, last_needed, last_peak)
    }

    proof row_is_rehearsed(write, rows, needed, peak)
  }

  proof demand_ends(write, needed, peak)
  if write.source is :copy_by(_, _) { peak } else { needed }
}

// A row's covered tiles, if none of them can need a slot.
fn safe_run(write: Write, grid: Grid, row: Size) -> Run? {
  proved require write.starts_on(grid)
  claim if result is some(run) {
    every column in run.left..run.right { not write.needs_slot(column, row) }
  }

  run = try write.area.covered_in(row)
  proof row_between(run.left, run.right, row, (column, at) => write.needs_slot(column, at))
  if covered_at_risk(write, grid, run) == 0 { run } else { none }
}

simd fn overflows(write: Write, grid: Grid, column: Size, row: Size, edit block: Block) -> Bool {
  proved require write.starts_on(grid), write.draws(column, row)
  claim result == write.needs_slot(column, row)

  is_covered = write.area.covers_tile(column, row)
  if is_covered and write.source.whole_tile(column, row, grid) is not none { return false }

  write.source.preview(write.area, column, row, grid, edit block)
  proof one_block_decides(write.sketch(column, row), block, write.error_limit)
  Tile.compress(block, write.error_limit) is none
}
