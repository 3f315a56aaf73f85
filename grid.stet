// A surface's tiles and its pool, and the ways that tiles are stored.

part grid/limit, grid/meaning, grid/moves, grid/paint
part proofs/grid, proofs/limit, proofs/slots, proofs/strokes

import ./band {
  Band, base_at, form_at, margin_after, margin_before, span, spare_at, tile_bytes, tile_words,
  word_at,
}
import ./block { Block, Wear }
import ./dot { Dot }
import ./form
import ./inkless
import ./packed_wear { Worn }
import ./pixels { Mask, has, has_few_colors, side }
import ./pool { Pool, Slot, no_slot }
import ./rect { Area, Rect, Run, touches }
import ./screen { Screen }
import ./sketch { Sketch, bearing_keeps_the_sketch, packing_keeps_the_sketch }
import ./strip { Lanes, Rows, Strip, has_lane, lane_of, lanes_where }
import ./stroke { Stroke }
import ./tally { tally, tally_is_less, tally_row }
import ./tile { Tile, like_is_within, like_packs_the_same, solid_has_dots }

// `bytes` has a band for each row of tiles. Those on the right and bottom edges may hang off the
// surface.
pub data Grid {
  width: Size,
  height: Size,
  columns: Size,
  rows: Size,
  bytes: List<u8>,
  pool: Pool,
  // Whether any tile has its waiting flag set, which is only so during a write.
  has_waiting: Bool = false,
}
  where width <= side * columns,
    height <= side * rows,
    bytes.size == margin_before + tile_bytes * columns * rows + margin_after

pub fn Grid.new(width: Size, height: Size, color: u32, overflow_tiles: Size) -> Grid {
  claim result.has_sound_pool()
  claim result.is_settled() by { solid_is_settled(result) }
  claim result.width == width and result.height == height and result.pool.size() == overflow_tiles
  claim result.has_only_visible_tiles()
  claim result.columns * result.rows == tile_count(width, height)
  claim every row in 0..result.rows {
    every column in 0..result.columns { result.tile_at(column, row).is_like(Tile.solid(color)) }
  }

  (columns, rows) = (width.ceil_div(side), height.ceil_div(side))

  // The system may put off finding pages for zeros until they're drawn on, which is too late.
  bytes = List.filled(margin_before + tile_bytes * columns * rows + margin_after, u8(0x80))
  var grid = Grid { width, height, columns, rows, bytes, pool: Pool(overflow_tiles) }
  if columns == 0 { return grid }

  for row in 0..rows { grid.set_solid(Run { row, left: 0, right: columns }, color) }

  grid
}

pub fn tile_count(width: Size, height: Size) -> Size {
  width.ceil_div(side) * height.ceil_div(side)
}

// Where a band's margin starts.
inline fn Grid.start(self, row: Size) -> Size {
  require row < @rows
  claim result + span(@columns) <= @bytes.size

  tile_bytes * @columns * row
}

pub inline fn Grid.band(self, row: Size) -> Band {
  claim row < @rows and result.columns == @columns
  claim every column in 0..@columns { result.tile(column) == @tile_at(column, row) }

  start = @start(row)
  Band { bytes: @bytes[start..start + span(@columns)], columns: @columns }
}

pub inline fn Grid.tile(self, column: Size, row: Size) -> Tile {
  claim @has_tile(column, row) and result == @tile_at(column, row)

  @band(row).tile(column)
}

// Stores a block as a tile. If that needs a slot and none is free, the tile is marked as waiting.
internal simd fn Grid.put(edit self, column: Size, row: Size, block: Block, error_limit: u8) {
  proved require @has_sound_pool()
  claim every sketch: Sketch {
    if sketch.is_valid() and sketch.is_drawn_in(block) {
      @has_drawn(old self, column, row, sketch, error_limit)
    }
  } by {
    packed_block_is_drawn(self, old self, column, row, block, sketch, error_limit)
  }

  claim @has_waiting == old @has_waiting or @is_waiting(old self, column, row)
  claim if (old self).is_within(error_limit) and block.wear.error <= error_limit {
    @tile_at(column, row).is_within(error_limit)
  }

  claim @has_sound_pool() and @is_same_beside(old self, row, column, column + 1)

  if Tile.compress(block, error_limit) is some(tile) {
    @replace(column, row, tile)
    proof like_packs_the_same(@tile_at(column, row), tile, block)
  } else {
    @put_in_pool(column, row, block)
    proof if @tile_at(column, row) == (old self).tile_at(column, row).waiting() {
      like_is_within(@tile_at(column, row), (old self).tile_at(column, row), error_limit)
    }
  }
}

simd fn Grid.put_in_pool(edit self, column: Size, row: Size, block: Block) {
  proved require @has_sound_pool()
  claim @is_waiting(old self, column, row) and old @pool.free == 0
    or @tile_at(column, row).kind() == form.overflow
      and @tile_at(column, row).shows(@stored(column, row).spilled, block)
      and @tile_at(column, row).form & form.waiting_flag == 0
  claim @has_waiting == old @has_waiting or @is_waiting(old self, column, row)
  claim @has_tile(column, row)
  claim @tile_at(column, row) == (old self).tile_at(column, row).waiting()
    or @tile_at(column, row).is_valid() and @tile_at(column, row).error() == block.wear.error
  claim @has_sound_pool() and @is_same_beside(old self, row, column, column + 1)

  if (@tile(column, row).slot() else @pool.take_slot()) is some(slot) {
    tile = Tile.overflow(block, slot, edit @pool)
    @set(column, row, tile)
    proof slot_taken(self, old self, column, row, slot)
  } else {
    @mark_waiting(column, row)
    proof no_slot_moved(self, old self, row, column, column + 1)
  }
}

inline fn Grid.mark_waiting(edit self, column: Size, row: Size) {
  proved require @has_tile(column, row)
  claim @tile_at(column, row) == (old self).tile_at(column, row).waiting()
  claim @has_tiles_of(old self, row, column, column + 1) and identical(@pool, old @pool)
  claim @has_waiting

  start = @start(row)
  band.mark_waiting(edit @bytes[start..start + span(@columns)], @columns, column)
  @has_waiting = true
  proof only_band_changed(self, old self, row, column, column + 1)
}

internal inline fn Grid.replace(edit self, column: Size, row: Size, tile: Tile) {
  proved require @has_sound_pool(), tile.kind() != form.overflow
  claim @has_sound_pool() and @is_same_beside(old self, row, column, column + 1)
  claim @tile_at(column, row).is_like(tile)

  if @band(row).is_overflow(column) { @release_slots(column, column + 1, row) }
  @set(column, row, tile)
  proof slots_given_back(self, old self, row, column, column + 1)
}

inline fn Grid.set(edit self, column: Size, row: Size, tile: Tile) {
  claim @has_tile(column, row)
  claim @tile_at(column, row).is_like(tile)
  claim @has_tiles_of(old self, row, column, column + 1) and identical(@pool, old @pool)

  start = @start(row)
  band.store(edit @bytes[start..start + span(@columns)], @columns, column, tile)
  proof only_band_changed(self, old self, row, column, column + 1)
}

// The caller has to replace the tiles.
fn Grid.release_slots(edit self, left: Size, right: Size, row: Size) {
  proved require @has_sound_pool()
  claim @has_taken_back(old self, row, left, right)

  for column in left..right {
    // The slots of the tiles before this one are free again.
    invariant @has_taken_back(old self, row, left, column)

    if @band(row).is_overflow(column) and @tile(column, row).slot() is some(slot) {
      // No other tile holds the slot, so it hasn't been given back already.
      proof slot_is_held(old self, column, row)
      @pool.release(slot)
    }
  }
}

// Stores some of a strip's tiles, which have no crisp pixels or flat patches, if they plainly
// become gradients. Returns the ones that it stored.
internal simd fn Grid.put_inkless(
  edit self,
  column: Size,
  row: Size,
  rows: Rows,
  lanes: Lanes,
  worn: Worn,
  error_limit: u8,
) -> Lanes {
  proved require band.fits(lanes, column, @columns)
  proved require @has_sound_pool()
  proved require every k in 0..8 { not has_lane(lanes, k) or worn.is_valid(k) }
  claim every k in 0..8 {
    not has_lane(result, k)
      or inkless.is_rounding_of(@tile_at(column + k, row), rows, worn, k)
        and not has_few_colors(lane_of(rows, k))
        and (old self).slot_at(column + k, row) < 0
  }

  claim @has_waiting == old @has_waiting
  claim every other in 0..@columns {
    not band.is_in(result, column, other) or @tile_at(other, row).is_within(error_limit)
  }

  claim result & ~lanes == 0
  claim @has_sound_pool() and @is_same_beside(old self, row, column, column + 8)
  claim every other in 0..@columns {
    band.is_in(result, column, other) or @stored(other, row) == (old self).stored(other, row)
  }

  // A tile in the pool is left to `put`, which gives its slot back.
  forms = Strip { band: @band(row), column }.forms()
  unpooled = lanes & lanes_where(k => forms[k] & form.kind_bits != form.overflow)

  chosen = inkless.many_colored(rows, unpooled)
  if chosen == 0 { return 0 }

  start = @start(row)
  stored = inkless.store(
    edit @bytes[start..start + span(@columns)],
    @columns,
    column,
    rows,
    chosen,
    worn,
    error_limit,
  )

  proof only_band_changed(self, old self, row, column, column + 8)
  proof strip.fewer_lanes(unpooled, stored)
  proof no_slot_moved(self, old self, row, column, column + 8)
  stored
}

// Makes a run of tiles solid.
internal simd fn Grid.fill_tiles(edit self, run: Run, color: u32) {
  require run.right <= @columns
  proved require @has_sound_pool()
  claim @has_sound_pool() and @is_same_beside(old self, run.row, run.left, run.right)
  claim every column in run.left..run.right { @tile_at(column, run.row).is_like(Tile.solid(color)) }

  Run { row, left, right } = run
  if @band(row).kinds(left, right) & form.apart_flag != 0 { @release_slots(left, right, row) }
  @set_solid(run, color)
  proof slots_given_back(self, old self, row, left, right)
}

inline fn Grid.set_solid(edit self, run: Run, color: u32) {
  claim @has_tiles_of(old self, run.row, run.left, run.right)
  claim every column in run.left..run.right { @tile_at(column, run.row).is_like(Tile.solid(color)) }

  start = @start(run.row)
  band.fill(edit @bytes[start..start + span(@columns)], @columns, run.left, run.right, color)
  proof only_band_changed(self, old self, run.row, run.left, run.right)
}
