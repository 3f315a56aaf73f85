// A surface's tiles and its pool, and the ways that tiles are replaced.

part grid/meaning
part proofs/grid, proofs/limit, proofs/slots, proofs/strokes

import ./band {
  Band, base_at, form_at, margin_after, margin_before, span, spare_at, tile_bytes, tile_words,
  word_at,
}
import ./block { Block, Wear }
import ./dot { Dot }
import ./form
import ./pixels { Mask, has, has_few_colors, side }
import ./pool { Pool, Slot, no_slot }
import ./rect { Area, Rect, Run, touches }
import ./screen { Screen }
import ./sketch { Sketch, bearing_keeps_the_sketch, packing_keeps_the_sketch }
import ./inkless { Worn }
import ./strip { Lanes, Rows, Strip, has_lane, lane_of, lanes_where }
import ./stroke { Stroke, blank_stroke }
import ./tally { tally, tally_is_less, tally_row }
import ./tile { Tile, like_is_within, like_packs_the_same, solid_has_dots }

// `bytes` has a band for each row of tiles. Those on the right and bottom edges may hang off the
// surface.
pub data Grid {
  width: Size,
  height: Size,
  columns: Size,
  rows: Size,
  bytes: List<u8>,
  pool: Pool,
  // Whether any tile has its waiting flag set, which is only so during a write.
  has_waiting: Bool = false,
}
  where width <= side * columns,
    height <= side * rows,
    bytes.size == margin_before + tile_bytes * columns * rows + margin_after

pub fn Grid.new(width: Size, height: Size, color: u32, overflow_tiles: Size) -> Grid {
  claim result.has_sound_pool()
  claim result.is_settled() by { solid_is_settled(result) }
  claim result.width == width and result.height == height and result.pool.size() == overflow_tiles
  claim result.has_only_visible_tiles()
  claim result.columns * result.rows == tile_count(width, height)
  claim every row in 0..result.rows {
    every column in 0..result.columns { result.tile_at(column, row).is_like(Tile.solid(color)) }
  }

  (columns, rows) = (width.ceil_div(side), height.ceil_div(side))

  // The system may put off finding pages for zeros until they're drawn on, which is too late.
  bytes = List.filled(margin_before + tile_bytes * columns * rows + margin_after, u8(0x80))
  var grid = Grid { width, height, columns, rows, bytes, pool: Pool(overflow_tiles) }
  if columns == 0 { return grid }

  for row in 0..rows { grid.set_solid(Run { row, left: 0, right: columns }, color) }

  grid
}

pub fn tile_count(width: Size, height: Size) -> Size {
  width.ceil_div(side) * height.ceil_div(side)
}

// Where a band's margin starts.
inline fn Grid.start(self, row: Size) -> Size {
  require row < @rows
  claim result + span(@columns) <= @bytes.size

  tile_bytes * @columns * row
}

pub inline fn Grid.band(self, row: Size) -> Band {
  claim row < @rows and result.columns == @columns
  claim every column in 0..@columns { result.tile(column) == @tile_at(column, row) }

  start = @start(row)
  Band { bytes: @bytes[start..start + span(@columns)], columns: @columns }
}

pub inline fn Grid.tile(self, column: Size, row: Size) -> Tile {
  claim @has_tile(column, row) and result == @tile_at(column, row)

  @band(row).tile(column)
}

// The largest error that any tile records.
pub fn Grid.worst_error(self) -> u8 {
  claim @is_worst_before(result, 0, @rows)

  // A surface with no width may have any number of rows.
  if @columns == 0 { return 0 }

  var worst: u8 = 0
  for row in 0..@rows {
    for column in 0..@columns {
      invariant @is_worst_before(worst, column, row)

      worst = max(worst, @tile(column, row).wear().error)
    }
  }

  worst
}

// The pixels of a tile that are off the surface.
pub inline fn Grid.hidden(self, column: Size, row: Size) -> Mask {
  claim not @is_visible(column, row, 0)
    or every i in 0..64 { has(result, i) != @is_visible(column, row, i) }

  if column < @width / side and row < @height / side { return 0 }
  ~Area { left: 0, top: 0, right: @width, bottom: @height }.mask_in(column, row)
}

// Sets `block` to what a tile would show if `paint` drew on it. If that replaces every pixel, the
// tile isn't read.
pub inline fn Grid.preview(
  self,
  column: Size,
  row: Size,
  is_replaced: Bool,
  edit block: Block,
  paint: fn(edit Block),
) {
  hidden = @hidden(column, row)
  @begin(column, row, is_replaced, hidden, edit block)
  paint(edit block)
  block.pad(hidden)
}

inline fn Grid.begin(
  self,
  column: Size,
  row: Size,
  is_replaced: Bool,
  hidden: Mask,
  edit block: Block,
) {
  claim block.wear == if is_replaced { Wear {} } else { @tile_at(column, row).recorded_wear() }
  claim is_replaced or @has_tile(column, row)
  claim every i in 0..64 { not has(hidden, i) or has(block.exact, i) }
  claim is_replaced or not @tile_at(column, row).is_valid() or every channel in 0..3 {
    every i in 0..64 {
      has(hidden, i) or block.dot(channel, i) == @tile_dot(column, row, channel, i)
    }
  }

  if is_replaced { block.wear = Wear {} } else { @tile(column, row).unpack(@pool, edit block) }

  // Pixels that nobody can see mustn't keep the tile's error from being forgotten.
  block.exact |= hidden
}

internal inline fn Grid.paint(edit self, column: Size, row: Size, stroke: Stroke, error_limit: u8) {
  proved require @has_sound_pool(), @is_within(error_limit), stroke.is_valid()
  claim every sketch: Sketch {
    if sketch.is_valid() and (old self).is_stroked(column, row, stroke, sketch) {
      @has_drawn(old self, column, row, sketch, error_limit)
    }
  }

  claim @has_waiting == old @has_waiting or @is_waiting(old self, column, row)
  claim @tile_at(column, row).is_within(error_limit)
  claim @has_sound_pool() and @is_same_beside(old self, row, column, column + 1)

  tile = @tile(column, row)
  if tile.hides(stroke) {
    proof hidden_stroke_is_drawn(self, column, row, stroke, error_limit)
    return
  }

  if @hidden(column, row) == 0 and tile.painted(stroke) is some(painted) {
    @set(column, row, painted)

    // Neither tile is in the pool.
    prove (old self).slot_at(column, row) == -1 and @slot_at(column, row) == -1
    proof no_slot_moved(self, old self, row, column, column + 1)
    proof painted_stroke_is_drawn(self, old self, column, row, stroke, error_limit)
  } else {
    @repaint(column, row, stroke, error_limit)
  }
}

simd fn Grid.repaint(edit self, column: Size, row: Size, stroke: Stroke, error_limit: u8) {
  proved require @has_sound_pool()
  proved require @is_within(error_limit)
  claim every sketch: Sketch {
    if sketch.is_valid() and (old self).is_stroked(column, row, stroke, sketch) {
      @has_drawn(old self, column, row, sketch, error_limit)
    }
  }

  claim @has_waiting == old @has_waiting or @is_waiting(old self, column, row)
  claim if (old self).is_within(error_limit) { @tile_at(column, row).is_within(error_limit) }
  claim @has_sound_pool() and @is_same_beside(old self, row, column, column + 1)

  var block = Block {}
  @preview(column, row, false, edit block, (edit drawn) => stroke.paint(edit drawn))
  @put(column, row, block, error_limit)
}

// Packs each tile in the pool again, so that those that fit within the limit give their slots back.
internal fn Grid.repack_pool(edit self, error_limit: u8) {
  proved require @has_sound_pool(), @is_within(error_limit), @is_settled()
  proved require @has_only_visible_tiles()
  claim @has_repacked(old self, 0, @rows, error_limit)
  claim if (old @pool).used() == 0 { identical(self, old self) }
  claim @is_settled() by { repacking_settles(self, old self, error_limit) }
  claim every truth: Screen {
    if (old self).stands_for(truth) { @stands_for(truth) }
  } by {
    repacking_keeps_the_truth(self, old self, error_limit, truth)
  }

  proof unused_pool_has_no_tiles(self)
  if @pool.used() == 0 { return }

  for row in 0..@rows {
    for column in 0..@columns {
      invariant @has_repacked(old self, column, row, error_limit)

      if @band(row).is_overflow(column) {
        proof blank_stroke_is_sketched(self, old self, column, row)
        @repaint(column, row, blank_stroke, error_limit)
      }
    }
  }
}

// Stores a block as a tile. If that needs a slot and none is free, the tile is marked as waiting.
internal simd fn Grid.put(edit self, column: Size, row: Size, block: Block, error_limit: u8) {
  proved require @has_sound_pool()
  claim every sketch: Sketch {
    if sketch.is_valid() and sketch.is_drawn_in(block) {
      @has_drawn(old self, column, row, sketch, error_limit)
    }
  } by {
    packed_block_is_drawn(self, old self, column, row, block, sketch, error_limit)
  }

  claim @has_waiting == old @has_waiting or @is_waiting(old self, column, row)
  claim if (old self).is_within(error_limit) and block.wear.error <= error_limit {
    @tile_at(column, row).is_within(error_limit)
  }

  claim @has_sound_pool() and @is_same_beside(old self, row, column, column + 1)

  if Tile.compress(block, error_limit) is some(tile) {
    @replace(column, row, tile)
    proof like_packs_the_same(@tile_at(column, row), tile, block)
  } else {
    @put_in_pool(column, row, block)
    proof if @tile_at(column, row) == (old self).tile_at(column, row).waiting() {
      like_is_within(@tile_at(column, row), (old self).tile_at(column, row), error_limit)
    }
  }
}

simd fn Grid.put_in_pool(edit self, column: Size, row: Size, block: Block) {
  proved require @has_sound_pool()
  claim @is_waiting(old self, column, row) and old @pool.free == 0
    or @tile_at(column, row).kind() == form.overflow
      and @tile_at(column, row).shows(@stored(column, row).spilled, block)
      and @tile_at(column, row).form & form.waiting_flag == 0
  claim @has_waiting == old @has_waiting or @is_waiting(old self, column, row)
  claim @has_tile(column, row)
  claim @tile_at(column, row) == (old self).tile_at(column, row).waiting()
    or @tile_at(column, row).is_valid() and @tile_at(column, row).error() == block.wear.error
  claim @has_sound_pool() and @is_same_beside(old self, row, column, column + 1)

  if (@tile(column, row).slot() else @pool.take_slot()) is some(slot) {
    tile = Tile.overflow(block, slot, edit @pool)
    @set(column, row, tile)
    proof slot_taken(self, old self, column, row, slot)
  } else {
    @mark_waiting(column, row)
    proof no_slot_moved(self, old self, row, column, column + 1)
  }
}

inline fn Grid.mark_waiting(edit self, column: Size, row: Size) {
  proved require @has_tile(column, row)
  claim @tile_at(column, row) == (old self).tile_at(column, row).waiting()
  claim @has_tiles_of(old self, row, column, column + 1) and identical(@pool, old @pool)
  claim @has_waiting

  start = @start(row)
  band.mark_waiting(edit @bytes[start..start + span(@columns)], @columns, column)
  @has_waiting = true
  proof only_band_changed(self, old self, row, column, column + 1)
}

internal inline fn Grid.replace(edit self, column: Size, row: Size, tile: Tile) {
  proved require @has_sound_pool(), tile.kind() != form.overflow
  claim @has_sound_pool() and @is_same_beside(old self, row, column, column + 1)
  claim @tile_at(column, row).is_like(tile)

  if @band(row).is_overflow(column) { @release_slots(column, column + 1, row) }
  @set(column, row, tile)
  proof slots_given_back(self, old self, row, column, column + 1)
}

inline fn Grid.set(edit self, column: Size, row: Size, tile: Tile) {
  claim @has_tile(column, row)
  claim @tile_at(column, row).is_like(tile)
  claim @has_tiles_of(old self, row, column, column + 1) and identical(@pool, old @pool)

  start = @start(row)
  band.store(edit @bytes[start..start + span(@columns)], @columns, column, tile)
  proof only_band_changed(self, old self, row, column, column + 1)
}

// The caller has to replace the tiles.
fn Grid.release_slots(edit self, left: Size, right: Size, row: Size) {
  proved require @has_sound_pool()
  claim @has_taken_back(old self, row, left, right)

  for column in left..right {
    // The slots of the tiles before this one are free again.
    invariant @has_taken_back(old self, row, left, column)

    if @band(row).is_overflow(column) and @tile(column, row).slot() is some(slot) {
      // No other tile holds the slot, so it hasn't been given back already.
      proof slot_is_held(old self, column, row)
      @pool.release(slot)
    }
  }
}

// Stores some of a strip's tiles, which have no crisp pixels or flat patches, if they plainly
// become gradients. Returns the ones that it stored.
internal simd fn Grid.put_inkless(
  edit self,
  column: Size,
  row: Size,
  rows: Rows,
  lanes: Lanes,
  worn: Worn,
  error_limit: u8,
) -> Lanes {
  proved require band.fits(lanes, column, @columns)
  proved require @has_sound_pool()
  proved require every k in 0..8 { not has_lane(lanes, k) or worn.is_valid(k) }
  claim every k in 0..8 {
    not has_lane(result, k)
      or inkless.is_rounding_of(@tile_at(column + k, row), rows, worn, k)
        and not has_few_colors(lane_of(rows, k))
        and (old self).slot_at(column + k, row) < 0
  }

  claim @has_waiting == old @has_waiting
  claim every other in 0..@columns {
    not band.is_in(result, column, other) or @tile_at(other, row).is_within(error_limit)
  }

  claim result & ~lanes == 0
  claim @has_sound_pool() and @is_same_beside(old self, row, column, column + 8)
  claim every other in 0..@columns {
    band.is_in(result, column, other) or @stored(other, row) == (old self).stored(other, row)
  }

  // A tile in the pool is left to `put`, which gives its slot back.
  forms = Strip { band: @band(row), column }.forms()
  unpooled = lanes & lanes_where(k => forms[k] & form.kind_bits != form.overflow)

  chosen = inkless.many_colored(rows, unpooled)
  if chosen == 0 { return 0 }

  start = @start(row)
  stored = inkless.store(
    edit @bytes[start..start + span(@columns)],
    @columns,
    column,
    rows,
    chosen,
    worn,
    error_limit,
  )

  proof only_band_changed(self, old self, row, column, column + 8)
  proof strip.fewer_lanes(unpooled, stored)
  proof no_slot_moved(self, old self, row, column, column + 8)
  stored
}

// Makes a run of tiles solid.
internal simd fn Grid.fill_tiles(edit self, run: Run, color: u32) {
  require run.right <= @columns
  proved require @has_sound_pool()
  claim @has_sound_pool() and @is_same_beside(old self, run.row, run.left, run.right)
  claim every column in run.left..run.right { @tile_at(column, run.row).is_like(Tile.solid(color)) }

  Run { row, left, right } = run
  if @band(row).kinds(left, right) & form.apart_flag != 0 { @release_slots(left, right, row) }
  @set_solid(run, color)
  proof slots_given_back(self, old self, row, left, right)
}

inline fn Grid.set_solid(edit self, run: Run, color: u32) {
  claim @has_tiles_of(old self, run.row, run.left, run.right)
  claim every column in run.left..run.right { @tile_at(column, run.row).is_like(Tile.solid(color)) }

  start = @start(run.row)
  band.fill(edit @bytes[start..start + span(@columns)], @columns, run.left, run.right, color)
  proof only_band_changed(self, old self, run.row, run.left, run.right)
}

// Replaces a run of tiles with those that are `across` and `down` tiles before them, just as
// they're stored. Returns false, and does nothing, if either run may have a tile in the pool.
internal simd fn Grid.try_copy_tiles(edit self, run: Run, across: Int, down: Int) -> Bool {
  require run.right <= @columns
  proved require @has_sound_pool()
  claim @has_sound_pool() and @is_same_beside(old self, run.row, run.left, run.right)
  claim if result {
    every column in run.left..run.right {
      @tile_at(column, run.row).is_like((old self).tile_at(column - across, run.row - down))
        and @tile_at(column, run.row).kind() != form.overflow
    }
  } else {
    identical(self, old self)
  }

  Run { row, left, right } = run
  kinds = @band(row - down).kinds(left - across, right - across)
  if (kinds | @band(row).kinds(left, right)) & form.apart_flag != 0 { return false }

  prove every column in left..right {
    @tile_at(column, row).kind() != form.overflow
      and @tile_at(column - across, row - down).kind() != form.overflow
  }

  (from, to, count) = (@start(row - down), @start(row), right - left)
  @bytes.copy_items(
    from + form_at(@columns, left - across),
    to + form_at(@columns, left),
    2 * count,
  )
  @bytes.copy_items(
    from + base_at(@columns, left - across),
    to + base_at(@columns, left),
    4 * count,
  )
  @bytes.copy_items(
    from + spare_at(@columns, left - across),
    to + spare_at(@columns, left),
    4 * count,
  )
  proof copied_heads(self, old self, run, across, down)
  if kinds == form.solid {
    proof copied_tiles(self, old self, run, across, down, 0)
    proof no_slot_moved(self, old self, row, left, right)
    return true
  }

  for word in 0..tile_words {
    spec before = self
    source = from + word_at(@columns, word, left - across)
    @bytes.copy_items(source, to + word_at(@columns, word, left), 8 * count)
    proof copied_word(self, before, old self, run, across, down, word)
  }

  proof copied_tiles(self, old self, run, across, down, tile_words)
  proof no_slot_moved(self, old self, row, left, right)
  true
}
