// Reads rows of pixels for a display.

import ./band { Band }
import ./form
import ./grid { Grid }
import ./pixels { Line, byte_of, side }
import ./pool { Slot, no_slot }
import ./strip { Kinds, Strip, strip_tiles }
import ./tile { Tile, overflow_row, slot_word }

const strip_width = side * strip_tiles

// Fills `out` with the pixels that start at (x, y).
internal simd fn read_row(grid: Grid, x: Size, y: Size, edit out: [u32]) {
  require y < grid.height, x + out.size <= grid.width
  proved require grid.has_valid_tiles()
  claim every i in 0..out.size { out[i] == grid.color(x + i, y) }

  tiles = grid.band(y / side)
  line: Line = y % side
  lead = min(-x & (side - 1), out.size)
  if lead > 0 { read_part(grid, tiles, x, line, edit out[..lead]) }

  first = (x + lead) / side
  whole = (out.size - lead) / strip_width
  done = lead + strip_width * whole
  read_strips(grid, tiles, first, whole, line, edit out[lead..done])
  if done < out.size { read_part(grid, tiles, x + done, line, edit out[done..]) }
}

inline fn read_strips(grid: Grid, tiles: Band, first: Size, count: Size, y: Line, edit out: [u32]) {
  proved require are_valid(tiles),
    out.size == strip_width * count,
    count == 0 or first + strip_tiles * count <= tiles.columns
  claim every i in 0..out.size { out[i] == shown(grid, tiles, side * first + i, y) }

  var kinds = Kinds {}
  for number in 0..count {
    invariant every i in 0..strip_width * number {
      if is_apart(tiles, side * first + i) {
        kinds.has(form.apart_flag)
      } else {
        out[i] == shown(grid, tiles, side * first + i, y)
      }
    }

    strip = Strip { band: tiles, column: first + strip_tiles * number }
    kinds = kinds.union(
      read_strip(strip, y, edit out[strip_width * number..strip_width * number + strip_width])
    )
  }

  // A call in the loop above would take its registers.
  if kinds.has(form.apart_flag) { read_apart(grid, tiles, first, y, edit out) }
}

internal simd fn pixel(grid: Grid, x: Size, y: Size) -> u32 {
  require x < grid.width, y < grid.height
  proved require grid.has_valid_tiles()
  claim result == grid.color(x, y)

  tiles = grid.band(y / side)
  prove are_valid(tiles) and shown(grid, tiles, x, y % side) == grid.color(x, y)
  strip = Strip { band: tiles, column: x / side }
  if tiles.form(strip.column) & form.apart_flag != 0 {
    var row = [u32(0); side]
    read_apart(grid, tiles, strip.column, y % side, edit row)
    return row[x % side]
  }

  planes = strip.row(y % side, Kinds { forms: tiles.form(strip.column) })
  prove strip.decodes(0, Kinds { forms: tiles.form(strip.column) })
  prove every channel in 0..3 {
    byte_of(planes[channel].load_le64(0), x % side) == planes[channel][x % side]
  }

  prove every channel in 0..3 {
    planes[channel][side * 0 + x % side]
      == strip.tile(0).value(no_slot, channel, side * (y % side) + x % side)
  }

  var color: u32 = 0
  for channel in 0..3 {
    // The color has the channels before this one.
    invariant color == first_channels(strip.tile(0), no_slot, side * (y % side) + x % side, channel)

    color |= u32(u8.wrap(planes[channel].load_le64(0) >> (8 * (x % side)))) << (8 * channel)
  }

  color
}

// Reads some pixels that one strip holds.
simd fn read_part(grid: Grid, tiles: Band, x: Size, y: Line, edit out: [u32]) {
  proved require are_valid(tiles),
    x + out.size <= side * tiles.columns,
    x % side + out.size <= strip_width
  claim every i in 0..out.size { out[i] == shown(grid, tiles, x + i, y) }

  var row = [u32(0); strip_width]
  end = x % side + out.size
  if read_strip(Strip { band: tiles, column: x / side }, y, edit row).has(form.apart_flag) {
    read_apart(grid, tiles, x / side, y, edit row[..end.round_up(side)])
  }

  out.copy_from(row[x % side..end])
}

inline fn read_strip(strip: Strip, y: Line, edit out: [u32]) -> Kinds {
  require out.size == strip_width
  proved require are_valid(strip.band), strip.column >= 0
  claim every i in 0..strip_width {
    tile = strip.tile(i / side)
    not strip.has(i / side)
      or if tile.form & form.apart_flag != 0 {
        result.has(form.apart_flag)
      } else {
        out[i] == tile.color(no_slot, side * y + i % side)
      }
  }

  kinds = strip.kinds()
  colors = if kinds.has(form.kind_bits) { strip.colors(y, kinds) } else { strip.solid_colors() }
  prove every k in 0..8 {
    if strip.has(k) and strip.tile(k).form & form.apart_flag == 0 {
      every x in 0..side {
        colors[side * k + x] == strip.tile(k).color(no_slot, side * y + x)
      }
    }
  } by {
    if not kinds.has(form.kind_bits) { is_plain_color(strip.tile(k), kinds) }
  }

  for i in 0..strip_width { out[i] = colors[i] }
  kinds
}

// Mends the pixels of the tiles that strips don't decode.
simd fn read_apart(grid: Grid, tiles: Band, first: Size, y: Line, edit out: [u32]) {
  proved require are_valid(tiles),
    out.size % side == 0,
    out.size == 0 or first + out.size / side <= tiles.columns
  claim is_mended(out, old out, grid, tiles, first, y, out.size / side)

  count = out.size / side
  for number in 0..count.ceil_div(strip_tiles) {
    invariant is_mended(out, old out, grid, tiles, first, y, strip_tiles * number)

    start = strip_tiles * number
    if not Strip { band: tiles, column: first + start }.kinds().has(form.apart_flag) { continue }

    for k in start..min(start + strip_tiles, count) {
      invariant is_mended(out, old out, grid, tiles, first, y, k)

      if tiles.form(first + k) & form.apart_flag == 0 { continue }

      edit colors = out[side * k..side * k + side]
      if tiles.is_overflow(first + k) {
        read_overflow(grid, tiles, first + k, y, edit colors)
      } else {
        tiles.tile(first + k).read_crowded_row(y, edit colors)
      }
    }
  }
}

inline fn read_overflow(grid: Grid, tiles: Band, column: Size, y: Line, edit out: [u32]) {
  require out.size == side
  proved require column < tiles.columns, tiles.tile(column).kind() == form.overflow
  claim every x in 0..side { out[x] == shown(grid, tiles, side * column + x, y) }

  spilled = grid.pool.words(Int(tiles.word(slot_word, column)))
  var colors = [u32(0); side]
  spec tile = tiles.tile(column)
  for channel in 0..3 {
    invariant every x in 0..side {
      colors[x] == first_channels(tile, spilled, side * y + x, channel)
    }

    values = overflow_row(channel, y, spilled, word => tiles.word(word, column)).le_bytes()
    prove every x in 0..side { values[x] == tile.value(spilled, channel, side * y + x) }

    for x in 0..side { colors[x] |= u32(values[x]) << (8 * channel) }
  }

  for x in 0..side { out[x] = colors[x] }
}

spec fn are_valid(tiles: Band) -> Bool {
  every column in 0..tiles.columns { tiles.tile(column).is_valid() }
}

spec fn tile_with(tiles: Band, x: Int) -> Tile {
  if 0 <= x < side * tiles.columns { tiles.tile(x / side) } else { Tile.solid(0) }
}

spec fn is_apart(tiles: Band, x: Int) -> Bool { tile_with(tiles, x).form & form.apart_flag != 0 }

// The color of a pixel in one row of a band.
spec fn shown(grid: Grid, tiles: Band, x: Int, y: Line) -> Int {
  tile = tile_with(tiles, x)
  tile.color(grid.pool.contents(tile.slot_number()), side * y + (x & 7))
}

// Whether the first `count` tiles' pixels are right if they're apart, and the rest are as they
// were.
spec fn is_mended(
  out: [u32],
  before: [u32],
  grid: Grid,
  tiles: Band,
  first: Int,
  y: Line,
  count: Int,
) -> Bool {
  out.size == before.size and every i in 0..out.size {
    out[i]
      == if i < side * count and is_apart(tiles, side * first + i) {
        shown(grid, tiles, side * first + i, y)
      } else {
        before[i]
      }
  }
}

spec fn first_channels(tile: Tile, spilled: Slot, i: Int, count: Int) -> Int {
  require 0 <= i < 64

  (if count > 0 { Int(tile.value(spilled, 0, i)) } else { 0 })
    + (if count > 1 { 256 * Int(tile.value(spilled, 1, i)) } else { 0 })
    + if count > 2 { 65536 * Int(tile.value(spilled, 2, i)) } else { 0 }
}

proof fn is_plain_color(tile: Tile, kinds: Kinds) {
  require tile.is_valid(), kinds.cover(tile.form), not kinds.has(form.kind_bits)
  claim every i in 0..64 { tile.color(no_slot, i) == tile.base }

  prove not kinds.has(form.ramps_flag),
    not kinds.has(form.inks_flag),
    not kinds.has(form.palette_flag),
    not kinds.has(form.apart_flag)
}
