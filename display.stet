// Reads rows of pixels for a display.

import ./band { Band }
import ./form
import ./grid { Grid }
import ./pixels { Line, side }
import ./strip { Kinds, Strip, strip_tiles }
import ./tile { overflow_row, slot_word }

const strip_width = side * strip_tiles

// Fills `out` with the pixels that start at (x, y).
pub simd fn read_row(grid: Grid, x: Size, y: Size, edit out: [u32]) {
  require y < grid.height, x + out.size <= grid.width

  tiles = grid.band(y / side)
  line: Line = y % side
  lead = min(-x & (side - 1), out.size)
  if lead > 0 { read_part(grid, tiles, x, line, edit out[..lead]) }

  first = (x + lead) / side
  whole = (out.size - lead) / strip_width
  edit middle = out[lead..lead + strip_width * whole]
  var kinds = Kinds {}
  for number in 0..whole {
    strip = Strip { band: tiles, column: first + strip_tiles * number }
    kinds = kinds.union(
      read_strip(strip, line, edit middle[strip_width * number..strip_width * number + strip_width])
    )
  }

  // A call in the loop above would take its registers.
  if kinds.has(form.apart_flag) { read_apart(grid, tiles, first, line, edit middle) }

  done = lead + strip_width * whole
  if done < out.size { read_part(grid, tiles, x + done, line, edit out[done..]) }
}

pub simd fn pixel(grid: Grid, x: Size, y: Size) -> u32 {
  require x < grid.width, y < grid.height

  tiles = grid.band(y / side)
  strip = Strip { band: tiles, column: x / side }
  if tiles.form(strip.column) & form.apart_flag != 0 {
    var row = [u32(0); side]
    read_apart(grid, tiles, strip.column, y % side, edit row)
    return row[x % side]
  }

  planes = strip.row(y % side, Kinds { forms: tiles.form(strip.column) })
  var color: u32 = 0
  for channel in 0..3 {
    color |= u32(u8.wrap(planes[channel].load_le64(0) >> (8 * (x % side)))) << (8 * channel)
  }

  color
}

// Reads some pixels that one strip holds.
simd fn read_part(grid: Grid, tiles: Band, x: Size, y: Line, edit out: [u32]) {
  var row = [u32(0); strip_width]
  end = x % side + out.size
  if read_strip(Strip { band: tiles, column: x / side }, y, edit row).has(form.apart_flag) {
    read_apart(grid, tiles, x / side, y, edit row[..end.round_up(side)])
  }

  out.copy_from(row[x % side..end])
}

inline fn read_strip(strip: Strip, y: Line, edit out: [u32]) -> Kinds {
  require out.size == strip_width

  kinds = strip.kinds()
  colors = if kinds.has(form.kind_bits) { strip.colors(y, kinds) } else { strip.solid_colors() }
  for i in 0..strip_width { out[i] = colors[i] }
  kinds
}

// Mends the pixels of the tiles that strips don't decode.
simd fn read_apart(grid: Grid, tiles: Band, first: Size, y: Line, edit out: [u32]) {
  count = out.size / side
  for start in 0..count by strip_tiles {
    if not Strip { band: tiles, column: first + start }.kinds().has(form.apart_flag) { continue }

    for k in start..min(start + strip_tiles, count) {
      if tiles.form(first + k) & form.apart_flag == 0 { continue }

      edit colors = out[side * k..side * k + side]
      if tiles.is_overflow(first + k) {
        read_overflow(grid, tiles, first + k, y, edit colors)
      } else {
        tiles.tile(first + k).read_crowded_row(y, edit colors)
      }
    }
  }
}

inline fn read_overflow(grid: Grid, tiles: Band, column: Size, y: Line, edit out: [u32]) {
  require out.size == side

  spilled = grid.pool.words(Int(tiles.word(slot_word, column)))
  var colors = [u32(0); side]
  for channel in 0..3 {
    values = overflow_row(channel, y, spilled, word => tiles.word(word, column)).le_bytes()
    for x in 0..side { colors[x] |= u32(values[x]) << (8 * channel) }
  }

  for x in 0..side { out[x] = colors[x] }
}
