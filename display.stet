// Reads rows of pixels for a display.

import ./band { Band }
import ./form
import ./grid { Grid }
import ./pixels { Line, side }
import ./strip { Kinds, Strip, first_lanes, lanes_where, strip_tiles }

const strip_width = side * strip_tiles

// Fills `out` with the pixels that start at (x, y).
pub simd fn read_row(grid: Grid, x: Size, y: Size, edit out: [u32]) {
  require y < grid.height, x + out.size <= grid.width

  tiles = grid.band(y / side)
  line: Line = y % side
  lead = min(-x & (side - 1), out.size)
  if lead > 0 { read_part(grid, tiles, x, line, edit out[..lead]) }

  first = (x + lead) / side
  whole = (out.size - lead) / strip_width
  edit middle = out[lead..lead + strip_width * whole]
  var kinds = Kinds {}
  for number in 0..whole {
    strip = Strip { band: tiles, column: first + strip_tiles * number }
    kinds = kinds.union(
      read_strip(strip, line, edit middle[strip_width * number..strip_width * number + strip_width])
    )
  }

  // A call in the loop above would take its registers.
  if kinds.has(form.apart_flag) { read_apart(grid, tiles, first, line, edit middle) }

  done = lead + strip_width * whole
  if done < out.size { read_part(grid, tiles, x + done, line, edit out[done..]) }
}

// Reads some pixels that one strip holds.
simd fn read_part(grid: Grid, tiles: Band, x: Size, y: Line, edit out: [u32]) {
  var row = [u32(0); strip_width]
  end = x % side + out.size
  if read_strip(Strip { band: tiles, column: x / side }, y, edit row).has(form.apart_flag) {
    read_apart(grid, tiles, x / side, y, edit row[..end.round_up(side)])
  }

  out.copy_from(row[x % side..end])
}

inline fn read_strip(strip: Strip, y: Line, edit out: [u32]) -> Kinds {
  require out.size == strip_width

  kinds = strip.kinds()
  colors = if kinds.has(form.kind_bits) { strip.colors(y, kinds) } else { strip.solid_colors() }
  for i in 0..strip_width { out[i] = colors[i] }
  kinds
}

// Mends the pixels of the tiles that strips don't decode.
simd fn read_apart(grid: Grid, tiles: Band, first: Size, y: Line, edit out: [u32]) {
  count = out.size / side
  for start in 0..count by strip_tiles {
    strip = Strip { band: tiles, column: first + start }
    if not strip.kinds().has(form.apart_flag) { continue }

    forms = strip.forms()
    var lanes = first_lanes(min(count - start, strip_tiles))
      & lanes_where(k => forms[k] & form.apart_flag != 0)
    while lanes != 0 {
      decreases lanes

      k = start + lanes.trailing_zeros()
      tiles.tile(first + k).read_row_apart(y, grid.pool, edit out[side * k..side * k + side])
      lanes &= lanes - 1
    }
  }
}
