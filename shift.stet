// Copies within the surface by part of a tile, a strip of tiles at a time.
//
// Each new tile is made of pieces of up to four old ones. The pieces come from two strips, one
// above the other, and from a lane and the next one in each. This file says where each piece
// comes from, and moves it.

part shift/batch, shift/risks
part proofs/risks, proofs/shift

import ./block { Block, too_much_slack }
import ./dot { Dot, Sample }
import ./form
import ./grid { Grid }
import ./inks { Swatch, max_inks }
import ./packed_wear { PackedWear, Worn, error_byte, field_count, slack_byte }
import ./pixels {
  Line, Mask, Pixels, Plane, Words, all_pixels, byte_of, channel_of, color_bits, has,
  is_empty_or_has_first, higher_bytes, plane_of, side, words_of,
}
import ./pool { no_slot }
import ./sketch { Sketch, few_inks_fit }
import ./strip {
  Lane, Lanes, Rows, Strip, first_lanes, has_lane, is_approximate, lane_of, lanes_where,
  strip_tiles, tight_byte, wear_byte,
}
import ./tile { Tile, crisp_pixel_has_an_ink, solid_has_dots }

// Where the pixels of some new tiles come from.
pub data Origin {
  // The old tile that has the first new one's first pixel.
  column: Size,
  row: Size,
  // Where that pixel is in it.
  x: Line,
  y: Line,
}

// For the tiles from (column, row) on, when everything moves by `across` and `down` pixels.
pub inline fn Origin.new(column: Size, row: Size, across: Int, down: Int) -> Origin {
  x: Size = side * column - across
  y: Size = side * row - down
  Origin { column: x / side, row: y / side, x: x % side, y: y % side }
}

// How many new tiles one strip of old ones makes.
pub inline fn Origin.tiles_per_strip(self) -> Size { strip_tiles - Int(@x != 0) }

// Whether one strip makes this many new tiles, and the old ones that they come from all exist.
pub spec fn Origin.has_sources(self, grid: Grid, count: Int) -> Bool {
  0 <= count <= @tiles_per_strip()
    and @column + count + Int(@x != 0) <= grid.columns
    and @row + Int(@y != 0) < grid.rows
}

// Whether the sketch is of the pixels that one of the new tiles comes from.
pub spec fn Origin.sketches(self, grid: Grid, lane: Int, sketch: Sketch) -> Bool {
  sketch.width >= side and sketch.height >= side and every channel in 0..3 {
    every i in 0..64 {
      sketch.at(channel, i)
        == grid.dot(channel, side * (@column + lane) + @x + i % side, side * @row + @y + i / side)
    }
  }
}

// Whether the strip is of the grid's tiles from (column, row) on.
spec fn shows(strip: Strip, grid: Grid, column: Int, row: Int) -> Bool {
  strip.column == column and strip.band.columns == grid.columns and every k in 0..8 {
    not strip.has(k)
      or grid.has_tile(column + k, row) and strip.tile(k) == grid.tile_at(column + k, row)
  }
}

spec fn is_sound(strip: Strip, lane: Int) -> Bool {
  strip.has(lane) and strip.tile(lane).is_valid()
}

inline fn Origin.upper(self, grid: Grid) -> Strip {
  claim shows(result, grid, @column, @row)

  Strip { band: grid.band(@row), column: @column }
}

inline fn Origin.lower(self, grid: Grid) -> Strip {
  claim shows(result, grid, @column, @row + Int(@y != 0))

  Strip { band: grid.band(@row + Int(@y != 0)), column: @column }
}

// The pixels that are taken from the upper tiles, and from those on the left.
inline fn Origin.upper_rows(self) -> Mask { all_pixels <<% (side * @y) }
inline fn Origin.left_columns(self) -> Mask { u64(u8(0xff) <<% @x) * 0x0101_0101_0101_0101 }

// Each new tile's word from the old tile on its right, if it has any part of that one.
inline fn Origin.right(self, words: Words) -> Words {
  if @x == 0 { words } else { next_lanes(words) }
}

inline fn next_lanes(words: Words) -> Words {
  claim every k in 0..8 { result[k] == words[(k + 1) % 8] }

  var next = [u64(0); 8]
  for k in 0..8 { next[k] = words[(k + 1) % 8] }
  next
}

// Moves sets of the old tiles' pixels to the new tiles.
inline fn Origin.moved(self, upper: Words, lower: Words) -> Words {
  claim every k in 0..@tiles_per_strip() {
    every i in 0..64 {
      has(result[k], i) == has(@pick(upper, lower, k, i), @place(i))
    }
  }

  (rows, columns) = (@upper_rows(), @left_columns())
  var sets = [u64(0); 8]
  for k in 0..8 {
    sets[k] = ((upper[k] & rows) | (lower[k] & ~rows)).rotate_right(side * @y)
  }

  spec raised = sets
  prove every k in 0..8 {
    every i in 0..64 {
      has(raised[k], i) == has(if @is_lower(i) { lower[k] } else { upper[k] }, (i + side * @y) % 64)
    }
  }

  right = @right(sets)
  for k in 0..8 {
    sets[k] = ((sets[k] & columns) >> @x) | ((right[k] & ~columns) <<% (side - @x))
  }

  prove every k in 0..8 {
    every i in 0..64 {
      has(sets[k], i)
        == has(if @is_right(i) { right[k] } else { raised[k] }, i / side * side + (i + @x) % side)
    }
  }

  prove every i in 0..64 {
    j = i / side * side + (i + @x) % side
    @is_lower(j) == @is_lower(i) and (j + side * @y) % 64 == @place(i)
  }

  sets
}

inline fn Origin.moved_across(self, row: Plane) -> Plane {
  claim every k in 0..@tiles_per_strip() {
    every x in 0..side { result[side * k + x] == row[side * k + x + @x] }
  }

  kept = all_pixels <<% (8 * @x)
  var words = words_of(row)
  right = next_lanes(words)
  for k in 0..8 {
    words[k] = ((words[k] & kept) | (right[k] & ~kept)).rotate_right(8 * @x)
  }

  prove every k in 0..8 {
    every x in 0..side {
      byte_of(words[k], x)
        == byte_of(if x + @x < side { words_of(row)[k] } else { right[k] }, (x + @x) % side)
    }
  }

  plane_of(words)
}

// A new tile takes on the wear of each old one that gives it any of the pixels `above` or `below`.
inline fn Origin.worst(
  self,
  wear_above: Words,
  wear_below: Words,
  above: Words,
  below: Words,
) -> Words {
  claim every k in 0..@tiles_per_strip() {
    every number in 0..8 {
      right = k + Int(@x != 0)
      byte_of(result[k], number) <= max(
        max(byte_of(wear_above[k], number), byte_of(wear_below[k], number)),
        max(byte_of(wear_above[right], number), byte_of(wear_below[right], number)),
      )
    }
  }

  claim every k in 0..@tiles_per_strip() {
    every number in 0..8 {
      @is_worst(byte_of(result[k], number), number, k, wear_above, wear_below, above, below)
    }
  } by {
    worst_of_pieces(
      self,
      byte_of(result[k], number),
      number,
      k,
      wear_above,
      wear_below,
      above,
      below,
    )
  }

  (rows, columns) = (@upper_rows(), @left_columns())
  left = higher_bytes(
    where_any(wear_above, above, rows & columns),
    where_any(wear_below, below, ~rows & columns),
  )

  right = higher_bytes(
    where_any(wear_above, above, rows & ~columns),
    where_any(wear_below, below, ~rows & ~columns),
  )

  higher_bytes(left, @right(right))
}

// Keeps the values in the lanes where `keys` has any of the bits.
inline fn where_any(values: Words, keys: Words, bits: u64) -> Words {
  claim every k in 0..8 {
    result[k] == if keys[k] & bits != 0 { values[k] } else { 0 }
  }

  var kept = [u64(0); 8]
  for k in 0..8 {
    kept[k] = if keys[k] & bits != 0 { values[k] } else { 0 }
  }

  kept
}
