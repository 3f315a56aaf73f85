// Stores a strip of a photograph as gradients with no inks, 8 tiles at once.
//
// This gives each tile what `Tile.compress` would. It takes only the tiles for which that's quick
// to tell, and leaves the others to the caller.

import ./band { Band, extra_word, marks_word, span }
import ./form
import ./palette { hash_bits, max_colors }
import ./pixels { Plane, Words, higher_bytes, lower_bytes, plane_of, shifted, side, words_of }
import ./strip { Lane, Lanes, Rows, lanes_where }
import ./tile { Tile }

// Which of the tiles plainly have too many colors for a palette.
pub inline fn many_colored(rows: Rows, lanes: Lanes) -> Lanes {
  claim result & ~lanes == 0

  var seen = [u32(0); 16], found: Lanes = 0

  // Half of a tile is usually enough to tell.
  for half in 0..2 {
    for y in 0..4 {
      bits = hash_bits(rows[2 * y + half])
      for k in 0..16 { seen[k] |= bits[k] }
    }

    var both = [u8(0); 64]
    for k in 0..16 { both.store_le32(4 * k, seen[k] | seen[k ^ 1]) }
    sets = words_of(both)
    found = lanes & lanes_where(k => sets[k].count_ones() > 2 * max_colors)
    if found == lanes { break }
  }

  found
}

// Which of the tiles have a pixel of the same color as the next, and so may have a flat patch.
pub inline fn with_repeats(rows: Rows) -> Lanes {
  var least = [u8(255); 64]
  for y in 0..side {
    var changes = [u64(0); 8]
    for channel in 0..3 {
      (row, below) = (words_of(rows[y][channel]), words_of(rows[(y + 1) % side][channel]))
      for k in 0..8 { changes[k] |= row[k] ^ ((row[k] >> 8) | (below[k] <<% 56)) }
    }

    least = plane_of(lower_bytes(words_of(least), changes))
  }

  var zeros = [u8(0); 64]
  for i in 0..64 { zeros[i] = u8(least[i] == 0) }
  words = words_of(zeros)
  lanes_where(k => words[k] != 0)
}

// The tiles' wear before they're rounded, as `Strip.wear` gives it, and the zones of their slack.
pub data Worn { wear: Words = [0; 8], zones: Words = [0; 8] }

// Stores some of the tiles in a band, from `column` on. Each has to have too many colors for a
// palette, and no crisp pixels or flat patches. Returns those that were within the limit.
pub inline fn store(
  edit bytes: [u8],
  columns: Size,
  column: Size,
  rows: Rows,
  lanes: Lanes,
  worn: Worn,
  error_limit: u8,
) -> Lanes {
  require bytes.size == span(columns), column < columns
  claim every other in 0..columns {
    not band.is_in(result, column, other)
      or Band { bytes, columns }.tile(other).is_within(error_limit)
  }

  claim every other in 0..columns {
    not band.is_in(result, column, other)
      or Band { bytes, columns }.form(other) & form.kind_bits == form.smooth
  }

  spec before = Band { bytes: old bytes, columns }
  proved require band.fits(lanes, column, columns)
  claim result & ~lanes == 0
  claim Band { bytes, columns }.has_margins_of(before)
  claim every other in 0..columns {
    band.is_in(result, column, other) or Band { bytes, columns }.tile(other) == before.tile(other)
  }

  fit = Fit.of(rows, worn.wear)
  stored = lanes & lanes_where(k => fit.errors[k] <= u64(error_limit))
  if stored == 0 { return 0 }

  store_levels(edit bytes, columns, column, rows, fit, stored)
  band.store_words(edit bytes, columns, marks_word, column, [0; 8], stored)
  band.store_words(edit bytes, columns, extra_word, column, worn.zones, stored)
  band.store_bases(edit bytes, columns, column, fit.bases, stored)
  band.store_forms(edit bytes, columns, column, fit.forms, stored)
  proof band.only_lanes_changed(Band { bytes, columns }, before, column, stored)
  stored
}

// The ramps that are fitted to each tile, and what it records about them.
data Fit { grains: [Words; 3], starts: [Words; 3], bases: Words, forms: Words, errors: Words }

inline fn Fit.of(rows: Rows, wear: Words) -> Fit {
  claim every k in 0..8 {
    result.errors[k]
      == Tile { base: u32.wrap(result.bases[k]), form: u16.wrap(result.forms[k]) }.error()
  }

  claim every k in 0..8 { result.forms[k] & 15 == form.smooth }

  var grains = [[u64(0); 8]; 3], starts = [[u64(0); 8]; 3]
  for channel in 0..3 {
    (low, high) = ends(rows, channel)
    for k in 0..8 {
      grain = max((wear[k] >> (8 * channel)) & 7, grain_spanning(low[k], high[k]))
      grains[channel][k] = grain
      starts[channel][k] = (low[k] >> grain) << grain
    }
  }

  var bases = [u64(0); 8], forms = [u64(0); 8], errors = [u64(0); 8]
  for k in 0..8 {
    invariant every done in 0..k {
      records(grains, starts, wear, done) == (bases[done], forms[done], errors[done])
    }

    (bases[k], forms[k], errors[k]) = records(grains, starts, wear, k)
  }

  Fit { grains, starts, bases, forms, errors }
}

// One tile's base, form and error.
inline fn records(
  grains: [Words; 3],
  starts: [Words; 3],
  wear: Words,
  lane: Lane,
) -> (u64, u64, u64) {
  claim never panics
  claim result.1 & 15 == form.smooth
  claim result.2 == Tile { base: u32.wrap(result.0), form: u16.wrap(result.1) }.error()

  slack = (wear[lane] >> 32) & 255
  var base = slack << 24, stored_as = u64(form.smooth), coarsest: u64 = 0
  for channel in 0..3 {
    grain = grains[channel][lane] & 7
    base |= ((starts[channel][lane] & 255) | ((u64(1) << grain) >> 1)) << (8 * channel)
    stored_as |= form.with_grain(grain, channel)
    coarsest = max(coarsest, grain)
  }

  (base, stored_as, slack + ((u64(1) << coarsest) >> 1))
}

// One word of each tile's body, which has the levels of a row in its top half and one in its
// bottom.
inline fn Fit.pairs(self, rows: Rows, channel: Int, y: Int) -> Words {
  require 0 <= channel < 3, 0 <= y < 4

  var pairs = levels(rows[y][channel], @starts[channel], @grains[channel])
  lower = levels(rows[y + 4][channel], @starts[channel], @grains[channel])
  for k in 0..8 { pairs[k] |= lower[k] <<% 4 }
  pairs
}

inline fn store_levels(
  edit bytes: [u8],
  columns: Size,
  column: Size,
  rows: Rows,
  fit: Fit,
  lanes: Lanes,
) {
  proved require bytes.size == span(columns), column < columns, band.fits(lanes, column, columns)
  spec before = Band { bytes: old bytes, columns }
  claim has_levels(Band { bytes, columns }, before, column, rows, fit, lanes, 12)

  for channel in 0..3 {
    invariant has_levels(Band { bytes, columns }, before, column, rows, fit, lanes, 4 * channel)

    for y in 0..4 {
      invariant has_levels(
        Band { bytes, columns },
        before,
        column,
        rows,
        fit,
        lanes,
        4 * channel + y,
      )

      band.store_words(
        edit bytes,
        columns,
        4 * channel + y,
        column,
        fit.pairs(rows, channel, y),
        lanes,
      )
    }
  }
}

// Whether the first `count` words of the lanes' tiles have been stored, and nothing else has
// changed.
spec fn has_levels(
  now: Band,
  before: Band,
  first: Int,
  rows: Rows,
  fit: Fit,
  lanes: Lanes,
  count: Int,
) -> Bool {
  now.has_heads_of(before) and every word in 0..band.tile_words {
    every column in 0..now.columns {
      now.word(word, column)
        == if word < min(count, 12) and band.is_in(lanes, first, column) {
          fit.pairs(rows, word / 4, word % 4)[column - first]
        } else {
          before.word(word, column)
        }
    }
  }
}

// Each tile's lowest and highest value.
inline fn ends(rows: Rows, channel: Int) -> (Words, Words) {
  require 0 <= channel < 3

  var low = words_of(rows[0][channel]), high = words_of(rows[0][channel])
  for y in 1..side {
    low = lower_bytes(low, words_of(rows[y][channel]))
    high = higher_bytes(high, words_of(rows[y][channel]))
  }

  for step in 0..3 {
    low = lower_bytes(low, shifted(low, 32 >> step))
    high = higher_bytes(high, shifted(high, 32 >> step))
  }

  for k in 0..8 { (low[k], high[k]) = (low[k] & 255, high[k] & 255) }
  (low, high)
}

// It's the number of grains at which 16 cells don't reach from one value to the other.
inline fn grain_spanning(low: u64, high: u64) -> u64 {
  require low <= 255

  var grain: u64 = 0
  for finer in 0..4 { grain += u64((high >> finer) > (low >> finer) + 15) }
  grain
}

inline fn levels(row: Plane, starts: Words, grains: Words) -> Words {
  start_bytes = plane_of(starts)
  var steps = [u8(0); 64]
  for i in 0..64 { steps[i] = row[i] -% start_bytes[i / 8 * 8] }
  var words = words_of(steps)
  for k in 0..8 {
    words[k] = (words[k] >> (grains[k] & 7)) & 0x0f0f_0f0f_0f0f_0f0f
  }

  words
}
