// Stores a strip of a photograph as gradients with no inks, 8 tiles at once.
//
// This gives each tile what `Tile.compress` would. It takes only the tiles for which that's quick
// to tell, and leaves the others to the caller.

part proofs/inkless

import ./band { Band, extra_word, marks_word, span }
import ./block { Block, rounded_error }
import ./form
import ./gradient {
  Grain, Scale, grain_of, lane_grain_spanning, offset_of, on_scale, pitch_of, scale_for,
  shifted_down,
}
import ./packed_wear { PackedWear, Worn, grain_in, slack_byte, slack_in }
import ./palette { are_hashes, hash_bits, many_hashes, max_colors }
import ./pixels {
  Pixels, Plane, Words, byte_of, channel_of, color_at, has_few_colors, higher_bytes, highest_bytes,
  lower_bytes, lowest_bytes, nibble_of, plane_of, side, words_of,
}
import ./pool { no_slot }
import ./strip { Lane, Lanes, Rows, has_lane, lane_of, lanes_where }
import ./tile { Tile, slack_shift, spare_for }

// Which of the tiles plainly have too many colors for a palette.
pub inline fn many_colored(rows: Rows, lanes: Lanes) -> Lanes {
  claim every k in 0..8 {
    not has_lane(result, k) or not has_few_colors(lane_of(rows, k))
  }

  claim result & ~lanes == 0

  var seen = [u32(0); 16], found: Lanes = 0

  // Half of a tile is usually enough to tell.
  for half in 0..2 {
    invariant every k in 0..16 { are_hashes(seen[k], lane_of(rows, k / 2)) }

    for y in 0..4 {
      bits = hash_bits(rows[2 * y + half])
      spec before = seen
      for k in 0..16 { seen[k] |= bits[k] }
      prove every k in 0..16 { are_hashes(seen[k], lane_of(rows, k / 2)) } by {
        more_hashes(before[k], rows, 2 * y + half, k)
      }
    }

    var both = [u8(0); 64]
    for k in 0..16 {
      invariant every done in 0..k { both.load_le32(4 * done) == seen[done] | seen[done ^ 1] }

      both.store_le32(4 * k, seen[k] | seen[k ^ 1])
    }

    sets = words_of(both)
    prove every k in 0..8 {
      sets[k].count_ones() <= 2 * max_colors or not has_few_colors(lane_of(rows, k))
    } by {
      pair_is_doubled(both, seen, k)
      doubled_hashes(sets[k], seen[2 * k], seen[2 * k + 1], lane_of(rows, k))
    }

    found = lanes & lanes_where(k => sets[k].count_ones() > 2 * max_colors)
    if found == lanes { break }
  }

  found
}

// Which of the tiles have a pixel of the same color as the next, and so may have a flat patch.
pub inline fn with_repeats(rows: Rows) -> Lanes {
  var least = [u8(255); 64]
  for y in 0..side {
    var changes = [u64(0); 8]
    for channel in 0..3 {
      (row, below) = (words_of(rows[y][channel]), words_of(rows[(y + 1) % side][channel]))
      for k in 0..8 { changes[k] |= row[k] ^ ((row[k] >> 8) | (below[k] <<% 56)) }
    }

    least = plane_of(lower_bytes(words_of(least), changes))
  }

  var zeros = [u8(0); 64]
  for i in 0..64 { zeros[i] = u8(least[i] == 0) }
  words = words_of(zeros)
  lanes_where(k => words[k] != 0)
}

inline fn spares_for(loose: Words) -> Words {
  claim every k in 0..8 { result[k] == spare_for(loose[k]) }

  var spares = [u64(0); 8]
  for k in 0..8 { spares[k] = spare_for(loose[k]) }
  spares
}

// Whether a tile is a gradient with no inks, which rounds each of a lane's values to its scale.
pub spec fn is_rounding_of(tile: Tile, rows: Rows, worn: Worn, lane: Lane) -> Bool {
  tile.form & (form.kind_bits | form.waiting_flag) == form.inkless
    and tile.marks == 0
    and tile.rounds(Block { pixels: lane_of(rows, lane), crisp: 0, wear: worn.at(lane) })
}

// Stores some of the tiles in a band, from `column` on. Each has to have too many colors for a
// palette, and no crisp pixels or flat patches. Returns those that were within the limit.
internal inline fn store(
  edit bytes: [u8],
  columns: Size,
  column: Size,
  rows: Rows,
  lanes: Lanes,
  worn: Worn,
  error_limit: u8,
) -> Lanes {
  require bytes.size == span(columns), column < columns
  proved require every k in 0..8 { not has_lane(lanes, k) or worn.is_valid(k) }
  claim every other in 0..columns {
    not band.is_in(result, column, other)
      or is_rounding_of(Band { bytes, columns }.tile(other), rows, worn, other - column)
  }

  claim every other in 0..columns {
    not band.is_in(result, column, other)
      or Band { bytes, columns }.tile(other).is_within(error_limit)
  }

  claim every other in 0..columns {
    not band.is_in(result, column, other)
      or Band { bytes, columns }.form(other) & form.kind_bits == form.inkless
  }

  spec before = Band { bytes: old bytes, columns }
  proved require band.fits(lanes, column, columns)
  claim result & ~lanes == 0
  claim Band { bytes, columns }.has_margins_of(before)
  claim every other in 0..columns {
    band.is_in(result, column, other) or Band { bytes, columns }.tile(other) == before.tile(other)
  }

  fit = Fit.of(rows, worn.wear)
  stored = lanes & lanes_where(k => fit.errors[k] <= u64(error_limit))
  if stored == 0 { return 0 }

  store_levels(edit bytes, columns, column, rows, fit, stored)
  spec leveled = Band { bytes, columns }
  band.store_words(edit bytes, columns, marks_word, column, [0; 8], stored)
  band.store_words(edit bytes, columns, extra_word, column, worn.loose, stored)
  spec worded = Band { bytes, columns }

  prove every other in 0..columns {
    every word in 0..12 { worded.word(word, other) == leveled.word(word, other) }
  }

  band.store_heads(
    edit bytes,
    columns,
    column,
    spares_for(worn.loose),
    fit.bases,
    fit.forms,
    stored,
  )
  prove every other in 0..columns {
    every word in 0..band.tile_words {
      band.is_in(stored, column, other) or worded.word(word, other) == before.word(word, other)
    }
  }

  proof band.only_lanes_changed(Band { bytes, columns }, before, column, stored)
  prove every other in 0..columns {
    if band.is_in(stored, column, other) {
      is_stored(Band { bytes, columns }.tile(other), fit, rows, worn, other - column)
    }
  } by {
    lane_is_stored(
      Band { bytes, columns },
      worded,
      leveled,
      before,
      column,
      other,
      rows,
      fit,
      worn,
      stored,
    )
  }

  prove every other in 0..columns {
    if band.is_in(stored, column, other) {
      tile = Band { bytes, columns }.tile(other)
      is_rounding_of(tile, rows, worn, other - column) and tile.is_within(error_limit)
    }
  } by {
    fitted_tile_rounds(
      Band { bytes, columns }.tile(other),
      fit,
      rows,
      worn,
      other - column,
      error_limit,
    )
  }

  stored
}

// The ramps that are fitted to each tile, and what it records about them.
data Fit { scales: [Words; 3], starts: [Words; 3], bases: Words, forms: Words, errors: Words }

inline fn Fit.of(rows: Rows, wear: Words) -> Fit {
  claim every k in 0..8 {
    (result.bases[k], result.forms[k], result.errors[k])
      == records(result.scales, result.starts, wear, k)
  }

  claim every channel in 0..3 {
    are_fitted(result.scales[channel], result.starts[channel], rows, wear, channel, 8)
  }

  var scales = [[u64(0); 8]; 3], starts = [[u64(0); 8]; 3]
  for channel in 0..3 {
    (low, high) = ends(rows, channel)
    for k in 0..8 {
      invariant are_fitted(scales[channel], starts[channel], rows, wear, channel, k)

      scale = scale_for(lane_grain_spanning(low[k], high[k]), grain_in(wear[k], channel))
      scales[channel][k] = scale
      starts[channel][k] = (low[k] >> pitch_of(scale)) << pitch_of(scale)
      proof ramp_is_fitted(low[k], high[k], scale, rows, wear[k], channel, k)
    }
  }

  var bases = [u64(0); 8], forms = [u64(0); 8], errors = [u64(0); 8]
  for k in 0..8 {
    (bases[k], forms[k], errors[k]) = records(scales, starts, wear, k)
  }

  Fit { scales, starts, bases, forms, errors }
}

// One tile's base, form and error.
inline fn records(
  scales: [Words; 3],
  starts: [Words; 3],
  wear: Words,
  lane: Lane,
) -> (u64, u64, u64) {
  claim are_recorded(
    Tile { base: u32.wrap(result.0), form: u16.wrap(result.1) },
    scales,
    starts,
    wear,
    lane,
  )
  claim never panics
  claim result.1 & 15 == form.inkless
  claim result.2 == Tile { base: u32.wrap(result.0), form: u16.wrap(result.1) }.error()

  slack = slack_in(wear[lane])
  var base = slack << slack_shift, stored_as = u64(form.inkless), coarsest: u64 = 0
  for channel in 0..3 {
    scale = scales[channel][lane] & 7
    base |= ((starts[channel][lane] & 255) | offset_of(scale)) << (8 * channel)
    stored_as |= form.with_scale(scale, channel)
    coarsest = max(coarsest, grain_of(scale))
  }

  (base, stored_as, rounded_error(slack, coarsest))
}

// One word of each tile's body, which has the levels of a row in its top half and one in its
// bottom.
inline fn Fit.pairs(self, rows: Rows, channel: Int, y: Int) -> Words {
  require 0 <= channel < 3, 0 <= y < 4
  claim every k in 0..8 {
    every x in 0..side {
      byte_of(result[k], x)
        == level(rows[y][channel][side * k + x], @starts[channel][k], @scales[channel][k])
          + 16 * level(rows[y + 4][channel][side * k + x], @starts[channel][k], @scales[channel][k])
    }
  } by {
    strip.joined_nibbles(
      levels(rows[y][channel], @starts[channel], @scales[channel])[k],
      levels(rows[y + 4][channel], @starts[channel], @scales[channel])[k],
    )
  }

  var pairs = levels(rows[y][channel], @starts[channel], @scales[channel])
  lower = levels(rows[y + 4][channel], @starts[channel], @scales[channel])
  for k in 0..8 { pairs[k] |= lower[k] <<% 4 }
  pairs
}

inline fn store_levels(
  edit bytes: [u8],
  columns: Size,
  column: Size,
  rows: Rows,
  fit: Fit,
  lanes: Lanes,
) {
  proved require bytes.size == span(columns), column < columns, band.fits(lanes, column, columns)
  spec before = Band { bytes: old bytes, columns }
  claim has_levels(Band { bytes, columns }, before, column, rows, fit, lanes, 12)

  for channel in 0..3 {
    for y in 0..4 {
      invariant has_levels(
        Band { bytes, columns },
        before,
        column,
        rows,
        fit,
        lanes,
        4 * channel + y,
      )

      band.store_words(
        edit bytes,
        columns,
        4 * channel + y,
        column,
        fit.pairs(rows, channel, y),
        lanes,
      )
    }
  }
}

// Whether the first `count` words of the lanes' tiles have been stored, and nothing else has
// changed.
spec fn has_levels(
  now: Band,
  before: Band,
  first: Int,
  rows: Rows,
  fit: Fit,
  lanes: Lanes,
  count: Int,
) -> Bool {
  now.has_heads_of(before) and every word in 0..band.tile_words {
    every column in 0..now.columns {
      now.word(word, column)
        == if word < min(count, 12) and band.is_in(lanes, first, column) {
          fit.pairs(rows, word / 4, word % 4)[column - first]
        } else {
          before.word(word, column)
        }
    }
  }
}

// Each tile's lowest and highest value.
inline fn ends(rows: Rows, channel: Int) -> (Words, Words) {
  require 0 <= channel < 3
  claim every k in 0..8 {
    result.0[k] <= 255
      and result.1[k] <= 255
      and are_between(rows, channel, k, result.0[k], result.1[k])
  }

  var low = words_of(rows[0][channel]), high = words_of(rows[0][channel])
  for y in 1..side {
    invariant every done in 0..y {
      every k in 0..8 {
        every x in 0..side {
          byte_of(low[k], x) <= rows[done][channel][side * k + x] <= byte_of(high[k], x)
        }
      }
    }

    low = lower_bytes(low, words_of(rows[y][channel]))
    high = higher_bytes(high, words_of(rows[y][channel]))
  }

  (low, high) = (lowest_bytes(low), highest_bytes(high))
  for k in 0..8 { (low[k], high[k]) = (low[k] & 255, high[k] & 255) }
  (low, high)
}

inline fn levels(row: Plane, starts: Words, scales: Words) -> Words {
  claim every k in 0..8 {
    every x in 0..side {
      byte_of(result[k], x) == level(row[side * k + x], starts[k], scales[k])
    }
  }

  start_bytes = plane_of(starts)
  var steps = [u8(0); 64]
  for i in 0..64 { steps[i] = row[i] -% start_bytes[i / 8 * 8] }
  var words = words_of(steps)
  for k in 0..8 {
    words[k] = (words[k] >> pitch_of(scales[k])) & 0x0f0f_0f0f_0f0f_0f0f
  }

  prove every k in 0..8 {
    every x in 0..side {
      byte_of(words[k], x) == (steps[side * k + x] >> pitch_of(scales[k])) & 15
    }
  } by {
    shifted_down(words_of(steps)[k], u8(pitch_of(scales[k])))
  }

  prove every k in 0..8 { start_bytes[8 * k] == u8.wrap(starts[k]) }

  words
}
