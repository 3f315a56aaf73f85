// That each lane of a strip is rounded as a gradient of its own would be.

part of inkless

proof fn more_hashes(seen: u32, rows: Rows, y: Int, k: Int) {
  require 0 <= y < side, 0 <= k < 16, are_hashes(seen, lane_of(rows, k / 2))
  claim are_hashes(seen | hash_bits(rows[y])[k], lane_of(rows, k / 2))

  prove every i in 4 * k..4 * k + 4 {
    color_at(rows[y], i) == color_at(lane_of(rows, k / 2), side * y + i % side)
  }
}

proof fn pair_is_doubled(both: Plane, seen: [u32; 16], k: Lane) {
  require every j in 0..16 { both.load_le32(4 * j) == seen[j] | seen[j ^ 1] }
  claim u32.wrap(both.load_le64(8 * k)) == seen[2 * k] | seen[2 * k + 1]
  claim both.load_le64(8 * k) >> 32 == seen[2 * k] | seen[2 * k + 1]

  prove (2 * k) ^ 1 == 2 * k + 1 and (2 * k + 1) ^ 1 == 2 * k
}

proof fn doubled_hashes(both: u64, left: u32, right: u32, pixels: Pixels) {
  require are_hashes(left, pixels), are_hashes(right, pixels)
  require u32.wrap(both) == left | right, both >> 32 == left | right
  claim both.count_ones() <= 2 * max_colors or not has_few_colors(pixels)

  halves_add_up(both)
  many_hashes(left | right, pixels)
}

proof fn halves_add_up(word: u64) {
  claim word.count_ones() == u32.wrap(word).count_ones() + u32.wrap(word >> 32).count_ones() by bits
}

spec fn are_between(rows: Rows, channel: Int, lane: Lane, low: Int, high: Int) -> Bool {
  require 0 <= channel < 3

  every y in 0..side {
    every x in 0..side { low <= rows[y][channel][side * lane + x] <= high }
  }
}

spec fn level(value: u8, start: u64, scale: u64) -> u8 {
  opaque

  claim result < 16

  ((value -% u8.wrap(start)) >> pitch_of(scale)) & 15
}

spec fn first_of(start: u64, scale: u64) -> u8 { u8.wrap(start) | u8(offset_of(scale)) }

// Whether a ramp's grain is no finer than the lane's wear, and each of its values has the right
// level on it.
spec fn is_fitted(
  scale: u64,
  start: u64,
  rows: Rows,
  wear: PackedWear,
  channel: Int,
  lane: Lane,
) -> Bool {
  opaque

  require 0 <= channel < 3

  byte_of(wear, channel) > 4
    or scale <= 7 and byte_of(wear, channel) <= grain_of(scale) and every y in 0..side {
      every x in 0..side {
        value = rows[y][channel][side * lane + x]
        first_of(start, scale) + (Int(level(value, start, scale)) << pitch_of(scale))
          == on_scale(value, u8(scale))
      }
    }
}

spec fn are_fitted(
  scales: Words,
  starts: Words,
  rows: Rows,
  wear: Words,
  channel: Int,
  count: Int,
) -> Bool {
  require 0 <= channel < 3

  every k in 0..min(count, 8) { is_fitted(scales[k], starts[k], rows, wear[k], channel, k) }
}

proof fn level_is_right(low: u8, high: u8, finest: Grain, scale: Scale, value: u8) {
  require Int(high >> finest) - (low >> finest) <= 15,
    finest <= pitch_of(scale),
    low <= value <= high

  spec start = u64((low >> pitch_of(scale)) << pitch_of(scale))
  claim first_of(start, scale) + (Int(level(value, start, scale)) << pitch_of(scale))
    == on_scale(value, scale)
}

proof fn ramp_is_fitted(
  low: u64,
  high: u64,
  scale: u64,
  rows: Rows,
  wear: PackedWear,
  channel: Int,
  lane: Lane,
) {
  require 0 <= channel < 3, low <= 255, high <= 255, are_between(rows, channel, lane, low, high)
  require scale == scale_for(lane_grain_spanning(low, high), grain_in(wear, channel))
  claim is_fitted(scale, (low >> pitch_of(scale)) << pitch_of(scale), rows, wear, channel, lane)

  spec start = (low >> pitch_of(scale)) << pitch_of(scale)
  if byte_of(wear, channel) <= 4 {
    prove every y in 0..side {
      every x in 0..side {
        value = rows[y][channel][side * lane + x]
        first_of(start, scale) + (Int(level(value, start, scale)) << pitch_of(scale))
          == on_scale(value, u8(scale))
      }
    } by {
      level_is_right(
        u8(low),
        u8(high),
        u8(lane_grain_spanning(low, high)),
        u8(scale),
        rows[y][channel][side * lane + x],
      )
    }
  }
}

spec fn are_recorded(
  tile: Tile,
  scales: [Words; 3],
  starts: [Words; 3],
  wear: Words,
  lane: Lane,
) -> Bool {
  tile.form & (form.kind_bits | form.waiting_flag) == form.inkless
    and tile.slack() == byte_of(wear[lane], slack_byte)
    and every channel in 0..3 {
      tile.scale(channel) == scales[channel][lane] & 7
        and channel_of(tile.base, channel) == first_of(starts[channel][lane], scales[channel][lane])
    }
}

spec fn is_stored(tile: Tile, fit: Fit, rows: Rows, worn: Worn, lane: Lane) -> Bool {
  tile.base == u32.wrap(fit.bases[lane])
    and tile.form == u16.wrap(fit.forms[lane])
    and tile.marks == 0
    and tile.extra == worn.loose[lane]
    and tile.spare == spare_for(worn.loose[lane])
    and every word in 0..12 { tile.word(word) == fit.pairs(rows, word / 4, word % 4)[lane] }
}

proof fn lane_is_stored(
  now: Band,
  worded: Band,
  leveled: Band,
  before: Band,
  first: Size,
  column: Size,
  rows: Rows,
  fit: Fit,
  worn: Worn,
  lanes: Lanes,
) {
  require column < now.columns,
    band.is_in(lanes, first, column),
    now.has_words_of(worded),
    leveled.columns == now.columns
  require has_levels(leveled, before, first, rows, fit, lanes, 12)
  require every word in 0..12 { worded.word(word, column) == leveled.word(word, column) }
  require worded.word(marks_word, column) == 0,
    worded.word(extra_word, column) == worn.loose[column - first]
  require now.spare(column) == spare_for(worn.loose[column - first]),
    now.base(column) == u32.wrap(fit.bases[column - first]),
    now.form(column) == u16.wrap(fit.forms[column - first])
  claim is_stored(now.tile(column), fit, rows, worn, column - first)

  prove every word in 0..band.tile_words { now.word(word, column) == worded.word(word, column) }

  prove now.word(marks_word, column) == 0

  prove now.word(extra_word, column) == worded.word(extra_word, column)
}

proof fn fitted_tile_rounds(
  tile: Tile,
  fit: Fit,
  rows: Rows,
  worn: Worn,
  lane: Lane,
  error_limit: u8,
) {
  require is_stored(tile, fit, rows, worn, lane),
    worn.is_valid(lane),
    fit.errors[lane] <= error_limit
  require (fit.bases[lane], fit.forms[lane], fit.errors[lane])
    == records(fit.scales, fit.starts, worn.wear, lane)
  require every channel in 0..3 {
    are_fitted(fit.scales[channel], fit.starts[channel], rows, worn.wear, channel, 8)
  }

  claim is_rounding_of(tile, rows, worn, lane) and tile.is_within(error_limit)

  prove are_recorded(tile, fit.scales, fit.starts, worn.wear, lane) and tile.error() <= error_limit
  prove every channel in 0..3 {
    fit.scales[channel][lane] <= 7
      and byte_of(worn.wear[lane], channel) <= grain_of(fit.scales[channel][lane])
  } by {
    unfold is_fitted(
      fit.scales[channel][lane],
      fit.starts[channel][lane],
      rows,
      worn.wear[lane],
      channel,
      lane,
    )
  }

  prove every channel in 0..3 { tile.scale(channel) == fit.scales[channel][lane] }

  unfold tile.is_valid()
  unfold tile.recorded_wear()
  prove every channel in 0..3 { tile.recorded_wear().grains[channel] == tile.grain(channel) } by {
    cases channel
  }

  prove every channel in 0..3 {
    every i in 0..64 {
      tile.value(no_slot, channel, i)
        == on_scale(lane_of(rows, lane)[channel][i], tile.scale(channel))
    }
  } by {
    fitted_value(tile, fit, rows, worn.wear[lane], lane, channel, i)
  }

  prove every i in 0..64 {
    not tile.is_crisp(i) and tile.is_exact(i) == (tile.error() == 0)
  }

  spec (wear, before) = (tile.recorded_wear(), worn.at(lane))
  prove wear.slack == before.slack and wear.loose == before.trimmed().loose
  prove wear.error == before.error_after_rounding(wear.grains)
  prove every channel in 0..3 {
    wear.grains[channel] >= before.grains[channel]
      and tile.recorded_ramps().scales[channel] == tile.scale(channel)
  } by {
    cases channel
  }
}

proof fn fitted_value(
  tile: Tile,
  fit: Fit,
  rows: Rows,
  wear: PackedWear,
  lane: Lane,
  channel: Int,
  i: Int,
) {
  require 0 <= channel < 3, 0 <= i < 64, tile.kind() == form.inkless, tile.marks == 0

  spec (scale, start) = (fit.scales[channel][lane], fit.starts[channel][lane])

  require byte_of(wear, channel) <= 4,
    scale <= 7,
    is_fitted(scale, start, rows, wear, channel, lane)
  require tile.scale(channel) == scale, channel_of(tile.base, channel) == first_of(start, scale)
  require tile.word(4 * channel + i / side % 4) == fit.pairs(rows, channel, i / side % 4)[lane]

  spec value = rows[i / side][channel][side * lane + i % side]
  claim tile.value(no_slot, channel, i) == on_scale(value, u8(scale))

  prove tile.body[channel][i % 32] == byte_of(tile.word(4 * channel + i / side % 4), i % side)
  prove nibble_of(tile.body[channel], i) == level(value, start, scale) by { cases i < 32 }
  prove tile.recorded_ramps().first[channel] == first_of(start, scale) by { cases channel }
  unfold is_fitted(scale, start, rows, wear, channel, lane)
  unfold tile.value(no_slot, channel, i)
}
