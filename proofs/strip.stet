// That each stage of decoding a strip gives each lane what its own tile's fields say.

part of strip

proof fn kinds_cover(strip: Strip, kinds: Kinds, k: Lane) {
  spec at = form_at(strip.band.columns, strip.column)

  require kinds.forms == strip.band.bytes.load_le64(at) | strip.band.bytes.load_le64(at + 8)

  claim not strip.has(k) or kinds.cover(strip.tile(k).form)

  if strip.has(k) {
    spec (low, high) = (strip.band.bytes.load_le64(at), strip.band.bytes.load_le64(at + 8))
    prove strip.tile(k).form == u16.wrap((if k < 4 { low } else { high }) >> (16 * (k % 4)))

    union_covers(low, high, k % 4)
  }
}

proof fn union_covers(low: u64, high: u64, k: Int) {
  require 0 <= k < 4
  claim Kinds { forms: low | high }.cover(u16.wrap(low >> (16 * k)))
  claim Kinds { forms: low | high }.cover(u16.wrap(high >> (16 * k)))
}

// The pixel that `dealt` puts in this place. It's also the place that it puts this pixel in.
spec fn dealt_from(i: Int) -> Int { i / 4 % 4 * 16 + i / 16 * 4 + i % 4 }

proof fn dealing_is_undone(row: Pixels) {
  claim every i in 0..64 { interleaved(dealt(row))[i] == color_at(row, i) }
}

proof fn row_of_nibbles(tile: Tile, channel: Int, y: Line) {
  require 0 <= channel < 3

  spec word = tile.word(4 * channel + y % 4)
  claim every x in 0..side {
    byte_of((word >> (y & 4)) & 0x0f0f_0f0f_0f0f_0f0f, x)
      == nibble_of(tile.body[channel], side * y + x)
  }
}

spec fn level_of(tile: Tile, channel: Int, i: Int) -> u8 {
  require 0 <= channel < 3, 0 <= i < 64

  if tile.form & (form.ramps_flag | form.inks_flag) != 0 {
    nibble_of(tile.body[channel], i)
  } else {
    0
  }
}

spec fn ramp_value(tile: Tile, channel: Int, i: Int) -> u8 {
  require 0 <= channel < 3, 0 <= i < 64

  u8.wrap(channel_of(tile.base, channel) + (Int(level_of(tile, channel, i)) << tile.pitch(channel)))
}

spec fn ink_value(tile: Tile, channel: Int, i: Int) -> u8 {
  require 0 <= channel < 3, 0 <= i < 64

  if channel == 0 {
    return nibble_of(tile.body[0], i) + 16 * nibble_of(tile.body[1], i)
  }

  byte_of(tile.extra >> (8 * table_inks * (channel - 1)), nibble_of(tile.body[2], i) % 8)
}

spec fn Strip.is_ink(self, lane: Int, i: Int) -> Bool {
  require 0 <= i < 64

  @tile(lane).form & form.inks_flag != 0 and has(@tile(lane).marks, i)
}

spec fn Strip.has_firsts(self, plane: Plane, channel: Int) -> Bool {
  require 0 <= channel < 3

  every k in 0..8 {
    not @has(k) or every x in 0..side { plane[side * k + x] == channel_of(@tile(k).base, channel) }
  }
}

spec fn Strip.has_levels(self, levels: Words, channel: Int, y: Line) -> Bool {
  require 0 <= channel < 3

  every k in 0..8 {
    not @has(k) or every x in 0..side {
      byte_of(levels[k], x) == level_of(@tile(k), channel, side * y + x)
    }
  }
}

spec fn Strip.has_ramps(self, plane: Plane, channel: Int, y: Line) -> Bool {
  require 0 <= channel < 3

  every k in 0..8 {
    not @has(k) or every x in 0..side {
      plane[side * k + x] == ramp_value(@tile(k), channel, side * y + x)
    }
  }
}

proof fn ramps_add_up(
  strip: Strip,
  firsts: Plane,
  levels: Words,
  steps: Words,
  plane: Plane,
  channel: Int,
  y: Line,
) {
  require 0 <= channel < 3, strip.has_firsts(firsts, channel), strip.has_levels(levels, channel, y)
  require every k in 0..8 {
    not strip.has(k) or steps[k] == levels[k] <<% strip.tile(k).pitch(channel)
  }

  require every i in 0..64 { plane[i] == firsts[i] +% plane_of(steps)[i] }
  claim strip.has_ramps(plane, channel, y)

  prove every k in 0..8 {
    if strip.has(k) {
      every x in 0..side {
        byte_of(steps[k], x) == Int(byte_of(levels[k], x)) << strip.tile(k).pitch(channel)
      }
    }
  } by {
    shifted_up(levels[k], u8(strip.tile(k).pitch(channel)))
  }
}

pub proof fn joined_nibbles(low: u64, high: u64) {
  require every x in 0..8 { byte_of(low, x) < 16 and byte_of(high, x) < 16 }
  claim every x in 0..8 {
    byte_of(low | (high <<% 4), x) == byte_of(low, x) + 16 * byte_of(high, x)
  } by {
    cases x
  }
}

proof fn inks_looked_up(
  strip: Strip,
  levels: [Words; 3],
  marks: Words,
  blue: Words,
  k: Lane,
  x: Line,
  y: Line,
) {
  spec (tile, i, place) = (strip.tile(k), side * y + x, side * k + x)
  spec greens = strip.words(extra_word)
  spec at = (place & 48) + Int(places_in_word(plane_of(levels[2]))[place] & 15)

  require strip.has(k), every channel in 0..3 { strip.has_levels(levels[channel], channel, y) }
  require marks[k] == if tile.form & form.inks_flag != 0 { tile.marks >> (8 * y) } else { 0 }
  require blue[k] == levels[0][k] | (levels[1][k] <<% 4)

  claim (plane_of(marks)[place / 8 * 8] & (u8(1) << (place % 8)) != 0) == strip.is_ink(k, i)
  claim not strip.is_ink(k, i) or plane_of(blue)[place] == ink_value(tile, 0, i)
  claim not strip.is_ink(k, i) or greens[at] == ink_value(tile, 1, i)
  claim not strip.is_ink(k, i)
    or plane_of(shifted(words_of(greens), 8 * table_inks))[at] == ink_value(tile, 2, i)

  prove strip.has_levels(levels[0], 0, y),
    strip.has_levels(levels[1], 1, y),
    strip.has_levels(levels[2], 2, y)
  joined_nibbles(levels[0][k], levels[1][k])
  spec number = byte_of(levels[2][k], x) % 8
  prove at == 8 * k + number
}

proof fn only_firsts(strip: Strip, pixels: Pixels, y: Line, kinds: Kinds) {
  require not kinds.has(form.ramps_flag | form.inks_flag)
  require every channel in 0..3 { strip.has_firsts(pixels[channel], channel) }
  claim every k in 0..8 {
    not strip.decodes(k, kinds) or every channel in 0..3 {
      every x in 0..side {
        not strip.is_ink(k, side * y + x)
          and pixels[channel][side * k + x] == ramp_value(strip.tile(k), channel, side * y + x)
      }
    }
  }

  prove not kinds.has(form.ramps_flag) and not kinds.has(form.inks_flag)
  prove every k in 0..8 {
    not strip.decodes(k, kinds) or strip.tile(k).form & (form.ramps_flag | form.inks_flag) == 0
  }
}

proof fn gradient_has_row(strip: Strip, pixels: Pixels, k: Lane, y: Line, kinds: Kinds) {
  spec tile = strip.tile(k)

  require not strip.decodes(k, kinds) or every channel in 0..3 {
    every x in 0..side {
      i = side * y + x
      pixels[channel][side * k + x]
        == if strip.is_ink(k, i) {
          ink_value(tile, channel, i)
        } else {
          ramp_value(tile, channel, i)
        }
    }
  }

  claim not strip.decodes(k, kinds) or tile.kind() == form.palette or strip.has_row(pixels, k, y)

  if strip.decodes(k, kinds) and tile.kind() != form.palette {
    prove every channel in 0..3 {
      every x in 0..side {
        pixels[channel][side * k + x] == tile.value(no_slot, channel, side * y + x)
      }
    } by {
      gradient_value(tile, channel, side * y + x)
    }
  }
}

proof fn gradient_value(tile: Tile, channel: Int, i: Int) {
  require 0 <= channel < 3, 0 <= i < 64, tile.is_valid()
  require tile.form & form.apart_flag == 0, tile.kind() != form.palette
  claim tile.value(no_slot, channel, i)
    == if tile.form & form.inks_flag != 0 and has(tile.marks, i) {
      ink_value(tile, channel, i)
    } else {
      ramp_value(tile, channel, i)
    }

  prove every k in 0..4 { byte_of(tile.extra >> 32, k) == byte_of(tile.extra, 4 + k) }
}

spec fn looked_up(lower: Plane, upper: Plane, indexes: Plane, i: Int) -> u8 {
  require 0 <= i < 64

  at = i / 8 * 8 + indexes[i] % 8
  if indexes[i] & 8 != 0 { upper[at] } else { lower[at] }
}

// Whether the palettes' lanes of a plane have their values, and the others are as they were.
spec fn Strip.has_palettes(self, plane: Plane, before: Plane, channel: Int, y: Line) -> Bool {
  require 0 <= channel < 3

  every k in 0..8 {
    not @has(k) or every x in 0..side {
      (@tile(k).form & form.palette_flag != 0 or plane[side * k + x] == before[side * k + x])
        and (@tile(k).kind() != form.palette
          or plane[side * k + x] == @tile(k).value(no_slot, channel, side * y + x))
    }
  }
}

proof fn palette_value(tile: Tile, channel: Int, i: Int) {
  require 0 <= channel < 3, 0 <= i < 64, tile.kind() == form.palette

  spec index = nibble_of(tile.body[2], i)
  claim tile.value(no_slot, channel, i) == byte_of(tile.word(2 * channel + index / 8), index % 8)
}

proof fn palettes_looked_up(strip: Strip, plane: Plane, before: Plane, channel: Int, y: Line) {
  require 0 <= channel < 3

  spec (lower, upper) = (strip.words(2 * channel), strip.words(2 * channel + 1))
  spec (indexes, forms) = (plane_of(strip.nibbles(2, y)), plane_of(strip.forms()))

  require every i in 0..64 {
    plane[i]
      == if forms[i / 8 * 8] & 4 != 0 { looked_up(lower, upper, indexes, i) } else { before[i] }
  }

  claim strip.has_palettes(plane, before, channel, y)

  prove every k in 0..8 {
    not strip.has(k) or (forms[8 * k] & 4 != 0) == (strip.tile(k).form & form.palette_flag != 0)
  }

  prove every k in 0..8 {
    every x in 0..side {
      if strip.has(k) and strip.tile(k).kind() == form.palette {
        looked_up(lower, upper, indexes, side * k + x)
          == strip.tile(k).value(no_slot, channel, side * y + x)
      }
    }
  } by {
    palette_value(strip.tile(k), channel, side * y + x)
  }
}

proof fn approximate_pixels(tile: Tile, wear: PackedWear, pixels: u64) {
  require tile.is_valid(), is_wear_of(wear, tile)
  require pixels
    == if wear == 0 {
      0
    } else if tile.form & form.palette_flag != 0 {
      ~tile.word(exact_word)
    } else {
      ~tile.marks
    }

  claim every i in 0..64 { has(pixels, i) == is_approximate(tile, i) } by {
    prove byte_of(wear, 0) == tile.grain(0),
      byte_of(wear, 1) == tile.grain(1),
      byte_of(wear, 2) == tile.grain(2)
    prove (wear == 0)
      == (tile.error() == 0
        and tile.slack() == 0
        and tile.grain(0) + tile.grain(1) + tile.grain(2) == 0)
    prove tile.form & form.palette_flag != 0 or (wear == 0) == (tile.error() == 0)
    prove tile.kind() != form.solid or wear == 0

    // Those are the cases that decide whether a pixel is exact.
    unfold tile.is_exact(i)
  }
}

proof fn slack_is_dropped(tile: Tile, wear: PackedWear) {
  require is_wear_of(wear, tile)
  claim every number in 0..field_count {
    byte_of(without_slack(wear), number) == tight_byte(tile, number)
  }
}

proof fn loose_is_recorded(tile: Tile, pixels: Mask) {
  require tile.is_valid()
  claim loose_among(pixels, tile.extra, tile.spare, u64(tile.slack()))
    == pixels & tile.recorded_wear().loose
}
