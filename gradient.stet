// The approximate form of a tile. Red, green and blue each have a ramp of 16 levels that spans the
// tile's values, and each pixel picks a level on each ramp. A few pixels may be inks instead, which
// keep their exact colors and don't stretch the ramps.
//
// A ramp of grain g cuts 0 to 255 into cells of 2^g values, and shows each value as the middle of
// its cell. The cells are in the same places in every tile, and each lies wholly inside one cell of
// any coarser grain. So packing a pixel again, at the same grain or a coarser one, gives just what
// packing its true color would have given, and rounding errors don't pile up.
//
// A tile's grain can't go down while it has pixels that were rounded, and copies pass it on from
// tile to tile. So where the values are close together, a ramp cuts its cells finer than its grain,
// and shows each value as the start of its smaller cell. The middles of the coarse cells are among
// those starts, so what was rounded coarsely stays put, and the pixels beside it keep their detail.
// Rounding never takes a value out of its cell of 16, and a tile of a gentle picture, whose
// neighbors differ by at most 1, has values in at most two of those. So cells of 2 always span such
// a tile, however coarse some of its pixels are.

part proofs/gradient

import ./inks { Inks }
import ./pixels {
  Mask, Nibbles, Pixels, Plane, Words, byte_of, has, lower_bytes, lowest_bytes, nibble_of,
  pack_nibbles, plane_of, unpack_nibbles, words_of,
}

// At grain 4, a ramp's 16 cells cover every value.
pub const max_grain = 4
pub type Grain = u8 where it <= max_grain

pub const max_rounding_error = 8

// Arrays of three are in the order of a color's bytes: blue, green and red.
pub type Grains = [Grain; 3]

// A ramp's grain and its pitch, in 3 bits. Its levels are 2^pitch apart. Up to 4, the scale is both
// of those, and the other three scales have a finer pitch.
//
//   scale  0 1 2 3 4 5 6 7
//   grain  0 1 2 3 4 3 4 4
//   pitch  0 1 2 3 4 1 1 2
pub type Scale = u8 where it <= 7
pub type Scales = [Scale; 3]

// `first` is the value that each ramp shows for its level 0.
pub data Ramps { first: [u8; 3], scales: Scales }

// A gradient's table has room for this many inks. One with more is packed by crowded.stet.
pub const table_inks = 4

pub data Gradient {
  // Each pixel's blue, green and red levels. In their place, an ink pixel has the low and high
  // halves of its blue value, and the number of its ink.
  levels: [Nibbles; 3],
  // The set of pixels that are ink.
  inks: Mask,
  // From the lowest byte, each ink's green value, and then each one's red value.
  table: u64,
}

// The most that a value can be from the middle of its cell.
pub fn rounding_error(grain: Grain) -> u8 { (u8(1) << grain) >> 1 }

pub spec fn middle_of_cell(value: u8, grain: Grain) -> u8 {
  claim (Int(result) - value).abs() <= rounding_error(grain) <= max_rounding_error

  ((value >> grain) << grain) | rounding_error(grain)
}

// This and the next three take numbers that have been widened, so that they also work on a strip's
// vector of them.
pub inline fn grain_of(scale: u64) -> u64 {
  claim result <= 4

  (u64(0x4434_3210) >> (4 * (scale & 7))) & 7
}

pub inline fn pitch_of(scale: u64) -> u64 {
  claim result <= 4

  (u64(0x2114_3210) >> (4 * (scale & 7))) & 7
}

// How far into its cell a ramp shows a value.
pub inline fn offset_of(scale: u64) -> u64 { (u64(0x8_4210) >> (4 * (scale & 7))) & 15 }

// The scale for values that 16 cells of the grain `needed` span, in a tile that has been rounded to
// the grain `worn`. A finer pitch is at least 1, and two less than the grain, since 3 bits have no
// room for the others and they would be hardly any closer.
pub inline fn scale_for(needed: u64, worn: u64) -> u64 {
  require needed <= 7, worn <= 7
  claim needed > 4
    or worn > 4
    or result <= 7 and grain_of(result) == max(needed, worn) and pitch_of(result) >= needed

  pitch = max(needed, 1)
  if pitch + 2 <= worn { worn + pitch + 1 } else { max(needed, worn) }
}

// The scales of a tile that has no ramps, and only has to record its grains.
pub inline fn scales_of(grains: Grains) -> Scales { [grains[0], grains[1], grains[2]] }

// What a ramp shows for a value.
pub inline fn on_scale(value: u8, scale: Scale) -> u8 {
  claim (Int(result) - value).abs() <= rounding_error(u8(grain_of(scale))) <= max_rounding_error
  claim scale > 4 or result == middle_of_cell(value, scale)

  ((value >> pitch_of(scale)) << pitch_of(scale)) | u8(offset_of(scale))
}

// Rounding a value to the middle of its cell leaves no trace of how it was rounded before.
pub proof fn rounding_again_adds_no_error(value: u8, first: Scale, second: Grain) {
  require grain_of(first) <= second
  claim on_scale(on_scale(value, first), second) == on_scale(value, second)
}

// Whether a ramp starts on its scale, and one of its 16 cells has this value.
pub spec fn spans(first: u8, scale: Scale, value: u8) -> Bool {
  pitch = pitch_of(scale)
  first == on_scale(first, scale) and 0 <= Int(value >> pitch) - (first >> pitch) <= 15
}

pub spec fn Ramps.span(self, pixels: Pixels, inks: Mask) -> Bool {
  every channel in 0..3 {
    every i in 0..64 {
      has(inks, i) or spans(@first[channel], @scales[channel], pixels[channel][i])
    }
  }
}

// What a ramp shows for a level.
pub spec fn Ramps.value(self, channel: Int, level: u8) -> Int {
  require 0 <= channel < 3

  @first[channel] + (Int(level) << pitch_of(@scales[channel]))
}

// What a gradient is to show for a pixel.
pub spec fn rounded(pixels: Pixels, inks: Mask, scales: Scales, channel: Int, i: Int) -> u8 {
  require 0 <= channel < 3, 0 <= i < 64

  if has(inks, i) { pixels[channel][i] } else { on_scale(pixels[channel][i], scales[channel]) }
}

// Returns the finest ramps that span the pixels that aren't crisp, with grains of at least `worn`.
pub inline fn Ramps.spanning(pixels: Pixels, crisp: Mask, worn: Grains) -> Ramps {
  claim result.span(pixels, crisp)
  claim every channel in 0..3 { result.grains()[channel] >= worn[channel] }

  // The highest value is the complement of the lowest of the complements.
  var pairs = [[u64(0); 8]; 3]
  for channel in 0..3 {
    invariant every done in 0..channel { has_ends(pairs[done], pixels[done], crisp) }

    var values = [u8(0); 64], complements = [u8(0); 64]
    for i in 0..64 {
      values[i] = if has(crisp, i) { 255 } else { pixels[channel][i] }
      complements[i] = if has(crisp, i) { 255 } else { ~pixels[channel][i] }
    }

    pairs[channel] = fold(words_of(values), words_of(complements), 1)
    prove every i in 0..64 {
      byte_of(words_of(values)[i / 8], i % 8) == values[i]
        and byte_of(words_of(complements)[i / 8], i % 8) == complements[i]
    }
  }

  var lowest = fold(fold(pairs[0], pairs[1], 2), fold(pairs[2], pairs[2], 2), 4)
  proof folded_ends(pairs, pixels, crisp)
  lowest = lowest_bytes(lowest)

  var bytes = [u8(0); 16]
  for k in 0..8 { bytes[k] = u8.wrap(lowest[k]) }
  ends = bytes.load_le64(0) ^ 0xff00_ff00_ff00

  prove every k in 0..6 {
    byte_of(ends, k) == if k % 2 == 0 { bytes[k] } else { ~bytes[k] }
  }

  prove every channel in 0..3 {
    every i in 0..64 {
      has(crisp, i)
        or byte_of(ends, 2 * channel) <= pixels[channel][i] <= byte_of(ends, 2 * channel + 1)
    }
  }

  var ramps = Ramps { first: [0; 3], scales: [0; 3] }
  for channel in 0..3 {
    invariant every done in 0..channel {
      grain_of(ramps.scales[done]) >= worn[done] and every i in 0..64 {
        has(crisp, i) or spans(ramps.first[done], ramps.scales[done], pixels[done][i])
      }
    }

    (low, high) = (u8.wrap(ends >> (16 * channel)), u8.wrap(ends >> (16 * channel + 8)))
    scale = u8(scale_for(grain_spanning(low, high), worn[channel]))
    ramps.scales[channel] = scale
    ramps.first[channel] = on_scale(low, scale)
    proof spans_between(low, high, grain_spanning(low, high), scale)
  }

  ramps
}

// Six searches for a lowest value share their steps. This halves the words of each of two, and puts
// what's left of them side by side, in runs of `run` words.
inline fn fold(first: Words, second: Words, run: Int) -> Words {
  require run is 1 | 2 | 4
  claim every k in 0..8 {
    every x in 0..8 {
      words = if k & run == 0 { first } else { second }
      byte_of(result[k], x) == min(byte_of(words[k], x), byte_of(words[k ^ run], x))
    }
  }

  var near = [u64(0); 8], far = [u64(0); 8]
  for k in 0..8 {
    near[k] = if k & run == 0 { first[k] } else { second[k] }
  }

  for k in 0..8 {
    far[k] = if k & run == 0 { first[k ^ run] } else { second[k ^ run] }
  }

  lower_bytes(near, far)
}

// The finest grain at which 16 cells reach from one value to the other.
inline fn grain_spanning(low: u8, high: u8) -> Grain {
  claim Int(high >> result) - (low >> result) <= 15
  claim result == 0 or Int(high >> (result - 1)) - (low >> (result - 1)) > 15

  at_least = (u64(max(Int(high) - Int(low), 0)) >> 4).bit_width()
  u8(at_least + Int((Int(high) >> at_least) - (Int(low) >> at_least) > 15))
}

// `grain_spanning` again, for speed. This counts the grains that are too fine, which a vector can
// do for a whole strip. The first version is the quicker for one tile, and much the slower for
// eight.
pub inline fn lane_grain_spanning(low: u64, high: u64) -> u64 {
  require low <= 255
  claim result <= 4 and (high > 255 or (high >> result) <= (low >> result) + 15)
  claim high > 255 or result == grain_spanning(u8(low), u8(high))

  var grain: u64 = 0
  for finer in 0..4 { grain += u64((high >> finer) > (low >> finer) + 15) }
  grain
}

// The answer only means something for the values that the ramp spans.
pub inline fn Ramps.levels(self, pixels: Pixels, channel: Int) -> Plane {
  require 0 <= channel < 3
  claim every i in 0..64 {
    result[i] < 16
      and (not spans(@first[channel], @scales[channel], pixels[channel][i])
        or @value(channel, result[i]) == on_scale(pixels[channel][i], @scales[channel]))
  }

  pitch = @pitch(channel)
  start = @first[channel] -% u8(offset_of(@scales[channel]))
  var levels = [u8(0); 64]
  for i in 0..64 { levels[i] = pixels[channel][i] -% start }
  var words = words_of(levels)
  for k in 0..8 { words[k] = (words[k] >> pitch) & 0x0f0f_0f0f_0f0f_0f0f }
  prove every k in 0..8 {
    every x in 0..8 { byte_of(words[k], x) == (levels[8 * k + x] >> pitch) & 15 }
  } by {
    shifted_down(words_of(levels)[k], pitch)
  }

  prove every i in 0..64 {
    plane_of(words)[i] == level_of(@first[channel], @scales[channel], pixels[channel][i])
  } by {
    prove plane_of(words)[8 * (i / 8) + i % 8] == byte_of(words[i / 8], i % 8)
  }

  plane_of(words)
}

pub inline fn Ramps.grains(self) -> Grains {
  [u8(grain_of(@scales[0])), u8(grain_of(@scales[1])), u8(grain_of(@scales[2]))]
}

pub inline fn Ramps.pitch(self, channel: Int) -> Grain {
  require 0 <= channel < 3

  u8(pitch_of(@scales[channel]))
}

pub inline fn Ramps.is_rounded(self) -> Bool { @scales[0] | @scales[1] | @scales[2] != 0 }

pub inline fn Ramps.first_color(self) -> u32 {
  u32(@first[0]) | (u32(@first[1]) << 8) | (u32(@first[2]) << 16)
}

internal inline fn Gradient.of(pixels: Pixels, inks: Inks, ramps: Ramps) -> Gradient {
  require inks.count <= table_inks
  proved require inks.are_true_to(pixels), ramps.span(pixels, inks.pixels)
  claim result.inks == inks.pixels
  claim every i in 0..64 {
    not has(inks.pixels, i) or nibble_of(result.levels[2], i) == inks.numbers[i]
  }

  claim every channel in 0..3 {
    every i in 0..64 {
      result.value(ramps, channel, i) == rounded(pixels, inks.pixels, ramps.scales, channel, i)
    }
  }

  var levels = [ramps.levels(pixels, 0), ramps.levels(pixels, 1), ramps.levels(pixels, 2)]
  for i in 0..64 {
    invariant every j in 0..64 {
      every channel in 0..3 {
        levels[channel][j]
          == if j < i and has(inks.pixels, j) {
            ink_nibble(pixels, inks, channel, j)
          } else {
            ramps.levels(pixels, channel)[j]
          }
      }
    }

    is_ink = has(inks.pixels, i)
    levels[0][i] = if is_ink { pixels[0][i] & 15 } else { levels[0][i] }
    levels[1][i] = if is_ink { pixels[0][i] >> 4 } else { levels[1][i] }
    levels[2][i] = if is_ink { inks.numbers[i] } else { levels[2][i] }
  }

  colors = inks.colors(pixels)
  table = u64(colors.load_le32(16)) | (u64(colors.load_le32(32)) << 32)
  prove every k in 0..4 {
    byte_of(table, k) == colors[16 + k] and byte_of(table, 4 + k) == colors[32 + k]
  }

  prove every channel in 0..3 {
    every i in 0..64 { levels[channel][i] < 16 }
  }

  gradient = Gradient {
    levels: [pack_nibbles(levels[0]), pack_nibbles(levels[1]), pack_nibbles(levels[2])],
    inks: inks.pixels,
    table,
  }

  prove every channel in 0..3 {
    every i in 0..64 {
      gradient.value(ramps, channel, i) == rounded(pixels, inks.pixels, ramps.scales, channel, i)
    }
  } by {
    levels_give_values(gradient, pixels, inks, ramps, channel, i)
  }

  gradient
}

pub spec fn Gradient.value(self, ramps: Ramps, channel: Int, i: Int) -> u8 {
  require 0 <= channel < 3, 0 <= i < 64

  if not has(@inks, i) {
    return u8.wrap(ramps.value(channel, nibble_of(@levels[channel], i)))
  }

  if channel == 0 {
    return nibble_of(@levels[0], i) + 16 * nibble_of(@levels[1], i)
  }

  byte_of(@table, table_inks * (channel - 1) + nibble_of(@levels[2], i) % table_inks)
}

pub inline fn Gradient.pixels(self, ramps: Ramps) -> Pixels {
  claim every channel in 0..3 {
    every i in 0..64 { result[channel][i] == @value(ramps, channel, i) }
  }

  levels = [unpack_nibbles(@levels[0]), unpack_nibbles(@levels[1]), unpack_nibbles(@levels[2])]
  var pixels = levels
  for channel in 0..3 {
    invariant every done in 0..channel {
      every i in 0..64 {
        pixels[done][i] == u8.wrap(ramps.value(done, levels[done][i]))
      }
    }

    var words = words_of(levels[channel])
    for k in 0..8 { words[k] = words[k] <<% ramps.pitch(channel) }
    steps = plane_of(words)
    prove every i in 0..64 { steps[i] == Int(levels[channel][i]) << ramps.pitch(channel) } by {
      prove steps[8 * (i / 8) + i % 8] == byte_of(words[i / 8], i % 8)
      shifted_up(words_of(levels[channel])[i / 8], ramps.pitch(channel))
    }

    for i in 0..64 { pixels[channel][i] = ramps.first[channel] +% steps[i] }
  }

  var tables = [u8(0); 16]
  tables.store_le64(0, @table)
  prove every k in 0..8 { tables[k] == byte_of(@table, k) }
  spec ramped = pixels

  for i in 0..64 {
    invariant every channel in 0..3 {
      every j in 0..64 {
        pixels[channel][j] == if j < i { @value(ramps, channel, j) } else { ramped[channel][j] }
      }
    }

    (is_ink, number) = (has(@inks, i), levels[2][i] & 3)
    pixels[0][i] = if is_ink { levels[0][i] | (levels[1][i] <<% 4) } else { pixels[0][i] }
    pixels[1][i] = if is_ink { tables[number] } else { pixels[1][i] }
    pixels[2][i] = if is_ink { tables[table_inks + number] } else { pixels[2][i] }
  }

  pixels
}
