// The approximate form of a tile. Red, green and blue each have a ramp of 16 levels that spans the
// tile's values, and each pixel picks a level on each ramp. A few pixels may be inks instead, which
// keep their exact colors and don't stretch the ramps.
//
// A ramp of grain g cuts 0 to 255 into cells of 2^g values, and shows each value as the middle of
// its cell. The cells are in the same places in every tile, and each lies wholly inside one cell of
// any coarser grain. So packing a pixel again, at the same grain or a coarser one, gives just what
// packing its true color would have given, and rounding errors don't pile up.

import ./inks { Inks }
import ./pixels {
  Mask, Nibbles, Pixels, Plane, Words, has, lower_bytes, shifted, pack_nibbles, plane_of,
  unpack_nibbles, words_of,
}

// At grain 4, a ramp's 16 cells cover every value.
pub type Grain = u8 where it <= 4

pub const max_rounding_error = 8

// Arrays of three are in the order of a color's bytes: blue, green and red.
pub type Grains = [Grain; 3]

// `first` is the value that each ramp shows for its level 0.
pub data Ramps { first: [u8; 3], grains: Grains }

// A gradient's table has room for this many inks. One with more is packed by crowded.stet.
pub const table_inks = 4

pub data Gradient {
  // Each pixel's blue, green and red levels. In their place, an ink pixel has the low and high
  // halves of its blue value, and the number of its ink.
  levels: [Nibbles; 3],
  // The set of pixels that are ink.
  inks: Mask,
  // From the lowest byte, each ink's green value, and then each one's red value.
  table: u64,
}

// The most that a value can be from the middle of its cell.
pub fn rounding_error(grain: Grain) -> u8 { (u8(1) << grain) >> 1 }

fn middle_of_cell(value: u8, grain: Grain) -> u8 {
  claim (Int(result) - value).abs() <= rounding_error(grain) <= max_rounding_error

  ((value >> grain) << grain) | rounding_error(grain)
}

// However often a value is rounded, only the coarsest grain matters.
pub proof fn rounding_again_adds_no_error(value: u8, first: Grain, second: Grain) {
  require first <= second
  claim middle_of_cell(middle_of_cell(value, first), second) == middle_of_cell(value, second)
}

// Returns the finest ramps that span the pixels that aren't crisp, and are no finer than `finest`.
pub inline fn Ramps.spanning(pixels: Pixels, crisp: Mask, finest: Grains) -> Ramps {
  claim every channel in 0..3 { result.grains[channel] >= finest[channel] }

  // The highest value is the complement of the lowest of the complements.
  var pairs = [[u64(0); 8]; 3]
  for channel in 0..3 {
    var values = [u8(0); 64], complements = [u8(0); 64]
    for i in 0..64 {
      values[i] = if has(crisp, i) { 255 } else { pixels[channel][i] }
      complements[i] = if has(crisp, i) { 255 } else { ~pixels[channel][i] }
    }

    pairs[channel] = fold(words_of(values), words_of(complements), 1)
  }

  var lowest = fold(fold(pairs[0], pairs[1], 2), fold(pairs[2], pairs[2], 2), 4)
  for step in 0..3 { lowest = lower_bytes(lowest, shifted(lowest, 32 >> step)) }

  var bytes = [u8(0); 16]
  for k in 0..8 { bytes[k] = u8.wrap(lowest[k]) }
  ends = bytes.load_le64(0) ^ 0xff00_ff00_ff00

  var ramps = Ramps { first: [0; 3], grains: finest }
  for channel in 0..3 {
    (low, high) = (u8.wrap(ends >> (16 * channel)), u8.wrap(ends >> (16 * channel + 8)))
    grain = max(finest[channel], grain_spanning(low, high))
    ramps.grains[channel] = grain
    ramps.first[channel] = middle_of_cell(low, grain)
  }

  ramps
}

// Six searches for a lowest value share their steps. This halves the words of each of two, and puts
// what's left of them side by side, in runs of `run` words.
inline fn fold(first: Words, second: Words, run: Int) -> Words {
  require run is 1 | 2 | 4

  var near = [u64(0); 8], far = [u64(0); 8]
  for k in 0..8 {
    near[k] = if k & run == 0 { first[k] } else { second[k] }
  }

  for k in 0..8 {
    far[k] = if k & run == 0 { first[k ^ run] } else { second[k ^ run] }
  }

  lower_bytes(near, far)
}

// The finest grain at which 16 cells reach from one value to the other.
inline fn grain_spanning(low: u8, high: u8) -> Grain {
  claim Int(high >> result) - (low >> result) <= 15
  claim result == 0 or Int(high >> (result - 1)) - (low >> (result - 1)) > 15

  at_least = (u64(max(Int(high) - Int(low), 0)) >> 4).bit_width()
  u8(at_least + Int((Int(high) >> at_least) - (Int(low) >> at_least) > 15))
}

// The answer only means something for the values that the ramp spans.
pub inline fn Ramps.levels(self, pixels: Pixels, channel: Int) -> Plane {
  require 0 <= channel < 3

  grain = @grains[channel]
  start = @first[channel] -% rounding_error(grain)
  var levels = [u8(0); 64]
  for i in 0..64 { levels[i] = pixels[channel][i] -% start }
  var words = words_of(levels)
  for k in 0..8 { words[k] = (words[k] >> grain) & 0x0f0f_0f0f_0f0f_0f0f }
  plane_of(words)
}

pub inline fn Ramps.is_rounded(self) -> Bool { @grains[0] | @grains[1] | @grains[2] != 0 }

pub inline fn Ramps.first_color(self) -> u32 {
  u32(@first[0]) | (u32(@first[1]) << 8) | (u32(@first[2]) << 16)
}

pub inline fn Gradient.of(pixels: Pixels, inks: Inks, ramps: Ramps) -> Gradient {
  require inks.count <= table_inks

  var levels = [ramps.levels(pixels, 0), ramps.levels(pixels, 1), ramps.levels(pixels, 2)]
  for i in 0..64 {
    is_ink = has(inks.pixels, i)
    levels[0][i] = if is_ink { pixels[0][i] & 15 } else { levels[0][i] }
    levels[1][i] = if is_ink { pixels[0][i] >> 4 } else { levels[1][i] }
    levels[2][i] = if is_ink { inks.numbers[i] } else { levels[2][i] }
  }

  colors = inks.colors(pixels)
  table = u64(colors.load_le32(16)) | (u64(colors.load_le32(32)) << 32)
  Gradient {
    levels: [pack_nibbles(levels[0]), pack_nibbles(levels[1]), pack_nibbles(levels[2])],
    inks: inks.pixels,
    table,
  }
}

pub inline fn Gradient.pixels(self, ramps: Ramps) -> Pixels {
  levels = [unpack_nibbles(@levels[0]), unpack_nibbles(@levels[1]), unpack_nibbles(@levels[2])]
  var pixels = levels
  for channel in 0..3 {
    var words = words_of(levels[channel])
    for k in 0..8 { words[k] = words[k] <<% ramps.grains[channel] }
    steps = plane_of(words)
    for i in 0..64 { pixels[channel][i] = ramps.first[channel] +% steps[i] }
  }

  var tables = [u8(0); 16]
  tables.store_le64(0, @table)
  for i in 0..64 {
    (is_ink, number) = (has(@inks, i), levels[2][i] & 3)
    pixels[0][i] = if is_ink { levels[0][i] | (levels[1][i] <<% 4) } else { pixels[0][i] }
    pixels[1][i] = if is_ink { tables[number] } else { pixels[1][i] }
    pixels[2][i] = if is_ink { tables[table_inks + number] } else { pixels[2][i] }
  }

  pixels
}
