// The approximate form of a tile. Red, green and blue each have a ramp of 16 levels that spans the
// tile's values, and each pixel picks a level on each ramp. A few pixels may be inks instead, which
// keep their exact colors and don't stretch the ramps.
//
// A ramp of grain g cuts 0 to 255 into cells of 2^g values, and shows each value as the middle of
// its cell. The cells are in the same places in every tile, and each lies wholly inside one cell of
// any coarser grain. So packing a pixel again, at the same grain or a coarser one, gives just what
// packing its true color would have given, and rounding errors don't pile up.

import masks
import ./inks { Inks, max_inks }
import ./pixels {
  Line, Mask, Nibbles, Pixels, Plane, Unaligned, Words, has, pack_nibbles, pixels_like, plane_of,
  repeated, side, unpack_nibbles, words_of,
}

// At grain 4, a ramp's 16 cells cover every value.
pub type Grain = u8 where it <= 4

pub const max_rounding_error = 8

// Arrays of three are in the order of a color's bytes: blue, green and red.
pub type Grains = [Grain; 3]

// `first` is the value that each ramp shows for its level 0.
pub data Ramps { first: [u8; 3], grains: Grains }

// This leaves room for one ink even if only one pixel uses it.
const shared_bytes = 66

// A patch of this many pixels frees more bytes than its color takes.
const min_patch_size = 4

// The ramps' grains are part of the tile's wear, so they're kept there and passed in.
pub type Gradient {
  first: [u8; 3],
  // Each pixel's red level, or the number of its ink.
  nibbles: Nibbles,
  // From the front, a byte for each pixel that isn't ink, with its green and blue levels. From the
  // back, 3 bytes for each ink.
  shared: [u8; shared_bytes],
  // The set of pixels that are ink.
  inks: Unaligned,
  // The inks with lower numbers than this are those of the crisp pixels.
  crisp_inks: u8,
}

// The most that a value can be from the middle of its cell.
pub fn rounding_error(grain: Grain) -> u8 { (u8(1) << grain) >> 1 }

fn middle_of_cell(value: u8, grain: Grain) -> u8 {
  claim (Int(result) - value).abs() <= rounding_error(grain) <= max_rounding_error

  ((value >> grain) << grain) | rounding_error(grain)
}

// However often a value is rounded, only the coarsest grain matters.
pub proof fn rounding_again_adds_no_error(value: u8, first: Grain, second: Grain) {
  require first <= second
  claim middle_of_cell(middle_of_cell(value, first), second) == middle_of_cell(value, second)
}

// Returns the finest ramps that span the pixels that aren't crisp, and are no finer than `finest`.
pub inline fn Ramps.spanning(pixels: Pixels, crisp: Mask, finest: Grains) -> Ramps {
  // The highest value is the complement of the lowest of the complements.
  var pairs = [[u64(0); 8]; 3]
  for channel in 0..3 {
    var values = [u8(0); 64], complements = [u8(0); 64]
    for i in 0..64 {
      values[i] = if has(crisp, i) { 255 } else { pixels[channel][i] }
      complements[i] = if has(crisp, i) { 255 } else { ~pixels[channel][i] }
    }

    pairs[channel] = fold(words_of(values), words_of(complements), 1)
  }

  var lowest = fold(fold(pairs[0], pairs[1], 2), fold(pairs[2], pairs[2], 2), 4)
  for step in 0..3 {
    var shifted = copy lowest
    for k in 0..8 { shifted[k] >>= 32 >> step }
    lowest = lower_bytes(lowest, shifted)
  }

  var ends = [u8(0); 8]
  for k in 0..8 { ends[k] = u8.wrap(lowest[k]) }

  var ramps = Ramps { first: [0; 3], grains: finest }
  for channel in 0..3 {
    (low, high) = (ends[2 * channel], ~ends[2 * channel + 1])
    grain = max(finest[channel], grain_spanning(low, high))
    ramps.grains[channel] = grain
    ramps.first[channel] = middle_of_cell(low, grain)
  }

  ramps
}

// Six searches for a lowest value share their steps. This halves the words of each of two, and puts
// what's left of them side by side, in runs of `run` words.
inline fn fold(first: Words, second: Words, run: Int) -> Words {
  require run is 1 | 2 | 4

  var near = [u64(0); 8], far = [u64(0); 8]
  for k in 0..8 {
    near[k] = if k & run == 0 { first[k] } else { second[k] }
  }

  for k in 0..8 {
    far[k] = if k & run == 0 { first[k ^ run] } else { second[k ^ run] }
  }

  lower_bytes(near, far)
}

inline fn lower_bytes(first: Words, second: Words) -> Words {
  var lower = plane_of(first)
  other = plane_of(second)
  for i in 0..64 { lower[i] = min(lower[i], other[i]) }
  words_of(lower)
}

// The finest grain at which 16 cells reach from one value to the other.
inline fn grain_spanning(low: u8, high: u8) -> Grain {
  claim Int(high >> result) - (low >> result) <= 15
  claim result == 0 or Int(high >> (result - 1)) - (low >> (result - 1)) > 15

  at_least = u8(8 - (high.saturating_sub(low) >> 4).leading_zeros())
  at_least + u8(Int(high >> at_least) - Int(low >> at_least) > 15)
}

// The answer only means something for the values that the ramp spans.
inline fn Ramps.levels(self, pixels: Pixels, channel: Int) -> Plane {
  require 0 <= channel < 3

  grain = @grains[channel]
  start = @first[channel] -% rounding_error(grain)
  var levels = [u8(0); 64]
  for i in 0..64 { levels[i] = pixels[channel][i] -% start }
  var words = words_of(levels)
  for k in 0..8 { words[k] = (words[k] >> grain) & 0x0f0f_0f0f_0f0f_0f0f }
  plane_of(words)
}

// Whether a gradient has room for this many inks, given how many pixels they cover.
pub inline fn has_room_for(inks: Size, ink_pixels: Size) -> Bool {
  64 - ink_pixels + 3 * inks <= shared_bytes
}

// `crisp_inks` are those of the crisp pixels, and there has to be room for them.
//
// Any flat patches among the other exact pixels become inks too. Otherwise the white behind a
// picture's text would be rounded here, and show as a gray square among the exact tiles around it.
pub inline fn Gradient.of(pixels: Pixels, crisp_inks: Inks, exact: Mask, ramps: Ramps) -> Gradient {
  var inks = crisp_inks
  loose = exact & ~inks.pixels
  var patches = if ramps.grains == [0, 0, 0] { 0 } else { loose & repeated(pixels) }
  while patches != 0 and inks.count < max_inks {
    decreases patches

    place = masks.first_set_bit(patches)
    patch = loose & pixels_like(pixels, place)
    if patch.count_ones() >= min_patch_size { inks.add(place, patch) }
    patches = masks.clear_first_set_bit(patches) & ~patch
  }

  (blue, green, red) = (ramps.levels(pixels, 0), ramps.levels(pixels, 1), ramps.levels(pixels, 2))
  var nibbles = [u8(0); 64], shared = [u8(0); shared_bytes]
  for i in 0..64 {
    nibbles[i] = if has(inks.pixels, i) { inks.numbers[i] } else { red[i] }
    shared[i] = (green[i] <<% 4) | blue[i]
  }

  if inks.count > 0 {
    var used = 0
    for i in 0..64 {
      shared[used] = shared[i]
      used += Int((~inks.pixels >> i) & 1)
    }

    for number, place in inks.places[..inks.count] {
      at = shared_bytes - 3 * (number + 1)
      for channel in 0..3 { shared[at + channel] = pixels[channel][place] }
    }
  }

  Gradient {
    first: ramps.first,
    nibbles: pack_nibbles(nibbles),
    shared,
    inks: inks.pixels.le_bytes(),
    crisp_inks: u8(crisp_inks.count),
  }
}

pub fn Gradient.ink_pixels(self) -> Mask { @inks.load_le64(0) }

pub inline fn Gradient.crisp_pixels(self) -> Mask {
  if @crisp_inks == 0 { return 0 }

  nibbles = unpack_nibbles(@nibbles)
  @ink_pixels() & masks.bitmask_x64(i => nibbles[i] < @crisp_inks)
}

pub inline fn Gradient.read_row(self, y: Line, grains: Grains, edit out: [u32]) {
  require out.size == side

  inks = @ink_pixels()
  nibbles = @nibbles.load_le64(side * (y % 4)) >> (y & 4)
  row_inks = u8.wrap(inks >> (side * y))
  var at = side * y - (inks & ((u64(1) << (side * y)) - 1)).count_ones()
  if row_inks == 0 {
    levels = @shared[at..at + side]
    for x in 0..side {
      out[x] = @ramp_color(u32((nibbles >> (8 * x)) & 15), levels[x], grains)
    }

    return
  }

  for x in 0..side {
    nibble = u32((nibbles >> (8 * x)) & 15)
    is_ink = (row_inks >> x) & 1 == 1
    ink = @shared.load_le32(shared_bytes - 4 - 3 * Int(nibble)) >> 8
    ramp = @ramp_color(nibble, @shared[at], grains)
    out[x] = if is_ink { ink } else { ramp }
    at += Int(not is_ink)
  }
}

inline fn Gradient.ramp_color(self, red: u32, green_and_blue: u8, grains: Grains) -> u32 {
  require red < 16

  first = u32(@first[0]) | (u32(@first[1]) << 8) | (u32(@first[2]) << 16)
  green = u32(green_and_blue >> 4)
  blue = u32(green_and_blue & 15)
  first + (blue << grains[0]) + (green << (8 + grains[1])) + (red << (16 + grains[2]))
}
