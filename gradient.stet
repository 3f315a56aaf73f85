// The approximate form of a tile. Red, green and blue each have a ramp of 16 levels that spans the
// tile's values, and each pixel picks a level on each ramp. A few pixels may be inks instead, which
// keep their exact colors and don't stretch the ramps.
//
// A ramp of grain g cuts 0 to 255 into cells of 2^g values, and shows each value as the middle of
// its cell. The cells are in the same places in every tile, and each lies wholly inside one cell of
// any coarser grain. So packing a pixel again, at the same grain or a coarser one, gives just what
// packing its true color would have given, and rounding errors don't pile up.

import masks
import ./pixels { Line, Mask, Colors, Unaligned, channel_of, pack_nibbles, pixels_of_color, side }

// At grain 4, a ramp's 16 cells cover every value.
pub type Grain = u8 where it <= 4

pub const max_rounding_error = 8

// Arrays of three are in the order of a color's bytes: blue, green and red.
pub type Grains = [Grain; 3]

// `first` is the value that each ramp shows for its level 0.
pub data Ramps { first: [u8; 3], grains: Grains }

const max_inks = 16

// This leaves room for one ink even if only one pixel uses it.
const shared_bytes = 66

// A patch of this many pixels frees more bytes than its color takes.
const min_patch_size = 4

// The ramps' grains are part of the tile's wear, so they're kept there and passed in.
pub type Gradient {
  first: [u8; 3],
  // Each pixel's red level, or the number of its ink.
  nibbles: [u8; 32],
  // From the front, a byte for each pixel that isn't ink, with its green and blue levels. From the
  // back, 3 bytes for each ink.
  shared: [u8; shared_bytes],
  // The set of pixels that are ink.
  inks: Unaligned,
  // The inks with lower numbers than this are those of the crisp pixels.
  crisp_inks: u8,
}

// The most that a value can be from the middle of its cell.
pub fn rounding_error(grain: Grain) -> u8 { (u8(1) << grain) >> 1 }

fn middle_of_cell(value: u8, grain: Grain) -> u8 {
  claim (Int(result) - value).abs() <= rounding_error(grain) <= max_rounding_error

  ((value >> grain) << grain) | rounding_error(grain)
}

// However often a value is rounded, only the coarsest grain matters.
pub proof fn rounding_again_adds_no_error(value: u8, first: Grain, second: Grain) {
  require first <= second
  claim middle_of_cell(middle_of_cell(value, first), second) == middle_of_cell(value, second)
}

// Returns the finest ramps that span the pixels that aren't crisp, and are no finer than `finest`.
pub simd fn Ramps.spanning(pixels: Colors, crisp: Mask, finest: Grains) -> Ramps {
  // A pixel that's spanned anyway stands in for each crisp one, so that the loop below has no test.
  var spanned = pixels
  if crisp != 0 and ~crisp != 0 {
    stand_in = pixels[masks.first_set_bit(~crisp)]
    for i in 0..64 {
      spanned[i] = if (crisp >> i) & 1 == 1 { stand_in } else { pixels[i] }
    }
  }

  var ramps = Ramps { first: [0; 3], grains: finest }
  for channel in 0..3 {
    var low: u8 = 255, high: u8 = 0
    for i in 0..64 {
      low = min(low, channel_of(spanned[i], channel))
      high = max(high, channel_of(spanned[i], channel))
    }

    var grain = finest[channel]
    while (high >> grain) - (low >> grain) > 15 { grain += 1 }
    ramps.grains[channel] = grain
    ramps.first[channel] = middle_of_cell(low, grain)
  }

  ramps
}

// The answer only means something for a color that the ramps span.
inline fn Ramps.level(self, color: u32, channel: Int) -> u8 {
  require 0 <= channel < 3

  grain = @grains[channel]
  ((channel_of(color, channel) >> grain) -% (@first[channel] >> grain)) & 15
}

// The inks of a gradient that's being built.
type Inks { pixels: Mask = 0, colors: [u32; max_inks] = [0; max_inks], count: Size = 0 }

inline fn Inks.add(edit self, color: u32, pixels: Mask, edit nibbles: [u8; 64]) {
  require @count < max_inks

  for i in 0..64 {
    nibbles[i] = if (pixels >> i) & 1 == 1 { u8(@count) } else { nibbles[i] }
  }

  @pixels |= pixels
  @colors[@count] = color
  @count += 1
}

// The crisp pixels become inks, and the result is none if there's no room for their colors.
//
// So do any flat patches among the other exact pixels. Otherwise the white behind a picture's text
// would be rounded here, and show as a gray square among the exact tiles around it.
pub simd fn Gradient.of(pixels: Colors, crisp: Mask, exact: Mask, ramps: Ramps) -> Gradient? {
  var nibbles = [u8(0); 64], shared = [u8(0); shared_bytes]
  for i in 0..64 {
    nibbles[i] = ramps.level(pixels[i], 2)
    shared[i] = (ramps.level(pixels[i], 1) << 4) | ramps.level(pixels[i], 0)
  }

  var inks = Inks {}
  while inks.pixels != crisp {
    decreases max_inks - inks.count

    if inks.count == max_inks { return none }
    color = pixels[masks.first_set_bit(crisp & ~inks.pixels)]
    inks.add(color, crisp & pixels_of_color(pixels, color), edit nibbles)
  }

  if 64 - crisp.count_ones() + 3 * inks.count > shared_bytes { return none }

  crisp_inks = u8(inks.count)
  var patches = if ramps.grains == [0, 0, 0] { 0 } else { exact & ~crisp & repeated(pixels) }
  while patches != 0 and inks.count < max_inks {
    decreases patches

    color = pixels[masks.first_set_bit(patches)]
    patch = exact & ~crisp & pixels_of_color(pixels, color)
    if patch.count_ones() >= min_patch_size { inks.add(color, patch, edit nibbles) }
    patches = masks.clear_first_set_bit(patches) & ~patch
  }

  if inks.count > 0 {
    var used = 0
    for i in 0..64 {
      shared[used] = shared[i]
      used += Int((~inks.pixels >> i) & 1)
    }

    for number, color in inks.colors[..inks.count] {
      at = shared_bytes - 3 * (number + 1)
      shared[at..at + 3].copy_from(color.le_bytes()[..3])
    }
  }

  Gradient {
    first: ramps.first,
    nibbles: pack_nibbles(nibbles),
    shared,
    inks: inks.pixels.le_bytes(),
    crisp_inks,
  }
}

// The pixels that have the same color as the next one.
inline fn repeated(pixels: Colors) -> Mask {
  var next = [pixels[0]; 64]
  next[..63].copy_from(pixels[1..])
  masks.bitmask_x64(i => pixels[i] == next[i])
}

pub fn Gradient.ink_pixels(self) -> Mask { @inks.load_le64(0) }

pub inline fn Gradient.crisp_pixels(self) -> Mask {
  if @crisp_inks == 0 { return 0 }

  var nibbles = [u8(0); 64]
  for i, pair in @nibbles {
    (nibbles[2 * i], nibbles[2 * i + 1]) = (pair & 15, pair >> 4)
  }

  @ink_pixels() & masks.bitmask_x64(i => nibbles[i] < @crisp_inks)
}

pub inline fn Gradient.read_row(self, y: Line, grains: Grains, edit out: [u32]) {
  require out.size == side

  inks = @ink_pixels()
  nibbles = @nibbles.load_le32(4 * y)
  row_inks = u8.wrap(inks >> (side * y))
  var at = side * y - (inks & ((u64(1) << (side * y)) - 1)).count_ones()
  if row_inks == 0 {
    levels = @shared[at..at + side]
    for x in 0..side {
      out[x] = @ramp_color((nibbles >> (4 * x)) & 15, levels[x], grains)
    }

    return
  }

  for x in 0..side {
    nibble = (nibbles >> (4 * x)) & 15
    is_ink = (row_inks >> x) & 1 == 1
    ink = @shared.load_le32(shared_bytes - 4 - 3 * Int(nibble)) >> 8
    ramp = @ramp_color(nibble, @shared[at], grains)
    out[x] = if is_ink { ink } else { ramp }
    at += Int(not is_ink)
  }
}

inline fn Gradient.ramp_color(self, red: u32, green_and_blue: u8, grains: Grains) -> u32 {
  require red < 16

  first = u32(@first[0]) | (u32(@first[1]) << 8) | (u32(@first[2]) << 16)
  green = u32(green_and_blue >> 4)
  blue = u32(green_and_blue & 15)
  first + (blue << grains[0]) + (green << (8 + grains[1])) + (red << (16 + grains[2]))
}
