// The pixels of one tile, and sets of them.

part proofs/pixels

import masks

// A tile is a square of this many pixels on each side.
pub const side = 8

// A position along one side of a tile.
pub type Line = Int where 0 <= it < side

// A tile's colors as 0xRRGGBB, row by row from the top left.
pub type Colors = [u32; 64]

// A byte for each pixel, in the same order. It fits in one or two vectors.
pub type Plane = [u8; 64]

// The blue, green and red values, in the order of a color's bytes.
pub type Pixels = [Plane; 3]

// A Plane as little-endian numbers, so that each is a row.
pub type Words = [u64; 8]

// A set of a tile's pixels. Bit i stands for item i of a Plane, so each byte is a row.
pub type Mask = u64

pub const all_pixels: Mask = 0xffff_ffff_ffff_ffff

// The bits of a u32 that hold a color.
pub const color_bits: u32 = 0xff_ffff

pub spec fn color_at(pixels: Pixels, i: Int) -> Int {
  require 0 <= i < 64

  pixels[0][i] + 256 * pixels[1][i] + 65536 * pixels[2][i]
}

// Whether some 16 colors are enough for all the pixels.
pub spec fn has_few_colors(pixels: Pixels) -> Bool {
  opaque

  any colors: [Int; 16] {
    every i in 0..64 { colors.has(color_at(pixels, i)) }
  }
}

// How many of a set's pixels come before this one.
pub spec fn rank(set: Mask, i: Int) -> Int {
  opaque

  require 0 <= i <= 64
  claim 0 <= result <= i

  if i == 0 { 0 } else { rank(set, i - 1) + Int(has(set, i - 1)) }
}

// The pixels that have the same color as the one at this place.
pub inline fn pixels_like(pixels: Pixels, place: masks.Lane64) -> Mask {
  claim every i in 0..64 {
    has(result, i) == (color_at(pixels, i) == color_at(pixels, place))
  }

  (blue, green, red) = (pixels[0][place], pixels[1][place], pixels[2][place])
  masks.bitmask_x64(i => (pixels[0][i] ^ blue) | (pixels[1][i] ^ green) | (pixels[2][i] ^ red) == 0)
}

// 16 colors, as their blue values, then their green and their red ones. The rest is junk.
pub type Tables = [u8; 64]

pub inline fn tables_of(color: u32) -> Tables {
  claim every channel in 0..3 {
    every k in 0..16 { result[16 * channel + k] == channel_of(color, channel) }
  }

  bytes = plane_of([u64(color); 8])
  var tables = [u8(0); 64]
  for i in 0..64 { tables[i] = bytes[(i & 48) + i / 16] }
  tables
}

pub inline fn colors_at(pixels: Pixels, places: [u8; 16]) -> Tables {
  claim every channel in 0..3 {
    every k in 0..16 { result[16 * channel + k] == pixels[channel][places[k] % 64] }
  }

  var tables = [u8(0); 64]
  for channel in 0..3 {
    plane = pixels[channel]
    for k in 0..16 { tables[16 * channel + k] = plane[places[k] % 64] }
  }

  tables
}

// The pixels that have the same color as the next one. The first comes after the last.
pub inline fn repeated(pixels: Pixels) -> Mask {
  claim every i in 0..64 {
    has(result, i) == (color_at(pixels, i) == color_at(pixels, (i + 1) % 64))
  }

  var changes = [u8(0); 64]
  for channel in 0..3 {
    plane = pixels[channel]
    for i in 0..64 { changes[i] |= plane[i] ^ plane[(i + 1) % 64] }
  }

  masks.bitmask_x64(i => changes[i] == 0)
}

// A number below 16 for each pixel. The top half of the tile is in the low bits of the bytes.
pub type Nibbles = [u8; 32]

pub spec fn nibble_of(packed: Nibbles, i: Int) -> u8 {
  require 0 <= i < 64

  if i < 32 { packed[i] % 16 } else { packed[i - 32] / 16 }
}

pub inline fn pack_nibbles(numbers: Plane) -> Nibbles {
  claim if every i in 0..64 { numbers[i] < 16 } {
    every i in 0..64 { nibble_of(result, i) == numbers[i] }
  }

  var packed = [u8(0); 32]
  for i in 0..32 { packed[i] = numbers[i] | (numbers[32 + i] <<% 4) }
  packed
}

pub inline fn unpack_nibbles(packed: Nibbles) -> Plane {
  claim every i in 0..64 { result[i] == nibble_of(packed, i) }

  var numbers = [u8(0); 64]
  for i in 0..32 { numbers[i] = packed[i] & 15 }
  for i in 0..32 { numbers[32 + i] = packed[i] >> 4 }
  numbers
}

pub inline fn has(mask: Mask, i: masks.Lane64) -> Bool { (mask >> i) & 1 == 1 }

pub inline fn channel_of(color: u32, channel: Int) -> u8 {
  require 0 <= channel < 3

  u8.wrap(color >> (8 * channel))
}

// A tile's worth of one color.
pub inline fn all_of(color: u32) -> Pixels {
  [[channel_of(color, 0); 64], [channel_of(color, 1); 64], [channel_of(color, 2); 64]]
}

pub inline fn planes_of(colors: Colors) -> Pixels {
  claim every channel in 0..3 {
    every i in 0..64 { result[channel][i] == channel_of(colors[i], channel) }
  }

  var pixels = [[u8(0); 64]; 3]
  for channel in 0..3 {
    for i in 0..64 { pixels[channel][i] = channel_of(colors[i], channel) }
  }

  pixels
}

pub inline fn colors_of(pixels: Pixels) -> Colors {
  var colors = [u32(0); 64]
  for i in 0..64 {
    colors[i] = u32(pixels[0][i]) | (u32(pixels[1][i]) << 8) | (u32(pixels[2][i]) << 16)
  }

  colors
}

pub spec fn byte_of(word: u64, number: Int) -> u8 {
  require 0 <= number < 8

  u8.wrap(word >> (8 * number))
}

// This and `plane_of` take no instructions. They only change the size of a vector's lanes.
pub inline fn words_of(plane: Plane) -> Words {
  claim every k in 0..8 { result[k] == plane.load_le64(8 * k) }
  claim every k in 0..8 {
    every x in 0..8 { byte_of(result[k], x) == plane[8 * k + x] }
  }

  var words = [u64(0); 8]
  for k in 0..8 { words[k] = plane.load_le64(8 * k) }
  words
}

pub inline fn plane_of(words: Words) -> Plane {
  claim every k in 0..8 {
    every x in 0..8 { result[8 * k + x] == byte_of(words[k], x) }
  }

  var plane = [u8(0); 64]
  for k in 0..8 { plane.store_le64(8 * k, words[k]) }
  plane
}

pub inline fn lower_bytes(first: Words, second: Words) -> Words {
  claim every k in 0..8 {
    every x in 0..8 {
      byte_of(result[k], x) == min(byte_of(first[k], x), byte_of(second[k], x))
    }
  }

  var lower = plane_of(first)
  other = plane_of(second)
  for i in 0..64 { lower[i] = min(lower[i], other[i]) }
  words_of(lower)
}

pub inline fn higher_bytes(first: Words, second: Words) -> Words {
  claim every k in 0..8 {
    every x in 0..8 {
      byte_of(result[k], x) == max(byte_of(first[k], x), byte_of(second[k], x))
    }
  }

  var higher = plane_of(first)
  other = plane_of(second)
  for i in 0..64 { higher[i] = max(higher[i], other[i]) }
  words_of(higher)
}

// Puts each word's lowest value in its first byte.
pub inline fn lowest_bytes(words: Words) -> Words {
  claim every k in 0..8 {
    every x in 0..8 { byte_of(result[k], 0) <= byte_of(words[k], x) }
  }

  var lowest = words
  lowest = lower_bytes(lowest, shifted(lowest, 32))

  lowest = lower_bytes(lowest, shifted(lowest, 16))

  lower_bytes(lowest, shifted(lowest, 8))
}

// Puts each word's highest value in its first byte.
pub inline fn highest_bytes(words: Words) -> Words {
  claim every k in 0..8 {
    every x in 0..8 { byte_of(result[k], 0) >= byte_of(words[k], x) }
  }

  var highest = words
  highest = higher_bytes(highest, shifted(highest, 32))

  highest = higher_bytes(highest, shifted(highest, 16))

  higher_bytes(highest, shifted(highest, 8))
}

pub inline fn shifted(words: Words, bits: Int) -> Words {
  require 0 <= bits < 64
  claim every k in 0..8 { result[k] == words[k] >> bits }

  var moved = [u64(0); 8]
  for k in 0..8 { moved[k] = words[k] >> bits }
  moved
}
