// The exact form of a tile: up to 16 colors, and a 4-bit index for each pixel.

import masks
import ./pixels { Line, Colors, all_pixels, color_bits, pack_nibbles, pixels_of_color, side }

pub const max_colors = 16

// Each color takes 3 bytes. The spare byte at the end lets the last be read as a u32.
pub type Palette { colors: [u8; 3 * max_colors + 1], indexes: [u8; 32] }

pub fn Palette.solid(color: u32) -> Palette {
  var colors = [u8(0); 3 * max_colors + 1]
  colors.store_le32(0, color)
  Palette { colors, indexes: [0; 32] }
}

// Returns none if there are too many colors.
pub simd fn Palette.of(pixels: Colors) -> Palette? {
  claim if result is some(palette) {
    every i in 0..64 { palette.pixel(i) == pixels[i] & color_bits }
  }

  var colors = [u8(0); 3 * max_colors + 1], indexes = [u8(0); 64], left = all_pixels
  for index in 0..max_colors {
    invariant every i in 0..64 {
      (left >> i) & 1 == 1
        or (indexes[i] < index and stored_color(colors, indexes[i]) == pixels[i] & color_bits)
    }

    invariant every i in 0..64 { indexes[i] < 16 }

    if index == 3 and has_plainly_too_many_colors(pixels) { return none }

    color = pixels[masks.first_set_bit(left)]
    colors.store_le32(3 * index, color)
    same = pixels_of_color(pixels, color)
    for i in 0..64 {
      indexes[i] = if (same >> i) & 1 == 1 { u8(index) } else { indexes[i] }
    }

    left &= ~same
    if left == 0 { return Palette { colors, indexes: pack_nibbles(indexes) } }
  }

  none
}

// Spares most tiles of a photograph the search. Pixels with different hashes have different colors.
inline fn has_plainly_too_many_colors(pixels: Colors) -> Bool {
  var hashes: u32 = 0
  for i in 0..64 { hashes |= u32(1) << Int((pixels[i] *% 0x9e37_79b1) >> 27) }
  hashes.count_ones() > max_colors
}

pub inline fn Palette.read_row(self, y: Line, edit out: [u32]) {
  require out.size == side
  claim every x in 0..side { out[x] == @pixel(side * y + x) }

  indexes = @indexes.load_le32(4 * y)

  // Most rows of most screens are plain, or are text in one color.
  if indexes & 0xeeee_eeee == 0 {
    (first, second) = (@color(0), @color(1))
    for x in 0..side {
      out[x] = if indexes & (u32(1) << (4 * x)) == 0 { first } else { second }
    }
  } else {
    for x in 0..side { out[x] = @color((indexes >> (4 * x)) & 15) }
  }
}

inline fn Palette.color(self, index: u32) -> u32 {
  require index < max_colors

  @colors.load_le32(3 * Int(index)) & color_bits
}

// The format, which the claims above are written in terms of.
pub spec fn Palette.pixel(self, i: Int) -> Int {
  pair = Int(@indexes[i / 2])
  stored_color(@colors, if i % 2 == 0 { pair % 16 } else { pair / 16 })
}

spec fn stored_color(colors: [u8], index: Int) -> Int {
  Int(colors[3 * index]) + 256 * Int(colors[3 * index + 1]) + 65536 * Int(colors[3 * index + 2])
}
