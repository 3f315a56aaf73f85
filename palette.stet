// The exact form of a tile: up to 16 colors, and a 4-bit index for each pixel.

import masks
import ./pixels { Line, Pixels, all_pixels, color_bits, pack_nibbles, pixels_of_color, side }

pub const max_colors = 16

// Each color takes 3 bytes. The spare byte at the end lets the last be read as a u32.
pub type Palette { colors: [u8; 3 * max_colors + 1], indexes: [u8; 32] }

pub fn Palette.solid(color: u32) -> Palette {
  var colors = [u8(0); 3 * max_colors + 1]
  colors.store_le32(0, color)
  Palette { colors, indexes: [0; 32] }
}

// Returns none if there are too many colors.
pub simd fn Palette.of(pixels: Pixels) -> Palette? {
  if has_plainly_too_many_colors(pixels) { return none }

  var colors = [u8(0); 3 * max_colors + 1], indexes = [u8(0); 64], left = all_pixels
  for index in 0..max_colors {
    color = pixels[masks.first_set_bit(left)]
    colors.store_le32(3 * index, color)
    for i in 0..64 {
      indexes[i] = if pixels[i] == color { u8(index) } else { indexes[i] }
    }

    left &= ~pixels_of_color(pixels, color)
    if left == 0 { return Palette { colors, indexes: pack_nibbles(indexes) } }
  }

  none
}

// Spares most tiles of a photograph the search. Pixels with different hashes have different colors.
inline fn has_plainly_too_many_colors(pixels: Pixels) -> Bool {
  var hashes: u32 = 0
  for i in 0..64 { hashes |= u32(1) << Int((pixels[i] *% 0x9e37_79b1) >> 27) }
  hashes.count_ones() > max_colors
}

pub inline fn Palette.read_row(self, y: Line, edit out: [u32]) {
  require out.size == side

  indexes = @indexes.load_le32(4 * y)
  for x in 0..side {
    out[x] = @colors.load_le32(3 * Int((indexes >> (4 * x)) & 15)) & color_bits
  }
}
