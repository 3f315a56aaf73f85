// The shapes of characters, as a font or a rasterizer gives them.

import ./picture { BadLayout, check_layout }
import ./pixels { side }

type Depth = one_bit | eight_bits

// Borrows a shape. It can be of any size, so one Glyph may hold a whole line of text.
pub type Glyph {
  bytes: [u8],
  depth: Depth,
  pub readonly width: Size,
  pub readonly height: Size,
  stride: Size,
}

// A bit for each pixel, with the leftmost in a byte's top bit, as in PSF and BDF fonts. `stride` is
// the bytes from one row's start to the next, and by default is the fewest that hold a row.
pub fn Glyph.bitmap(bits: [u8], width: Size, height: Size, stride: Size? = none) -> Glyph
    fails BadLayout {
  row_size = width.ceil_div(8)
  check_layout(bits.size, row_size, height, stride else row_size)
  Glyph { bytes: bits, depth: :one_bit, width, height, stride: stride else row_size }
}

// An anti-aliased glyph, with a byte for each pixel that says how much of it is covered, from 0 to
// 255. `stride` is the width by default.
pub fn Glyph.smooth(coverage: [u8], width: Size, height: Size, stride: Size? = none) -> Glyph
    fails BadLayout {
  check_layout(coverage.size, width, height, stride else width)
  Glyph { bytes: coverage, depth: :eight_bits, width, height, stride: stride else width }
}

internal fn Glyph.is_smooth(self) -> Bool { @depth is :eight_bits }

// Returns a few of a bitmap's pixels, with the leftmost in the lowest bit.
internal inline fn Glyph.bit_run(self, x: Size, y: Size, size: Size) -> u8 {
  require 1 <= size <= side

  start = y * @stride
  both = (u16(@bytes[start + x / 8]) << 8) | u16(@bytes[start + (x + size - 1) / 8])
  u8((both <<% (x % 8)) >> 8).reverse_bits() & (u8(0xff) >> (side - size))
}

internal inline fn Glyph.coverage_run(self, x: Size, y: Size, size: Size) -> [u8] {
  start = y * @stride + x
  @bytes[start..start + size]
}
