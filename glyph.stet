// The shapes of characters, as a font or a rasterizer gives them.

import ./picture { BadLayout, RowStarts, check_layout, nearest_safe, row_starts, turned }
import ./pixels { Mask, Plane, plane_of, side }

type Depth = one_bit | eight_bits

// Borrows a shape. It can be of any size, so one Glyph may hold a whole line of text.
pub type Glyph {
  bytes: [u8],
  depth: Depth,
  pub readonly width: Size,
  pub readonly height: Size,
  stride: Size,
}

// A bit for each pixel, with the leftmost in a byte's top bit, as in PSF and BDF fonts. `stride` is
// the bytes from one row's start to the next, and by default is the fewest that hold a row.
pub fn Glyph.bitmap(bits: [u8], width: Size, height: Size, stride: Size? = none) -> Glyph
    fails BadLayout {
  row_size = width.ceil_div(8)
  check_layout(bits.size, row_size, height, stride else row_size)
  Glyph { bytes: bits, depth: :one_bit, width, height, stride: stride else row_size }
}

// An anti-aliased glyph, with a byte for each pixel that says how much of it is covered, from 0 to
// 255. `stride` is the width by default.
pub fn Glyph.smooth(coverage: [u8], width: Size, height: Size, stride: Size? = none) -> Glyph
    fails BadLayout {
  check_layout(coverage.size, width, height, stride else width)
  Glyph { bytes: coverage, depth: :eight_bits, width, height, stride: stride else width }
}

internal fn Glyph.is_smooth(self) -> Bool { @depth is :eight_bits }

internal inline fn Glyph.row_starts(self, top: Int) -> RowStarts {
  row_starts(top, @height, @stride)
}

// The square of a bitmap's 8 by 8 pixels whose left edge is at x. Those that are off it are junk,
// but a glyph that's no wider than a tile wraps around, and so has the same square 8 pixels later.
internal inline fn Glyph.bits(self, starts: RowStarts, x: Int) -> Mask {
  require -side < x < @width

  (first, last) = (max(x, 0) / 8, min(x + side - 1, @width - 1) / 8)
  var left: u64 = 0, right: u64 = 0
  for y in 0..side {
    left = (left <<% 8) | u64(@bytes[starts[y] + first])
    right = (right <<% 8) | u64(@bytes[starts[y] + last])
  }

  // The top row is in the top byte, with its leftmost pixel in the top bit.
  from_left = u64(u8(0xff) >> (x & 7)) * 0x0101_0101_0101_0101
  (((left & from_left) <<% (x & 7)) | ((right & ~from_left) >> (8 - (x & 7)))).reverse_bits()
}

// The same for a smooth glyph.
internal inline fn Glyph.coverage(self, starts: RowStarts, x: Int) -> Plane {
  inside = max(min(x, @width - side), 0)
  from = nearest_safe(inside, starts, @bytes.size)
    else return turned(@small_coverage(starts, inside), inside - x)
  var rows = [u64(0); side]
  for y in 0..side { rows[y] = @bytes.load_le64(starts[y] + from) }
  turned(plane_of(rows), from - x)
}

fn Glyph.small_coverage(self, starts: RowStarts, x: Size) -> Plane {
  var coverage = [u8(0); 64]
  width = min(@width, side)
  for y in 0..side {
    coverage[side * y..side * y + width].copy_from(@bytes[starts[y] + x..starts[y] + x + width])
  }

  coverage
}
