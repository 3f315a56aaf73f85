// The shapes of characters, as a font or a rasterizer gives them.

import ./picture {
  BadLayout, RowStarts, are_starts, check_layout, holds_rows, nearest_safe, row_starts,
  rows_are_inside, turned,
}
import ./pixels { Mask, Plane, byte_of, has, plane_of, side }

type Depth = one_bit | eight_bits

// Borrows a shape. It can be of any size, so one Glyph may hold a whole line of text.
pub type Glyph {
  bytes: [u8],
  depth: Depth,
  pub readonly width: Size,
  pub readonly height: Size,
  stride: Size,
}
  claim @depth is :one_bit or holds_rows(@bytes.size, @width, @height, @stride)

// How much of a pixel is covered, out of 255, for claims.
pub spec fn Glyph.share(self, x: Int, y: Int) -> u8 {
  opaque

  @share_in_row(y * @stride, x)
}

internal spec fn Glyph.share_in_row(self, start: Int, x: Int) -> u8 {
  if @depth is :eight_bits { return @bytes.get(start + x) else 0 }
  if ((@bytes.get(start + x / 8) else 0) >> (7 - (x & 7))) & 1 == 1 { 255 } else { 0 }
}

// The glyph's column that a square at x has at this place. A narrow glyph wraps around.
internal spec fn Glyph.column_at(self, x: Int, place: Int) -> Int {
  if @width <= side and x + place < 0 { x + place + side } else { x + place }
}

internal spec fn Glyph.has_starts(self, starts: RowStarts, top: Int) -> Bool {
  opaque

  claim not result or every y in 0..side {
    not (0 <= top + y < @height)
      or every x in 0..@width { @share(x, top + y) == @share_in_row(starts[y], x) }
  }

  are_starts(starts, top, @height, @stride)
}

internal spec fn Glyph.has_rows(self, starts: RowStarts) -> Bool {
  @depth is :one_bit or every y in 0..side { 0 <= starts[y] and starts[y] + @width <= @bytes.size }
}

// A bit for each pixel, with the leftmost in a byte's top bit, as in PSF and BDF fonts. `stride` is
// the bytes from one row's start to the next, and by default is the fewest that hold a row.
pub fn Glyph.bitmap(bits: [u8], width: Size, height: Size, stride: Size? = none) -> Glyph
    fails BadLayout {
  claim if succeeds { result.width == width and result.height == height }
  claim every y in 0..height {
    every x in 0..width {
      byte = bits.get(y * (stride else width.ceil_div(8)) + x / 8) else 0
      if succeeds { result.share(x, y) == 255 * ((byte >> (7 - x % 8)) & 1) }
    }
  }

  row_size = width.ceil_div(8)
  check_layout(bits.size, row_size, height, stride else row_size)
  Glyph { bytes: bits, depth: :one_bit, width, height, stride: stride else row_size }
}

// An anti-aliased glyph, with a byte for each pixel that says how much of it is covered, from 0 to
// 255. `stride` is the width by default.
pub fn Glyph.smooth(coverage: [u8], width: Size, height: Size, stride: Size? = none) -> Glyph
    fails BadLayout {
  claim if succeeds {
    result.width == width and result.height == height and every y in 0..height {
      every x in 0..width {
        result.share(x, y) == coverage.get(y * (stride else width) + x)
      }
    }
  }

  check_layout(coverage.size, width, height, stride else width)
  Glyph { bytes: coverage, depth: :eight_bits, width, height, stride: stride else width }
}

internal fn Glyph.is_smooth(self) -> Bool { @depth is :eight_bits }

internal inline fn Glyph.row_starts(self, top: Int) -> RowStarts {
  claim @has_starts(result, top)
  claim if @height > 0 { @has_rows(result) }

  row_starts(top, @height, @stride)
}

// The square of a bitmap's 8 by 8 pixels whose left edge is at x. Those that are off it are junk,
// but a glyph that's no wider than a tile wraps around, and so has the same square 8 pixels later.
internal inline fn Glyph.bits(self, starts: RowStarts, x: Int) -> Mask {
  require -side < x < @width
  claim @is_smooth() or every y in 0..side {
    every i in 0..side {
      column = @column_at(x, i)
      not (0 <= column < @width)
        or has(result, side * y + i) == (@share_in_row(starts[y], column) == 255)
    }
  }

  (first, last) = (max(x, 0) / 8, min(x + side - 1, @width - 1) / 8)
  var left: u64 = 0, right: u64 = 0
  for y in 0..side {
    invariant every done in 0..y {
      byte_of(left, y - 1 - done) == @bytes.get(starts[done] + first)
        and byte_of(right, y - 1 - done) == @bytes.get(starts[done] + last)
    }

    left = (left <<% 8) | u64(@bytes[starts[y] + first])
    right = (right <<% 8) | u64(@bytes[starts[y] + last])
  }

  proof joined_rows(left, right, x & 7)

  // The top row is in the top byte, with its leftmost pixel in the top bit.
  from_left = u64(u8(0xff) >> (x & 7)) * 0x0101_0101_0101_0101
  (((left & from_left) <<% (x & 7)) | ((right & ~from_left) >> (8 - (x & 7)))).reverse_bits()
}

// The same for a smooth glyph.
internal inline fn Glyph.coverage(self, starts: RowStarts, x: Int) -> Plane {
  claim not (@is_smooth() and @has_rows(starts) and -side < x < @width) or every y in 0..side {
    every i in 0..side {
      column = @column_at(x, i)
      not (0 <= column < @width) or result[side * y + i] == @share_in_row(starts[y], column)
    }
  }

  inside = max(min(x, @width - side), 0)
  from = nearest_safe(inside, starts, @bytes.size)
    else return turned(@small_coverage(starts, inside), inside - x)
  var rows = [u64(0); side]
  for y in 0..side { rows[y] = @bytes.load_le64(starts[y] + from) }
  prove every y in 0..side {
    every i in 0..side {
      plane_of(rows)[side * y + i] == @bytes.get(starts[y] + from + i)
    }
  }

  prove every i in 0..side {
    column = @column_at(x, i)
    not (@is_smooth() and @has_rows(starts) and -side < x and 0 <= column < @width)
      or (i - (from - x)) & 7 == column - from
  }

  turned(plane_of(rows), from - x)
}

fn Glyph.small_coverage(self, starts: RowStarts, x: Size) -> Plane {
  claim every y in 0..side {
    every i in 0..min(@width, side) { result[side * y + i] == @bytes.get(starts[y] + x + i) }
  }

  var coverage = [u8(0); 64]
  width = min(@width, side)
  for y in 0..side {
    coverage[side * y..side * y + width].copy_from(@bytes[starts[y] + x..starts[y] + x + width])
  }

  coverage
}

proof fn joined_rows(left: u64, right: u64, skipped: Int) {
  require 0 <= skipped < 8

  spec from_left = u64(u8(0xff) >> skipped) * 0x0101_0101_0101_0101
  spec square =
    (((left & from_left) <<% skipped) | ((right & ~from_left) >> (8 - skipped))).reverse_bits()
  claim every y in 0..side {
    every i in 0..side {
      row = byte_of(if skipped + i < 8 { left } else { right }, 7 - y)
      has(square, side * y + i) == ((row >> (7 - ((skipped + i) & 7))) & 1 == 1)
    }
  } by {
    cases skipped
  }
}
