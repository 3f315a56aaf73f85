// Pictures in the caller's memory.

import ./pixels { Colors, Pixels, Plane, byte_of, channel_of, plane_of, planes_of, side, words_of }

// A picture or a glyph was described as larger than its data, or as having rows that overlap.
pub type BadLayout = stride_too_small(needed: Size) | too_little_data

BadLayout is Shown {
  fn text(self) -> Text {
    match self {
      :stride_too_small(needed) => "the stride is less than a row's size, which is {needed}"
      :too_little_data => "the data ends before the last row does"
    }
  }
}

// Whether the last row ends within the data.
pub spec fn holds_rows(data_size: Int, row_size: Int, rows: Int, stride: Int) -> Bool {
  rows == 0 or (rows - 1) * stride + row_size <= data_size
}

// The sizes are in items of the data. The last row needn't be padded to the stride.
pub fn check_layout(data_size: Size, row_size: Size, rows: Size, stride: Size) fails BadLayout {
  claim succeeds == (stride >= row_size and holds_rows(data_size, row_size, rows, stride))

  if stride < row_size { fail :stride_too_small(row_size) }
  if rows > 0 and i128(rows - 1) * stride + row_size > data_size { fail :too_little_data }
}

// Borrows a rectangle of pixels.
pub type Picture {
  pixels: [u32],
  pub readonly width: Size,
  pub readonly height: Size,
  stride: Size,
}
  claim holds_rows(@pixels.size, @width, @height, @stride)

// One channel of a pixel, for claims.
pub spec fn Picture.value(self, channel: Int, x: Int, y: Int) -> u8 {
  opaque

  require 0 <= channel < 3

  channel_of(@pixels.get(y * @stride + x) else 0, channel)
}

// A pixel's top byte, for claims.
pub spec fn Picture.opacity(self, x: Int, y: Int) -> u8 {
  opaque

  u8((@pixels.get(y * @stride + x) else 0) >> 24)
}

// The pixels go row by row. `stride` is the distance from one row's start to the next, and is the
// width by default. To draw part of a larger picture, pass a slice that begins at the part's first
// pixel, and the larger picture's stride.
pub fn Picture.new(pixels: [u32], width: Size, height: Size, stride: Size? = none) -> Picture
    fails BadLayout {
  claim every y in 0..height {
    every x in 0..width {
      if succeeds {
        result.opacity(x, y) == (pixels.get(y * (stride else width) + x) else 0) >> 24
      }
    }
  }

  claim if succeeds {
    result.width == width and result.height == height and every channel in 0..3 {
      every y in 0..height {
        every x in 0..width {
          result.value(channel, x, y)
            == channel_of(pixels.get(y * (stride else width) + x) else 0, channel)
        }
      }
    }
  }

  check_layout(pixels.size, width, height, stride else width)
  Picture { pixels, width, height, stride: stride else width }
}

// Where each of a band's 8 rows starts in some data. A row that's above or below the data has the
// start of the nearest one that isn't.
pub type RowStarts = [Int; side]

pub spec fn are_starts(starts: RowStarts, top: Int, height: Int, stride: Int) -> Bool {
  every y in 0..side { starts[y] == max(min(top + y, height - 1), 0) * stride }
}

pub proof fn rows_are_inside(starts: RowStarts, top: Int, height: Size, stride: Size) {
  require are_starts(starts, top, height, stride)
  claim height == 0 or every y in 0..side { 0 <= starts[y] <= (height - 1) * stride }
}

// `top` is the row of the data that the band starts at, which may be above its first.
pub inline fn row_starts(top: Int, height: Size, stride: Size) -> RowStarts {
  require -side < top < height
  claim are_starts(result, top, height, stride)

  first: Size = max(top, 0) * stride
  last: Size = (height - 1) * stride
  var starts = [0; side]
  for y in 0..side {
    starts[y] = min(first + max(y + min(top, 0), 0) * stride, last)
  }

  starts
}

// Loading 8 items from x in each row could run off either end of the data. This returns the nearest
// x that doesn't, if there is one. What's loaded there has all the items of the rows that were
// wanted, and only has to be turned.
pub inline fn nearest_safe(x: Int, starts: RowStarts, data_size: Size) -> Int? {
  (least, most) = (-starts[0], data_size - side - starts[side - 1])
  if least <= most { max(min(x, most), least) } else { none }
}

// Moves each row's bytes `count` places to the right, and around.
pub inline fn turned(plane: Plane, count: Int) -> Plane {
  claim every y in 0..side {
    every x in 0..side { result[side * y + x] == plane[side * y + ((x - count) & 7)] }
  }

  var rows = words_of(plane)
  for y in 0..side { rows[y] = rows[y].rotate_left(8 * (count & 7)) }
  prove every y in 0..side {
    every x in 0..side {
      byte_of(rows[y], x) == byte_of(words_of(plane)[y], (x - (count & 7)) & 7)
    }
  } by {
    turned_bytes(words_of(plane)[y], count & 7)
  }

  plane_of(rows)
}

proof fn turned_bytes(word: u64, count: Int) {
  require 0 <= count < 8
  claim every x in 0..8 {
    byte_of(word.rotate_left(8 * count), x) == byte_of(word, (x - count) & 7)
  }
}

// The top byte of a pixel that's on the picture.
internal inline fn Picture.opacity_at(self, x: Int, y: Int) -> u8 {
  claim result == @opacity(x, y)

  u8(@pixels[y * @stride + x] >> 24)
}

// A tile's worth of a picture. `opacities` are its top bytes.
pub data Square { pixels: Pixels, opacities: Plane }

inline fn Square.of(colors: Colors) -> Square {
  var opacities = [u8(0); 64]
  for i in 0..64 { opacities[i] = u8(colors[i] >> 24) }
  Square { pixels: planes_of(colors), opacities }
}

inline fn Square.turned(self, count: Int) -> Square {
  Square {
    pixels: [turned(@pixels[0], count), turned(@pixels[1], count), turned(@pixels[2], count)],
    opacities: turned(@opacities, count),
  }
}

// Whether some pixels are the picture's square at (left, top), as far as that's on the picture.
internal spec fn Picture.has_square(self, square: Square, left: Int, top: Int) -> Bool {
  every channel in 0..3 {
    every i in 0..64 {
      (x, y) = (left + i % side, top + i / side)
      not (0 <= x < @width and 0 <= y < @height)
        or square.pixels[channel][i] == @value(channel, x, y)
          and square.opacities[i] == @opacity(x, y)
    }
  }
}

// The square of 8 by 8 pixels at (x, top). Those that are off the picture are junk.
internal inline fn Picture.square(self, x: Int, top: Int) -> Square {
  claim @has_square(result, x, top) by {
    square_is_loaded(self, result, x, top, row_starts(top, @height, @stride))
  }

  starts = row_starts(top, @height, @stride)
  proof rows_are_inside(starts, top, @height, @stride)
  from = nearest_safe(x, starts, @pixels.size) else return Square.of(@small_square(starts, x))
  var colors = [u32(0); 64]
  for y in 0..side {
    invariant every done in 0..y {
      every i in 0..side {
        colors[side * done + i] == @pixels.get(starts[done] + from + i)
      }
    }

    run = @pixels[starts[y] + from..starts[y] + from + side]
    for i in 0..side { colors[side * y + i] = run[i] }
  }

  prove every i in 0..side {
    @height == 0 or not (0 <= x + i < @width) or (i - (from - x)) & 7 == x + i - from
  }

  Square.of(colors).turned(from - x)
}

fn Picture.small_square(self, starts: RowStarts, x: Int) -> Colors {
  claim every y in 0..side { @has_run(result, starts, x, y, side) }

  var colors = [u32(0); 64]
  for y in 0..side {
    for i in max(-x, 0)..min(@width - x, side) { colors[side * y + i] = @pixels[starts[y] + x + i] }
  }

  colors
}

// Loads the 8 rows of 64 pixels whose top left corner is at (x, y). Those that are off the
// picture's right edge are junk. Returns false if the data ends too soon for that.
internal inline fn Picture.load_strip(self, x: Size, y: Size, edit rows: [Pixels; side]) -> Bool {
  claim not result or every row in 0..side { @has_row(rows[row], x, y + row) }

  start = y * @stride + x
  if start + (side - 1) * @stride + 64 > @pixels.size { return false }

  for row in 0..side {
    run = @pixels[start + row * @stride..start + row * @stride + 64]
    var colors = [u32(0); 64]
    for i in 0..64 { colors[i] = run[i] }
    rows[row] = planes_of(colors)
  }

  true
}

internal spec fn Picture.has_row(self, row: Pixels, x: Int, y: Int) -> Bool {
  every channel in 0..3 {
    every i in 0..64 { row[channel][i] == @value(channel, x + i, y) }
  }
}

spec fn Picture.has_run(
  self,
  colors: Colors,
  starts: RowStarts,
  x: Int,
  y: Int,
  count: Int,
) -> Bool {
  require 0 <= y < side

  every i in 0..min(count, side) {
    not (0 <= x + i < @width) or colors[side * y + i] == @pixels.get(starts[y] + x + i)
  }
}

proof fn square_is_loaded(image: Picture, square: Square, x: Int, top: Int, starts: RowStarts) {
  require are_starts(starts, top, image.height, image.stride)

  require image.height == 0 or every channel in 0..3 {
    every y in 0..side {
      every i in 0..side {
        not (0 <= x + i < image.width)
          or square.pixels[channel][side * y + i]
              == channel_of(image.pixels.get(starts[y] + x + i) else 0, channel)
            and square.opacities[side * y + i] == (image.pixels.get(starts[y] + x + i) else 0) >> 24
      }
    }
  }

  claim image.has_square(square, x, top)

  prove every channel in 0..3 {
    every i in 0..64 {
      if 0 <= x + i % side < image.width and 0 <= top + i / side < image.height {
        square.pixels[channel][i] == image.value(channel, x + i % side, top + i / side)
          and square.opacities[i] == image.opacity(x + i % side, top + i / side)
      }
    }
  } by {
    prove square.pixels[channel][side * (i / side) + i % side]
      == channel_of(image.pixels.get(starts[i / side] + x + i % side) else 0, channel)
  }
}
