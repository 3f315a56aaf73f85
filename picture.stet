// Pictures in the caller's memory.

import ./pixels { Colors, Pixels, Plane, plane_of, planes_of, side, words_of }

// A picture or a glyph was described as larger than its data, or as having rows that overlap.
pub type BadLayout = stride_too_small(needed: Size) | too_little_data

BadLayout is Shown {
  fn text(self) -> Text {
    match self {
      :stride_too_small(needed) => "the stride is less than a row's size, which is {needed}"
      :too_little_data => "the data ends before the last row does"
    }
  }
}

// The sizes are in items of the data. The last row needn't be padded to the stride.
pub fn check_layout(data_size: Size, row_size: Size, rows: Size, stride: Size) fails BadLayout {
  if stride < row_size { fail :stride_too_small(row_size) }
  if rows > 0 and i128(rows - 1) * stride + row_size > data_size { fail :too_little_data }
}

// Borrows a rectangle of pixels.
pub type Picture {
  pixels: [u32],
  pub readonly width: Size,
  pub readonly height: Size,
  stride: Size,
}

// The pixels go row by row. `stride` is the distance from one row's start to the next, and is the
// width by default. To draw part of a larger picture, pass a slice that begins at the part's first
// pixel, and the larger picture's stride.
pub fn Picture.new(pixels: [u32], width: Size, height: Size, stride: Size? = none) -> Picture
    fails BadLayout {
  check_layout(pixels.size, width, height, stride else width)
  Picture { pixels, width, height, stride: stride else width }
}

// Where each of a band's 8 rows starts in some data. A row that's above or below the data has the
// start of the nearest one that isn't.
pub type RowStarts = [Int; side]

// `top` is the row of the data that the band starts at, which may be above its first.
pub inline fn row_starts(top: Int, height: Size, stride: Size) -> RowStarts {
  require -side < top < height

  first: Size = max(top, 0) * stride
  last: Size = (height - 1) * stride
  var starts = [0; side]
  for y in 0..side {
    starts[y] = min(first + max(y + min(top, 0), 0) * stride, last)
  }

  starts
}

// Loading 8 items from x in each row could run off either end of the data. This returns the nearest
// x that doesn't, if there is one. What's loaded there has all the items of the rows that were
// wanted, and only has to be turned.
pub inline fn nearest_safe(x: Int, starts: RowStarts, data_size: Size) -> Int? {
  (least, most) = (-starts[0], data_size - side - starts[side - 1])
  if least <= most { max(min(x, most), least) } else { none }
}

// Moves each row's bytes `count` places to the right, and around.
pub inline fn turned(plane: Plane, count: Int) -> Plane {
  var rows = words_of(plane)
  for y in 0..side { rows[y] = rows[y].rotate_left(8 * (count & 7)) }
  plane_of(rows)
}

internal inline fn Picture.row_starts(self, top: Int) -> RowStarts {
  row_starts(top, @height, @stride)
}

// The square of 8 by 8 pixels whose left edge is at x. Those that are off the picture are junk.
internal inline fn Picture.square(self, starts: RowStarts, x: Int) -> Pixels {
  from = nearest_safe(x, starts, @pixels.size) else return planes_of(@small_square(starts, x))
  var colors = [u32(0); 64]
  for y in 0..side {
    run = @pixels[starts[y] + from..starts[y] + from + side]
    for i in 0..side { colors[side * y + i] = run[i] }
  }

  var planes = planes_of(colors)
  for channel in 0..3 { planes[channel] = turned(planes[channel], from - x) }
  planes
}

fn Picture.small_square(self, starts: RowStarts, x: Int) -> Colors {
  var colors = [u32(0); 64]
  for y in 0..side {
    for i in max(-x, 0)..min(@width - x, side) { colors[side * y + i] = @pixels[starts[y] + x + i] }
  }

  colors
}

// Loads the 8 rows of 64 pixels whose top left corner is at (x, y). Those that are off the
// picture's right edge are junk. Returns false if the data ends too soon for that.
internal inline fn Picture.load_strip(self, x: Size, y: Size, edit rows: [Pixels; side]) -> Bool {
  start = y * @stride + x
  if start + (side - 1) * @stride + 64 > @pixels.size { return false }

  for row in 0..side {
    run = @pixels[start + row * @stride..start + row * @stride + 64]
    var colors = [u32(0); 64]
    for i in 0..64 { colors[i] = run[i] }
    rows[row] = planes_of(colors)
  }

  true
}
