// Pictures in the caller's memory.

// A picture or a glyph was described as larger than its data, or as having rows that overlap.
pub type BadLayout = stride_too_small(needed: Size) | too_little_data

BadLayout is Shown {
  fn text(self) -> Text {
    match self {
      :stride_too_small(needed) => "the stride is less than a row's size, which is {needed}"
      :too_little_data => "the data ends before the last row does"
    }
  }
}

// The sizes are in items of the data. The last row needn't be padded to the stride.
pub fn check_layout(data_size: Size, row_size: Size, rows: Size, stride: Size) fails BadLayout {
  if stride < row_size { fail :stride_too_small(row_size) }
  if rows > 0 and i128(rows - 1) * stride + row_size > data_size { fail :too_little_data }
}

// Borrows a rectangle of pixels.
pub type Picture {
  pixels: [u32],
  pub readonly width: Size,
  pub readonly height: Size,
  stride: Size,
}

// The pixels go row by row. `stride` is the distance from one row's start to the next, and is the
// width by default. To draw part of a larger picture, pass a slice that begins at the part's first
// pixel, and the larger picture's stride.
pub fn Picture.new(pixels: [u32], width: Size, height: Size, stride: Size? = none) -> Picture
    fails BadLayout {
  check_layout(pixels.size, width, height, stride else width)
  Picture { pixels, width, height, stride: stride else width }
}

internal inline fn Picture.run(self, x: Size, y: Size, size: Size) -> [u32] {
  start = y * @stride + x
  @pixels[start..start + size]
}
