// How a picture's or a glyph's rows are read from the caller's data.

import halfscreen { BadLayout, Glyph, Options, Picture, Rect, Surface }
import ./helpers/samples { noise, rect_at, rows_of }

test "a picture's layout is checked against its data" {
  pixels = noise(10)
  expect Picture(pixels, 4, 2, stride: 6).height == 2
  expect Picture(pixels, 4, 2, stride: 7) fails :too_little_data
  expect Picture(pixels, 4, 2, stride: 3) fails :stride_too_small(4)
  expect Picture(pixels, 1 << 56, 1 << 56) fails :too_little_data
}

test "a bad layout says what's wrong with it" {
  (stride, words) = each(
    (3, "the stride is less than a row's size, which is 4"),
    (7, "the data ends before the last row does"),
  )

  pixels = noise(10)
  expect Picture(pixels, 4, 2, stride) fails BadLayout(bad) and "{bad}" == words
}

test "a glyph's layout is checked against its data" {
  expect Glyph.bitmap([0, 0, 0], 9, 2) fails :too_little_data
  expect Glyph.bitmap([0, 0, 0], 9, 2, stride: 1) fails :stride_too_small(2)
  expect Glyph.smooth([0, 0, 0], 2, 2) fails :too_little_data
}

test "a bitmap's leftmost pixel is its top bit, and its padding isn't drawn" {
  var surface = Surface(12, 2, Options { background: 1 })
  bits: List<u8> = [0b1100_0001, 0b0111_1111, 0xff, 0b0010_0000, 0b1011_1111]
  glyph = Glyph.bitmap(bits, 10, 2, stride: 3)
  surface.draw_glyph(1, 0, glyph, 0xff00_0007)
  expect rows_of(surface)[0] == [1, 7, 7, 1, 1, 1, 1, 1, 7, 1, 7, 1]
  surface.draw_glyph(-1, 0, glyph, 8, background: 0xff00_0000)
  expect rows_of(surface)[1] == [0, 8, 0, 0, 0, 0, 0, 8, 0, 7, 1, 1]
}

// Rows of noise that are `gap` items apart. Only the gaps and the top bytes change with `gap`.
fn noise_with_gaps(width: Size, height: Size, gap: Size) -> List<u32> {
  stride = width + gap
  (shown, junk) = (noise(width * height), noise(stride * height, seed: gap + 2))
  List.filled_by(stride * height - gap, i => {
    if i % stride >= width { return junk[i] }
    shown[i / stride * width + i % stride] | (junk[i] <<% 24)
  })
}

// What a surface shows after each of a picture, a smooth glyph, a bitmap and a see-through picture.
fn drawn_with_gaps(bounds: Rect, gap: Size) -> List<List<List<u32>>> {
  Rect { x, y, width, height } = bounds
  row_bytes = width.ceil_div(8)
  pixels = noise_with_gaps(width, height, gap)
  bits = noise_with_gaps(row_bytes, height, gap).map(item => u8.wrap(item))
  coverage = pixels.map(item => u8.wrap(item >> 8))
  var surface = Surface(90, 24, Options { error_limit: 16, overflow_tiles: 36 })
  surface.draw_picture(x, y, Picture(pixels, width, height, stride: width + gap))
  first = rows_of(surface)
  surface.draw_glyph(x, y, Glyph.smooth(coverage, width, height, stride: width + gap), 0xff)
  second = rows_of(surface)
  surface.draw_glyph(x, y, Glyph.bitmap(bits, width, height, stride: row_bytes + gap), 0xff00)
  third = rows_of(surface)
  clouds = pixels.map(item => item <<% 8)
  surface.draw_see_through(x, y, Picture(clouds, width, height, stride: width + gap))
  [first, second, third, rows_of(surface)]
}

test "what's between the rows of a picture or a glyph makes no difference" {
  set_time_limit(120s)
  (width, height) = each((1, 1), (1, 9), (3, 2), (7, 10), (8, 8), (9, 1), (20, 17), (80, 16))
  for (x, y) in [(0, 0), (5, 3), (-2, -1), (8, 15)] {
    bounds = rect_at(x, y, width, height)
    expect drawn_with_gaps(bounds, 1) == drawn_with_gaps(bounds, 0)
    expect drawn_with_gaps(bounds, 70) == drawn_with_gaps(bounds, 0)
  }
}

test "a single row may have any stride" {
  stride = Size.largest()
  var surface = Surface(3, 1)
  surface.draw_picture(0, 0, Picture([1, 2, 3], 3, 1, stride))
  surface.draw_glyph(1, 0, Glyph.smooth([255], 1, 1, stride), 7)
  surface.draw_glyph(2, 0, Glyph.bitmap([0x80], 1, 1, stride), 8)
  expect rows_of(surface) == [[1, 7, 8]]
  surface.draw_see_through(0, 0, Picture([0xff00_0004, 5, 0x8000_0000], 3, 1, stride))
  expect rows_of(surface) == [[4, 7, 4]]
}
