// Fills, and the exact tiles that they leave.

import halfscreen { Options, Picture, Surface }
import ./helpers/samples { noise, pixels_of, rect_at, rows_of }

test "a fill is clipped, however far off the surface it reaches" {
  var surface = Surface(3, 2)
  for far in [Int.min_value(), -1 << 56, 3, Int.max_value()] {
    surface.fill(rect_at(far, 0, 1 << 56, 2), 9)
    surface.fill(rect_at(0, far, 3, 1 << 56), 9)
  }

  surface.fill(rect_at(1, 1, 0, 1), 9)
  surface.fill(rect_at(-1 << 55, 1, 1 << 56, 1 << 56), 0xff00_0005)
  surface.fill(rect_at(2, -7, 9, 8), 7)
  expect rows_of(surface) == [[0, 0, 7], [5, 5, 5]]
}

test "pixels beyond the edge don't count as a color" {
  var surface = Surface(4, 4, Options { overflow_tiles: 0, error_limit: 0 })
  for i in 0..16 { surface.fill(rect_at(i % 4, i / 4, 1, 1), u32(i + 1)) }
  expect pixels_of(surface) == List.filled_by(16, i => u32(i + 1))
}

test "two fills that cover a picture between them leave the tile exact" {
  var surface = Surface(8, 8)
  surface.draw_picture(0, 0, Picture(noise(64), 8, 8))
  surface.fill(rect_at(0, 0, 3, 8), 0xff_ffff)
  surface.fill(rect_at(3, 0, 5, 8), 0x01_0203)
  expect surface.pixel(2, 0) == 0xff_ffff and surface.pixel(3, 7) == 0x01_0203
  expect surface.error_at(0, 0) == 0
}

test "a tile that hangs off the edge is exact once its visible part is covered" {
  var surface = Surface(5, 7)
  surface.draw_picture(0, 0, Picture(noise(35), 5, 7))
  expect surface.error_at(0, 0) == 8

  // This makes the first pixel approximate, and with it the hidden ones that are copies of it.
  if each(false, true) { surface.copy_rect(rect_at(1, 1, 4, 6), 0, 0) }
  surface.fill(rect_at(0, 0, 5, 7), 1)
  expect surface.error_at(0, 0) == 0
}
