// Copies within the surface. wear.tests has what many of them do to a picture.

import halfscreen { Glyph, Options, OverflowFull, Picture, Surface }
import ./helpers/samples { fill_palette, noise, pixels_of, rect_at, row_of, rows_of, steep }

test "a copy may overlap its source, in any direction" {
  (x, y) = (each(-9, -8, -1, 0, 3, 8), each(-9, -8, -1, 0, 3, 8))
  pixels = noise(27 * 21).map(color => color & 0x01_0103)
  var surface = Surface(27, 21)
  surface.draw_picture(0, 0, Picture(pixels, 27, 21))
  surface.copy_rect(rect_at(0, 0, 27, 21), x, y)
  expect pixels_of(surface) == List.filled_by(pixels.size, i => {
    has_source = 0 <= i % 27 - x < 27 and 0 <= i / 27 - y < 21
    pixels[if has_source { i - 27 * y - x } else { i }]
  })
}

test "a copy from or to far away does nothing" {
  far = each(Int.min_value(), -1 << 56, 1 << 56, Int.max_value())
  var surface = Surface(4, 4)
  surface.draw_picture(0, 0, Picture(noise(16), 4, 4))
  before = surface
  for start in [-5, 0, 2] {
    surface.copy_rect(rect_at(start, start, 9, 9), far, 0)
    surface.copy_rect(rect_at(start, start, 9, 9), 0, far)
    surface.copy_rect(rect_at(far, 0, 9, 9), start, start)
  }

  expect surface == before
}

test "scrolling noise back and forth adds no error after the first time" {
  var surface = Surface(32, 32, Options { error_limit: 8, overflow_tiles: 0 })
  surface.draw_picture(0, 0, Picture(noise(32 * 32), 32, 32))
  first = rows_of(surface)
  for _ in 0..100 {
    surface.copy_rect(rect_at(0, 0, 32, 32), 1, 3)
    surface.copy_rect(rect_at(0, 0, 32, 32), -1, -3)
  }

  for y in 0..29 { expect rows_of(surface)[y][..31] == first[y][..31] }
}

test "a copy can't use a slot that it only frees later" {
  overflow_tiles = each(1, 2)
  var surface = Surface(24, 8, Options { overflow_tiles })
  fill_palette(edit surface, 8)
  surface.fill(rect_at(15, 7, 1, 1), 99)
  if overflow_tiles == 1 {
    expect surface.copy_rect(rect_at(8, 0, 16, 8), 0, 0) fails OverflowFull { needed: 1, free: 0 }
  } else {
    surface.copy_rect(rect_at(8, 0, 16, 8), 0, 0)
    expect surface.pixel(7, 7) == 99 and surface.overflow_used() == 1
  }
}

test "a long scroll can be refused, though it would end with no more slots, where short ones fit" {
  var surface = Surface(1024, 768, Options { error_limit: 0 })
  surface.draw_picture(0, 400, Picture(steep(160, 160), 160, 160))
  expect surface.overflow_used() == 400

  (screen, before) = (rect_at(0, 0, 1024, 768), copy surface)
  expect surface.copy_rect(screen, 0, -200) fails OverflowFull { needed: 400, free: 176 }
  expect surface == before

  surface.copy_rect(screen, 0, -64)
  expect surface.overflow_used() == 400

  // Short scrolls can go as far as the long one would have.
  for up in [64, 64, 8] { surface.copy_rect(screen, 0, -up) }
  expect surface.overflow_used() == 400 and row_of(surface, 207) == row_of(before, 407)
}

test "smooth text on a photograph can scroll, with new lines coming in" {
  (width, height, line) = (each(8, 80), 32, 13)
  var surface = Surface(width, height, Options { error_limit: 16, overflow_tiles: 0 })
  coverage = List.filled(width * 10, u8(100))
  for seed in 0..10 {
    surface.copy_rect(rect_at(0, line, width, height), 0, 0)
    surface.draw_picture(0, height - line, Picture(noise(width * line, seed), width, line))
    surface.draw_glyph(0, height - line, Glyph.smooth(coverage, width, 10), 0xff_ffff)
    expect surface.error_at(0, height - line) == 16
  }
}

test "glyphs that piled up take one slot as they scroll, and none once they're gone" {
  var surface = Surface(32, 32, Options { error_limit: 16, overflow_tiles: 16 })
  surface.draw_picture(0, 0, Picture(noise(32 * 32), 32, 32))
  for _ in 0..2 { surface.draw_glyph(20, 20, Glyph.smooth([100], 1, 1), 0) }
  for _ in 0..=20 {
    expect surface.overflow_used() == 1
    surface.copy_rect(rect_at(0, 0, 32, 32), -1, -1)
  }

  expect surface.overflow_used() == 0
}
