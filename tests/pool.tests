// When a write takes a slot in the overflow pool, gives one back or is refused for want of one.

import halfscreen { Glyph, Options, OverflowFull, Picture, Surface }
import ./helpers/samples { draw_steep, fill_palette, noise, pixels_of, rect_at, row_of, steep }

test "a 17th solid color takes a slot, which comes back when a color is covered" {
  var surface = Surface(8, 8, Options { overflow_tiles: 1 })
  fill_palette(edit surface, 0)
  expect surface.overflow_used() == 0
  surface.fill(rect_at(7, 7, 1, 1), 99)
  expect surface.overflow_used() == 1 and surface.pixel(7, 7) == 99
  surface.fill(rect_at(0, 0, 1, 1), 0)
  expect surface.overflow_used() == 0 and surface.pixel(7, 7) == 99
}

test "a write that doesn't fit leaves even the tiles that would have" {
  var surface = Surface(24, 8, Options { overflow_tiles: 1 })
  fill_palette(edit surface, 8)
  fill_palette(edit surface, 16)
  before = surface
  expect surface.fill(rect_at(0, 7, 24, 1), 99) fails OverflowFull { needed: 2, free: 1 }
  expect surface == before
}

test "a write can use a slot that it frees in a later tile" {
  var surface = Surface(16, 8, Options { overflow_tiles: 1 })
  fill_palette(edit surface, 0)
  fill_palette(edit surface, 8)
  surface.fill(rect_at(15, 7, 1, 1), 50)
  expect surface.overflow_used() == 1

  // This gives the first tile a 17th color, and takes the second's away.
  surface.fill(rect_at(7, 1, 9, 7), 99)
  expect surface.overflow_used() == 1 and surface.pixel(7, 7) == 99 and surface.pixel(0, 0) == 1
}

test "noise needs no overflow at a limit of 8, and is kept exactly in overflow below that" {
  pixels = noise(16 * 8)
  picture = Picture(pixels, 16, 8)
  var surface = Surface(16, 8, Options { error_limit: 8, overflow_tiles: 0 })
  surface.draw_picture(0, 0, picture)
  expect surface.error_at(0, 0) == 8

  surface = Surface(16, 8, Options { error_limit: 7, overflow_tiles: 1 })
  expect surface.draw_picture(0, 0, picture) fails OverflowFull { needed: 2, free: 1 }

  surface = Surface(16, 8, Options { error_limit: 7, overflow_tiles: 2 })
  surface.draw_picture(0, 0, picture)
  expect pixels_of(surface) == pixels and surface.error_at(0, 0) == 0
  surface.fill(rect_at(0, 0, 16, 7), 0)
  expect surface.overflow_used() == 0
}

test "blending adds to the error until the tile overflows or the write is refused" {
  haze = List.filled(64, u8(3))
  overflow_tiles = each(0, 1)
  var surface = Surface(8, 8, Options { error_limit: 24, overflow_tiles })
  surface.draw_picture(0, 0, Picture(noise(64), 8, 8))
  for error in [16, 24] {
    surface.draw_glyph(0, 0, Glyph.smooth(haze, 8, 8), 0)
    expect surface.error_at(0, 0) == u8(error) and surface.overflow_used() == 0
  }

  if overflow_tiles == 0 {
    expect surface.draw_glyph(0, 0, Glyph.smooth(haze, 8, 8), 0) fails OverflowFull { .. }
    return
  }

  for _ in 0..20 { surface.draw_glyph(0, 0, Glyph.smooth(haze, 8, 8), 0) }
  expect surface.error_at(0, 0) == 24 and surface.overflow_used() == 1
  surface.draw_picture(0, 0, Picture(noise(64), 8, 8))
  expect surface.error_at(0, 0) == 8 and surface.overflow_used() == 0
}

test "a slot comes back when the glyphs that piled up are drawn over" {
  var surface = Surface(8, 8, Options { error_limit: 16, overflow_tiles: 1 })
  surface.draw_picture(0, 0, Picture(noise(64), 8, 8))
  for _ in 0..2 { surface.draw_glyph(3, 3, Glyph.smooth([100], 1, 1), 0) }
  expect surface.overflow_used() == 1
  match each(0..3) {
    0 => surface.fill(rect_at(3, 3, 1, 1), 0)
    1 => surface.draw_picture(3, 3, Picture([0], 1, 1))
    else => surface.draw_glyph(3, 3, Glyph.smooth([255, 100], 2, 1), 0)
  }

  expect surface.overflow_used() == 0
}

test "fills of two colors on a photograph need a slot, until they cover four pixels" {
  (red, blue) = (u32(0xff_0000), u32(0x00_00ff))
  var surface = Surface(8, 8, Options { error_limit: 255, overflow_tiles: each(0, 1) })
  draw_steep(edit surface)
  surface.fill(rect_at(0, 0, 1, 1), red)
  if surface.overflow_capacity() == 0 {
    before = copy surface
    expect surface.fill(rect_at(1, 0, 1, 1), blue) fails OverflowFull { needed: 1, free: 0 }
    expect surface == before
    return
  }

  for (x, used) in [(1, 1), (2, 1), (3, 0)] {
    surface.fill(rect_at(x, 0, 1, 1), blue)
    expect surface.overflow_used() == used
  }

  expect row_of(surface, 0)[..4] == [red, blue, blue, blue]
}

test "a refusal says how many slots the write needs, and how many are free" {
  (width, overflow_tiles, words) = each(
    (8, 0, "the write needs room for 1 tile in the overflow pool, which has room for 0"),
    (16, 1, "the write needs room for 2 tiles in the overflow pool, which has room for 1"),
  )

  var surface = Surface(width, 8, Options { error_limit: 0, overflow_tiles })
  pixels = steep(width, 8)
  expect surface.draw_picture(0, 0, Picture(pixels, width, 8)) fails OverflowFull(full)
    and "{full}" == words
}
