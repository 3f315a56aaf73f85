// Bitmap and smooth text, on plain backgrounds and on photographs.

import halfscreen { Glyph, Options, OverflowFull, Picture, Rect, Surface }
import ./helpers/buffer { check_writes }
import ./helpers/samples { draw_steep, noise, rows_of, steep }
import ./helpers/writes { Letter, Write, draw, write_at }

test "a smooth glyph is mixed with what's under it" {
  var surface = Surface(4, 1, Options { background: 0xff_0010, error_limit: 16 })
  surface.draw_glyph(0, 0, Glyph.smooth([0, 1, 128, 255], 4, 1), 0x00_ff20)
  expect rows_of(surface) == [[0xff_0010, 0xfe_0110, 0x7f_8018, 0x00_ff20]]
}

test "a smooth glyph's shades are rounded, while its solid pixels and its background stay exact" {
  var surface = Surface(8, 8, Options { background: 0xff_ffff, error_limit: 16, overflow_tiles: 0 })
  surface.draw_glyph(0, 0, Glyph.smooth(List.filled_by(32, i => u8(5 * i)), 4, 8), 0)

  // Two exact colors need four pixels between them to fit in a gradient, and this leaves two.
  var coverage = List.filled_by(32, i => u8(255 - 8 * i))
  expect surface.draw_glyph(4, 0, Glyph.smooth(coverage, 4, 8), 0) fails OverflowFull { .. }

  coverage[..3].fill(255)
  surface.draw_glyph(4, 0, Glyph.smooth(coverage, 4, 8), 0)
  expect surface.pixel(0, 0) == 0xff_ffff and surface.pixel(4, 0) == 0
  expect surface.error_at(0, 0) == 8
}

test "a smooth glyph of many shades needs a slot at a limit of 4, and is rounded at 8" {
  coverage = List.filled_by(64, i => u8(32 * (i / 8) + 4 * (i % 8)))
  glyph = Glyph.smooth(coverage, 8, 8)
  options = Options { background: 0xff_ffff, error_limit: 4, overflow_tiles: 0 }

  var refused = Surface(8, 8, options)
  expect refused.draw_glyph(0, 0, glyph, 0) fails OverflowFull { needed: 1, free: 0 }

  var pooled = Surface(8, 8, Options { ..options, overflow_tiles: 1 })
  pooled.draw_glyph(0, 0, glyph, 0)
  expect pooled.overflow_used() == 1
  expect pooled.pixel(7, 7) == 0x03_0303 and pooled.error_at(0, 0) == 0

  var rounded = Surface(8, 8, Options { ..options, error_limit: 8 })
  rounded.draw_glyph(0, 0, glyph, 0)
  expect rounded.pixel(7, 7) == 0x08_0808 and rounded.error_at(0, 0) == 8

  expect [refused, pooled, rounded].all(surface => surface.pixel(0, 0) == 0xff_ffff)
}

test "bitmap text over a picture is exact, and doesn't disturb the picture" {
  pixels = noise(64).map(color => color & 0x3f_3f3f)
  var surface = Surface(8, 8, Options { error_limit: 16, overflow_tiles: 0 })
  surface.draw_picture(0, 0, Picture(pixels, 8, 8))
  var expected = rows_of(surface)
  for step in 0..200 {
    (x, y, color) = (step % 7, step % 3, u32(0xff_ffff))
    surface.draw_glyph(x, y, Glyph.bitmap([0x80, 0x40], 2, 2), color)
    (expected[y][x], expected[y + 1][x + 1]) = (color, color)
  }

  expect rows_of(surface) == expected and surface.error_at(0, 0) == 2
}

test "a page of smooth text on a photograph needs no overflow" {
  var surface = Surface(80, 80, Options { error_limit: 16, overflow_tiles: 100 })
  surface.draw_picture(0, 0, Picture(noise(80 * 80), 80, 80))
  coverage = noise(5 * 7).map(color => u8(1 + color % 254))
  for y in 0..80 by 10 {
    for x in 0..80 by 5 {
      surface.draw_glyph(x, y, Glyph.smooth(coverage, 5, 7), 0xff_ffff)
    }
  }

  expect surface.overflow_used() == 0
}

test "smooth glyphs that are one above the other don't count as piled up" {
  var surface = Surface(8, 8, Options { error_limit: 16, overflow_tiles: 0 })
  surface.draw_picture(0, 0, Picture(noise(64), 8, 8))
  height = each(1, 2)
  haze = List.filled(8 * height, u8(3))
  for y in 0..8 by height { surface.draw_glyph(0, y, Glyph.smooth(haze, 8, height), 0) }
  expect surface.error_at(0, 0) == 16
}

test "a letter on a photograph can be rubbed out and drawn again, any number of times" {
  pixels = noise(64)
  var surface = Surface(8, 8, Options { error_limit: 16, overflow_tiles: 0 })
  surface.draw_picture(0, 0, Picture(pixels, 8, 8))
  for _ in 0..20 {
    surface.draw_glyph(0, 0, Glyph.smooth(List.filled(35, u8(100)), 5, 7), 0xff_ffff)
    surface.draw_picture(0, 0, Picture(pixels, 5, 7, stride: 8))
  }

  expect surface.error_at(0, 0) == 8
}

// A smooth glyph that covers one pixel and half of the next.
fn speck(x: Int, color: u32) -> Write {
  letter = Letter { coverage: [255, 128], is_smooth: true, color, background: none }
  write_at(x, 0, 2, 1, :glyph(letter))
}

test "smooth text on a photograph needs no pool if each tile has only one color of it" {
  (red, blue) = (u32(0xff_0000), u32(0x00_00ff))
  photo = write_at(0, 0, 16, 8, :picture(steep(16, 8)))
  writes = [photo, speck(0, red), speck(2, red), speck(8, blue), speck(10, blue)]
  expect check_writes(16, 8, u8(each(16, 24)), 0, writes) == 0

  // A scroll by part of a tile brings the two colors together.
  apart = [photo, speck(6, red), speck(8, blue)]
  expect check_writes(16, 8, 24, 0, apart) == 0
  expect check_writes(16, 8, 24, 0, apart + [write_at(0, 0, 12, 8, :copy_of(4, 0))]) == 1
}

test "a second color of smooth text in a tile of a photograph can need a slot, at any limit" {
  options = Options { error_limit: u8(each(24, 255)), overflow_tiles: each(0, 1) }
  var surface = Surface(8, 8, options)
  draw_steep(edit surface)
  draw(edit surface, speck(0, 0xff_0000))
  if surface.overflow_capacity() == 0 {
    before = copy surface
    expect draw(edit surface, speck(2, 0x00_00ff)) fails OverflowFull { needed: 1, free: 0 }
    expect surface == before
    return
  }

  draw(edit surface, speck(2, 0x00_00ff))
  expect surface.overflow_used() == 1
  expect surface.pixel(0, 0) == 0xff_0000 and surface.pixel(2, 0) == 0x00_00ff
}

// Writes full lines of black letters of 8 by 16, below a blank one. Like a real smooth letter, each
// has more than 16 shades in a tile, from white to nearly black.
fn write_lines(edit surface: Surface, lines: Size, is_smooth: Bool = true) {
  coverage = List.filled_by(8 * 16, i => if i % 2 == 0 { u8(4 * (i % 64)) } else { 0 })
  bits = List.filled(16, u8(0xaa))
  letter = if is_smooth { Glyph.smooth(coverage, 8, 16) } else { Glyph.bitmap(bits, 8, 16) }
  for line in 1..=lines {
    for x in 0..surface.width() by 8 { surface.draw_glyph(x, 16 * line, letter, 0) }
  }
}

const page = Rect { x: 0, y: 0, width: 1024, height: 768 }

fn white_page(error_limit: u8, overflow_tiles: Size? = none) -> Surface {
  Surface(page.width, page.height, Options { background: 0xff_ffff, error_limit, overflow_tiles })
}

test "at a limit of 4 or less, a few lines of smooth text use up the pool, and can't scroll" {
  var surface = white_page(u8(each(0, 4)))
  expect write_lines(edit surface, 9) fails OverflowFull { needed: 2, free: 0 }
  expect surface.copy_rect(page, 0, -16) fails OverflowFull { .. }
}

test "a page of text fits and scrolls with a limit of 8, bitmap glyphs or a larger pool" {
  set_time_limit(120s)
  (error_limit, is_smooth, slots) = each((8, true, 0), (0, false, 0), (0, true, 128 * 96))
  var surface = white_page(u8(error_limit), slots)
  write_lines(edit surface, 47, is_smooth)
  for down in [-16, 16, -5] { expect surface.copy_rect(page, 0, down) succeeds }
}
