// The default error limit, and changing the limit of a surface that's in use.

import bytes
import halfscreen { Glyph, LimitTooLow, Options, OverflowFull, Rect, Surface }
import ./helpers/buffer { check_writes }
import ./helpers/one_tile { white_glyph }
import ./helpers/samples { distance, draw_steep, pixels_of, steep }
import ./helpers/writes { write_at }

const first_tile = Rect { x: 0, y: 0, width: 8, height: 8 }

fn one_tile(overflow_tiles: Size = 0) -> Surface { Surface(8, 8, Options { overflow_tiles }) }

fn draw_dot(edit surface: Surface, x: Int = 3, y: Int = 3) {
  surface.draw_glyph(x, y, Glyph.smooth([128], 1, 1), 0xff_ffff)
}

fn draw_top_row(edit surface: Surface) {
  surface.draw_glyph(0, 0, Glyph.bitmap([0xff], 8, 1), 0xff_ffff)
}

test "the default limit is 24, which allows a second blend where 16 doesn't" {
  (options, limit) =
    each((Options { overflow_tiles: 0 }, 24), (Options { error_limit: 16, overflow_tiles: 0 }, 16))

  var surface = Surface(8, 8, options)
  expect surface.error_limit == limit
  draw_steep(edit surface)
  expect surface.error_at(0, 0) == 8

  dot = Glyph.smooth([128], 1, 1)
  for error in 16..=limit by 8 {
    surface.draw_glyph(3, 3, dot, 0xff_ffff)
    expect surface.error_at(0, 0) == u8(error)
  }

  before = surface
  expect surface.draw_glyph(3, 3, dot, 0xff_ffff) fails OverflowFull { needed: 1, free: 0 }
  expect surface == before
}

test "a new limit is reported, and leaves the pixels, the pool and the memory alone" {
  var surface = Surface(640, 480, Options { background: 0x20_4060 })
  memory = (surface.memory_bytes(), bytes.memory_size(surface))
  for limit in [u8(0), 255, 16] {
    surface.set_error_limit(limit)
    expect surface.error_limit == limit and surface.overflow_capacity() == 225
    expect (surface.memory_bytes(), bytes.memory_size(surface)) == memory
    expect pixels_of(surface).all(color => color == 0x20_4060)
    for y in 0..480 by 8 {
      for x in 0..640 by 8 { expect surface.error_at(x, y) == 0 }
    }
  }
}

test "each write goes by the latest limit" {
  var surface = one_tile()
  surface.set_error_limit(0)
  expect draw_steep(edit surface) fails OverflowFull { .. }
  expect pixels_of(surface) == List.filled(64, u32(0))

  surface.set_error_limit(8)
  draw_steep(edit surface)
  expect surface.error_at(0, 0) == 8
  expect draw_dot(edit surface) fails OverflowFull { .. }

  surface.set_error_limit(16)
  draw_dot(edit surface)
  expect surface.error_at(0, 0) == 16
}

test "a higher limit leaves a worn tile as it is, and makes room for another blend" {
  var surface = one_tile()
  draw_steep(edit surface)
  for _ in 0..2 { draw_dot(edit surface) }
  expect surface.error_at(0, 0) == 24
  expect draw_dot(edit surface) fails OverflowFull { .. }

  before = surface
  surface.set_error_limit(24)
  expect surface == before
  surface.set_error_limit(32)
  expect pixels_of(surface) == pixels_of(before) and surface.error_at(0, 0) == 24

  draw_dot(edit surface)
  expect surface.error_at(0, 0) == 32
  expect draw_dot(edit surface) fails OverflowFull { .. }
}

test "a picture takes a slot at a limit of 0, and none once the limit is back up" {
  var surface = one_tile(overflow_tiles: 1)
  surface.set_error_limit(0)
  draw_steep(edit surface)
  expect pixels_of(surface) == steep() and surface.error_at(0, 0) == 0
  expect surface.overflow_used() == 1
  surface.fill(first_tile, 0)
  expect surface.overflow_used() == 0

  surface.set_error_limit(24)
  draw_steep(edit surface)
  expect surface.error_at(0, 0) == 8 and surface.overflow_used() == 0
}

test "a fade runs to its end at a limit of 40, and the limit can come down after a fill" {
  var surface = one_tile()
  draw_steep(edit surface)
  draw_top_row(edit surface)
  surface.set_error_limit(40)
  for gray in [u32(0xbf_bfbf), 0x8f_8f8f, 0x6b_6b6b, 0x50_5050] {
    surface.tint(first_tile, 0, 64)
    expect pixels_of(surface)[..8] == List.filled(8, gray)
  }

  for _ in 4..20 { surface.tint(first_tile, 0, 64) }

  surface.fill(first_tile, 0)
  surface.set_error_limit(8)
  draw_steep(edit surface)
  expect draw_dot(edit surface) fails OverflowFull { .. }
}

test "a surface whose limit is set before any drawing is one that was made with that limit" {
  options = Options { background: 0x12_3456, error_limit: u8(each(0, 24, 255)), overflow_tiles: 2 }
  for limit in 0..=255 {
    var surface = Surface(19, 10, options)
    surface.set_error_limit(u8(limit))
    expect surface == Surface(19, 10, Options { ..options, error_limit: u8(limit) })
  }
}

test "the limit can come down to the worst tile's error, and no further" {
  (x, y) = (each(0, 8, 16), each(0, 8))
  var surface = Surface(22, 14, Options { overflow_tiles: 6 })
  draw_steep(edit surface, (x + 8) % 24, 8 - y)
  draw_steep(edit surface, x, y)
  draw_dot(edit surface, x + 3, y + 3)
  before = surface
  for limit in [u8(0), 8, 15] {
    expect surface.set_error_limit(limit) fails LimitTooLow { lowest: 16 }
    expect surface == before
  }

  surface.set_error_limit(16)
  expect surface.error_limit == 16 and pixels_of(surface) == pixels_of(before)
  surface.fill(Rect { ..first_tile, x, y }, 0)
  expect surface.set_error_limit(7) fails LimitTooLow { lowest: 8 }
  surface.set_error_limit(8)
}

test "the error that a palette or a tile in the pool has kept holds the limit up too" {
  var surface = one_tile(overflow_tiles: 1)
  draw_steep(edit surface)
  if each(false, true) {
    surface.fill(Rect { ..first_tile, height: 7 }, 0)
  } else {
    for i in 0..17 {
      surface.fill(Rect { x: i % 8, y: i / 8, width: 1, height: 1 }, u32(i))
    }

    expect surface.overflow_used() == 1
  }

  expect surface.set_error_limit(7) fails LimitTooLow { lowest: 8 }
}

test "a slot comes back as soon as the limit is high enough, and solid text stays exact" {
  var surface = one_tile(overflow_tiles: 1)
  surface.set_error_limit(0)
  draw_steep(edit surface)
  draw_top_row(edit surface)
  exact = pixels_of(surface)
  for limit in [u8(7), 7, 0] {
    surface.set_error_limit(limit)
    expect surface.overflow_used() == 1 and surface.error_at(0, 0) == 0
    expect pixels_of(surface) == exact
  }

  surface.set_error_limit(8)
  expect surface.overflow_used() == 0 and surface.error_at(0, 0) == 8
  for i, color in pixels_of(surface) {
    expect distance(color, exact[i]) <= if i < 8 { 0 } else { 8 }
  }

  // It's been rounded, so there's no way back.
  expect surface.set_error_limit(0) fails LimitTooLow { lowest: 8 }
}

test "a higher limit frees just the slots that it can, and another tile can then have one" {
  var surface = Surface(24, 8, Options { overflow_tiles: 2 })
  for x in [0, 16] { draw_steep(edit surface, x) }
  for _ in 0..3 { draw_dot(edit surface) }
  for i in 0..17 {
    surface.fill(Rect { x: 8 + i % 8, y: i / 8, width: 1, height: 1 }, u32(i))
  }

  expect surface.overflow_used() == 2 and surface.error_at(0, 0) == 24
  surface.set_error_limit(31)
  expect surface.overflow_used() == 2 and surface.error_at(0, 0) == 24
  surface.set_error_limit(32)
  expect surface.overflow_used() == 1 and surface.error_at(0, 0) == 32

  for _ in 0..4 { draw_dot(edit surface, 19) }
  expect surface.overflow_used() == 2

  // No limit makes room for 17 fill colors.
  surface.set_error_limit(255)
  expect surface.overflow_used() == 1 and surface.error_at(8, 0) == 0
  for i in 0..17 { expect surface.pixel(8 + i % 8, i / 8) == u32(i) }
}

test "at a limit of 254 the 31st dot needs a slot, which comes back at 255" {
  var surface = Surface(8, 8, Options { error_limit: 254, overflow_tiles: each(0, 1) })
  draw_steep(edit surface)
  for _ in 0..30 { draw_dot(edit surface) }
  expect surface.error_at(0, 0) == 248 and surface.overflow_used() == 0
  if surface.overflow_capacity() == 0 {
    expect draw_dot(edit surface) fails OverflowFull { needed: 1, free: 0 }
    expect surface.error_at(0, 0) == 248
    return
  }

  draw_dot(edit surface)
  expect surface.overflow_used() == 1
  surface.set_error_limit(255)
  expect surface.overflow_used() == 0 and surface.error_at(0, 0) == 255
  expect surface.set_error_limit(254) fails LimitTooLow { lowest: 255 }
}

test "smooth glyphs and see-through pictures pile up without end at a limit of 255" {
  dots = List.filled(100, white_glyph(3, 3, [128], is_smooth: true))
  veil = write_at(0, 0, 8, 8, :see_through(List.filled(64, u32(0x0400_0000)), 255))
  writes = [write_at(0, 0, 8, 8, :picture(steep()))] + each(dots, List.filled(200, veil))
  expect check_writes(8, 8, 255, 0, writes) == 0
}

test "a refusal says how low the limit can go" {
  expect "{LimitTooLow { lowest: 16 }}"
    == "the limit can't be below 16, which is the error that a tile has"
}

test "a surface with no pixels takes any limit, however long it is" {
  (width, height) = each((0, 0), (0, 1 << 56), (1 << 56, 0))
  var surface = Surface(width, height, Options { overflow_tiles: 1 })
  for limit in [u8(0), 255] {
    surface.set_error_limit(limit)
    expect surface.error_limit == limit
  }
}
