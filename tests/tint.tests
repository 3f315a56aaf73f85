// Tints, which lay one color over a rectangle. fade.tests has long series of them.

import halfscreen { Options, OverflowFull, Picture, Surface }
import random
import ./helpers/buffer { check_writes }
import ./helpers/generators { random_color, random_picture }
import ./helpers/one_tile { drawn, white_top_row, worn_out }
import ./helpers/samples { rect_at, row_of, steep }
import ./helpers/scenes { Scene }
import ./helpers/writes { Write, draw, write_at }

test "a tint is mixed with what's under it, without its top byte, and is clipped" {
  var surface = Surface(4, 1, Options { background: 0x20_4060 })
  for far in [Int.min_value(), -1 << 56, 4, Int.max_value()] {
    surface.tint(rect_at(far, 0, 1 << 56, 1), 0, 128)
    surface.tint(rect_at(0, far, 4, 1 << 56), 0, 128)
  }

  surface.tint(rect_at(-9, -9, 10, 10), 0xffff_ffff, 0)
  surface.tint(rect_at(1, -9, 1, 99), 0x01ff_0000, 0x40)
  surface.tint(rect_at(2, 0, 1, 1), 0xff00_ff00, 0x80)
  surface.tint(rect_at(3, 0, 1 << 56, 1 << 56), 0x7712_3456, 255)
  expect row_of(surface, 0) == [0x20_4060, 0x58_3048, 0x10_a030, 0x12_3456]
}

test "a tint of 255 is a fill" {
  var tinted = Surface(24, 24)
  tinted.draw_picture(0, 0, Picture(steep(24, 24), 24, 24))
  var filled = copy tinted
  tinted.tint(rect_at(3, 5, 18, 17), 0x33_66ff, 255)
  filled.fill(rect_at(3, 5, 18, 17), 0x33_66ff)
  expect tinted == filled
}

// Its lower tile has 16 strips, of different blues.
fn striped(overflow_tiles: Size) -> Surface {
  var surface = Surface(8, 16, Options { overflow_tiles })
  for k in 0..16 {
    surface.fill(rect_at(k % 8, if k < 8 { 8 } else { 12 }, 1, 4), u32(16 * k))
  }

  surface
}

test "a tint that would leave a tile with too many exact colors is refused" {
  var surface = striped(overflow_tiles: 0)
  expect surface.tint(rect_at(0, 0, 8, 10), 0xff_0000, 128) fails OverflowFull {
    needed: 1,
    free: 0,
  }

  expect surface == striped(overflow_tiles: 0)
}

test "a tint takes a slot for its exact colors, and the next gives it back" {
  var surface = striped(overflow_tiles: 1)
  surface.tint(rect_at(0, 0, 8, 10), 0xff_0000, 128)
  expect surface.overflow_used() == 1 and surface.pixel(0, 0) == 0x80_0000
  expect surface.pixel(7, 9) == 0x80_0038 and surface.pixel(7, 10) == 0x00_0070

  surface.tint(rect_at(0, 10, 8, 2), 0xff_0000, 128)
  expect surface.overflow_used() == 0 and surface.pixel(7, 10) == 0x80_0038
  expect surface.error_at(0, 0) == 0 and surface.error_at(0, 8) == 0
}

test "a tint can use a slot that it frees in a later tile" {
  var surface = Surface(16, 16, Options { overflow_tiles: 1 })
  for k in 0..32 {
    surface.fill(rect_at(k % 16, 8 + k / 16 * 4, 1, 4), u32(8 * k))
  }

  surface.tint(rect_at(8, 8, 8, 2), 0xff_0000, 128)
  expect surface.overflow_used() == 1

  surface.tint(rect_at(0, 10, 16, 2), 0xff_0000, 128)
  expect surface.overflow_used() == 1
  expect surface.pixel(1, 9) == 8 and surface.pixel(1, 10) == 0x80_0004
}

test "strong tints fit on a tile that's at the limit, and its text stays exact" {
  var writes = worn_out() + [white_top_row()]
  expect drawn(writes).error_at(0, 0) == 24

  (dim, blue) = (write_at(0, 0, 8, 8, :tint(0, 128)), write_at(0, 0, 8, 8, :tint(0x33_66ff, 200)))
  writes.push(dim)
  expect row_of(drawn(writes), 0) == List.filled(8, u32(0x7f_7f7f))
  writes.push(blue)
  expect row_of(drawn(writes), 0) == List.filled(8, u32(0x43_6be3))

  for _ in 0..100 { writes.extend([dim, blue]) }
  expect check_writes(8, 8, 24, 0, writes) == 0
}

test "a strong tint doesn't hide the error of the pixels that it misses" {
  var surface = drawn(worn_out())
  surface.tint(rect_at(4, 0, 4, 8), 0, 254)
  expect surface.error_at(0, 0) == 24
  surface.tint(rect_at(3, 0, 5, 8), 0, 254)
  expect surface.error_at(0, 0) == 9
}

test "light tints pile up" {
  var surface = drawn([write_at(0, 0, 8, 8, :picture(steep()))])
  for error in [16, 24] {
    surface.tint(rect_at(0, 0, 8, 8), 0, 3)
    expect surface.error_at(0, 0) == u8(error)
  }

  expect surface.tint(rect_at(0, 0, 8, 8), 0, 3) fails OverflowFull { needed: 1, free: 0 }
}

test "dimming the whole screen by half or more never takes a slot, whatever is on it" (seed: u32) {
  set_time_limit(120s)
  var rng = random.new(seed)
  scene = Scene(edit rng)
  error_limit = u8(if rng.chance(0.7) { 24 } else { 24 + rng.below(232) })
  var surface =
    Surface(scene.width, scene.height, Options { error_limit, overflow_tiles: rng.below(4) })
  screen = rect_at(0, 0, scene.width, scene.height)
  draw(edit surface, Write {
    bounds: screen,
    drawing: :picture(random_picture(edit rng, scene.width * scene.height)),
  })

  for _ in 0..30 {
    // Faint tints bring tiles up to the limit, and until then the writes may be refused.
    faint = Write { bounds: screen, drawing: :tint(random_color(edit rng), 1) }
    write = if rng.chance(0.3) { faint } else { scene.next_write(edit rng) }
    draw(edit surface, write) catch OverflowFull(_) {}

    var dimmed = copy surface
    for _ in 0..2 {
      used = dimmed.overflow_used()
      opacity = u8(if rng.chance(0.5) { 128 } else { 128 + rng.below(128) })
      dimmed.tint(screen, random_color(edit rng), opacity)
      expect dimmed.overflow_used() <= used
    }

    if rng.chance(0.1) { surface = dimmed }
  }
}
