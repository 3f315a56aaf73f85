// Tints and see-through pictures, which let what's beneath them show.

import halfscreen { Options, OverflowFull, Picture, Surface }
import random
import ./helpers/buffer { check_writes }
import ./helpers/generators { random_color, random_picture }
import ./helpers/samples { distance, draw_steep, rect_at, row_of, steep }
import ./helpers/scenes { Scene }
import ./helpers/writes { Drawing, Letter, Write, draw, write_at }

test "a tint is mixed with what's under it, without its top byte, and is clipped" {
  var surface = Surface(4, 1, Options { background: 0x20_4060 })
  for far in [Int.min_value(), -1 << 56, 4, Int.max_value()] {
    surface.tint(rect_at(far, 0, 1 << 56, 1), 0, 128)
    surface.tint(rect_at(0, far, 4, 1 << 56), 0, 128)
  }

  surface.tint(rect_at(-9, -9, 10, 10), 0xffff_ffff, 0)
  surface.tint(rect_at(1, -9, 1, 99), 0x01ff_0000, 0x40)
  surface.tint(rect_at(2, 0, 1, 1), 0xff00_ff00, 0x80)
  surface.tint(rect_at(3, 0, 1 << 56, 1 << 56), 0x7712_3456, 255)
  expect row_of(surface, 0) == [0x20_4060, 0x58_3048, 0x10_a030, 0x12_3456]
}

test "a tint of 255 is a fill" {
  var tinted = Surface(24, 24)
  tinted.draw_picture(0, 0, Picture(steep(24, 24), 24, 24))
  var filled = copy tinted
  tinted.tint(rect_at(3, 5, 18, 17), 0x33_66ff, 255)
  filled.fill(rect_at(3, 5, 18, 17), 0x33_66ff)
  expect tinted == filled
}

// Its lower tile has 16 strips, of different blues.
fn striped(overflow_tiles: Size) -> Surface {
  var surface = Surface(8, 16, Options { overflow_tiles })
  for k in 0..16 {
    surface.fill(rect_at(k % 8, if k < 8 { 8 } else { 12 }, 1, 4), u32(16 * k))
  }

  surface
}

test "a tint that would leave a tile with too many exact colors is refused" {
  var surface = striped(overflow_tiles: 0)
  expect surface.tint(rect_at(0, 0, 8, 10), 0xff_0000, 128) fails OverflowFull {
    needed: 1,
    free: 0,
  }

  expect surface == striped(overflow_tiles: 0)
}

test "a tint takes a slot for its exact colors, and the next gives it back" {
  var surface = striped(overflow_tiles: 1)
  surface.tint(rect_at(0, 0, 8, 10), 0xff_0000, 128)
  expect surface.overflow_used() == 1 and surface.pixel(0, 0) == 0x80_0000
  expect surface.pixel(7, 9) == 0x80_0038 and surface.pixel(7, 10) == 0x00_0070

  surface.tint(rect_at(0, 10, 8, 2), 0xff_0000, 128)
  expect surface.overflow_used() == 0 and surface.pixel(7, 10) == 0x80_0038
  expect surface.error_at(0, 0) == 0 and surface.error_at(0, 8) == 0
}

test "a tint can use a slot that it frees in a later tile" {
  var surface = Surface(16, 16, Options { overflow_tiles: 1 })
  for k in 0..32 {
    surface.fill(rect_at(k % 16, 8 + k / 16 * 4, 1, 4), u32(8 * k))
  }

  surface.tint(rect_at(8, 8, 8, 2), 0xff_0000, 128)
  expect surface.overflow_used() == 1

  surface.tint(rect_at(0, 10, 16, 2), 0xff_0000, 128)
  expect surface.overflow_used() == 1
  expect surface.pixel(1, 9) == 8 and surface.pixel(1, 10) == 0x80_0004
}

test "one see-through picture or tint fits on a photograph at a limit of 16" {
  icon = List.filled_by(48 * 48, i => {
    (x, y) = (i % 48, i / 48)
    u32((min(5 * x + y, 255) << 24) + 0xff_0000 + 5 * y * 256 + 5 * x)
  })

  layer = each(Drawing.see_through(icon, 255), Drawing.tint(0x33_66ff, 80))
  writes: List<Write> = [
    write_at(0, 0, 64, 64, :picture(steep(64, 64))),
    write_at(3, 5, 48, 48, layer),
  ]
  expect check_writes(64, 64, 16, 0, writes) == 0
}

fn white_glyph(x: Int, y: Int, coverage: List<u8>, is_smooth: Bool) -> Write {
  letter = Letter { coverage, is_smooth, color: 0xff_ffff, background: none }
  write_at(x, y, coverage.size, 1, :glyph(letter))
}

fn white_top_row() -> Write { white_glyph(0, 0, List.filled(8, u8(255)), is_smooth: false) }

// These take a tile's error to the default limit.
fn worn_out() -> List<Write> {
  dot = white_glyph(3, 3, [128], is_smooth: true)
  [write_at(0, 0, 8, 8, :picture(steep())), dot, dot]
}

fn drawn(writes: [Write], error_limit: u8 = 24) -> Surface {
  var surface = Surface(8, 8, Options { error_limit, overflow_tiles: 0 })
  for write in writes { draw(edit surface, write) }
  surface
}

test "strong tints fit on a tile that's at the limit, and its text stays exact" {
  var writes = worn_out() + [white_top_row()]
  expect drawn(writes).error_at(0, 0) == 24

  (dim, blue) = (write_at(0, 0, 8, 8, :tint(0, 128)), write_at(0, 0, 8, 8, :tint(0x33_66ff, 200)))
  writes.push(dim)
  expect row_of(drawn(writes), 0) == List.filled(8, u32(0x7f_7f7f))
  writes.push(blue)
  expect row_of(drawn(writes), 0) == List.filled(8, u32(0x43_6be3))

  for _ in 0..100 { writes.extend([dim, blue]) }
  expect check_writes(8, 8, 24, 0, writes) == 0
}

test "a strong tint doesn't hide the error of the pixels that it misses" {
  var surface = drawn(worn_out())
  surface.tint(rect_at(4, 0, 4, 8), 0, 254)
  expect surface.error_at(0, 0) == 24
  surface.tint(rect_at(3, 0, 5, 8), 0, 254)
  expect surface.error_at(0, 0) == 9
}

test "light tints pile up" {
  var surface = drawn([write_at(0, 0, 8, 8, :picture(steep()))])
  for error in [16, 24] {
    surface.tint(rect_at(0, 0, 8, 8), 0, 3)
    expect surface.error_at(0, 0) == u8(error)
  }

  expect surface.tint(rect_at(0, 0, 8, 8), 0, 3) fails OverflowFull { needed: 1, free: 0 }
}

test "a slow fade is never refused at a limit of 255, and its text stays exact" {
  fade = List.filled(200, write_at(0, 0, 8, 8, :tint(0, 4)))
  writes = [write_at(0, 0, 8, 8, :picture(steep())), white_top_row()] + fade
  expect check_writes(8, 8, 255, 0, writes) == 0

  var surface = drawn(writes, error_limit: 255)
  expect row_of(surface, 0) == List.filled(8, u32(0x1f_1f1f))
  surface.fill(rect_at(0, 0, 8, 8), 0)
  expect surface.error_at(0, 0) == 0
}

fn faded(picture: List<u32>, color: u32, opacity: u8) -> Surface {
  fade = List.filled(200, write_at(0, 0, 8, 8, :tint(color, opacity)))
  drawn([write_at(0, 0, 8, 8, :picture(picture))] + fade, error_limit: 255)
}

test "a very light fade stalls on a sharp picture, and a stronger one gets there" {
  expect faded(steep(), 0, 8).pixel(7, 7) == 0xf8_f800
  expect faded(steep(), 0, 32).pixel(7, 7) == 0x03_0300
}

test "a fade at 32 gets close to black or white, and one at 64 to any color" (seed: u32) {
  set_time_limit(120s)
  var rng = random.new(seed)
  picture = random_picture(edit rng, 64)
  for (color, opacity) in [(u32(0), 32), (0xff_ffff, 32), (random_color(edit rng), 64)] {
    surface = faded(picture, color, u8(opacity))
    for y in 0..8 {
      expect row_of(surface, y).all(shown => distance(shown, color) <= 8)
    }
  }
}

test "a fade that draws its picture again for each tint needs no pool at a limit of 16" {
  color = u32(each(0, 0x33_66ff))
  var writes = List<Write>()
  for opacity in 0..=255 {
    writes.push(write_at(0, 0, 8, 8, :picture(steep())))
    writes.push(write_at(0, 0, 8, 8, :tint(color, u8(opacity))))
  }

  expect check_writes(8, 8, 16, 0, writes) == 0
}

test "smooth glyphs and see-through pictures pile up without end at a limit of 255" {
  dots = List.filled(100, white_glyph(3, 3, [128], is_smooth: true))
  veil = write_at(0, 0, 8, 8, :see_through(List.filled(64, u32(0x0400_0000)), 255))
  writes = [write_at(0, 0, 8, 8, :picture(steep()))] + each(dots, List.filled(200, veil))
  expect check_writes(8, 8, 255, 0, writes) == 0
}

test "dimming the whole screen by half or more never takes a slot, whatever is on it" (seed: u32) {
  set_time_limit(120s)
  var rng = random.new(seed)
  scene = Scene(edit rng)
  error_limit = u8(if rng.chance(0.7) { 24 } else { 24 + rng.below(232) })
  var surface =
    Surface(scene.width, scene.height, Options { error_limit, overflow_tiles: rng.below(4) })
  screen = rect_at(0, 0, scene.width, scene.height)
  draw(edit surface, Write {
    bounds: screen,
    drawing: :picture(random_picture(edit rng, scene.width * scene.height)),
  })

  for _ in 0..30 {
    // Faint tints bring tiles up to the limit, and until then the writes may be refused.
    faint = Write { bounds: screen, drawing: :tint(random_color(edit rng), 1) }
    write = if rng.chance(0.3) { faint } else { scene.next_write(edit rng) }
    draw(edit surface, write) catch OverflowFull(_) {}

    var dimmed = copy surface
    for _ in 0..2 {
      used = dimmed.overflow_used()
      opacity = u8(if rng.chance(0.5) { 128 } else { 128 + rng.below(128) })
      dimmed.tint(screen, random_color(edit rng), opacity)
      expect dimmed.overflow_used() <= used
    }

    if rng.chance(0.1) { surface = dimmed }
  }
}

test "a see-through picture is mixed by its top bytes, which an ordinary one ignores" {
  pixels: List<u32> = [0x00ff_ffff, 0x40ff_0000, 0x8000_ff00, 0xff12_3456]
  picture = Picture(pixels, 4, 1)
  var surfaces = List.filled(4, Surface(4, 1, Options { background: 0x20_4060 }))
  surfaces[0].draw_see_through(0, 0, picture)
  surfaces[1].draw_see_through(0, 0, picture, opacity: 128)
  surfaces[2].draw_see_through(-2, 0, picture)
  surfaces[2].draw_see_through(Int.min_value(), Int.max_value(), picture)
  surfaces[3].draw_picture(0, 0, picture)
  expect surfaces.all(surface => surface.error_at(0, 0) == 0)
  expect surfaces.map(surface => row_of(surface, 0)) == [
    [0x20_4060, 0x58_3048, 0x10_a030, 0x12_3456],
    [0x20_4060, 0x3c_3854, 0x18_7048, 0x19_3a5b],
    [0x10_a030, 0x12_3456, 0x20_4060, 0x20_4060],
    [0xff_ffff, 0xff_0000, 0x00_ff00, 0x12_3456],
  ]
}

test "text under a picture's clear pixels stays exact" {
  half_clear = List.filled_by(64, i => if i < 32 { u32(0x00ff_00ff) } else { 0x8000_00ff })
  var writes: List<Write> = [write_at(0, 0, 8, 8, :picture(steep())), white_top_row()]
  for next in [
    write_at(0, 0, 8, 8, :see_through(half_clear, 255)),
    write_at(0, 4, 8, 4, :picture(steep()[32..])),
  ] {
    writes.push(next)
    expect check_writes(8, 8, 16, 0, writes) == 0
    expect row_of(drawn(writes, error_limit: 16), 0) == List.filled(8, u32(0xff_ffff))
  }
}

fn opaque(colors: [u32]) -> Drawing { :see_through(colors.map(color => color | 0xff00_0000), 255) }

test "an opaque picture clears the error that piled up, as an ordinary one does" {
  ordinary = drawn(worn_out() + [write_at(0, 0, 8, 8, :picture(steep()))])
  see_through = drawn(worn_out() + [write_at(0, 0, 8, 8, opaque(steep()))])
  for y in 0..8 { expect row_of(see_through, y) == row_of(ordinary, y) }
  expect ordinary.error_at(0, 0) == 8 and see_through.error_at(0, 0) == 8
}

fn refusal(edit surface: Surface, write: Write) -> OverflowFull? {
  draw(edit surface, write) catch OverflowFull(full) { return full }
  none
}

test "opaque pictures give the pixels, errors, slots and refusals of ordinary ones" (seed: u32) {
  set_time_limit(120s)
  var rng = random.new(seed)
  scene = Scene { ..Scene(edit rng), favorite: 4 }
  options = Options { error_limit: u8([0, 4, 8, 24][rng.below(4)]), overflow_tiles: rng.below(20) }
  var ordinary = Surface(scene.width, scene.height, options)
  var see_through = copy ordinary
  for _ in 0..15 {
    write = scene.next_write(edit rng)
    twin = if write.drawing is :picture(colors) {
      Write { ..write, drawing: opaque(colors) }
    } else {
      write
    }

    expect refusal(edit see_through, twin) == refusal(edit ordinary, write)
    expect see_through.overflow_used() == ordinary.overflow_used()
    for y in 0..scene.height {
      expect row_of(see_through, y) == row_of(ordinary, y)
      for x in 0..scene.width by 8 { expect see_through.error_at(x, y) == ordinary.error_at(x, y) }
    }
  }
}

test "clear pixels change nothing, even on a tile that's at the limit" {
  before = drawn(worn_out())
  var surface = copy before
  (clear, white) = (List.filled(64, u32(0x00ff_ffff)), List.filled(64, u32(0xffff_ffff)))
  for _ in 0..1000 {
    surface.draw_see_through(0, 0, Picture(clear, 8, 8))
    surface.draw_see_through(0, 0, Picture(white, 8, 8), opacity: 0)
    surface.tint(rect_at(0, 0, 8, 8), 0xff_ffff, 0)
  }

  expect surface == before and surface.error_at(0, 0) == 24
}

// Rounding leaves it with 16 colors, so packing it again would make it a palette.
fn grays() -> List<u32> { List.filled_by(64, i => u32(4 * i) * 0x01_0101) }

test "a tile with only clear pixels is stored as it was, whatever the rest of the picture has" {
  var surface = Surface(8, 8)
  surface.draw_picture(0, 0, Picture(grays(), 8, 8))
  before = copy surface

  // The opaque pixels are off the surface, and the others' opacities are rounded to 0.
  pixels = List.filled_by(64, i => if i % 8 < 3 { u32(0xffff_ffff) } else { 0x01ff_ffff })
  surface.draw_see_through(-3, 0, Picture(pixels, 8, 8), opacity: 127)
  expect surface == before
}

test "a tile in the pool keeps its slot under clear pixels, so the write can't count on it" {
  var surface = Surface(16, 8, Options { error_limit: 0, overflow_tiles: 1 })
  draw_steep(edit surface)
  before = copy surface
  var pixels = steep(16, 8)
  surface.draw_see_through(0, 0, Picture(pixels, 16, 8))
  expect surface == before

  for i, edit color in pixels {
    if i % 16 >= 8 { color |= 0xff00_0000 }
  }

  expect surface.draw_see_through(0, 0, Picture(pixels, 16, 8)) fails OverflowFull {
    needed: 1,
    free: 0,
  }

  expect surface == before
}

test "a see-through picture can use a slot that it frees in a later tile" {
  var surface = Surface(16, 8, Options { error_limit: 0, overflow_tiles: 1 })
  draw_steep(edit surface, 8)
  pixels = List.filled_by(16 * 8, i => if i % 16 < 8 {
    steep(16, 8)[i] | 0x8000_0000
  } else {
    0xff00_0007
  })

  surface.draw_see_through(0, 0, Picture(pixels, 16, 8))
  expect surface.overflow_used() == 1 and row_of(surface, 0)[7..9] == [0x7e_0000, 7]
}
