// See-through pictures, whose pixels each have an opacity.

import halfscreen { Options, OverflowFull, Picture, Surface }
import random
import ./helpers/buffer { check_writes }
import ./helpers/one_tile { drawn, white_top_row, worn_out }
import ./helpers/samples { draw_steep, rect_at, row_of, steep }
import ./helpers/scenes { Scene }
import ./helpers/writes { Drawing, Write, draw, write_at }

test "a see-through picture is mixed by its top bytes, which an ordinary one ignores" {
  pixels: List<u32> = [0x00ff_ffff, 0x40ff_0000, 0x8000_ff00, 0xff12_3456]
  picture = Picture(pixels, 4, 1)
  var surfaces = List.filled(4, Surface(4, 1, Options { background: 0x20_4060 }))
  surfaces[0].draw_see_through(0, 0, picture)
  surfaces[1].draw_see_through(0, 0, picture, opacity: 128)
  surfaces[2].draw_see_through(-2, 0, picture)
  surfaces[2].draw_see_through(Int.min_value(), Int.max_value(), picture)
  surfaces[3].draw_picture(0, 0, picture)
  expect surfaces.all(surface => surface.error_at(0, 0) == 0)
  expect surfaces.map(surface => row_of(surface, 0)) == [
    [0x20_4060, 0x58_3048, 0x10_a030, 0x12_3456],
    [0x20_4060, 0x3c_3854, 0x18_7048, 0x19_3a5b],
    [0x10_a030, 0x12_3456, 0x20_4060, 0x20_4060],
    [0xff_ffff, 0xff_0000, 0x00_ff00, 0x12_3456],
  ]
}

test "one see-through picture or tint fits on a photograph at a limit of 16" {
  icon = List.filled_by(48 * 48, i => {
    (x, y) = (i % 48, i / 48)
    u32((min(5 * x + y, 255) << 24) + 0xff_0000 + 5 * y * 256 + 5 * x)
  })

  layer = each(Drawing.see_through(icon, 255), Drawing.tint(0x33_66ff, 80))
  writes: List<Write> = [
    write_at(0, 0, 64, 64, :picture(steep(64, 64))),
    write_at(3, 5, 48, 48, layer),
  ]
  expect check_writes(64, 64, 16, 0, writes) == 0
}

test "text under a picture's clear pixels stays exact" {
  half_clear = List.filled_by(64, i => if i < 32 { u32(0x00ff_00ff) } else { 0x8000_00ff })
  var writes: List<Write> = [write_at(0, 0, 8, 8, :picture(steep())), white_top_row()]
  for next in [
    write_at(0, 0, 8, 8, :see_through(half_clear, 255)),
    write_at(0, 4, 8, 4, :picture(steep()[32..])),
  ] {
    writes.push(next)
    expect check_writes(8, 8, 16, 0, writes) == 0
    expect row_of(drawn(writes, error_limit: 16), 0) == List.filled(8, u32(0xff_ffff))
  }
}

fn opaque(colors: [u32]) -> Drawing { :see_through(colors.map(color => color | 0xff00_0000), 255) }

test "an opaque picture clears the error that piled up, as an ordinary one does" {
  ordinary = drawn(worn_out() + [write_at(0, 0, 8, 8, :picture(steep()))])
  see_through = drawn(worn_out() + [write_at(0, 0, 8, 8, opaque(steep()))])
  for y in 0..8 { expect row_of(see_through, y) == row_of(ordinary, y) }
  expect ordinary.error_at(0, 0) == 8 and see_through.error_at(0, 0) == 8
}

fn refusal(edit surface: Surface, write: Write) -> OverflowFull? {
  draw(edit surface, write) catch OverflowFull(full) { return full }
  none
}

test "opaque pictures give the pixels, errors, slots and refusals of ordinary ones" (seed: u32) {
  set_time_limit(120s)
  var rng = random.new(seed)
  scene = Scene { ..Scene(edit rng), favorite: 4 }
  options = Options { error_limit: u8([0, 4, 8, 24][rng.below(4)]), overflow_tiles: rng.below(20) }
  var ordinary = Surface(scene.width, scene.height, options)
  var see_through = copy ordinary
  for _ in 0..15 {
    write = scene.next_write(edit rng)
    twin = if write.drawing is :picture(colors) {
      Write { ..write, drawing: opaque(colors) }
    } else {
      write
    }

    expect refusal(edit see_through, twin) == refusal(edit ordinary, write)
    expect see_through.overflow_used() == ordinary.overflow_used()
    for y in 0..scene.height {
      expect row_of(see_through, y) == row_of(ordinary, y)
      for x in 0..scene.width by 8 { expect see_through.error_at(x, y) == ordinary.error_at(x, y) }
    }
  }
}

test "clear pixels change nothing, even on a tile that's at the limit" {
  before = drawn(worn_out())
  var surface = copy before
  (clear, white) = (List.filled(64, u32(0x00ff_ffff)), List.filled(64, u32(0xffff_ffff)))
  for _ in 0..1000 {
    surface.draw_see_through(0, 0, Picture(clear, 8, 8))
    surface.draw_see_through(0, 0, Picture(white, 8, 8), opacity: 0)
    surface.tint(rect_at(0, 0, 8, 8), 0xff_ffff, 0)
  }

  expect surface == before and surface.error_at(0, 0) == 24
}

// Rounding leaves it with 16 colors, so packing it again would make it a palette.
fn grays() -> List<u32> { List.filled_by(64, i => u32(4 * i) * 0x01_0101) }

test "a tile with only clear pixels is stored as it was, whatever the rest of the picture has" {
  var surface = Surface(8, 8)
  surface.draw_picture(0, 0, Picture(grays(), 8, 8))
  before = copy surface

  // The opaque pixels are off the surface, and the others' opacities are rounded to 0.
  pixels = List.filled_by(64, i => if i % 8 < 3 { u32(0xffff_ffff) } else { 0x01ff_ffff })
  surface.draw_see_through(-3, 0, Picture(pixels, 8, 8), opacity: 127)
  expect surface == before
}

test "a tile in the pool keeps its slot under clear pixels, so the write can't count on it" {
  var surface = Surface(16, 8, Options { error_limit: 0, overflow_tiles: 1 })
  draw_steep(edit surface)
  before = copy surface
  var pixels = steep(16, 8)
  surface.draw_see_through(0, 0, Picture(pixels, 16, 8))
  expect surface == before

  for i, edit color in pixels {
    if i % 16 >= 8 { color |= 0xff00_0000 }
  }

  expect surface.draw_see_through(0, 0, Picture(pixels, 16, 8)) fails OverflowFull {
    needed: 1,
    free: 0,
  }

  expect surface == before
}

test "a see-through picture can use a slot that it frees in a later tile" {
  var surface = Surface(16, 8, Options { error_limit: 0, overflow_tiles: 1 })
  draw_steep(edit surface, 8)
  pixels = List.filled_by(16 * 8, i => if i % 16 < 8 {
    steep(16, 8)[i] | 0x8000_0000
  } else {
    0xff00_0007
  })

  surface.draw_see_through(0, 0, Picture(pixels, 16, 8))
  expect surface.overflow_used() == 1 and row_of(surface, 0)[7..9] == [0x7e_0000, 7]
}
