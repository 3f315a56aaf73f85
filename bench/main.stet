// Times each kind of call on a 1920 by 1080 screen, and prints the best of several rounds.

import halfscreen { Glyph, Options, Picture, Rect, Surface }
import random

const width = 1920
const height = 1080
const rounds = 20

fn time<E>(name: Str, work: fn() fails E) fails E {
  var best = 1h
  for _ in 0..rounds {
    start = Clock.monotonic()
    work()
    best = min(best, Clock.monotonic() - start)
  }

  Console.print("{name.pad_end(36)}{(1000.0 * best.float_seconds()).to_fixed(2).pad_start(7)} ms")
}

fn time_reading(name: Str, screen: Surface) {
  var row = List.filled(width, u32(0)), checksum: u32 = 0
  time(name, () => {
    for y in 0..height {
      screen.read_row(y, edit row)
      checksum = checksum +% row[y]
    }
  })

  // Using the rows keeps the compiler from dropping the work.
  if checksum == 1 { Console.print("") }
}

// Covers the screen with glyphs, most of which straddle tiles.
fn write_page(edit screen: Surface, glyph: Glyph, background: u32?) {
  for y in 0..height by glyph.height + 1 {
    for x in 0..width by glyph.width + 1 { screen.draw_glyph(x, y, glyph, 0x10_1010, background) }
  }
}

fn main() {
  var rng = random.new(1)
  photo = List.filled_by(width * height, i => {
    u32((i % width / 10 + rng.below(40)) * 0x01_0100 + i / width / 6 + rng.below(40))
  })

  bits = rng.bytes(16)
  coverage = List.filled_by(8 * 16, _ => u8((rng.below(900) - 500).clamp(0, 255)))
  everything = Rect { x: 0, y: 0, width, height }
  var screen = Surface(width, height)

  time("fill the screen", () => screen.fill(everything, 0xff_ffff))
  time_reading("read a plain screen", screen)
  time("13,696 bitmap glyphs", () => write_page(edit screen, Glyph.bitmap(bits, 8, 16), 0xff_ffff))
  time_reading("read a screen of text", screen)
  time("scroll text by 16 rows", () => screen.copy_rect(everything, 0, -16))
  write_page(edit screen, Glyph.bitmap(bits, 8, 16), 0xff_ffff)
  time("scroll text by 1 row", () => screen.copy_rect(everything, 0, -1))
  time(
    "13,696 smooth glyphs",
    () => write_page(edit screen, Glyph.smooth(coverage, 8, 16), 0xff_ffff),
  )
  time("draw a photograph", () => screen.draw_picture(0, 0, Picture(photo, width, height)))
  time_reading("read a photograph", screen)
  time("13,696 bitmap glyphs on it", () => write_page(edit screen, Glyph.bitmap(bits, 8, 16), none))
  time_reading("read text on a photograph", screen)

  var row = List.filled(width, u32(0)), checksum: u32 = 0
  time("read an uncompressed buffer", () => {
    for y in 0..height {
      row.copy_from(photo[y * width..y * width + width])
      checksum = checksum +% row[y]
    }
  })

  if checksum == 1 { Console.print("") }
  time_odd_work(photo, coverage)
  time_layers(photo)
}

// Covers a photograph with squares of 32 by 32, most of which straddle tiles. The time includes
// drawing the photograph again, without which the layers would pile up.
fn time_squares<E>(name: Str, photo: [u32], draw: fn(edit Surface, Int, Int) fails E) {
  var screen = Surface(width, height)
  time("1,947 {name}", () => {
    screen.draw_picture(0, 0, Picture(photo, width, height))
    for y in 0..height by 33 {
      for x in 0..width by 33 { draw(edit screen, x, y) }
    }
  })
}

fn time_layers(photo: [u32]) {
  coverage = List.filled(32 * 32, u8(200))
  icon = List.filled_by(32 * 32, i => (u32(200) << 24) | photo[i])
  time_squares("large smooth glyphs", photo, (edit screen, x, y) => {
    screen.draw_glyph(x, y, Glyph.smooth(coverage, 32, 32), 0x33_66ff)
  })

  time_squares("see-through pictures", photo, (edit screen, x, y) => {
    screen.draw_see_through(x, y, Picture(icon, 32, 32))
  })

  time_squares("tints", photo, (edit screen, x, y) => {
    screen.tint(Rect { x, y, width: 32, height: 32 }, 0x33_66ff, 200)
  })
}

// Work that the usual shortcuts miss.
fn time_odd_work(photo: [u32], coverage: [u8]) {
  everything = Rect { x: 0, y: 0, width, height }
  var screen = Surface(width, height, Options { error_limit: 0, overflow_tiles: 40_000 })
  time(
    "draw a photograph into the pool",
    () => screen.draw_picture(0, 0, Picture(photo, width, height)),
  )
  time_reading("read from the pool", screen)
  time("scroll in the pool", () => screen.copy_rect(everything, 1, -1))

  screen = Surface(width, height, Options { overflow_tiles: 0 })
  time("draw a photograph a row at a time", () => {
    for y in 0..height {
      screen.draw_picture(0, y, Picture(photo[y * width..], width, 1))
    }
  })

  time("scroll it with no pool", () => screen.copy_rect(everything, 1, -1))
  bands = List.filled_by(
    width * height,
    i => u32(i % width / 8 + 0x01_0100 * (i % width % 8 + i / width / 5)),
  )
  time(
    "draw soft bands of few colors",
    () => screen.draw_picture(0, 0, Picture(bands, width, height)),
  )

  // Each row of a tile is half flat, so every tile has 8 inks.
  patches = List.filled_by(width * height, i => photo[if i % 8 < 4 { i - i % 8 } else { i }])
  time(
    "draw flat patches in noise",
    () => screen.draw_picture(0, 0, Picture(patches, width, height)),
  )
  time_reading("read them", screen)

  var checksum: u32 = 0
  screen.draw_picture(0, 0, Picture(photo, width, height))
  time("read 100,000 single pixels", () => {
    for i in 0..100_000 {
      checksum = checksum +% (screen.pixel(i % width, i % height) else 0)
    }
  })

  time("plot 100,000 single pixels", () => {
    for i in 0..100_000 {
      screen.fill(Rect { x: i % width, y: i % height, width: 1, height: 1 }, 5)
    }
  })

  time("draw on 10,000 surfaces of 5 by 7", () => {
    for i in 0..10_000 {
      var tiny = Surface(5, 7), row = [u32(0); 5]
      tiny.draw_glyph(0, 0, Glyph.smooth(coverage[i % 50..i % 50 + 15], 3, 5), 0xff_ffff)
      tiny.copy_rect(everything, 1, 1)
      for y in 0..7 { tiny.read_row(y, edit row) }
      checksum = checksum +% row[2]
    }
  })

  if checksum == 1 { Console.print("") }
}
