// Times each kind of call on a 1920 by 1080 screen, and prints the best of several rounds.

import halfscreen { Glyph, Picture, Rect, Surface }
import random

const width = 1920
const height = 1080
const rounds = 20

fn time<E>(name: Str, work: fn() fails E) fails E {
  var best = 1h
  for _ in 0..rounds {
    start = Clock.monotonic()
    work()
    best = min(best, Clock.monotonic() - start)
  }

  Console.print("{name.pad_end(36)}{(1000.0 * best.float_seconds()).to_fixed(2).pad_start(7)} ms")
}

fn time_reading(name: Str, screen: Surface) {
  var row = List.filled(width, u32(0)), checksum: u32 = 0
  time(name, () => {
    for y in 0..height {
      screen.read_row(y, edit row)
      checksum = checksum +% row[y]
    }
  })

  // Using the rows keeps the compiler from dropping the work.
  if checksum == 1 { Console.print("") }
}

// Covers the screen with glyphs, most of which straddle tiles.
fn write_page(edit screen: Surface, glyph: Glyph, background: u32?) {
  for y in 0..height by glyph.height + 1 {
    for x in 0..width by glyph.width + 1 { screen.draw_glyph(x, y, glyph, 0x10_1010, background) }
  }
}

fn main() {
  var rng = random.new(1)
  photo = List.filled_by(width * height, i => {
    u32((i % width / 10 + rng.below(40)) * 0x01_0100 + i / width / 6 + rng.below(40))
  })

  bits = rng.bytes(16)
  coverage = List.filled_by(8 * 16, _ => u8((rng.below(900) - 500).clamp(0, 255)))
  everything = Rect { x: 0, y: 0, width, height }
  var screen = Surface(width, height)

  time("fill the screen", () => screen.fill(everything, 0xff_ffff))
  time_reading("read a plain screen", screen)
  time("13,696 bitmap glyphs", () => write_page(edit screen, Glyph.bitmap(bits, 8, 16), 0xff_ffff))
  time_reading("read a screen of text", screen)
  time("scroll text by 16 rows", () => screen.copy_rect(everything, 0, -16))
  write_page(edit screen, Glyph.bitmap(bits, 8, 16), 0xff_ffff)
  time("scroll text by 1 row", () => screen.copy_rect(everything, 0, -1))
  time(
    "13,696 smooth glyphs",
    () => write_page(edit screen, Glyph.smooth(coverage, 8, 16), 0xff_ffff),
  )
  time("draw a photograph", () => screen.draw_picture(0, 0, Picture(photo, width, height)))
  time_reading("read a photograph", screen)
  time("13,696 bitmap glyphs on it", () => write_page(edit screen, Glyph.bitmap(bits, 8, 16), none))
  time_reading("read text on a photograph", screen)

  var row = List.filled(width, u32(0)), checksum: u32 = 0
  time("read an uncompressed buffer", () => {
    for y in 0..height {
      row.copy_from(photo[y * width..y * width + width])
      checksum = checksum +% row[y]
    }
  })

  if checksum == 1 { Console.print("") }
}
