// Pictures, whether they're drawn whole or in pieces.

import halfscreen { Options, Picture, Rect, Surface }
import random
import ./helpers/samples { draw_steep, noise, rect_at, rows_of }

test "part of a picture is drawn where it's put, without its top bytes" {
  pixels: List<u32> = [1, 2, 3, 4, 0xff00_0005, 6, 7, 8, 9]
  var surface = Surface(3, 3)
  surface.draw_picture(1, -1, Picture(pixels[1..], 2, 3, stride: 3))
  surface.draw_picture(Int.min_value(), Int.max_value(), Picture(pixels, 3, 3))
  surface.draw_picture(0, 0, Picture([], 0, 3))
  expect rows_of(surface) == [[0, 5, 6], [0, 8, 9], [0, 0, 0]]
}

test "a picture that's drawn a row at a time comes out as if it were drawn whole" {
  pixels = List.filled_by(32 * 16, i => u32(i % 32 * 0x07_0100 + i / 32 * i / 32))
  var whole = Surface(32, 16), by_rows = Surface(32, 16)
  whole.draw_picture(0, 0, Picture(pixels, 32, 16))
  for y in 0..16 { by_rows.draw_picture(0, y, Picture(pixels[32 * y..], 32, 1)) }
  expect rows_of(by_rows) == rows_of(whole)
}

test "drawing beside a picture over and over doesn't wear it down" {
  var surface = Surface(8, 8, Options { error_limit: 8, overflow_tiles: 0 })
  surface.draw_picture(0, 0, Picture(noise(64), 8, 8))
  first = rows_of(surface)
  for seed in 0..300 {
    surface.fill(rect_at(0, 0, 8, 1 + seed % 7), u32(seed))
    surface.draw_picture(seed % 5, 0, Picture(noise(28, seed), 4, 7))
  }

  expect rows_of(surface)[7] == first[7] and surface.error_at(0, 0) == 8
}

// It's black and white, and its first pixel is black.
fn checkerboard() -> List<List<u32>> {
  List.filled_by(8, y => List.filled_by(8, x => u32((x + y) % 2 * 0xff_ffff)))
}

test "a checkerboard that replaces a photograph a row at a time is rounded without a fill" {
  var surface = Surface(8, 8, Options { overflow_tiles: 0 })
  draw_steep(edit surface)
  for y, row in checkerboard() { surface.draw_picture(0, y, Picture(row, 8, 1)) }
  expect surface.pixel(0, 0) == 0x08_0808 and surface.pixel(1, 0) == 0xf8_f8f8
  expect surface.pixel(6, 7) == 0xff_ffff and surface.pixel(7, 7) == 0
  expect surface.error_at(0, 0) == 8
}

test "a checkerboard that replaces a photograph a row at a time is exact after a fill" {
  var surface = Surface(8, 8, Options { overflow_tiles: 0 })
  draw_steep(edit surface)
  surface.fill(rect_at(0, 0, 8, 8), 0)
  for y, row in checkerboard() { surface.draw_picture(0, y, Picture(row, 8, 1)) }
  expect rows_of(surface) == checkerboard() and surface.error_at(0, 0) == 0
}

test "after a fill, a picture of 16 colors is exact in its own tiles, in any pieces" (seed: u32) {
  var rng = random.new(seed)
  var surface = Surface(32, 32, Options { overflow_tiles: 0 })
  surface.draw_picture(0, 0, Picture(noise(32 * 32, seed), 32, 32))

  // It has the four tiles in the middle, and may have parts of those around them.
  (left, top) = (1 + rng.below(8), 1 + rng.below(8))
  (width, height) = (24 - left + rng.below(8), 24 - top + rng.below(8))
  colors = noise(16, Int(seed) + 1)
  pixels = List.filled_by(width * height, _ => colors[rng.below(16)])
  surface.fill(rect_at(left, top, width, height), colors[0])

  (across, down) = (1 + rng.below(width), 1 + rng.below(9))
  var pieces = List<Rect>()
  for y in 0..height by down {
    for x in 0..width by across {
      pieces.push(rect_at(x, y, min(across, width - x), min(down, height - y)))
    }
  }

  rng.shuffle(edit pieces)
  for piece in pieces {
    part = Picture(pixels[piece.y * width + piece.x..], piece.width, piece.height, stride: width)
    surface.draw_picture(left + piece.x, top + piece.y, part)
  }

  for y in 8..24 {
    for x in 8..24 {
      expect surface.pixel(x, y) == pixels[(y - top) * width + x - left]
      expect surface.error_at(x, y) == 0
    }
  }
}
