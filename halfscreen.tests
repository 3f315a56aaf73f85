import bytes
import random
import ./block { Block }
import ./pixels { colors_of }
import ./tests/helpers/plain_surface { PlainPixel, PlainTile, PlainWear }
import ./tests/helpers/samples { draw_steep, noise, pixels_of, rect_at, rows_of }

test "a new surface is its background color, up to its edges" {
  surface = Surface(19, 10, Options { background: 0xff12_3456 })
  for (x, size) in [(0, 19), (3, 2), (3, 16), (8, 8), (16, 3), (19, 0)] {
    var row = List.filled(size, u32(0))
    surface.read_row(9, edit row, x)
    expect row == List.filled(size, u32(0x12_3456))
  }

  expect surface.pixel(18, 9) == 0x12_3456 and surface.error_at(18, 9) == 0
  for (x, y) in [(-1, 0), (0, -1), (19, 0), (0, 10)] {
    expect surface.pixel(x, y) is none and surface.error_at(x, y) is none
  }
}

test "a surface with no pixels can be drawn on, however long it is" {
  (width, height) = each((0, 0), (0, 1 << 56), (1 << 56, 0))
  var surface = Surface(width, height)
  surface.fill(rect_at(0, 0, 9, 9), 1)
  surface.copy_rect(rect_at(0, 0, 9, 9), 1, 1)
  var row: List<u32> = []
  if height > 0 { surface.read_row(height - 1, edit row) }
  expect surface.memory_bytes() == 0 and surface.pixel(0, 0) is none
}

test "a screen takes at most half of 4 bytes a pixel" {
  for (width, height) in [(640, 480), (800, 600), (1024, 768), (1366, 768), (1440, 900)] {
    surface = Surface(width, height)
    expect surface.memory_bytes() <= 2 * width * height
    expect surface.overflow_capacity() >= width * height / 64 / 23

    // The allocator rounds each of the two lists up to a whole page.
    expect 0 <= (try bytes.memory_size(surface)) - surface.memory_bytes() < 2 * 4096 + 256
  }
}

// Gives the top two rows of a black tile 15 other colors, which fills its palette.
fn Surface.fill_palette(edit self, x: Int) {
  for i in 0..15 { @fill(rect_at(x + i % 8, i / 8, 1, 1), u32(i + 1)) }
}

test "a fill is clipped, however far off the surface it reaches" {
  var surface = Surface(3, 2)
  for far in [Int.min_value(), -1 << 56, 3, Int.max_value()] {
    surface.fill(rect_at(far, 0, 1 << 56, 2), 9)
    surface.fill(rect_at(0, far, 3, 1 << 56), 9)
  }

  surface.fill(rect_at(1, 1, 0, 1), 9)
  surface.fill(rect_at(-1 << 55, 1, 1 << 56, 1 << 56), 0xff00_0005)
  surface.fill(rect_at(2, -7, 9, 8), 7)
  expect rows_of(surface) == [[0, 0, 7], [5, 5, 5]]
}

test "a 17th solid color takes a slot, which comes back when a color is covered" {
  var surface = Surface(8, 8, Options { overflow_tiles: 1 })
  surface.fill_palette(0)
  expect surface.overflow_used() == 0
  surface.fill(rect_at(7, 7, 1, 1), 99)
  expect surface.overflow_used() == 1 and surface.pixel(7, 7) == 99
  surface.fill(rect_at(0, 0, 1, 1), 0)
  expect surface.overflow_used() == 0 and surface.pixel(7, 7) == 99
}

test "a write that doesn't fit leaves even the tiles that would have" {
  var surface = Surface(24, 8, Options { overflow_tiles: 1 })
  surface.fill_palette(8)
  surface.fill_palette(16)
  before = surface
  expect surface.fill(rect_at(0, 7, 24, 1), 99) fails OverflowFull { needed: 2, free: 1 }
  expect surface == before
}

test "a write can use a slot that it frees in a later tile" {
  var surface = Surface(16, 8, Options { overflow_tiles: 1 })
  surface.fill_palette(0)
  surface.fill_palette(8)
  surface.fill(rect_at(15, 7, 1, 1), 50)
  expect surface.overflow_used() == 1

  // This gives the first tile a 17th color, and takes the second's away.
  surface.fill(rect_at(7, 1, 9, 7), 99)
  expect surface.overflow_used() == 1 and surface.pixel(7, 7) == 99 and surface.pixel(0, 0) == 1
}

test "pixels beyond the edge don't count as a color" {
  var surface = Surface(4, 4, Options { overflow_tiles: 0, error_limit: 0 })
  for i in 0..16 { surface.fill(rect_at(i % 4, i / 4, 1, 1), u32(i + 1)) }
  expect pixels_of(surface) == List.filled_by(16, i => u32(i + 1))
}

test "a picture's layout is checked against its data" {
  pixels = noise(10)
  expect Picture(pixels, 4, 2, stride: 6).height == 2
  expect Picture(pixels, 4, 2, stride: 7) fails :too_little_data
  expect Picture(pixels, 4, 2, stride: 3) fails :stride_too_small(4)
  expect Picture(pixels, 1 << 56, 1 << 56) fails :too_little_data
}

test "part of a picture is drawn where it's put, without its top bytes" {
  pixels: List<u32> = [1, 2, 3, 4, 0xff00_0005, 6, 7, 8, 9]
  var surface = Surface(3, 3)
  surface.draw_picture(1, -1, Picture(pixels[1..], 2, 3, stride: 3))
  surface.draw_picture(Int.min_value(), Int.max_value(), Picture(pixels, 3, 3))
  surface.draw_picture(0, 0, Picture([], 0, 3))
  expect rows_of(surface) == [[0, 5, 6], [0, 8, 9], [0, 0, 0]]
}

test "noise needs no overflow at a limit of 8, and is kept exactly in overflow below that" {
  pixels = noise(16 * 8)
  picture = Picture(pixels, 16, 8)
  var surface = Surface(16, 8, Options { error_limit: 8, overflow_tiles: 0 })
  surface.draw_picture(0, 0, picture)
  expect surface.error_at(0, 0) == 8

  surface = Surface(16, 8, Options { error_limit: 7, overflow_tiles: 1 })
  expect surface.draw_picture(0, 0, picture) fails OverflowFull { needed: 2, free: 1 }

  surface = Surface(16, 8, Options { error_limit: 7, overflow_tiles: 2 })
  surface.draw_picture(0, 0, picture)
  expect pixels_of(surface) == pixels and surface.error_at(0, 0) == 0
  surface.fill(rect_at(0, 0, 16, 7), 0)
  expect surface.overflow_used() == 0
}

test "a picture that's drawn a row at a time comes out as if it were drawn whole" {
  pixels = List.filled_by(32 * 16, i => u32(i % 32 * 0x07_0100 + i / 32 * i / 32))
  var whole = Surface(32, 16), by_rows = Surface(32, 16)
  whole.draw_picture(0, 0, Picture(pixels, 32, 16))
  for y in 0..16 { by_rows.draw_picture(0, y, Picture(pixels[32 * y..], 32, 1)) }
  expect rows_of(by_rows) == rows_of(whole)
}

test "drawing beside a picture over and over doesn't wear it down" {
  var surface = Surface(8, 8, Options { error_limit: 8, overflow_tiles: 0 })
  surface.draw_picture(0, 0, Picture(noise(64), 8, 8))
  first = rows_of(surface)
  for seed in 0..300 {
    surface.fill(rect_at(0, 0, 8, 1 + seed % 7), u32(seed))
    surface.draw_picture(seed % 5, 0, Picture(noise(28, seed), 4, 7))
  }

  expect rows_of(surface)[7] == first[7] and surface.error_at(0, 0) == 8
}

test "two fills that cover a picture between them leave the tile exact" {
  var surface = Surface(8, 8)
  surface.draw_picture(0, 0, Picture(noise(64), 8, 8))
  surface.fill(rect_at(0, 0, 3, 8), 0xff_ffff)
  surface.fill(rect_at(3, 0, 5, 8), 0x01_0203)
  expect surface.pixel(2, 0) == 0xff_ffff and surface.pixel(3, 7) == 0x01_0203
  expect surface.error_at(0, 0) == 0
}

test "a glyph's layout is checked against its data" {
  expect Glyph.bitmap([0, 0, 0], 9, 2) fails :too_little_data
  expect Glyph.bitmap([0, 0, 0], 9, 2, stride: 1) fails :stride_too_small(2)
  expect Glyph.smooth([0, 0, 0], 2, 2) fails :too_little_data
}

test "a bitmap's leftmost pixel is its top bit, and its padding isn't drawn" {
  var surface = Surface(12, 2, Options { background: 1 })
  bits: List<u8> = [0b1100_0001, 0b0111_1111, 0xff, 0b0010_0000, 0b1011_1111]
  glyph = Glyph.bitmap(bits, 10, 2, stride: 3)
  surface.draw_glyph(1, 0, glyph, 0xff00_0007)
  expect rows_of(surface)[0] == [1, 7, 7, 1, 1, 1, 1, 1, 7, 1, 7, 1]
  surface.draw_glyph(-1, 0, glyph, 8, background: 0xff00_0000)
  expect rows_of(surface)[1] == [0, 8, 0, 0, 0, 0, 0, 8, 0, 7, 1, 1]
}

// Rows of noise that are `gap` items apart. Only the gaps and the top bytes change with `gap`.
fn noise_with_gaps(width: Size, height: Size, gap: Size) -> List<u32> {
  stride = width + gap
  (shown, junk) = (noise(width * height), noise(stride * height, seed: gap + 2))
  List.filled_by(stride * height - gap, i => {
    if i % stride >= width { return junk[i] }
    shown[i / stride * width + i % stride] | (junk[i] <<% 24)
  })
}

// What a surface shows after each of a picture, a smooth glyph, a bitmap and a see-through picture.
fn drawn_with_gaps(bounds: Rect, gap: Size) -> List<List<List<u32>>> {
  Rect { x, y, width, height } = bounds
  row_bytes = width.ceil_div(8)
  pixels = noise_with_gaps(width, height, gap)
  bits = noise_with_gaps(row_bytes, height, gap).map(item => u8.wrap(item))
  coverage = pixels.map(item => u8.wrap(item >> 8))
  var surface = Surface(90, 24, Options { error_limit: 16, overflow_tiles: 36 })
  surface.draw_picture(x, y, Picture(pixels, width, height, stride: width + gap))
  first = rows_of(surface)
  surface.draw_glyph(x, y, Glyph.smooth(coverage, width, height, stride: width + gap), 0xff)
  second = rows_of(surface)
  surface.draw_glyph(x, y, Glyph.bitmap(bits, width, height, stride: row_bytes + gap), 0xff00)
  third = rows_of(surface)
  clouds = pixels.map(item => item <<% 8)
  surface.draw_see_through(x, y, Picture(clouds, width, height, stride: width + gap))
  [first, second, third, rows_of(surface)]
}

test "what's between the rows of a picture or a glyph makes no difference" {
  set_time_limit(120s)
  (width, height) = each((1, 1), (1, 9), (3, 2), (7, 10), (8, 8), (9, 1), (20, 17), (80, 16))
  for (x, y) in [(0, 0), (5, 3), (-2, -1), (8, 15)] {
    bounds = rect_at(x, y, width, height)
    expect drawn_with_gaps(bounds, 1) == drawn_with_gaps(bounds, 0)
    expect drawn_with_gaps(bounds, 70) == drawn_with_gaps(bounds, 0)
  }
}

test "a single row may have any stride" {
  stride = Size.largest()
  var surface = Surface(3, 1)
  surface.draw_picture(0, 0, Picture([1, 2, 3], 3, 1, stride))
  surface.draw_glyph(1, 0, Glyph.smooth([255], 1, 1, stride), 7)
  surface.draw_glyph(2, 0, Glyph.bitmap([0x80], 1, 1, stride), 8)
  expect rows_of(surface) == [[1, 7, 8]]
  surface.draw_see_through(0, 0, Picture([0xff00_0004, 5, 0x8000_0000], 3, 1, stride))
  expect rows_of(surface) == [[4, 7, 4]]
}

test "a smooth glyph is mixed with what's under it" {
  var surface = Surface(4, 1, Options { background: 0xff_0010, error_limit: 16 })
  surface.draw_glyph(0, 0, Glyph.smooth([0, 1, 128, 255], 4, 1), 0x00_ff20)
  expect rows_of(surface) == [[0xff_0010, 0xfe_0110, 0x7f_8018, 0x00_ff20]]
}

test "bitmap text over a picture is exact, and doesn't disturb the picture" {
  pixels = noise(64).map(color => color & 0x3f_3f3f)
  var surface = Surface(8, 8, Options { error_limit: 16, overflow_tiles: 0 })
  surface.draw_picture(0, 0, Picture(pixels, 8, 8))
  var expected = rows_of(surface)
  for step in 0..200 {
    (x, y, color) = (step % 7, step % 3, u32(0xff_ffff))
    surface.draw_glyph(x, y, Glyph.bitmap([0x80, 0x40], 2, 2), color)
    (expected[y][x], expected[y + 1][x + 1]) = (color, color)
  }

  expect rows_of(surface) == expected and surface.error_at(0, 0) == 2
}

test "blending adds to the error until the tile overflows or the write is refused" {
  haze = List.filled(64, u8(3))
  overflow_tiles = each(0, 1)
  var surface = Surface(8, 8, Options { error_limit: 24, overflow_tiles })
  surface.draw_picture(0, 0, Picture(noise(64), 8, 8))
  for error in [16, 24] {
    surface.draw_glyph(0, 0, Glyph.smooth(haze, 8, 8), 0)
    expect surface.error_at(0, 0) == u8(error) and surface.overflow_used() == 0
  }

  if overflow_tiles == 0 {
    expect surface.draw_glyph(0, 0, Glyph.smooth(haze, 8, 8), 0) fails OverflowFull { .. }
    return
  }

  for _ in 0..20 { surface.draw_glyph(0, 0, Glyph.smooth(haze, 8, 8), 0) }
  expect surface.error_at(0, 0) == 24 and surface.overflow_used() == 1
  surface.draw_picture(0, 0, Picture(noise(64), 8, 8))
  expect surface.error_at(0, 0) == 8 and surface.overflow_used() == 0
}

test "the default limit is 24, which allows a second blend where 16 doesn't" {
  (options, limit) =
    each((Options { overflow_tiles: 0 }, 24), (Options { error_limit: 16, overflow_tiles: 0 }, 16))

  var surface = Surface(8, 8, options)
  expect surface.error_limit == limit
  draw_steep(edit surface)
  expect surface.error_at(0, 0) == 8

  dot = Glyph.smooth([128], 1, 1)
  for error in 16..=limit by 8 {
    surface.draw_glyph(3, 3, dot, 0xff_ffff)
    expect surface.error_at(0, 0) == u8(error)
  }

  before = surface
  expect surface.draw_glyph(3, 3, dot, 0xff_ffff) fails OverflowFull { needed: 1, free: 0 }
  expect surface == before
}

test "a checkerboard that replaces a photograph a row at a time is exact after a fill" {
  var surface = Surface(8, 8, Options { overflow_tiles: 0 })
  draw_steep(edit surface)
  surface.fill(rect_at(0, 0, 8, 8), 0)
  rows = List.filled_by(8, y => List.filled_by(8, x => u32((x + y) % 2 * 0xff_ffff)))
  for y, row in rows { surface.draw_picture(0, y, Picture(row, 8, 1)) }
  expect rows_of(surface) == rows and surface.error_at(0, 0) == 0
}

test "after a fill, a picture of 16 colors is exact in its own tiles, in any pieces" (seed: u32) {
  var rng = random.new(seed)
  var surface = Surface(32, 32, Options { overflow_tiles: 0 })
  surface.draw_picture(0, 0, Picture(noise(32 * 32, seed), 32, 32))

  // It has the four tiles in the middle, and may have parts of those around them.
  (left, top) = (1 + rng.below(8), 1 + rng.below(8))
  (width, height) = (24 - left + rng.below(8), 24 - top + rng.below(8))
  colors = noise(16, Int(seed) + 1)
  pixels = List.filled_by(width * height, _ => colors[rng.below(16)])
  surface.fill(rect_at(left, top, width, height), colors[0])

  (across, down) = (1 + rng.below(width), 1 + rng.below(9))
  var pieces = List<Rect>()
  for y in 0..height by down {
    for x in 0..width by across {
      pieces.push(rect_at(x, y, min(across, width - x), min(down, height - y)))
    }
  }

  rng.shuffle(edit pieces)
  for piece in pieces {
    part = Picture(pixels[piece.y * width + piece.x..], piece.width, piece.height, stride: width)
    surface.draw_picture(left + piece.x, top + piece.y, part)
  }

  for y in 8..24 {
    for x in 8..24 {
      expect surface.pixel(x, y) == pixels[(y - top) * width + x - left]
      expect surface.error_at(x, y) == 0
    }
  }
}

test "a copy may overlap its source, in any direction" {
  (x, y) = (each(-9, -8, -1, 0, 3, 8), each(-9, -8, -1, 0, 3, 8))
  pixels = noise(27 * 21).map(color => color & 0x01_0103)
  var surface = Surface(27, 21)
  surface.draw_picture(0, 0, Picture(pixels, 27, 21))
  surface.copy_rect(rect_at(0, 0, 27, 21), x, y)
  expect pixels_of(surface) == List.filled_by(pixels.size, i => {
    has_source = 0 <= i % 27 - x < 27 and 0 <= i / 27 - y < 21
    pixels[if has_source { i - 27 * y - x } else { i }]
  })
}

test "a copy from or to far away does nothing" {
  far = each(Int.min_value(), -1 << 56, 1 << 56, Int.max_value())
  var surface = Surface(4, 4)
  surface.draw_picture(0, 0, Picture(noise(16), 4, 4))
  before = surface
  for start in [-5, 0, 2] {
    surface.copy_rect(rect_at(start, start, 9, 9), far, 0)
    surface.copy_rect(rect_at(start, start, 9, 9), 0, far)
    surface.copy_rect(rect_at(far, 0, 9, 9), start, start)
  }

  expect surface == before
}

test "scrolling noise back and forth adds no error after the first time" {
  var surface = Surface(32, 32, Options { error_limit: 8, overflow_tiles: 0 })
  surface.draw_picture(0, 0, Picture(noise(32 * 32), 32, 32))
  first = rows_of(surface)
  for _ in 0..100 {
    surface.copy_rect(rect_at(0, 0, 32, 32), 1, 3)
    surface.copy_rect(rect_at(0, 0, 32, 32), -1, -3)
  }

  for y in 0..29 { expect rows_of(surface)[y][..31] == first[y][..31] }
}

test "a copy can't use a slot that it only frees later" {
  overflow_tiles = each(1, 2)
  var surface = Surface(24, 8, Options { overflow_tiles })
  surface.fill_palette(8)
  surface.fill(rect_at(15, 7, 1, 1), 99)
  if overflow_tiles == 1 {
    expect surface.copy_rect(rect_at(8, 0, 16, 8), 0, 0) fails OverflowFull { needed: 1, free: 0 }
  } else {
    surface.copy_rect(rect_at(8, 0, 16, 8), 0, 0)
    expect surface.pixel(7, 7) == 99 and surface.overflow_used() == 1
  }
}

test "a page of smooth text on a photograph needs no overflow" {
  var surface = Surface(80, 80, Options { error_limit: 16, overflow_tiles: 100 })
  surface.draw_picture(0, 0, Picture(noise(80 * 80), 80, 80))
  coverage = noise(5 * 7).map(color => u8(1 + color % 254))
  for y in 0..80 by 10 {
    for x in 0..80 by 5 {
      surface.draw_glyph(x, y, Glyph.smooth(coverage, 5, 7), 0xff_ffff)
    }
  }

  expect surface.overflow_used() == 0
}

test "smooth glyphs that are one above the other don't count as piled up" {
  var surface = Surface(8, 8, Options { error_limit: 16, overflow_tiles: 0 })
  surface.draw_picture(0, 0, Picture(noise(64), 8, 8))
  height = each(1, 2)
  haze = List.filled(8 * height, u8(3))
  for y in 0..8 by height { surface.draw_glyph(0, y, Glyph.smooth(haze, 8, height), 0) }
  expect surface.error_at(0, 0) == 16
}

test "a letter on a photograph can be rubbed out and drawn again, any number of times" {
  pixels = noise(64)
  var surface = Surface(8, 8, Options { error_limit: 16, overflow_tiles: 0 })
  surface.draw_picture(0, 0, Picture(pixels, 8, 8))
  for _ in 0..20 {
    surface.draw_glyph(0, 0, Glyph.smooth(List.filled(35, u8(100)), 5, 7), 0xff_ffff)
    surface.draw_picture(0, 0, Picture(pixels, 5, 7, stride: 8))
  }

  expect surface.error_at(0, 0) == 8
}

test "a slot comes back when the glyphs that piled up are drawn over" {
  var surface = Surface(8, 8, Options { error_limit: 16, overflow_tiles: 1 })
  surface.draw_picture(0, 0, Picture(noise(64), 8, 8))
  for _ in 0..2 { surface.draw_glyph(3, 3, Glyph.smooth([100], 1, 1), 0) }
  expect surface.overflow_used() == 1
  match each(0..3) {
    0 => surface.fill(rect_at(3, 3, 1, 1), 0)
    1 => surface.draw_picture(3, 3, Picture([0], 1, 1))
    else => surface.draw_glyph(3, 3, Glyph.smooth([255, 100], 2, 1), 0)
  }

  expect surface.overflow_used() == 0
}

test "smooth text on a photograph can scroll, with new lines coming in" {
  (width, height, line) = (each(8, 80), 32, 13)
  var surface = Surface(width, height, Options { error_limit: 16, overflow_tiles: 0 })
  coverage = List.filled(width * 10, u8(100))
  for seed in 0..10 {
    surface.copy_rect(rect_at(0, line, width, height), 0, 0)
    surface.draw_picture(0, height - line, Picture(noise(width * line, seed), width, line))
    surface.draw_glyph(0, height - line, Glyph.smooth(coverage, width, 10), 0xff_ffff)
    expect surface.error_at(0, height - line) == 16
  }
}

test "glyphs that piled up take one slot as they scroll, and none once they're gone" {
  var surface = Surface(32, 32, Options { error_limit: 16, overflow_tiles: 16 })
  surface.draw_picture(0, 0, Picture(noise(32 * 32), 32, 32))
  for _ in 0..2 { surface.draw_glyph(20, 20, Glyph.smooth([100], 1, 1), 0) }
  for _ in 0..=20 {
    expect surface.overflow_used() == 1
    surface.copy_rect(rect_at(0, 0, 32, 32), -1, -1)
  }

  expect surface.overflow_used() == 0
}

test "a smooth glyph's shades are rounded, while its solid pixels and its background stay exact" {
  var surface = Surface(8, 8, Options { background: 0xff_ffff, error_limit: 16, overflow_tiles: 0 })
  surface.draw_glyph(0, 0, Glyph.smooth(List.filled_by(32, i => u8(5 * i)), 4, 8), 0)

  // Two exact colors need four pixels between them to fit in a gradient, and this leaves two.
  var coverage = List.filled_by(32, i => u8(255 - 8 * i))
  expect surface.draw_glyph(4, 0, Glyph.smooth(coverage, 4, 8), 0) fails OverflowFull { .. }

  coverage[..3].fill(255)
  surface.draw_glyph(4, 0, Glyph.smooth(coverage, 4, 8), 0)
  expect surface.pixel(0, 0) == 0xff_ffff and surface.pixel(4, 0) == 0
  expect surface.error_at(0, 0) == 8
}

test "a tile that hangs off the edge is exact once its visible part is covered" {
  var surface = Surface(5, 7)
  surface.draw_picture(0, 0, Picture(noise(35), 5, 7))
  expect surface.error_at(0, 0) == 8

  // This makes the first pixel approximate, and with it the hidden ones that are copies of it.
  if each(false, true) { surface.copy_rect(rect_at(1, 1, 4, 6), 0, 0) }
  surface.fill(rect_at(0, 0, 5, 7), 1)
  expect surface.error_at(0, 0) == 0
}

// All that's known about a tile, including what only later writes would show. It's for
// tests/plain.tests, and is here because it reads a private field.
pub fn plain_tile(surface: Surface, column: Size, row: Size) -> PlainTile {
  tile = surface.grid.tile(column, row)
  var block = Block {}
  tile.unpack(surface.grid.pool, edit block)
  colors = colors_of(block.pixels)
  var pixels = [PlainPixel { color: 0, is_crisp: false, is_exact: false }; 64]
  for i in 0..64 {
    pixels[i] = PlainPixel {
      color: colors[i],
      is_crisp: (block.crisp >> i) & 1 == 1,
      is_exact: (block.exact >> i) & 1 == 1,
    }
  }

  [blue, green, red] = block.wear.grains
  wear = PlainWear {
    error: block.wear.error,
    grains: [blue, green, red],
    slack: block.wear.slack,
    loose: block.wear.loose,
  }

  PlainTile { pixels, wear, is_overflow: tile.slot() is not none }
}
