// However often a picture is copied, a sharp detail wears down only the pixels near it.

import halfscreen { Options, Picture, Rect, Surface }
import random
import ./helpers/generators {
  random_color, random_letter, random_opacity, random_picture, random_see_through,
}
import ./helpers/samples { distance, row_of }
import ./helpers/writes { Drawing, Write, draw }

// A pixel is far from something if it's more than this from it, across or down.
const reach = 16

// A gentle picture of 256 by 256, with a speck in the middle.
fn slope(speck: u32) -> List<u32> {
  var pixels = List.filled_by(256 * 256, i => {
    (x, y) = (i % 256, i / 256)
    u32(65536 * x + 256 * y + (x + y) / 2)
  })

  pixels[128 * 256 + 128] = speck
  pixels
}

fn is_far_from_speck(x: Int, y: Int) -> Bool { max((x - 128).abs(), (y - 128).abs()) > reach }

test "a window's picture stays close as it's dragged, though it has a speck" {
  set_time_limit(120s)
  pixels = slope(0xff_ffff)
  var surface = Surface(640, 480, Options { overflow_tiles: 0 })
  var window = Rect { x: 0, y: 0, width: 264, height: 264 }
  surface.fill(window, 0xdd_dddd)
  surface.draw_picture(4, 4, Picture(pixels, 256, 256))
  for _ in 0..60 {
    surface.copy_rect(window, window.x + 5, window.y + 3)
    surface.fill(Rect { ..window, width: 5 }, 0)
    surface.fill(Rect { ..window, height: 3 }, 0)
    window = Rect { ..window, x: window.x + 5, y: window.y + 3 }
  }

  expect distance(try surface.pixel(336, 216), 0x20_2020) <= 2
  for row in 0..480 {
    for column, color in row_of(surface, row) {
      (x, y) = (column - 304, row - 184)
      if 0 <= x < 256 and 0 <= y < 256 {
        is_far = is_far_from_speck(x, y) and 17 <= x <= 238 and 17 <= y <= 238
        expect distance(color, pixels[256 * y + x]) <= if is_far { 2 } else { 8 }
      } else {
        expect color == if -4 <= x < 260 and -4 <= y < 260 { 0xdd_dddd } else { 0 }
      }
    }
  }
}

const desktop: u32 = 0x20_4060

// A picture of 256 by 256 that has all of its 16 colors in every tile.
fn pattern() -> List<u32> {
  List.filled_by(256 * 256, i => u32(85 * (i % 4) * 65536 + 85 * (i / 256 % 4) * 256))
}

data Drag { across: Size, down: Size, moves: Size, error_limit: u8 = 24, redraws: Bool = false }

// Drags the pattern from the top left corner. Returns the error of each pixel that's then wrong,
// and the most slots that were in use.
fn dragged(drag: Drag) -> (List<Int>, Size) {
  pixels = pattern()
  var surface = Surface(1024, 768, Options { background: desktop, error_limit: drag.error_limit })
  var place = Rect { x: 0, y: 0, width: 256, height: 256 }, slots: Size = 0
  surface.draw_picture(0, 0, Picture(pixels, 256, 256))
  for _ in 0..drag.moves {
    (x, y) = (place.x + drag.across, place.y + drag.down)
    if drag.redraws {
      surface.draw_picture(x, y, Picture(pixels, 256, 256))
    } else {
      surface.copy_rect(place, x, y)
    }

    surface.fill(Rect { ..place, width: drag.across }, desktop)
    surface.fill(Rect { ..place, height: drag.down }, desktop)
    place = Rect { ..place, x, y }
    slots = max(slots, surface.overflow_used())
  }

  var errors = List<Int>()
  for row in 0..768 {
    for column, color in row_of(surface, row) {
      (x, y) = (column - place.x, row - place.y)
      wanted = if 0 <= x < 256 and 0 <= y < 256 { pixels[256 * y + x] } else { desktop }
      if color != wanted { errors.push(distance(color, wanted)) }
    }
  }

  (errors, slots)
}

test "dragging a picture of 16 colors by part of a tile can round all of it" {
  set_time_limit(120s)
  (errors, _) = dragged(Drag { across: 5, down: 3, moves: 40 })
  expect errors.size == 256 * 256 and errors.max() == 8
}

test "a picture of 16 colors stays exact as it's dragged at a limit of 0" {
  set_time_limit(120s)
  (errors, _) = dragged(Drag { across: 5, down: 3, moves: 40, error_limit: 0 })
  expect errors.is_empty()
}

test "a picture of 16 colors stays exact with no slot, if it's moved by whole tiles or redrawn" {
  set_time_limit(120s)
  (errors, slots) = dragged(
    each(
      Drag { across: 16, down: 8, moves: 10 },
      Drag { across: 5, down: 3, moves: 40, redraws: true },
    )
  )

  expect errors.is_empty() and slots == 0
}

test "a gentle picture with a speck stays close as it's scrolled back and forth" {
  set_time_limit(120s)
  (speck, error_limit, rounds) = each((0xff_ffff, 8, [50, 450]), (0xd0_d0d0, 4, [50, 0]))
  var truth = slope(u32(speck))
  var surface = Surface(256, 256, Options { error_limit: u8(error_limit), overflow_tiles: 0 })
  surface.draw_picture(0, 0, Picture(truth, 256, 256))
  for trips in rounds {
    for _ in 0..trips {
      for (from, to) in [(0, 1), (1, 0)] {
        surface.copy_rect(Rect { x: from, y: from, width: 255, height: 255 }, to, to)
        before = copy truth
        for y in 0..255 {
          (source, target) = (256 * (from + y) + from, 256 * (to + y) + to)
          truth[target..target + 255].copy_from(before[source..source + 255])
        }
      }
    }

    for y in 0..256 {
      for x, color in row_of(surface, y) {
        most = if is_far_from_speck(x, y) { 2 } else { error_limit }
        expect distance(color, truth[256 * y + x]) <= most
      }
    }
  }
}

// `color` is none unless a picture drew the pixel. It's sheltered for as long as it has had only
// gentle picture within reach.
data Pixel { color: u32?, is_sheltered: Bool }

data Buffer { width: Size, height: Size, pixels: List<Pixel> }

// The write and its source have to be on the buffer.
fn Buffer.draw(edit self, write: Write) {
  (bounds, before) = (write.bounds, copy @pixels)
  for at in 0..bounds.width * bounds.height {
    (x, y) = (at % bounds.width, at / bounds.width)
    @pixels[(bounds.y + y) * @width + bounds.x + x] = match write.drawing {
      :picture(colors) => Pixel { color: colors[at], is_sheltered: true }
      :copy_of(left, top) => before[(top + y) * @width + left + x]
      else => Pixel { color: none, is_sheltered: false }
    }
  }

  for y in 0..@height {
    for x in 0..@width {
      if x + 1 < @width { @look_at_pair(x, y, x + 1, y) }
      if y + 1 < @height { @look_at_pair(x, y, x, y + 1) }
    }
  }
}

// Unless two neighbors are gentle picture, no pixel that has both within reach is sheltered.
fn Buffer.look_at_pair(edit self, left: Int, top: Int, right: Int, bottom: Int) {
  (first, second) = (@pixels[top * @width + left].color, @pixels[bottom * @width + right].color)
  if first is none and second is none { return }
  if first is some(a) and second is some(b) and distance(a, b) <= 1 { return }

  for y in max(bottom - reach, 0)..min(top + reach + 1, @height) {
    for x in max(right - reach, 0)..min(left + reach + 1, @width) {
      @pixels[y * @width + x].is_sheltered = false
    }
  }
}

// Its steps are mostly one way, so that some tiles span as many values as a gentle one can.
fn random_walk(edit rng: random.Rng, size: Size) -> List<Int> {
  var steps = List.filled(size, 0), step = rng.below(3) - 1
  for i in 1..size {
    if rng.chance(0.1) { step = rng.below(3) - 1 }
    steps[i] = steps[i - 1] + step
  }

  steps
}

fn gentle_picture(edit rng: random.Rng, width: Size, height: Size) -> List<u32> {
  var pixels = List.filled(width * height, u32(0))
  for shift in [0, 8, 16] {
    (start, across, down) =
      (rng.below(256), random_walk(edit rng, width), random_walk(edit rng, height))
    for i, edit pixel in pixels {
      pixel |= u32((start + across[i % width] + down[i / width]).clamp(0, 255)) << shift
    }
  }

  pixels
}

// Anything small, near the window's left edge.
fn random_detail(edit rng: random.Rng, window: Rect) -> Write {
  (width, height) = (1 + rng.below(6), 1 + rng.below(6))
  (x, y) = (window.x + rng.below(24), window.y + rng.below(window.height - height))
  drawing: Drawing = match rng.below(8) {
    0 => :fill(random_color(edit rng))
    1 => :glyph(random_letter(edit rng, width * height))
    2 => :copy_of(window.x + rng.below(window.width - width), y)
    3 => :tint(random_color(edit rng), random_opacity(edit rng))
    4 => random_see_through(edit rng, width * height)
    else => :picture(random_picture(edit rng, width * height))
  }

  Write { bounds: Rect { x, y, width, height }, drawing }
}

test "a pixel that has only had gentle picture near it stays within 2" (seed: u32) {
  set_time_limit(120s)
  var rng = random.new(seed)
  (width, height, error_limit) = (112, 56, u8([3, 4, 8, 24][rng.below(4)]))
  var surface = Surface(width, height, Options { error_limit, overflow_tiles: width * height / 64 })
  blank = Pixel { color: none, is_sheltered: false }
  var truth = Buffer { width, height, pixels: List.filled(width * height, blank) }
  var window = Rect { x: 0, y: 0, width: 88, height: 44 }
  for step in 0..25 {
    write = if step == 0 {
      Write { bounds: window, drawing: :picture(gentle_picture(edit rng, 88, 44)) }
    } else if step == 1 or rng.chance(0.15) {
      random_detail(edit rng, window)
    } else {
      from: Drawing = :copy_of(window.x, window.y)
      (window.x, window.y) = (rng.below(width - 88 + 1), rng.below(height - 44 + 1))
      Write { bounds: window, drawing: from }
    }

    draw(edit surface, write)
    truth.draw(write)
    for y in 0..height {
      for x, color in row_of(surface, y) {
        pixel = truth.pixels[y * width + x]
        if pixel.is_sheltered { expect distance(color, try pixel.color) <= 2 }
      }
    }
  }

  // Make sure that the rule had pixels to judge all along.
  expect truth.pixels.any(pixel => pixel.is_sheltered)
}
