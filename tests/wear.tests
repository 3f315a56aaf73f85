// However often a picture is copied, a sharp detail wears down only the pixels near it.

import halfscreen { Options, Picture, Rect, Surface }
import ./model { distance }

// A pixel is far from something if it's more than this from it, across or down.
const reach = 16

// A smooth picture of 256 by 256, with a speck in the middle.
fn slope(speck: u32) -> List<u32> {
  var pixels = List.filled_by(256 * 256, i => {
    (x, y) = (i % 256, i / 256)
    u32(65536 * x + 256 * y + (x + y) / 2)
  })

  pixels[128 * 256 + 128] = speck
  pixels
}

fn is_far_from_speck(x: Int, y: Int) -> Bool { max((x - 128).abs(), (y - 128).abs()) > reach }

fn row_of(surface: Surface, y: Size) -> List<u32> {
  var row = List.filled(surface.width(), u32(0))
  surface.read_row(y, edit row)
  row
}

test "a window's picture stays smooth as it's dragged, though it has a speck" {
  set_time_limit(120s)
  pixels = slope(0xff_ffff)
  var surface = Surface(640, 480, Options { overflow_tiles: 0 })
  var window = Rect { x: 0, y: 0, width: 264, height: 264 }
  surface.fill(window, 0xdd_dddd)
  surface.draw_picture(4, 4, Picture(pixels, 256, 256))
  for _ in 0..60 {
    surface.copy_rect(window, window.x + 5, window.y + 3)
    surface.fill(Rect { ..window, width: 5 }, 0)
    surface.fill(Rect { ..window, height: 3 }, 0)
    window = Rect { ..window, x: window.x + 5, y: window.y + 3 }
  }

  expect distance(try surface.pixel(336, 216), 0x20_2020) <= 2
  for row in 0..480 {
    for column, color in row_of(surface, row) {
      (x, y) = (column - 304, row - 184)
      if 0 <= x < 256 and 0 <= y < 256 {
        is_far = is_far_from_speck(x, y) and 17 <= x <= 238 and 17 <= y <= 238
        expect distance(color, pixels[256 * y + x]) <= if is_far { 2 } else { 8 }
      } else {
        expect color == if -4 <= x < 260 and -4 <= y < 260 { 0xdd_dddd } else { 0 }
      }
    }
  }
}

test "a smooth picture with a speck stays smooth as it's scrolled back and forth" {
  set_time_limit(120s)
  (speck, error_limit, rounds) = each((0xff_ffff, 8, [50, 450]), (0xd0_d0d0, 4, [50, 0]))
  var truth = slope(u32(speck))
  var surface = Surface(256, 256, Options { error_limit: u8(error_limit), overflow_tiles: 0 })
  surface.draw_picture(0, 0, Picture(truth, 256, 256))
  for trips in rounds {
    for _ in 0..trips {
      for (from, to) in [(0, 1), (1, 0)] {
        surface.copy_rect(Rect { x: from, y: from, width: 255, height: 255 }, to, to)
        before = copy truth
        for y in 0..255 {
          (source, target) = (256 * (from + y) + from, 256 * (to + y) + to)
          truth[target..target + 255].copy_from(before[source..source + 255])
        }
      }
    }

    for y in 0..256 {
      for x, color in row_of(surface, y) {
        most = if is_far_from_speck(x, y) { 2 } else { error_limit }
        expect distance(color, truth[256 * y + x]) <= most
      }
    }
  }
}
