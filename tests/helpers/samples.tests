// Things for tests to draw, and ways to read a surface back.

import halfscreen { Picture, Rect, Surface }
import random

pub fn rect_at(x: Int, y: Int, width: Size, height: Size) -> Rect { Rect { x, y, width, height } }

// A picture whose every tile needs the coarsest ramps.
pub fn steep(width: Size = 8, height: Size = 8) -> List<u32> {
  List.filled_by(width * height, i => {
    (x, y) = (i % width, i / width)
    u32(36 * (x % 8) * 0x01_0000 + 36 * (y % 8) * 0x0100)
  })
}

pub fn draw_steep(edit surface: Surface, x: Int = 0, y: Int = 0) {
  surface.draw_picture(x, y, Picture(steep(), 8, 8))
}

// Gives the top two rows of a black tile 15 other colors, which fills its palette.
pub fn fill_palette(edit surface: Surface, x: Int) {
  for i in 0..15 { surface.fill(rect_at(x + i % 8, i / 8, 1, 1), u32(i + 1)) }
}

pub fn noise(size: Size, seed: Int = 1) -> List<u32> {
  var rng = random.new(seed)
  List.filled_by(size, _ => u32(rng.below(1 << 24)))
}

pub fn row_of(surface: Surface, y: Size) -> List<u32> {
  var row = List.filled(surface.width(), u32(0))
  surface.read_row(y, edit row)
  row
}

pub fn rows_of(surface: Surface) -> List<List<u32>> {
  List.filled_by(surface.height(), y => row_of(surface, y))
}

pub fn pixels_of(surface: Surface) -> List<u32> { rows_of(surface).flatten() }

// The largest difference in red, green or blue.
pub fn distance(a: u32, b: u32) -> Int {
  var most = 0
  for unit in [1, 256, 65536] {
    most = max(most, (Int(a) / unit % 256 - Int(b) / unit % 256).abs())
  }

  most
}
