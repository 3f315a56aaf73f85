// Writes that wear down a surface of one tile, or put text on it.

import halfscreen { Options, Surface }
import ./samples { steep }
import ./writes { Letter, Write, draw, write_at }

pub fn drawn(writes: [Write], error_limit: u8 = 24) -> Surface {
  var surface = Surface(8, 8, Options { error_limit, overflow_tiles: 0 })
  for write in writes { draw(edit surface, write) }
  surface
}

pub fn white_glyph(x: Int, y: Int, coverage: List<u8>, is_smooth: Bool) -> Write {
  letter = Letter { coverage, is_smooth, color: 0xff_ffff, background: none }
  write_at(x, y, coverage.size, 1, :glyph(letter))
}

pub fn white_top_row() -> Write { white_glyph(0, 0, List.filled(8, u8(255)), is_smooth: false) }

// These take a tile's error to the default limit.
pub fn worn_out() -> List<Write> {
  dot = white_glyph(3, 3, [128], is_smooth: true)
  [write_at(0, 0, 8, 8, :picture(steep())), dot, dot]
}
