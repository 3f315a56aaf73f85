// What a write draws, and how it's painted on one tile.

import ./block { Block, Wear }
import ./glyph { Glyph }
import ./gradient { max_rounding_error }
import ./grid { Grid }
import ./picture { Picture }
import ./pixels { Mask, all_pixels, planes_of, position, side }
import ./rect { Area }
import ./tile { Tile }

// x and y say where on the surface the source's top left corner goes.
pub type Source =
  | solid(u32)
  | picture(Picture, x: Int, y: Int)
  | glyph(Lettering, x: Int, y: Int)
  | surface(x: Int, y: Int)

pub data Lettering { glyph: Glyph, color: u32, background: u32? }

// Whether a tile that the source covers is sure to need no overflow slot.
pub fn Source.always_compresses(self, error_limit: u8) -> Bool {
  match self {
    :solid(_) => true
    :picture(_, _, _) => error_limit >= max_rounding_error
    :glyph(_, _, _) | :surface(_, _) => false
  }
}

pub fn Source.moves_whole_tiles(self) -> Bool {
  self is :surface(x, y) and x % side == 0 and y % side == 0
}

// Whether to go through the tiles leftward, and whether upward. A copy within the surface starts at
// its leading corner, so that each tile is read before it's redrawn.
pub fn Source.direction(self) -> (Bool, Bool) {
  if self is :surface(x, y) { (x > 0, y > 0) } else { (false, false) }
}

// Returns the tile that a covered one becomes, if it can be copied just as it's stored.
pub inline fn Source.whole_tile(self, column: Size, row: Size, grid: Grid) -> Tile? {
  :surface(x, y) = self else return none
  if not @moves_whole_tiles() { return none }

  tile = grid.tile(column - x / side, row - y / side)
  if tile.slot() is none { tile } else { none }
}

// Whether it replaces every pixel in its bounds, and doesn't look at what was there.
fn Source.is_opaque(self) -> Bool {
  if self is :glyph(lettering, _, _) { lettering.background is not none } else { true }
}

// Sets `block` to what a tile shows once this part of it has been drawn on.
pub inline fn Source.redraw(self, part: Area, grid: Grid, edit block: Block) {
  (column, row) = (part.left / side, part.top / side)
  if part.mask() == all_pixels and @is_opaque() {
    block.wear = Wear {}
  } else {
    grid.tile(column, row).unpack(grid.pool, edit block)
  }

  // Pixels that nobody can see mustn't keep the tile's error from being forgotten.
  hidden = grid.hidden(column, row)
  block.exact |= hidden
  match self {
    :solid(color) => block.fill(part.mask(), color)
    :picture(picture, x, y) => paint_picture(edit block, part, picture, x, y)
    :glyph(lettering, x, y) => paint_glyph(edit block, part, lettering, x, y)
    :surface(x, y) => paint_surface(edit block, part, grid, x, y)
  }

  if hidden != 0 { block.pad(hidden) }
}

inline fn paint_picture(edit block: Block, part: Area, picture: Picture, x: Int, y: Int) {
  width = part.right - part.left
  var colors = [u32(0); 64]
  for row in part.top..part.bottom {
    run = picture.run(part.left - x, row - y, width)
    at = position(part.left, row)
    if width == side {
      for i in 0..side { colors[at + i] = run[i] }
    } else {
      colors[at..at + width].copy_from(run)
    }
  }

  block.overlay(part.mask(), planes_of(colors))
}

inline fn paint_glyph(edit block: Block, part: Area, lettering: Lettering, x: Int, y: Int) {
  Lettering { glyph, color, background } = lettering
  if background is some(under) { block.fill(part.mask(), under) }

  width = part.right - part.left
  if glyph.is_smooth() {
    var coverage = [u8(0); 64]
    for row in part.top..part.bottom {
      at = position(part.left, row)
      coverage[at..at + width].copy_from(glyph.coverage_run(part.left - x, row - y, width))
    }

    block.blend(coverage, color)
  } else {
    var drawn: Mask = 0
    for row in part.top..part.bottom {
      at = position(part.left, row)
      drawn |= u64(glyph.bit_run(part.left - x, row - y, width)) << at
    }

    block.fill(drawn, color)
  }
}

// The pixels come from up to four tiles.
inline fn paint_surface(edit block: Block, part: Area, grid: Grid, x: Int, y: Int) {
  block.mark_exact(part.mask(), crisp: 0)

  from = part.moved(-x, -y)
  tiles = from.tiles()
  var other = Block {}
  for row in tiles.top..tiles.bottom {
    for column in tiles.left..tiles.right {
      piece = from.part_in(column, row)
      grid.tile(column, row).unpack(grid.pool, edit other)
      offset = position(piece.left + x, piece.top + y) - position(piece.left, piece.top)
      block.copy_from(other, piece.mask(), offset)
    }
  }
}
