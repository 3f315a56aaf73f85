// What a write draws, and how it's painted on one tile.

import ./block { Block }
import ./glyph { Glyph }
import ./gradient { max_rounding_error }
import ./grid { Grid }
import ./picture { Picture }
import ./pixels { Mask, planes_of, position, side }
import ./rect { Area }
import ./tile { Tile }

// x and y say where on the surface the source's top left corner goes.
pub type Source =
  | solid(u32)
  | picture(Picture, x: Int, y: Int)
  | glyph(Lettering, x: Int, y: Int)
  | surface(x: Int, y: Int)

pub data Lettering { glyph: Glyph, color: u32, background: u32? }

// Whether a tile that the source covers is sure to need no overflow slot.
pub fn Source.always_compresses(self, error_limit: u8) -> Bool {
  match self {
    :solid(_) => true
    :picture(_, _, _) => error_limit >= max_rounding_error
    :glyph(_, _, _) | :surface(_, _) => false
  }
}

// Whether it replaces every pixel in its bounds, and doesn't look at what was there.
pub fn Source.is_opaque(self) -> Bool {
  if self is :glyph(lettering, _, _) { lettering.background is not none } else { true }
}

// Returns what a covered tile becomes, if that's known without painting it.
pub inline fn Source.whole_tile(self, part: Area, grid: Grid) -> Tile? {
  match self {
    :solid(color) => Tile.solid(color)
    :surface(x, y) if x % side == 0 and y % side == 0 => {
      tile = grid.tile((part.left - x) / side, (part.top - y) / side)
      if tile.slot() is none { tile } else { none }
    }
    else => none
  }
}

// `part` is the part of the block's tile that's drawn on.
pub simd fn Source.paint(self, edit block: Block, part: Area, grid: Grid) {
  match self {
    :solid(color) => block.fill(part.mask(), color)
    :picture(picture, x, y) => paint_picture(edit block, part, picture, x, y)
    :glyph(lettering, x, y) => paint_glyph(edit block, part, lettering, x, y)
    :surface(x, y) => paint_surface(edit block, part, grid, x, y)
  }
}

inline fn paint_picture(edit block: Block, part: Area, picture: Picture, x: Int, y: Int) {
  width = part.right - part.left
  var colors = [u32(0); 64]
  for row in part.top..part.bottom {
    run = picture.run(part.left - x, row - y, width)
    at = position(part.left, row)
    if width == side {
      for i in 0..side { colors[at + i] = run[i] }
    } else {
      colors[at..at + width].copy_from(run)
    }
  }

  block.overlay(part.mask(), planes_of(colors))
}

inline fn paint_glyph(edit block: Block, part: Area, lettering: Lettering, x: Int, y: Int) {
  Lettering { glyph, color, background } = lettering
  if background is some(under) { block.fill(part.mask(), under) }

  width = part.right - part.left
  if glyph.is_smooth() {
    var coverage = [u8(0); 64]
    for row in part.top..part.bottom {
      at = position(part.left, row)
      coverage[at..at + width].copy_from(glyph.coverage_run(part.left - x, row - y, width))
    }

    block.blend(coverage, color)
  } else {
    var drawn: Mask = 0
    for row in part.top..part.bottom {
      at = position(part.left, row)
      drawn |= u64(glyph.bit_run(part.left - x, row - y, width)) << at
    }

    block.fill(drawn, color)
  }
}

// The pixels come from up to four tiles.
inline fn paint_surface(edit block: Block, part: Area, grid: Grid, x: Int, y: Int) {
  block.mark_exact(part.mask(), crisp: 0)

  from = part.moved(-x, -y)
  tiles = from.tiles()
  var other = Block {}
  for row in tiles.top..tiles.bottom {
    for column in tiles.left..tiles.right {
      piece = from.part_in(column, row)
      grid.tile(column, row).unpack(grid.pool, edit other)
      offset = position(piece.left + x, piece.top + y) - position(piece.left, piece.top)
      block.copy_from(other, piece.mask(), offset)
    }
  }
}
