// What a write draws, and how it's painted on one tile.

import ./block { Block }
import ./glyph { Glyph }
import ./grid { Grid }
import ./picture { Picture, RowStarts }
import ./pixels { all_pixels, color_bits, side }
import ./rect { Area }
import ./stroke { Stroke }
import ./tile { Tile }

// x and y say where on the surface the source's top left corner goes.
pub type Source =
  | solid(u32)
  | picture(Picture, x: Int, y: Int)
  | glyph(Lettering, x: Int, y: Int)
  | surface(x: Int, y: Int)

pub data Lettering { glyph: Glyph, color: u32, background: u32? }

// Whether the area is on a surface of this size, and the source has something for all of it.
pub spec fn Source.fits(self, area: Area, width: Int, height: Int) -> Bool {
  area.is_inside(0, 0, width, height) and match self {
    :solid(color) => color <= color_bits
    :picture(image, x, y) => area.is_inside(x, y, image.width, image.height)
    :glyph(lettering, x, y) => area.is_inside(x, y, lettering.glyph.width, lettering.glyph.height)
      and lettering.color <= color_bits
      and (lettering.background else 0) <= color_bits
    :surface(x, y) => area.is_inside(x, y, width, height)
  }
}

pub fn Source.moves_whole_tiles(self) -> Bool {
  self is :surface(x, y) and x % side == 0 and y % side == 0
}

// Whether to go through the tiles leftward, and whether upward. A copy within the surface starts at
// its leading corner, so that each tile is read before it's redrawn.
pub fn Source.direction(self) -> (Bool, Bool) {
  if self is :surface(x, y) { (x > 0, y > 0) } else { (false, false) }
}

// Returns the tile that a covered one becomes, if it can be copied just as it's stored.
pub inline fn Source.whole_tile(self, column: Size, row: Size, grid: Grid) -> Tile? {
  claim if result is some(tile) {
    tile.slot_number() < 0
      and self is :surface(x, y)
      and grid.has_tile(column - x / side, row - y / side)
      and tile == grid.tile_at(column - x / side, row - y / side)
  }

  :surface(x, y) = self else return none
  if not @moves_whole_tiles() { return none }

  tile = grid.tile(column - x / side, row - y / side)
  if tile.slot() is none { tile } else { none }
}

// Sets `block` to what a tile shows once the source has been drawn on it, within an area.
pub simd fn Source.redraw(
  self,
  area: Area,
  column: Size,
  row: Size,
  grid: Grid,
  edit block: Block,
) {
  claim block.wear.is_valid()
  claim every limit: u8 {
    if grid.is_within(limit) { block.wear.error <= limit }
  }

  part = area.mask_in(column, row)
  is_opaque = if self is :glyph(lettering, _, _) { lettering.background is not none } else { true }
  grid.redraw(column, row, is_opaque and part == all_pixels, edit block, (edit drawn) => {
    match self {
      :solid(color) => drawn.fill(part, color)
      :picture(image, x, y) => {
        drawn.overlay(part, image.square(side * column - x, side * row - y))
      }
      :glyph(lettering, x, y) => {
        starts = lettering.glyph.row_starts(side * row - y)
        lettering.stroke(starts, side * column - x).within(part).paint(edit drawn)
      }
      :surface(x, y) => paint_surface(edit drawn, area, column, row, grid, x, y)
    }
  })
}

// What the glyph does to the tile whose left edge is at x in it. It has junk beyond the glyph.
pub inline fn Lettering.stroke(self, starts: RowStarts, x: Int) -> Stroke {
  claim result.is_valid()

  var stroke = if @glyph.is_smooth() {
    Stroke.smooth(@glyph.coverage(starts, x), @color)
  } else {
    Stroke { solid: @glyph.bits(starts, x), color: @color }
  }

  if @background is some(under) { (stroke.background, stroke.under) = (all_pixels, under) }
  stroke
}

// The pixels come from up to four tiles.
inline fn paint_surface(
  edit block: Block,
  area: Area,
  column: Size,
  row: Size,
  grid: Grid,
  x: Int,
  y: Int,
) {
  claim not (old block.wear).is_valid() or block.wear.is_valid()
  claim every limit: u8 {
    if grid.is_within(limit) { block.wear.error <= max(limit, old block.wear.error) }
  }

  block.mark_exact(area.mask_in(column, row), crisp: 0)

  from = area.part_in(column, row).moved(-x, -y)
  tiles = from.tiles()
  var other = Block {}
  for old_row in tiles.top..tiles.bottom {
    invariant not (old block.wear).is_valid() or block.wear.is_valid()
    invariant every limit: u8 {
      if grid.is_within(limit) { block.wear.error <= max(limit, old block.wear.error) }
    }

    for old_column in tiles.left..tiles.right {
      invariant not (old block.wear).is_valid() or block.wear.is_valid()
      invariant every limit: u8 {
        if grid.is_within(limit) { block.wear.error <= max(limit, old block.wear.error) }
      }

      grid.tile(old_column, old_row).unpack(grid.pool, edit other)
      offset = side * (y + side * (old_row - row)) + x + side * (old_column - column)
      block.copy_from(other, from.mask_in(old_column, old_row), offset)
    }
  }
}
