// What a write draws, and how it's painted on one tile.

part proofs/source

import ./block { Block, Wear, faded }
import ./dot { Change, Dot, Sample }
import ./glyph { Glyph }
import ./grid { Grid }
import ./layer { Layer }
import ./picture { Picture, RowStarts }
import ./pixels { Mask, all_pixels, channel_of, color_bits, has, is_empty_or_has_first, side }
import ./rect { Area }
import ./sketch { Sketch }
import ./stroke { Stroke }
import ./tile { Tile }

// x and y say where on the surface the source's top left corner goes. A copy's source is the
// surface itself, moved by that many pixels.
pub type Source =
  | solid(u32)
  | picture(Picture, x: Int, y: Int)
  | glyph(Lettering, x: Int, y: Int)
  | copy_by(across: Int, down: Int)
  | see_through(Layer, x: Int, y: Int)
  | tint(u32, opacity: u8)

pub data Lettering { glyph: Glyph, color: u32, background: u32? }

// Whether the area is on a surface of this size, and the source has something for all of it.
pub spec fn Source.fits(self, area: Area, width: Int, height: Int) -> Bool {
  area.is_inside(0, 0, width, height) and match self {
    :solid(color) => color <= color_bits
    :picture(image, x, y) => area.is_inside(x, y, image.width, image.height)
    :glyph(lettering, x, y) => area.is_inside(x, y, lettering.glyph.width, lettering.glyph.height)
      and lettering.color <= color_bits
      and (lettering.background else 0) <= color_bits
    :copy_by(x, y) => area.is_inside(x, y, width, height)
    :see_through(layer, x, y) => area.is_inside(x, y, layer.image.width, layer.image.height)
    :tint(_, opacity) => 0 < opacity < 255
  }
}

// What the source does to one channel of a pixel that it's drawn on. A copy only moves pixels.
pub spec fn Source.change(self, channel: Int, x: Int, y: Int) -> Change {
  require 0 <= channel < 3

  match self {
    :solid(color) => Change { over: channel_of(color, channel), share: 255 }
    :picture(image, left, top) => Change {
      under: Sample { value: image.value(channel, x - left, y - top), is_crisp: false },
    }
    :glyph(lettering, left, top) => lettering.change(channel, x - left, y - top)
    :copy_by(_, _) => Change {}
    :see_through(layer, left, top) => layer.change(channel, x - left, y - top)
    :tint(color, opacity) => Change {
      over: channel_of(color, channel),
      share: opacity,
      is_tint: true,
    }
  }
}

pub spec fn Lettering.change(self, channel: Int, x: Int, y: Int) -> Change {
  require 0 <= channel < 3

  Change {
    under: if @background is some(color) {
      Sample { value: channel_of(color, channel), is_crisp: true }
    } else {
      none
    },
    over: channel_of(@color, channel),
    share: @glyph.share(x, y),
  }
}

// What's known about one channel of a pixel once the source has been drawn within an area.
pub spec fn Source.dot(self, area: Area, grid: Grid, channel: Int, x: Int, y: Int) -> Dot {
  require 0 <= channel < 3

  if not area.has(x, y) { return grid.dot(channel, x, y) }
  if self is :copy_by(across, down) { return grid.dot(channel, x - across, y - down) }
  grid.dot(channel, x, y).after(@change(channel, x, y))
}

// Whether the sketch is what the source makes of a tile.
pub spec fn Source.sketches(
  self,
  area: Area,
  column: Int,
  row: Int,
  grid: Grid,
  sketch: Sketch,
) -> Bool {
  grid.frames(column, row, sketch) and every channel in 0..3 {
    every i in 0..64 {
      not sketch.has(i)
        or sketch.at(channel, i)
          == @dot(area, grid, channel, side * column + i % side, side * row + i / side)
    }
  }
}

pub spec fn Source.is_move(self, x: Int, y: Int) -> Bool {
  self is :copy_by(across, down) and across == x and down == y
}

// Whether nothing that it's drawn on shows through.
inline fn Source.is_opaque(self) -> Bool {
  match self {
    :solid(_) | :picture(_, _, _) | :copy_by(_, _) => true
    :glyph(lettering, _, _) => lettering.background is not none
    :see_through(_, _, _) | :tint(_, _) => false
  }
}

pub fn Source.moves_whole_tiles(self) -> Bool {
  self is :copy_by(x, y) and x % side == 0 and y % side == 0
}

// The order to go through the tiles in. A copy starts at its leading corner, so that each tile is
// read before it's redrawn.
pub fn Source.goes_leftward(self) -> Bool { self is :copy_by(across, _) and across > 0 }
pub fn Source.goes_upward(self) -> Bool { self is :copy_by(_, down) and down > 0 }

// Whether the source is a see-through picture that has only clear pixels for a tile.
pub spec fn Source.is_clear_in(self, area: Area, column: Int, row: Int) -> Bool {
  self is :see_through(layer, x, y) and has_only_clear(layer, x, y, area, column, row)
}

pub spec fn has_only_clear(
  layer: Layer,
  left: Int,
  top: Int,
  area: Area,
  column: Int,
  row: Int,
) -> Bool {
  opaque

  every i in 0..64 {
    (x, y) = (side * column + i % side, side * row + i / side)
    not area.has(x, y) or layer.share(x - left, y - top) == 0
  }
}

// Whether it has only clear pixels for a tile that the area touches. Such a tile is left as it's
// stored, since packing it again could change its form.
internal inline fn Source.skips(self, area: Area, column: Size, row: Size) -> Bool {
  proved require area.touches(column, row)
  proved require self is :copy_by(_, _) or @fits(area, area.right, area.bottom)
  claim result == @is_clear_in(area, column, row)

  self is :see_through(layer, x, y)
    and layer.is_clear(side * column - x, side * row - y, area.mask_in(column, row))
}

// Returns the tile that a covered one becomes, if it can be copied just as it's stored.
pub inline fn Source.whole_tile(self, column: Size, row: Size, grid: Grid) -> Tile? {
  claim if result is some(tile) {
    tile.slot_number() < 0
      and self is :copy_by(x, y)
      and grid.has_tile(column - x / side, row - y / side)
      and tile == grid.tile_at(column - x / side, row - y / side)
  }

  claim (result is not none)
    == (@moves_whole_tiles()
      and self is :copy_by(x, y)
      and grid.slot_at(column - x / side, row - y / side) < 0)

  :copy_by(x, y) = self else return none
  if not @moves_whole_tiles() { return none }

  tile = grid.tile(column - x / side, row - y / side)
  if tile.slot() is none { tile } else { none }
}

// Sets `block` to what a tile would show if the source were drawn on it, within an area.
internal simd fn Source.preview(
  self,
  area: Area,
  column: Size,
  row: Size,
  grid: Grid,
  edit block: Block,
) {
  proved require @fits(area, grid.width, grid.height),
    area.touches(column, row),
    grid.has_valid_tiles()
  claim every sketch: Sketch {
    if @sketches(area, column, row, grid, sketch) { sketch.is_drawn_in(block) }
  }

  claim every limit: u8 {
    if grid.is_within(limit) { block.wear.error <= limit }
  }

  part = area.mask_in(column, row)
  grid.preview(column, row, @is_opaque() and part == all_pixels, edit block, (edit drawn) => {
    @paint(area, column, row, grid, part, edit drawn)
  })
}

inline fn Source.paint(
  self,
  area: Area,
  column: Size,
  row: Size,
  grid: Grid,
  part: Mask,
  edit block: Block,
) {
  proved require @fits(area, grid.width, grid.height),
    area.touches(column, row),
    grid.has_valid_tiles()
  proved require part == area.mask_in(column, row), @starts_from(block, area, column, row, grid)
  claim every limit: u8 {
    if grid.is_within(limit) { block.wear.error <= max(limit, old block.wear.error) }
  }

  claim every sketch: Sketch {
    if @sketches(area, column, row, grid, sketch) { sketch.is_painted_in(block) }
  }

  match self {
    :solid(color) => {
      block.fill(part, color)
      proof covering_paints(self, area, column, row, grid, part, old block, block)
    }
    :picture(image, x, y) => {
      block.overlay(part, image.square(side * column - x, side * row - y).pixels)
      proof covering_paints(self, area, column, row, grid, part, old block, block)
    }
    :glyph(lettering, x, y) => {
      stroke = lettering.stroke(lettering.glyph.row_starts(side * row - y), side * column - x)
      proof lettering_turns(lettering, x, y, area, column, row, grid, stroke, old block)
      stroke.within(part).paint(edit block)
    }
    :copy_by(x, y) => paint_copy(edit block, area, column, row, grid, x, y)
    :see_through(layer, x, y) => {
      proof layer_turns(layer, x, y, area, column, row, grid, old block)
      layer.paint(side * column - x, side * row - y, part, edit block)
    }
    :tint(color, opacity) => {
      block.tint(part, color, opacity)
      proof tint_paints(color, opacity, area, column, row, grid, part, old block, block)
    }
  }
}

// Whether the stroke draws the glyph's square at (left, top), as far as that's on the glyph.
pub spec fn Lettering.is_drawn_by(self, stroke: Stroke, left: Int, top: Int) -> Bool {
  opaque

  every channel in 0..3 {
    every i in 0..64 {
      (x, y) = (left + i % side, top + i / side)
      not (0 <= x < @glyph.width and 0 <= y < @glyph.height)
        or stroke.change(channel, i) == @change(channel, x, y)
    }
  }
}

// What the glyph does to the tile whose left edge is at x in it. It has junk beyond the glyph.
pub inline fn Lettering.stroke(self, starts: RowStarts, x: Int) -> Stroke {
  claim every top in -side..@glyph.height {
    if @glyph.has_starts(starts, top) and @glyph.has_rows(starts) and -side < x < @glyph.width {
      @is_drawn_by(result, x, top)
        and (@glyph.width > side or x + side >= @glyph.width or @is_drawn_by(result, x + side, top))
    }
  } by {
    square_is_drawn(self, result, starts, x, top)
  }

  claim result.is_valid()

  var stroke = if @glyph.is_smooth() {
    Stroke.of_coverage(@glyph.coverage(starts, x), @color)
  } else {
    Stroke { solid: @glyph.bits(starts, x), color: @color }
  }

  if @background is some(under) { (stroke.background, stroke.under) = (all_pixels, under) }
  stroke
}

// The pixels come from up to four tiles.
inline fn paint_copy(
  edit block: Block,
  area: Area,
  column: Size,
  row: Size,
  grid: Grid,
  x: Int,
  y: Int,
) {
  spec source = Source.copy_by(x, y)
  proved require source.fits(area, grid.width, grid.height),
    area.touches(column, row),
    grid.has_valid_tiles()
  proved require source.starts_from(block, area, column, row, grid)
  claim every sketch: Sketch {
    if source.sketches(area, column, row, grid, sketch) { sketch.is_painted_in(block) }
  }

  claim every limit: u8 {
    if grid.is_within(limit) { block.wear.error <= max(limit, old block.wear.error) }
  }

  block.mark_exact(area.mask_in(column, row), crisp: 0)

  from = area.part_in(column, row).moved(-x, -y)
  tiles = from.tiles()
  var other = Block {}
  spec move = Move { area, column, row, x, y }
  proof copy_begins(move, grid, old block, block)
  for old_row in tiles.top..tiles.bottom {
    for old_column in tiles.left..tiles.right {
      invariant move.has_copied(grid, block, old_row, old_column)
      invariant every limit: u8 {
        if grid.is_within(limit) { block.wear.error <= max(limit, old block.wear.error) }
      }

      grid.tile(old_column, old_row).unpack(grid.pool, edit other)
      offset = side * (y + side * (old_row - row)) + x + side * (old_column - column)
      spec before = block
      block.copy_from(other, from.mask_in(old_column, old_row), offset)
      proof piece_is_copied(move, grid, before, block, other, from, old_column, old_row, offset)
    }

    proof row_is_copied(move, grid, block, from, old_row)
  }

  proof copy_ends(move, grid, block, from)
}
