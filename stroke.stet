// What a fill or a glyph does to one tile.

import masks
import ./block { Block }
import ./pixels { Mask, Plane }

pub data Stroke {
  // These pixels are filled with `under` first.
  background: Mask = 0,
  under: u32 = 0,
  // These get `color`.
  solid: Mask,
  color: u32,
  // These are mixed with it, by their coverage.
  shaded: Mask = 0,
  coverage: Plane = [0; 64],
}

pub inline fn Stroke.smooth(coverage: Plane, color: u32) -> Stroke {
  Stroke {
    solid: masks.bitmask_x64(i => coverage[i] == 255),
    color,
    shaded: masks.bitmask_x64(i => coverage[i] +% 1 > 1),
    coverage,
  }
}

pub inline fn Stroke.within(self, part: Mask) -> Stroke {
  Stroke { ..self, background: @background & part, solid: @solid & part, shaded: @shaded & part }
}

pub inline fn Stroke.paint(self, edit block: Block) {
  claim block.wear.error <= old block.wear.error

  if @background != 0 { block.fill(@background, @under) }
  if @shaded != 0 { block.blend(@shaded, @coverage, @color) }
  block.fill(@solid, @color)
}
