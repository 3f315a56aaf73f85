// What a fill or a glyph does to one tile.

import masks
import ./block { Block, mixture }
import ./pixels { Mask, Plane, channel_of, has }

pub data Stroke {
  // These pixels are filled with `under` first.
  background: Mask = 0,
  under: u32 = 0,
  // These get `color`.
  solid: Mask,
  color: u32,
  // These are mixed with it, by their coverage.
  shaded: Mask = 0,
  coverage: Plane = [0; 64],
}

pub spec fn Stroke.is_valid(self) -> Bool {
  every i in 0..64 {
    not has(@shaded, i) or not has(@solid, i) and 0 < @coverage[i] < 255
  }
}

// What the stroke makes of one of a pixel's values.
pub spec fn Stroke.value(self, channel: Int, i: Int, before: u8) -> u8 {
  require 0 <= channel < 3, 0 <= i < 64

  under = if has(@background, i) { channel_of(@under, channel) } else { before }
  over = channel_of(@color, channel)
  if has(@solid, i) {
    over
  } else if has(@shaded, i) {
    mixture(under, over, @coverage[i])
  } else {
    under
  }
}

pub spec fn Stroke.is_crisp(self, i: Int, before: Bool) -> Bool {
  require 0 <= i < 64

  has(@solid, i) or (before or has(@background, i)) and not has(@shaded, i)
}

pub inline fn Stroke.smooth(coverage: Plane, color: u32) -> Stroke {
  claim result.color == color and result.coverage == coverage and result.background == 0
  claim every i in 0..64 {
    has(result.solid, i) == (coverage[i] == 255)
      and has(result.shaded, i) == (0 < coverage[i] < 255)
  }

  Stroke {
    solid: masks.bitmask_x64(i => coverage[i] == 255),
    color,
    shaded: masks.bitmask_x64(i => coverage[i] +% 1 > 1),
    coverage,
  }
}

pub inline fn Stroke.within(self, part: Mask) -> Stroke {
  Stroke { ..self, background: @background & part, solid: @solid & part, shaded: @shaded & part }
}

pub inline fn Stroke.paint(self, edit block: Block) {
  claim block.wear.error <= old block.wear.error
  claim not (old block.wear).is_valid() or block.wear.is_valid()

  if @background != 0 { block.fill(@background, @under) }
  if @shaded != 0 { block.blend(@shaded, @coverage, @color) }
  block.fill(@solid, @color)
}
