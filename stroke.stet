// What a fill or a glyph does to one tile.

import masks
import ./block { Block }
import ./pixels { Mask, Plane, has }

pub data Stroke {
  // These pixels are filled with `under` first.
  background: Mask = 0,
  under: u32 = 0,
  // These get `color`.
  solid: Mask,
  color: u32,
  // These are mixed with it, by their coverage. The other pixels' coverage is 0.
  shaded: Mask = 0,
  coverage: Plane = [0; 64],
}

// Only the pixels in `part` are drawn.
pub inline fn Stroke.smooth(coverage: Plane, part: Mask, color: u32) -> Stroke {
  var shades = [u8(0); 64]
  for i in 0..64 {
    shades[i] = if has(part, i) & (coverage[i] != 255) { coverage[i] } else { 0 }
  }

  Stroke {
    solid: part & masks.bitmask_x64(i => coverage[i] == 255),
    color,
    shaded: part & masks.bitmask_x64(i => coverage[i] +% 1 > 1),
    coverage: shades,
  }
}

pub inline fn Stroke.paint(self, edit block: Block) {
  if @background != 0 { block.fill(@background, @under) }
  if @shaded != 0 { block.blend(@shaded, @coverage, @color) }
  block.fill(@solid, @color)
}
