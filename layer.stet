// What a see-through picture does to one tile.

import masks
import ./block { Block, mix, mixture }
import ./dot { Change }
import ./picture { Picture, Square }
import ./pixels { Mask, Plane, side }

// `opacity` scales the opacity that each of the picture's pixels has in its top byte.
pub data Layer { image: Picture, opacity: u8 }

pub spec fn Layer.share(self, x: Int, y: Int) -> u8 { mixture(0, @image.opacity(x, y), @opacity) }

pub spec fn Layer.change(self, channel: Int, x: Int, y: Int) -> Change {
  require 0 <= channel < 3

  Change.see_through(@image.value(channel, x, y), @share(x, y))
}

inline fn Layer.shares(self, square: Square) -> Plane {
  mix([0; 64], square.opacities, [@opacity; 64])
}

// Whether a part of the square at (x, top) has only clear pixels. The part has to be on the
// picture, and not empty.
pub inline fn Layer.is_clear(self, x: Int, top: Int, part: Mask) -> Bool {
  // One pixel usually settles it, and spares loading the square twice.
  i = part.trailing_zeros()
  first = @image.opacity_at(x + i % side, top + i / side)
  Int(first) * @opacity < 128 and part & @visible(x, top) == 0
}

simd fn Layer.visible(self, x: Int, top: Int) -> Mask {
  shares = @shares(@image.square(x, top))
  masks.bitmask_x64(i => shares[i] != 0)
}

// Lays the square at (x, top) on a part of a block.
pub inline fn Layer.paint(self, x: Int, top: Int, part: Mask, edit block: Block) {
  square = @image.square(x, top)
  (pixels, shares) = (square.pixels, @shares(square))

  // This comes before the blending, so that the slack of the pixels that it covers isn't passed on.
  block.overlay(part & masks.bitmask_x64(i => shares[i] == 255), pixels)
  shaded = part & masks.bitmask_x64(i => shares[i] +% 1 > 1)
  if shaded != 0 { block.blend(shaded, shares, pixels) }
}
