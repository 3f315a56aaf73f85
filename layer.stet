// What a see-through picture does to one tile.

import masks
import ./block { Block, mix, mixture }
import ./dot { Change }
import ./picture { Picture }
import ./pixels { Mask, Plane }

// `opacity` scales the opacity that each of the picture's pixels has in its top byte.
pub data Layer { image: Picture, opacity: u8 }

pub spec fn Layer.share(self, x: Int, y: Int) -> u8 { mixture(0, @image.opacity(x, y), @opacity) }

pub spec fn Layer.change(self, channel: Int, x: Int, y: Int) -> Change {
  require 0 <= channel < 3

  Change.see_through(@image.value(channel, x, y), @share(x, y))
}

// The opacities of the square of 8 by 8 pixels at (x, top). Those that are off the picture are
// junk.
inline fn Layer.shares(self, x: Int, top: Int) -> Plane {
  mix([0; 64], @image.opacities(x, top), [@opacity; 64])
}

// Whether a part of the square at (x, top) has only clear pixels.
pub simd fn Layer.is_clear(self, x: Int, top: Int, part: Mask) -> Bool {
  shares = @shares(x, top)
  part & masks.bitmask_x64(i => shares[i] != 0) == 0
}

// Lays the square at (x, top) on a part of a block.
pub inline fn Layer.paint(self, x: Int, top: Int, part: Mask, edit block: Block) {
  (pixels, shares) = (@image.square(x, top), @shares(x, top))

  // This comes before the blending, so that the slack of the pixels that it covers isn't passed on.
  block.overlay(part & masks.bitmask_x64(i => shares[i] == 255), pixels)
  shaded = part & masks.bitmask_x64(i => shares[i] +% 1 > 1)
  if shaded != 0 { block.blend(shaded, shares, pixels) }
}
