// What a see-through picture does to one tile.

import masks
import ./block { Block, Wear, mix, mixture }
import ./dot { Change }
import ./picture { Picture, Square }
import ./pixels { Mask, Pixels, Plane, has, is_empty_or_has_first, side }
import ./sketch { Sketch }

// `opacity` scales the opacity that each of the picture's pixels has in its top byte.
pub data Layer { image: Picture, opacity: u8 }

pub spec fn Layer.share(self, x: Int, y: Int) -> u8 { mixture(0, @image.opacity(x, y), @opacity) }

pub spec fn Layer.change(self, channel: Int, x: Int, y: Int) -> Change {
  require 0 <= channel < 3

  Change.see_through(@image.value(channel, x, y), @share(x, y))
}

// Whether a part of the square at (x, top) is all on the picture.
pub spec fn Layer.has_part(self, x: Int, top: Int, part: Mask) -> Bool {
  every i in 0..64 {
    not has(part, i) or 0 <= x + i % side < @image.width and 0 <= top + i / side < @image.height
  }
}

inline fn Layer.shares(self, square: Square) -> Plane {
  claim every i in 0..64 { result[i] == mixture(0, square.opacities[i], @opacity) }

  mix([0; 64], square.opacities, [@opacity; 64])
}

// Whether a part of the square at (x, top) has only clear pixels.
internal inline fn Layer.is_clear(self, x: Int, top: Int, part: Mask) -> Bool {
  proved require part != 0, @has_part(x, top, part)
  claim result == every i in 0..64 {
    not has(part, i) or @share(x + i % side, top + i / side) == 0
  }

  // One pixel usually settles it, and spares loading the square twice.
  first = part.trailing_zeros()
  if Int(@image.opacity_at(x + first % side, top + first / side)) * @opacity >= 128 { return false }

  visible = part & @visible(x, top)
  proof is_empty_or_has_first(visible)
  visible == 0
}

// The pixels of the square that aren't clear. Those that are off the picture are junk.
simd fn Layer.visible(self, x: Int, top: Int) -> Mask {
  claim every i in 0..64 {
    not (0 <= x + i % side < @image.width and 0 <= top + i / side < @image.height)
      or has(result, i) == (@share(x + i % side, top + i / side) != 0)
  }

  shares = @shares(@image.square(x, top))
  masks.bitmask_x64(i => shares[i] != 0)
}

// Whether the sketch is what a part of the square makes of a block whose hidden pixels count as
// exact.
pub spec fn Layer.turns(self, x: Int, top: Int, part: Mask, block: Block, sketch: Sketch) -> Bool {
  every i in 0..64 {
    if sketch.has(i) {
      every channel in 0..3 {
        dot = block.dot(channel, i)
        sketch.at(channel, i)
          == if has(part, i) {
            dot.after(@change(channel, x + i % side, top + i / side))
          } else {
            dot
          }
      }
    } else {
      has(block.exact, i)
    }
  }
}

// Lays a part of the square at (x, top) on a block.
internal inline fn Layer.paint(self, x: Int, top: Int, part: Mask, edit block: Block) {
  proved require @has_part(x, top, part)
  claim every sketch: Sketch {
    if @turns(x, top, part, old block, sketch) { sketch.is_painted_in(block) }
  }

  claim block.wear.error <= old block.wear.error

  square = @image.square(x, top)
  shares = @shares(square)
  covered = part & masks.bitmask_x64(i => shares[i] == 255)
  shaded = part & masks.bitmask_x64(i => shares[i] +% 1 > 1)

  // This comes before the blending, so that the slack of the pixels that it covers isn't passed on.
  block.overlay(covered, square.pixels)
  spec overlaid = block.wear
  if shaded != 0 { block.blend(shaded, shares, square.pixels) }
  prove every sketch: Sketch {
    if @turns(x, top, part, old block, sketch) { sketch.is_painted_in(block) }
  } by {
    square_paints(square.pixels, shares, covered, shaded, old block, overlaid, block, sketch)
  }
}

// `overlaid` is the wear once the covered pixels are drawn.
proof fn square_paints(
  pixels: Pixels,
  shares: Plane,
  covered: Mask,
  shaded: Mask,
  before: Block,
  overlaid: Wear,
  after: Block,
  sketch: Sketch,
) {
  require every i in 0..64 {
    (not has(covered, i) or shares[i] == 255) and (not has(shaded, i) or 0 < shares[i] < 255)
  }

  require every i in 0..64 { sketch.has(i) or has(before.exact, i) }
  require every channel in 0..3 {
    every i in 0..64 {
      (dot, change) = (before.dot(channel, i), Change.see_through(pixels[channel][i], shares[i]))
      is_drawn = has(covered, i) or has(shaded, i)
      after.pixels[channel][i] == (if is_drawn { change.on(dot.shown) } else { dot.shown }).value
        and (not sketch.has(i)
          or sketch.at(channel, i) == if is_drawn { dot.after(change) } else { dot })
    }
  }

  require after.crisp == before.crisp & ~covered & ~shaded, after.exact == before.exact | covered
  require overlaid.is_left_of(before.wear, ~after.exact)
  require after.wear.error == overlaid.error,
    after.wear.grains == overlaid.grains,
    after.wear.is_loosened(overlaid, shaded & ~after.exact)

  claim sketch.is_painted_in(after)

  prove every channel in 0..3 {
    every i in 0..64 {
      if sketch.has(i) { after.dot(channel, i).bears(sketch.at(channel, i)) }
    }
  }

  prove every channel in 0..3 {
    every i in 0..64 {
      if not has(after.exact, i) {
        dot = sketch.at(channel, i)
        sketch.has(i)
          and not dot.is_exact
          and dot.grain == after.wear.grains[channel]
          and dot.slack >= overlaid.slack_at(i)
          and (not has(shaded, i) or dot.slack >= overlaid.error_at(i))
      }
    }
  }

  prove sketch.accounts_for(after)
}
