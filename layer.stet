// What a see-through picture does to one tile.

import masks
import ./block { Block, mix, mixture }
import ./coat { Coat, covered_by, shaded_by }
import ./dot { Change }
import ./picture { Picture, Square }
import ./pixels { Mask, Plane, has, is_empty_or_has_first, side }
import ./sketch { Sketch }

// `opacity` scales the opacity that each of the picture's pixels has in its top byte.
pub data Layer { image: Picture, opacity: u8 }

pub spec fn Layer.share(self, x: Int, y: Int) -> u8 { mixture(0, @image.opacity(x, y), @opacity) }

pub spec fn Layer.change(self, channel: Int, x: Int, y: Int) -> Change {
  require 0 <= channel < 3

  Change.see_through(@image.value(channel, x, y), @share(x, y))
}

// Whether a part of the square at (x, top) is all on the picture.
pub spec fn Layer.has_part(self, x: Int, top: Int, part: Mask) -> Bool {
  every i in 0..64 {
    not has(part, i) or 0 <= x + i % side < @image.width and 0 <= top + i / side < @image.height
  }
}

inline fn Layer.shares(self, square: Square) -> Plane {
  claim every i in 0..64 { result[i] == mixture(0, square.opacities[i], @opacity) }

  mix([0; 64], square.opacities, [@opacity; 64])
}

// A pixel's share is the product of two opacities over 255, to the nearest. This is the least
// product that isn't rounded to 0.
const least_visible = 128

// Whether a part of the square at (x, top) has only clear pixels.
internal inline fn Layer.is_clear(self, x: Int, top: Int, part: Mask) -> Bool {
  proved require part != 0, @has_part(x, top, part)
  claim result == every i in 0..64 {
    not has(part, i) or @share(x + i % side, top + i / side) == 0
  }

  // One pixel usually settles it, and spares loading the square twice.
  first = part.trailing_zeros()
  if Int(@image.opacity_at(x + first % side, top + first / side)) * @opacity >= least_visible {
    return false
  }

  visible = part & @visible(x, top)
  proof is_empty_or_has_first(visible)
  visible == 0
}

// The pixels of the square that aren't clear. Those that are off the picture are junk.
simd fn Layer.visible(self, x: Int, top: Int) -> Mask {
  claim every i in 0..64 {
    not (0 <= x + i % side < @image.width and 0 <= top + i / side < @image.height)
      or has(result, i) == (@share(x + i % side, top + i / side) != 0)
  }

  shares = @shares(@image.square(x, top))
  masks.bitmask_x64(i => shares[i] != 0)
}

// Whether the sketch is what a part of the square makes of a block whose hidden pixels count as
// exact.
pub spec fn Layer.turns(self, x: Int, top: Int, part: Mask, block: Block, sketch: Sketch) -> Bool {
  every i in 0..64 {
    if sketch.has(i) {
      every channel in 0..3 {
        dot = block.dot(channel, i)
        sketch.at(channel, i)
          == if has(part, i) {
            dot.after(@change(channel, x + i % side, top + i / side))
          } else {
            dot
          }
      }
    } else {
      has(block.exact, i)
    }
  }
}

// Lays a part of the square at (x, top) on a block.
internal inline fn Layer.paint(self, x: Int, top: Int, part: Mask, edit block: Block) {
  proved require @has_part(x, top, part)
  claim every sketch: Sketch {
    if @turns(x, top, part, old block, sketch) { sketch.is_painted_in(block) }
  }

  claim block.wear.error <= old block.wear.error

  square = @image.square(x, top)
  shares = @shares(square)
  coat = Coat {
    pixels: square.pixels,
    covered: part & covered_by(shares),
    is_crisp: false,
    shaded: part & shaded_by(shares),
    coverage: shares,
  }

  prove every sketch: Sketch {
    if @turns(x, top, part, block, sketch) { coat.turns(block, sketch) }
  }

  coat.paint(edit block)
}
