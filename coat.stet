// Colors that are laid on one tile, each covering a share of its pixel. A glyph and a see-through
// picture both come down to this.

import masks
import ./block { Block, Wear }
import ./dot { Change, Sample }
import ./pixels { Mask, Pixels, Plane, has }
import ./sketch { Sketch }

pub data Coat {
  pixels: Pixels,
  // These pixels are replaced.
  covered: Mask,
  // Whether they then have to stay exact, as a glyph's do and a picture's don't.
  is_crisp: Bool,
  // These are mixed, by their coverage out of 255.
  shaded: Mask,
  coverage: Plane,
}

pub inline fn covered_by(coverage: Plane) -> Mask {
  claim every i in 0..64 { has(result, i) == (coverage[i] == 255) }

  masks.bitmask_x64(i => coverage[i] == 255)
}

pub inline fn shaded_by(coverage: Plane) -> Mask {
  claim every i in 0..64 { has(result, i) == (0 < coverage[i] < 255) }

  // Adding 1 wraps 255 around to 0 and takes 0 to 1, so one comparison rules out both.
  masks.bitmask_x64(i => coverage[i] +% 1 > 1)
}

pub spec fn Coat.is_valid(self) -> Bool {
  every i in 0..64 {
    not has(@shaded, i) or not has(@covered, i) and 0 < @coverage[i] < 255
  }
}

pub spec fn Coat.change(self, channel: Int, i: Int) -> Change {
  require 0 <= channel < 3, 0 <= i < 64

  value = @pixels[channel][i]
  if has(@covered, i) {
    return Change { under: Sample { value, is_crisp: @is_crisp } }
  }

  Change { over: value, share: if has(@shaded, i) { @coverage[i] } else { 0 } }
}

// Whether the sketch is what the coat makes of a block whose hidden pixels count as exact.
pub spec fn Coat.turns(self, block: Block, sketch: Sketch) -> Bool {
  @is_valid() and every i in 0..64 {
    if sketch.has(i) {
      every channel in 0..3 {
        sketch.at(channel, i).is_like(block.dot(channel, i).after(@change(channel, i)))
      }
    } else {
      has(block.exact, i)
    }
  }
}

pub inline fn Coat.paint(self, edit block: Block) {
  claim every sketch: Sketch {
    if @turns(old block, sketch) { sketch.is_painted_in(block) }
  }

  claim block.wear.error <= old block.wear.error

  // This comes before the blending, so that the slack of the pixels that it covers isn't passed on.
  block.overlay(@covered, @pixels, crisp: if @is_crisp { @covered } else { 0 })
  spec overlaid = block.wear
  if @shaded != 0 { block.blend(@shaded, @coverage, @pixels) }
  prove every sketch: Sketch {
    if @turns(old block, sketch) { sketch.is_painted_in(block) }
  } by {
    coat_paints(self, old block, overlaid, block, sketch)
  }
}

// `overlaid` is the wear once the covered pixels are drawn.
proof fn coat_paints(coat: Coat, before: Block, overlaid: Wear, after: Block, sketch: Sketch) {
  require coat.turns(before, sketch)
  require every channel in 0..3 {
    every i in 0..64 {
      after.dot(channel, i).shown == coat.change(channel, i).on(before.dot(channel, i).shown)
    }
  }

  require after.exact == before.exact | coat.covered
  require overlaid.is_left_of(before.wear, ~after.exact)
  require after.wear.error == overlaid.error,
    after.wear.grains == overlaid.grains,
    after.wear.is_loosened(overlaid, coat.shaded & ~after.exact)

  claim sketch.is_painted_in(after)

  prove every channel in 0..3 {
    every i in 0..64 {
      if sketch.has(i) { after.dot(channel, i).bears(sketch.at(channel, i)) }
    }
  } by {
    cases has(coat.covered, i), has(coat.shaded, i)
  }

  prove every channel in 0..3 {
    every i in 0..64 {
      if not has(after.exact, i) {
        dot = sketch.at(channel, i)
        sketch.has(i)
          and not dot.is_exact
          and dot.grain == after.wear.grains[channel]
          and dot.slack >= overlaid.slack_at(i)
          and (not has(coat.shaded, i) or dot.slack >= overlaid.error_at(i))
      }
    }
  }

  prove sketch.accounts_for(after)
}
