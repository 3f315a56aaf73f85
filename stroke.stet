// What a fill or a glyph does to one tile.

import ./block { Block, mixture }
import ./coat { Coat, covered_by, shaded_by }
import ./dot { Change, Sample }
import ./pixels { Mask, Plane, all_of, all_pixels, channel_of, has, is_empty_or_has_first }
import ./sketch { Sketch }

pub data Stroke {
  // These pixels are filled with `under` first.
  background: Mask = 0,
  under: u32 = 0,
  // These get `color`.
  solid: Mask,
  color: u32,
  // These are mixed with it, by their coverage.
  shaded: Mask = 0,
  coverage: Plane = [0; 64],
}

pub spec fn Stroke.is_valid(self) -> Bool {
  every i in 0..64 {
    not has(@shaded, i) or not has(@solid, i) and 0 < @coverage[i] < 255
  }
}

pub spec fn Stroke.change(self, channel: Int, i: Int) -> Change {
  require 0 <= channel < 3, 0 <= i < 64

  Change {
    under: if has(@background, i) {
      Sample { value: channel_of(@under, channel), is_crisp: true }
    } else {
      none
    },
    over: channel_of(@color, channel),
    share: if has(@solid, i) { 255 } else if has(@shaded, i) { @coverage[i] } else { 0 },
  }
}

// Whether the sketch is what the stroke makes of a block whose hidden pixels count as exact.
pub spec fn Stroke.turns(self, block: Block, sketch: Sketch) -> Bool {
  @is_valid() and every i in 0..64 {
    if sketch.has(i) {
      every channel in 0..3 {
        sketch.at(channel, i) == block.dot(channel, i).after(@change(channel, i))
      }
    } else {
      has(block.exact, i)
    }
  }
}

// What the stroke makes of one of a pixel's values.
pub spec fn Stroke.value(self, channel: Int, i: Int, before: u8) -> u8 {
  require 0 <= channel < 3, 0 <= i < 64

  under = if has(@background, i) { channel_of(@under, channel) } else { before }
  over = channel_of(@color, channel)
  if has(@solid, i) {
    over
  } else if has(@shaded, i) {
    mixture(under, over, @coverage[i])
  } else {
    under
  }
}

pub spec fn Stroke.is_crisp(self, i: Int, before: Bool) -> Bool {
  require 0 <= i < 64

  has(@solid, i) or (before or has(@background, i)) and not has(@shaded, i)
}

pub inline fn Stroke.of_coverage(coverage: Plane, color: u32) -> Stroke {
  claim result.color == color and result.coverage == coverage and result.background == 0
  claim every i in 0..64 {
    has(result.solid, i) == (coverage[i] == 255)
      and has(result.shaded, i) == (0 < coverage[i] < 255)
  }

  Stroke { solid: covered_by(coverage), color, shaded: shaded_by(coverage), coverage }
}

pub inline fn Stroke.within(self, part: Mask) -> Stroke {
  Stroke { ..self, background: @background & part, solid: @solid & part, shaded: @shaded & part }
}

pub inline fn Stroke.paint(self, edit block: Block) {
  claim every sketch: Sketch {
    if @turns(old block, sketch) { sketch.is_painted_in(block) }
  }

  claim block.wear.error <= old block.wear.error

  if @background != 0 { block.fill(@background, @under) }

  coat = Coat {
    pixels: all_of(@color),
    covered: @solid,
    is_crisp: true,
    shaded: @shaded,
    coverage: @coverage,
  }

  // Once the background is drawn, the coat is all that's left of the stroke.
  prove every sketch: Sketch {
    if @turns(old block, sketch) { coat.turns(block, sketch) }
  }

  coat.paint(edit block)
}
