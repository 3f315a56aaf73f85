// What a tile ought to become, before it's packed. This is only for claims.
//
// A write has several ways to draw a tile. Each is proved to keep the same Sketch, which is how
// they agree with each other, and with the rehearsal.

import ./block { Block }
import ./dot {
  Dot, Sample, covering_is_transitive, more_wear_keeps_the_truth, rounding_keeps_the_truth,
}
import ./form
import ./gradient { max_rounding_error }
import ./inks { Swatch }
import ./pixels { Mask, color_at, has, has_few_colors, same_pixels, side }
import ./pool { Slot, no_slot }
import ./tile { Tile, few_colors_need_no_slot, few_inks_need_no_slot, packing_leaves_room }

// It has the 64 dots of each channel. The surface ends `width` and `height` pixels from its corner.
pub spec data Sketch { dots: [Dot], width: Int, height: Int }

pub spec fn Sketch.of(width: Int, height: Int, dot_at: fn(Int, Int) -> Dot) -> Sketch {
  claim every channel in 0..3 {
    every i in 0..64 { result.at(channel, i) == dot_at(channel, i) }
  } by {
    unfold result.at(channel, i)
  }

  Sketch { dots: range_list(0, 192).map(n => dot_at(n / 64, n % 64)), width, height }
}

pub spec fn Sketch.at(self, channel: Int, i: Int) -> Dot {
  opaque

  @dots.get(64 * channel + i) else Dot { shown: Sample { value: 0, is_crisp: false } }
}

pub spec fn Sketch.has(self, i: Int) -> Bool { i % side < @width and i / side < @height }

pub spec fn Sketch.is_valid(self) -> Bool {
  @has(0) and every channel in 0..3 {
    every i in 0..64 { not @has(i) or @at(channel, i).is_valid() }
  }
}

pub spec fn Sketch.color(self, i: Int) -> Int {
  @at(0, i).shown.value + 256 * @at(1, i).shown.value + 65536 * @at(2, i).shown.value
}

pub spec fn Sketch.has_few_colors(self) -> Bool {
  opaque

  any colors: [Int; 16] {
    every i in 0..64 { not @has(i) or colors.has(@color(i)) }
  }
}

// Whether the block has each of the dots that's on the surface.
pub spec fn Sketch.is_borne_by(self, block: Block) -> Bool {
  every channel in 0..3 {
    every i in 0..64 { not @has(i) or block.dot(channel, i).bears(@at(channel, i)) }
  }
}

// Whether the block has no more slack, and no coarser grains, than some approximate dot has.
pub spec fn Sketch.accounts_for(self, block: Block) -> Bool {
  (block.wear.slack == 0 or any i in 0..64 {
    @has(i) and not @at(0, i).is_exact and block.wear.slack <= @at(0, i).slack
  })
    and every channel in 0..3 {
      grain = block.wear.grains[channel]
      grain == 0 or any i in 0..64 {
        @has(i) and not @at(channel, i).is_exact and grain <= @at(channel, i).grain
      }
    }
}

pub spec fn Sketch.is_painted_in(self, block: Block) -> Bool {
  opaque

  @is_borne_by(block) and @accounts_for(block)
}

pub spec fn Sketch.hides(self, hidden: Mask) -> Bool {
  @has(0) and every i in 0..64 { has(hidden, i) != @has(i) }
}

// Whether the block is the sketch. That settles all that decides how it's packed.
pub spec fn Sketch.is_drawn_in(self, block: Block) -> Bool {
  opaque

  @is_painted_in(block) and every i in 0..64 {
    @has(i)
      or color_at(block.pixels, i) == color_at(block.pixels, 0)
        and has(block.crisp, i) == has(block.crisp, 0)
  }
}

pub spec fn Sketch.needs_slot(self, error_limit: u8) -> Bool {
  opaque

  any block: Block { @is_drawn_in(block) and block.needs_slot(error_limit) }
}

// Whether a stored tile allows every true value that the sketch does, is exact if the sketch has
// few colors, and is only in the pool if it has to be. Otherwise it has room for its crisp pixels.
pub spec fn Sketch.is_kept_by(self, tile: Tile, spilled: Slot, error_limit: u8) -> Bool {
  opaque

  claim not result or tile.form & form.waiting_flag == 0
  claim not result or tile.kind() != form.overflow or @needs_slot(error_limit)

  tile.form & form.waiting_flag == 0
    and (every channel in 0..3 {
      every i in 0..64 {
        dot = tile.dot(spilled, channel, i)
        not @has(i) or dot.covers(@at(channel, i)) and dot.is_valid()
      }
    })
    and (not @has_few_colors() or tile.kind() != form.overflow and @is_shown_by(tile, spilled))
    and (tile.kind() != form.overflow or @needs_slot(error_limit))
    and tile.is_roomy(@width, @height)
}

pub spec fn Sketch.is_shown_by(self, tile: Tile, spilled: Slot) -> Bool {
  every channel in 0..3 {
    every i in 0..64 {
      not @has(i) or tile.value(spilled, channel, i) == @at(channel, i).shown.value
    }
  }
}

pub proof fn padding_finishes(sketch: Sketch, painted: Block, padded: Block, hidden: Mask) {
  require sketch.hides(hidden), sketch.is_painted_in(painted), padded.wear == painted.wear
  require every i in 0..64 {
    from = if has(hidden, i) { 0 } else { i }
    has(padded.crisp, i) == has(painted.crisp, from)
      and has(padded.exact, i) == has(painted.exact, from)
      and every channel in 0..3 { padded.pixels[channel][i] == painted.pixels[channel][from] }
  }

  claim sketch.is_drawn_in(padded)

  prove every channel in 0..3 {
    every i in 0..64 {
      not sketch.has(i) or padded.dot(channel, i) == painted.dot(channel, i)
    }
  }
}

proof fn few_colors_are_drawn(sketch: Sketch, block: Block) {
  require sketch.has(0), sketch.is_drawn_in(block)
  claim not sketch.has_few_colors() or has_few_colors(block.pixels)

  prove every i in 0..64 {
    color_at(block.pixels, i) == sketch.color(if sketch.has(i) { i } else { 0 })
  }
}

// Each form of a tile allows all that its block did.
pub proof fn packing_keeps_the_truth(
  tile: Tile,
  spilled: Slot,
  block: Block,
  channel: Int,
  i: Int,
) {
  require 0 <= channel < 3, 0 <= i < 64, tile.packs(spilled, block)
  claim tile.dot(spilled, channel, i).covers(block.dot(channel, i))

  if tile.kind() != form.solid and tile.form & form.palette_flag == 0 and not has(tile.marks, i) {
    rounding_keeps_the_truth(
      tile.dot(spilled, channel, i),
      block.dot(channel, i),
      tile.scale(channel),
    )
  } else {
    more_wear_keeps_the_truth(tile.dot(spilled, channel, i), block.dot(channel, i))
  }
}

pub proof fn packing_keeps_the_sketch(
  sketch: Sketch,
  block: Block,
  tile: Tile,
  spilled: Slot,
  error_limit: u8,
) {
  require sketch.is_valid(), sketch.is_drawn_in(block)
  require tile.packs(spilled, block), tile.form & form.waiting_flag == 0
  require not has_few_colors(block.pixels)
    or tile.kind() == form.solid
    or tile.kind() == form.palette
  require tile.kind() != form.overflow or block.needs_slot(error_limit)
  claim sketch.is_kept_by(tile, spilled, error_limit)

  few_colors_are_drawn(sketch, block)
  unfold sketch.is_drawn_in(block)
  packing_leaves_room(tile, spilled, block, sketch.width, sketch.height)
  prove every channel in 0..3 {
    every i in 0..64 {
      if sketch.has(i) { tile.dot(spilled, channel, i).covers(sketch.at(channel, i)) }
    }
  } by {
    packing_keeps_the_truth(tile, spilled, block, channel, i)
    more_wear_keeps_the_truth(block.dot(channel, i), sketch.at(channel, i))
    covering_is_transitive(
      tile.dot(spilled, channel, i),
      block.dot(channel, i),
      sketch.at(channel, i),
    )
  }

  prove block.wear.slack == 0 or block.dot(0, 0).coarsest > 0
  prove every channel in 0..3 {
    every i in 0..64 {
      if sketch.has(i) { tile.dot(spilled, channel, i).is_valid() }
    }
  }
}

// A shortcut needn't go through a block, if it stores a tile that has the sketch's dots.
pub proof fn bearing_keeps_the_sketch(sketch: Sketch, tile: Tile, error_limit: u8) {
  require sketch.is_valid(), tile.kind() != form.overflow, tile.form & form.waiting_flag == 0
  require tile.is_roomy(sketch.width, sketch.height)
  require every channel in 0..3 {
    every i in 0..64 {
      not sketch.has(i) or tile.dot(no_slot, channel, i).bears(sketch.at(channel, i))
    }
  }

  claim sketch.is_kept_by(tile, no_slot, error_limit)

  prove every channel in 0..3 {
    every i in 0..64 {
      if sketch.has(i) { tile.dot(no_slot, channel, i).covers(sketch.at(channel, i)) }
    }
  } by {
    more_wear_keeps_the_truth(tile.dot(no_slot, channel, i), sketch.at(channel, i))
  }
}

// All the blocks that are drawn from one sketch are packed alike.
pub proof fn one_block_decides(sketch: Sketch, block: Block, error_limit: u8) {
  require sketch.has(0), sketch.is_drawn_in(block)
  claim sketch.needs_slot(error_limit) == block.needs_slot(error_limit)

  prove every other: Block {
    if sketch.is_drawn_in(other) {
      other.needs_slot(error_limit) == block.needs_slot(error_limit)
    }
  } by {
    same_block(sketch, block, other)
  }
}

proof fn same_block(sketch: Sketch, a: Block, b: Block) {
  require sketch.has(0), sketch.is_drawn_in(a), sketch.is_drawn_in(b)
  claim a.pixels == b.pixels
    and a.crisp == b.crisp
    and a.wear.grains == b.wear.grains
    and a.wear.slack == b.wear.slack

  block_is_sketch(sketch, a)
  block_is_sketch(sketch, b)

  same_pixels(a.crisp, b.crisp)
  prove every channel in 0..3 { a.wear.grains[channel] == b.wear.grains[channel] }
}

pub proof fn block_is_sketch(sketch: Sketch, block: Block) {
  require sketch.has(0), sketch.is_drawn_in(block)
  claim sketch.is_borne_by(block) and sketch.accounts_for(block)
  claim every channel in 0..3 {
    every i in 0..64 {
      shown = sketch.at(channel, if sketch.has(i) { i } else { 0 }).shown
      block.pixels[channel][i] == shown.value and has(block.crisp, i) == shown.is_crisp
    }
  }
}

pub proof fn few_colors_fit(sketch: Sketch, error_limit: u8) {
  require sketch.has(0), sketch.has_few_colors()
  claim not sketch.needs_slot(error_limit)

  prove every block: Block {
    if sketch.is_drawn_in(block) { not block.needs_slot(error_limit) }
  } by {
    few_colors_are_drawn(sketch, block)

    // Such a block is always solid or a palette.
    few_colors_need_no_slot(block, error_limit)
  }
}

// A sketch fits a tile if its crisp pixels have few enough colors, and it has little enough slack.
pub proof fn few_inks_fit(sketch: Sketch, crisp: Mask, swatch: Swatch, error_limit: u8) {
  spec pixels = crisp.count_ones()

  require sketch.has(0),
    every i in 0..64 {
      from = if sketch.has(i) { i } else { 0 }
      sketch.at(0, from).shown.is_crisp == has(crisp, i)
        and (not has(crisp, i) or swatch.colors.has(sketch.color(from)))
    }

  require swatch.colors.size <= 16, 3 * min(swatch.colors.size, pixels) <= pixels + 2
  require pixels == 64
    or max_rounding_error <= error_limit and every i in 0..64 {
      not sketch.has(i)
        or sketch.at(0, i).is_exact
        or min(sketch.at(0, i).slack + max_rounding_error, 255) <= error_limit
    }

  claim not sketch.needs_slot(error_limit)

  prove every block: Block {
    if sketch.is_drawn_in(block) { not block.needs_slot(error_limit) }
  } by {
    block_is_sketch(sketch, block)
    same_pixels(block.crisp, crisp)
    few_inks_need_no_slot(block, swatch, error_limit)
  }
}
