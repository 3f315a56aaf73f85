// A tile that's been unpacked to be drawn on, and the account of its error.
//
// A pixel's true color is the one that a full-color buffer would hold after the same drawing.

import ./dot { Dot, Sample }
import ./gradient { Grains, Ramps, max_grain, max_rounding_error, rounding_error }
import ./sketch { Sketch, padding_finishes }
import ./tile { needs_slot }
import ./pixels {
  Mask, Pixels, Plane, all_of, all_pixels, channel_of, has, is_empty_or_has_first, rotated,
}

// How far a tile's pixels may be from their true colors.
pub data Wear {
  // No channel of any pixel is further than this from its true value.
  error: u8 = 0,
  // The coarsest grain that any of the pixels has been rounded to, in each channel.
  grains: Grains = [0; 3],
  // No true value is further than this outside the cell of the value that's shown. Rounding never
  // moves a value out of its cell, so only blending adds to this.
  slack: u8 = 0,
  // The pixels that have slack. Without this, letters that are side by side would count as if they
  // had been blended on top of each other.
  loose: Mask = 0,
}

// A tile has no room to say which pixels are loose unless it has slack, and none is then.
pub spec fn Wear.trimmed(self) -> Wear {
  if @slack > 0 { self } else { Wear { ..self, loose: 0 } }
}

// The most that one pixel can be from its true color.
pub spec fn Wear.error_at(self, i: Int) -> u8 {
  require 0 <= i < 64

  if has(@loose, i) { @error } else { min(@error, worst_rounding_error(@grains)) }
}

pub spec fn Wear.slack_at(self, i: Int) -> u8 {
  require 0 <= i < 64

  if has(@loose, i) { @slack } else { 0 }
}

// Whether this is what's left of another wear when only these pixels are still approximate. Each
// keeps what it had, and no slack outlasts the last pixel that had it.
pub spec fn Wear.is_left_of(self, before: Wear, approximate: Mask) -> Bool {
  @error <= before.error
    and (every i in 0..64 {
      has(@loose, i) == (has(approximate, i) and has(before.loose, i))
        and (not has(approximate, i)
          or @error_at(i) == before.error_at(i)
            and @slack_at(i) == before.slack_at(i)
            and @grains == before.grains)
    })
    and (@slack == 0 or @slack == before.slack and any i in 0..64 { has(@loose, i) })
    and (self == Wear {} or any i in 0..64 { has(approximate, i) })
}

// Whether these pixels have been given as much slack as they had error, and no more.
pub spec fn Wear.is_loosened(self, before: Wear, pixels: Mask) -> Bool {
  @slack >= before.slack
    and (@slack == before.slack
      or any i in 0..64 { has(pixels, i) and @slack == before.error_at(i) })
    and every i in 0..64 {
      if has(pixels, i) {
        @slack >= before.error_at(i) and has(@loose, i)
      } else {
        has(@loose, i) == has(before.loose, i)
      }
    }
}

// What's left of the wear when only these pixels are still approximate.
pub inline fn Wear.within(self, approximate: Mask) -> Wear {
  claim result.is_left_of(self, approximate)

  if approximate == 0 { return Wear {} }

  loose = @loose & approximate
  Wear {
    error: @error_of(approximate),
    grains: @grains,
    slack: if loose != 0 { @slack } else { 0 },
    loose,
  }
}

// Gives some pixels this much slack.
inline fn Wear.loosen(edit self, pixels: Mask, slack: u8) {
  @slack = max(@slack, slack)
  @loose |= pixels
}

// Whether the tinted pixels have their faded errors as slack, the others have what they had, and no
// more slack or grain is recorded than one of them needs.
pub spec fn Wear.is_tinted(self, before: Wear, tinted: Mask, others: Mask, opacity: u8) -> Bool {
  @error <= before.error
    and (every i in 0..64 {
      left = faded(before.error_at(i), opacity)
      (not has(tinted, i)
          or @error_at(i) >= left and @slack_at(i) >= left and @grains == before.grains)
        and (not has(others, i)
          or @error_at(i) >= before.error_at(i)
            and @slack_at(i) >= before.slack_at(i)
            and @grains == before.grains)
    })
    and (@slack == 0 or any i in 0..64 {
      has(tinted, i) and @slack == faded(before.error_at(i), opacity)
        or has(others, i) and @slack == before.slack_at(i)
    })
    and (self == Wear {} or any i in 0..64 { has(tinted, i) or has(others, i) })
}

// The wear once a tint has been laid on some of the approximate pixels, and not on the others. It
// hides part of their error, and what's left of that is their slack.
inline fn Wear.after_tint(self, tinted: Mask, others: Mask, opacity: u8) -> Wear {
  claim result.is_tinted(self, tinted, others, opacity)

  proof is_empty_or_has_first(tinted)
  proof is_empty_or_has_first(tinted & @loose)
  var wear = @within(others)
  if tinted != 0 {
    slack = faded(@error_of(tinted), opacity)

    // As after any other write, the error is no less than that of a pixel with no slack.
    wear.take_on(Wear { error: max(slack, @error_of(0)), grains: @grains, slack, loose: tinted })
  }

  wear
}

// The most that two values this far apart can differ, once both are mixed with a third.
pub inline fn faded(error: u8, opacity: u8) -> u8 {
  claim result <= error

  u8((Int(error) * (255 - opacity) + 254) / 255)
}

// The most that any of these pixels can be from its true color.
inline fn Wear.error_of(self, pixels: Mask) -> u8 {
  if pixels & @loose != 0 { @error } else { min(@error, worst_rounding_error(@grains)) }
}

fn worst_rounding_error(grains: Grains) -> u8 {
  rounding_error(max(grains[0], max(grains[1], grains[2])))
}

// The error after the pixels are rounded to these grains, which mustn't be finer than their own.
pub fn Wear.error_after_rounding(self, grains: Grains) -> u8 {
  // Widening the grains before they're compared takes fewer instructions.
  u8(rounded_error(@slack, max(u64(grains[0]), max(u64(grains[1]), u64(grains[2])))))
}

// The error of a pixel that has this much slack, once it's rounded to a grain. It stops at 255,
// since no two values are further apart than that. The numbers have been widened, so that this also
// works on a strip's vector of them.
pub inline fn rounded_error(slack: u64, grain: u64) -> u64 {
  require grain <= 7

  min(slack +% ((u64(1) << grain) >> 1), 255)
}

// The least slack that rounding may take past the limit. It's `rounded_error` turned around, so
// that a loop over many tiles has only a comparison to make for each.
pub inline fn too_much_slack(error_limit: u8) -> u64 {
  claim every slack: u8 {
    (slack >= result) == (rounded_error(slack, max_grain) > error_limit)
  }

  // An error stops at 255, so no slack can pass that limit.
  if error_limit == 255 { 256 } else { u64(max(Int(error_limit) + 1 - max_rounding_error, 0)) }
}

// Accounts for some more pixels, which have the other wear.
inline fn Wear.take_on(edit self, other: Wear) {
  claim @error == max(old @error, other.error) and @slack == max(old @slack, other.slack)
  claim every i in 0..64 {
    has(@loose, i) == (has(old @loose, i) or has(other.loose, i))
  }

  claim every channel in 0..3 {
    @grains[channel] == max((old @grains)[channel], other.grains[channel])
  }

  @error = max(@error, other.error)
  for channel in 0..3 {
    @grains[channel] = max(@grains[channel], other.grains[channel])
  }

  @loosen(other.loose, other.slack)
}

// The wear of pixels that have each been moved `offset` places further on.
inline fn Wear.moved(self, offset: Int) -> Wear {
  claim every i in 0..64 { has(result.loose, i) == has(@loose, (i - offset) & 63) }

  Wear { ..self, loose: @loose.rotate_left(offset) }
}

pub data Block {
  pixels: Pixels = [[0; 64]; 3],
  // The pixels that have to stay exact.
  crisp: Mask = all_pixels,
  // The pixels that are known to have their true colors. They include the crisp ones.
  exact: Mask = all_pixels,
  wear: Wear = Wear {},
}

pub spec fn Block.dot(self, channel: Int, i: Int) -> Dot {
  require 0 <= channel < 3, 0 <= i < 64

  shown = Sample { value: @pixels[channel][i], is_crisp: has(@crisp, i) }
  Dot.of(shown, has(@exact, i), @wear, channel, i)
}

// Whether no form of tile holds the block within the limit.
pub spec fn Block.needs_slot(self, error_limit: u8) -> Bool {
  opaque

  needs_slot(@pixels, @crisp, @wear.grains, @wear.slack, error_limit)
}

// The finest ramps that the block may be rounded to.
pub inline fn Block.ramps(self) -> Ramps { Ramps.spanning(@pixels, @crisp, worn: @wear.grains) }

pub inline fn Block.first_color(self) -> u32 {
  u32(@pixels[0][0]) | (u32(@pixels[1][0]) << 8) | (u32(@pixels[2][0]) << 16)
}

pub spec fn Block.has_marked(self, before: Block, drawn: Mask, crisp: Mask) -> Bool {
  @crisp == (before.crisp & ~drawn) | crisp
    and @exact == before.exact | drawn
    and @wear.is_left_of(before.wear, ~@exact)
}

// Records that some pixels now have their true colors, and which of those have to keep them.
pub inline fn Block.mark_exact(edit self, drawn: Mask, crisp: Mask) {
  claim @has_marked(old self, drawn, crisp) and @pixels == old @pixels

  @crisp = (@crisp & ~drawn) | crisp
  @exact |= drawn
  @wear = @wear.within(~@exact)
}

pub inline fn Block.fill(edit self, drawn: Mask, color: u32) {
  claim @has_marked(old self, drawn, drawn)
  claim every channel in 0..3 {
    every i in 0..64 {
      @pixels[channel][i]
        == if has(drawn, i) { channel_of(color, channel) } else { (old @pixels)[channel][i] }
    }
  }

  for channel in 0..3 {
    value = channel_of(color, channel)
    for i in 0..64 {
      @pixels[channel][i] = if has(drawn, i) { value } else { @pixels[channel][i] }
    }
  }

  @mark_exact(drawn, crisp: drawn)
}

// Replaces some of the pixels with those in the same places of a picture. `crisp` says which of
// them have to stay exact.
pub inline fn Block.overlay(edit self, drawn: Mask, pixels: Pixels, crisp: Mask = 0) {
  claim @has_marked(old self, drawn, crisp)
  claim every channel in 0..3 {
    every i in 0..64 {
      @pixels[channel][i]
        == if has(drawn, i) { pixels[channel][i] } else { (old @pixels)[channel][i] }
    }
  }

  for channel in 0..3 {
    for i in 0..64 {
      @pixels[channel][i] = if has(drawn, i) { pixels[channel][i] } else { @pixels[channel][i] }
    }
  }

  @mark_exact(drawn, crisp)
}

// Whether what's known about the pixels was copied along with them, and no other slack was.
pub spec fn Block.has_records_of(
  self,
  before: Block,
  other: Block,
  taken: Mask,
  offset: Int,
) -> Bool {
  (every i in 0..64 {
    from = (i - offset) & 63
    is_approximate = has(taken, from) and not has(other.exact, from)
    has(@crisp, i) == (has(before.crisp, i) or has(taken, from) and has(other.crisp, from))
      and has(@exact, i) == (has(before.exact, i) and not is_approximate)
      and has(@wear.loose, i)
        == (has(before.wear.loose, i) or is_approximate and has(other.wear.loose, from))
      and (not is_approximate
        or @wear.error >= other.wear.error_at(from) and @wear.slack >= other.wear.slack_at(from))
  })
    and @wear.error >= before.wear.error
    and @wear.slack >= before.wear.slack
    and (@wear.slack == before.wear.slack or any i in 0..64 {
      from = (i - offset) & 63
      has(taken, from) and not has(other.exact, from) and @wear.slack == other.wear.slack_at(from)
    })
    and if any i in 0..64 {
      has(taken, (i - offset) & 63) and not has(other.exact, (i - offset) & 63)
    } {
      every channel in 0..3 {
        @wear.grains[channel] == max(before.wear.grains[channel], other.wear.grains[channel])
      }
    } else {
      @wear == before.wear
    }
}

// Copies some of another block's pixels, along with what's known of their error. Each goes `offset`
// places further on, to a pixel that the caller has marked as exact and not crisp.
pub inline fn Block.copy_from(edit self, other: Block, taken: Mask, offset: Int) {
  claim every channel in 0..3 {
    every i in 0..64 {
      @pixels[channel][i]
        == if has(taken, (i - offset) & 63) {
          other.pixels[channel][(i - offset) & 63]
        } else {
          (old @pixels)[channel][i]
        }
    }
  }

  claim @has_records_of(old self, other, taken, offset)
  claim @wear.error <= max(old @wear.error, other.wear.error)

  drawn = taken.rotate_left(offset)
  proof rotated(taken, offset)
  for channel in 0..3 {
    plane = other.pixels[channel]
    for i in 0..64 {
      moved = plane[(u8(i) -% u8.wrap(offset)) & 63]
      @pixels[channel][i] = if has(drawn, i) { moved } else { @pixels[channel][i] }
    }
  }

  @copy_records(other, taken, offset)
}

// Slack comes along only with the loose pixels that are taken.
inline fn Block.copy_records(edit self, other: Block, taken: Mask, offset: Int) {
  claim @pixels == old @pixels and @has_records_of(old self, other, taken, offset)
  claim @wear.error <= max(old @wear.error, other.wear.error)

  drawn = taken.rotate_left(offset)
  approximate = drawn & ~other.exact.rotate_left(offset)
  proof {
    rotated(taken, offset)
    rotated(other.crisp, offset)
    is_empty_or_has_first(approximate)
  }

  prove every i in 0..64 {
    has(approximate, i)
      == (has(taken, (i - offset) & 63) and not has(other.exact, (i - offset) & 63))
  }

  @crisp |= drawn & other.crisp.rotate_left(offset)
  @exact &= ~approximate
  if approximate != 0 {
    brought = other.wear.moved(offset).within(approximate)
    prove every i in 0..64 {
      from = (i - offset) & 63
      has(brought.loose, i) == (has(approximate, i) and has(other.wear.loose, from))
        and (not has(approximate, i)
          or brought.error >= other.wear.error_at(from)
            and brought.slack >= other.wear.slack_at(from))
    }

    prove brought.slack == 0 or any i in 0..64 {
      has(approximate, i) and brought.slack == other.wear.slack_at((i - offset) & 63)
    }

    prove brought.grains == other.wear.grains

    // So at least one approximate pixel was taken.
    prove has(taken, (approximate.trailing_zeros() - offset) & 63)
      and not has(other.exact, (approximate.trailing_zeros() - offset) & 63)
    @wear.take_on(brought)
  }
}

// Mixes some pixels with those in the same places of `over`, by their coverage out of 255.
pub inline fn Block.blend(edit self, shaded: Mask, coverage: Plane, over: Pixels) {
  claim every channel in 0..3 {
    every i in 0..64 {
      under = (old @pixels)[channel][i]
      @pixels[channel][i]
        == if has(shaded, i) { mixture(under, over[channel][i], coverage[i]) } else { under }
    }
  }

  claim @crisp == old @crisp & ~shaded and @exact == old @exact and @wear.grains == old @wear.grains
  claim @wear.is_loosened(old @wear, shaded & ~@exact)
  claim @wear.error == old @wear.error

  @mix_in(shaded, coverage, over)

  // Mixing doesn't make a pixel's error any larger, but its true value may now be in another cell.
  approximate = shaded & ~@exact
  proof is_empty_or_has_first(approximate & @wear.loose)
  if approximate != 0 { @wear.loosen(approximate, @wear.error_of(approximate)) }
  @crisp &= ~shaded
}

pub spec fn Block.is_tinted(self, before: Block, part: Mask, color: u32, opacity: u8) -> Bool {
  @crisp == before.crisp
    and @exact == before.exact
    and @wear.is_tinted(before.wear, part & ~@exact, ~part & ~@exact, opacity)
    and every channel in 0..3 {
      every i in 0..64 {
        under = before.pixels[channel][i]
        @pixels[channel][i]
          == if has(part, i) { mixture(under, channel_of(color, channel), opacity) } else { under }
      }
    }
}

// Mixes a color into some pixels, all alike. Those that are crisp stay so.
pub inline fn Block.tint(edit self, part: Mask, color: u32, opacity: u8) {
  claim @is_tinted(old self, part, color, opacity)

  @mix_in(part, [opacity; 64], all_of(color))
  @wear = @wear.after_tint(part & ~@exact, ~part & ~@exact, opacity)
}

// Changes only the pixels, and not what's recorded about them.
inline fn Block.mix_in(edit self, shaded: Mask, coverage: Plane, over: Pixels) {
  claim self == Block { ..old self, pixels: @pixels }
  claim every channel in 0..3 {
    every i in 0..64 {
      under = (old @pixels)[channel][i]
      @pixels[channel][i]
        == if has(shaded, i) { mixture(under, over[channel][i], coverage[i]) } else { under }
    }
  }

  var shares = [u8(0); 64]
  for i in 0..64 {
    shares[i] = if has(shaded, i) { coverage[i] } else { 0 }
  }

  for channel in 0..3 {
    @pixels[channel] = mix(@pixels[channel], over[channel], shares)
  }
}

// A share out of 255 of one value over another, to the nearest.
pub spec fn mixture(under: u8, over: u8, share: u8) -> u8 {
  opaque

  claim share != 0 or result == under

  u8((over * share + under * (255 - share) + 127) / 255)
}

// Mixes two pixels at a time, which keeps each pair in one 16-bit lane of a vector.
pub inline fn mix(under: Plane, over: Plane, coverage: Plane) -> Plane {
  claim every i in 0..64 { result[i] == mixture(under[i], over[i], coverage[i]) }

  var mixed = [u8(0); 64]
  for k in 0..32 {
    invariant every i in 0..2 * k { mixed[i] == mixture(under[i], over[i], coverage[i]) }

    (below, above, shares) =
      (under.load_le16(2 * k), over.load_le16(2 * k), coverage.load_le16(2 * k))
    even = mix_one(below & 255, above & 255, shares & 255)
    odd = mix_one(below >> 8, above >> 8, shares >> 8)
    prove even == mixture(under[2 * k], over[2 * k], coverage[2 * k])
    prove odd == mixture(under[2 * k + 1], over[2 * k + 1], coverage[2 * k + 1])
    mixed.store_le16(2 * k, even | (odd << 8))
  }

  mixed
}

inline fn mix_one(under: u16, over: u16, share: u16) -> u16 {
  require under <= 255, over <= 255, share <= 255
  claim result == mixture(u8(under), u8(over), u8(share))

  // This divides by 255, and rounds to the nearest.
  u16((u32(over * share + under * (255 - share) + 128) * 257) >> 16)
}

// Makes the pixels that hang off the surface into copies of the first, which never does. Then they
// add no color to the tile, and don't stretch its ramps.
pub inline fn Block.pad(edit self, hidden: Mask) {
  claim @wear == old @wear
  claim every sketch: Sketch {
    if sketch.hides(hidden) and sketch.is_painted_in(old self) { sketch.is_drawn_in(self) }
  } by {
    padding_finishes(sketch, old self, self, hidden)
  }

  if hidden == 0 { return }

  for channel in 0..3 {
    first = @pixels[channel][0]
    for i in 0..64 {
      @pixels[channel][i] = if has(hidden, i) { first } else { @pixels[channel][i] }
    }
  }

  @crisp = if @crisp & 1 == 1 { @crisp | hidden } else { @crisp & ~hidden }
  @exact = if @exact & 1 == 1 { @exact | hidden } else { @exact & ~hidden }
}
