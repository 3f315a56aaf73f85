// A tile that's been unpacked to be drawn on, and the account of its error.
//
// A pixel's true color is the one that a full-color buffer would hold after the same drawing.

import masks
import ./gradient { Grains, rounding_error }
import ./pixels { Mask, Pixels, all_pixels }

// How far a tile's pixels may be from their true colors.
pub data Wear {
  // No channel of any pixel is further than this from its true value.
  error: u8 = 0,
  // The coarsest grain that any of the pixels has been rounded to, in each channel.
  grains: Grains = [0; 3],
  // No true value is further than this outside the cell of the value that's shown. Rounding never
  // moves a value out of its cell, so only blending adds to this.
  slack: u8 = 0,
  // Only pixels in these zones have any slack. Without this, letters that are side by side would
  // count as if they had been blended on top of each other.
  slack_zones: Zones = [0; 2],
}

// A bit for each column of a tile's top half, and of its bottom half.
type Zones = [u8; 2]

inline fn zones_of(pixels: Mask) -> Zones {
  pairs = pixels | (pixels >> 8)
  halves = pairs | (pairs >> 16)
  [u8.wrap(halves), u8.wrap(halves >> 32)]
}

// Gives some pixels this much slack.
inline fn Wear.loosen(edit self, pixels: Mask, slack: u8) {
  @slack = max(@slack, slack)
  for half, columns in zones_of(pixels) { @slack_zones[half] |= columns }
}

// The most that any of these pixels can be from its true color.
inline fn Wear.error_of(self, pixels: Mask) -> u8 {
  [top, bottom] = zones_of(pixels)
  has_slack = (top & @slack_zones[0]) | (bottom & @slack_zones[1]) != 0
  if has_slack { @error } else { min(@error, worst_rounding_error(@grains)) }
}

fn worst_rounding_error(grains: Grains) -> u8 {
  rounding_error(max(grains[0], max(grains[1], grains[2])))
}

// The error after the pixels are rounded to these grains, which mustn't be finer than their own.
pub fn Wear.error_after_rounding(self, grains: Grains) -> Int {
  Int(@slack) + worst_rounding_error(grains)
}

// Accounts for approximate pixels that were copied from a tile with the other wear.
inline fn Wear.take_on(edit self, other: Wear, pixels: Mask) {
  @error = max(@error, other.error)
  for channel in 0..3 {
    @grains[channel] = max(@grains[channel], other.grains[channel])
  }

  if other.slack > 0 { @loosen(pixels, other.slack) }
}

pub data Block {
  pixels: Pixels = [0; 64],
  // The pixels that have to stay exact.
  crisp: Mask = all_pixels,
  // The pixels that are known to have their true colors. They include the crisp ones.
  exact: Mask = all_pixels,
  wear: Wear = Wear {},
}

// Records that some pixels now have their true colors, and which of those have to keep them.
pub inline fn Block.mark_exact(edit self, drawn: Mask, crisp: Mask) {
  @crisp = (@crisp & ~drawn) | crisp
  @exact |= drawn
  if @exact == all_pixels { @wear = Wear {} }
}

pub inline fn Block.fill(edit self, drawn: Mask, color: u32) {
  for i in 0..64 {
    @pixels[i] = if (drawn >> i) & 1 == 1 { color } else { @pixels[i] }
  }

  @mark_exact(drawn, crisp: drawn)
}

// Copies some of another block's pixels, along with what's known of their error. Each goes `offset`
// places further on, to a pixel that the caller has marked as exact and not crisp.
pub inline fn Block.copy_from(edit self, other: Block, taken: Mask, offset: Int) {
  var twice = [u32(0); 128]
  twice[..64].copy_from(other.pixels)
  twice[64..].copy_from(other.pixels)
  moved = twice[(-offset) & 63..]
  drawn = taken.rotate_left(offset)
  for i in 0..64 {
    @pixels[i] = if (drawn >> i) & 1 == 1 { moved[i] } else { @pixels[i] }
  }

  @crisp |= drawn & other.crisp.rotate_left(offset)
  approximate = drawn & ~other.exact.rotate_left(offset)
  if approximate != 0 {
    @exact &= ~approximate
    @wear.take_on(other.wear, approximate)
  }
}

// Mixes a color into each pixel, by its coverage out of 255.
pub inline fn Block.blend(edit self, coverage: [u8; 64], color: u32) {
  solid = masks.bitmask_x64(i => coverage[i] == 255)
  touched = masks.bitmask_x64(i => coverage[i] != 0)
  for i in 0..64 { @pixels[i] = mix(@pixels[i], color, coverage[i]) }

  // Mixing doesn't make a pixel's error any larger, but its true value may now be in another cell.
  approximate = touched & ~solid & ~@exact
  if approximate != 0 { @wear.loosen(approximate, @wear.error_of(approximate)) }
  @crisp &= ~touched
  @mark_exact(solid, crisp: solid)
}

inline fn mix(under: u32, over: u32, coverage: u8) -> u32 {
  var mixed: u32 = 0
  for channel in 0..3 {
    shift = 8 * channel
    sum = ((over >> shift) & 255) * u32(coverage) + ((under >> shift) & 255) * u32(255 - coverage)

    // This divides by 255, and rounds to the nearest.
    mixed |= ((sum + 128 + ((sum + 128) >> 8)) >> 8) << shift
  }

  mixed
}

// Makes the pixels that hang off the surface into copies of the first, which never does. Then they
// add no color to the tile, and don't stretch its ramps.
pub fn Block.pad(edit self, hidden: Mask) {
  claim @wear == old @wear

  for i in 0..64 {
    if (hidden >> i) & 1 == 1 { @pixels[i] = @pixels[0] }
  }

  @crisp = if @crisp & 1 == 1 { @crisp | hidden } else { @crisp & ~hidden }
  @exact = if @exact & 1 == 1 { @exact | hidden } else { @exact & ~hidden }
}
