// The 16 bits that say how a tile is stored.
//
// From the lowest, 4 bits are its kind, 2 count a gradient's crisp inks, 1 says that it's waiting,
// and 3 for each channel are its scale. That gives the grain of its wear, and a gradient's pitch.

import ./gradient { Scales }

pub type Form = u16

// A kind is a set of these flags, so that one test tells what a whole strip of tiles needs.
pub const ramps_flag: Form = 1
pub const inks_flag: Form = 2
pub const palette_flag: Form = 4

// The tile has to be decoded apart from its neighbors.
pub const apart_flag: Form = 8

// All its pixels are crisp, and have one color.
pub const solid: Form = 0

// A gradient with no inks.
pub const inkless: Form = ramps_flag

// A gradient with a few inks, which are all crisp. Its flag implies ramps.
pub const inked: Form = inks_flag

// A gradient with a few inks, of which some are flat patches.
pub const patched: Form = ramps_flag | inks_flag
pub const palette: Form = palette_flag

// A gradient with more than a few inks.
pub const crowded: Form = apart_flag | patched

// It has a palette's flag since it records the same things about its pixels.
pub const overflow: Form = apart_flag | palette_flag

pub const kind_bits: Form = 15

// Set only during a write, on a tile that can't be redrawn until another gives up its slot.
pub const waiting_flag: Form = 64

// `count` is the number of crisp inks, less the one that an inked gradient is sure to have.
pub inline fn of(kind: Form, scales: Scales, count: Size = 0) -> Form {
  require count <= 3

  kind | (u16(count) << 4) | (u16(scales[0]) << 7) | (u16(scales[1]) << 10) | (u16(scales[2]) << 13)
}

// These take a form that's been widened, so that they also work on a strip's vector of them.
pub inline fn crisp_inks(form: u64) -> u64 { ((form >> 4) & 3) + u64(form & kind_bits == inked) }

pub inline fn scale(form: u64, channel: Int) -> u64 {
  require 0 <= channel < 3

  (form >> (7 + 3 * channel)) & 7
}

// Whether a strip can't tell all about the tile. It may be patched, crowded or in the pool.
pub inline fn is_irregular(form: u64) -> Bool {
  (form & apart_flag != 0) | (form & patched == patched)
}

// The bits that say that a channel has this scale.
pub inline fn with_scale(scale: u64, channel: Int) -> u64 {
  require 0 <= channel < 3

  scale <<% (7 + 3 * channel)
}
