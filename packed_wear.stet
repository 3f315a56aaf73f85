// A tile's Wear as one word, apart from its loose pixels.
//
// This second shape is for speed. A scroll keeps the wear of 8 tiles in one vector, and since each
// field has a byte, one instruction finds the worst of every field. The fields mean what they do in
// block.stet's Wear, which is the shape that's used for one tile at a time.

import ./block { Wear }
import ./pixels { Words, byte_of }
import ./strip { Lane }

pub type PackedWear = u64

// The fields' bytes, from the lowest. The first three have the grains of blue, green and red.
pub const error_byte = 3
pub const slack_byte = 4
pub const field_count = 5

pub inline fn of(blue: u64, green: u64, red: u64, error: u64, slack: u64) -> PackedWear {
  blue | (green <<% 8) | (red <<% 16) | (error <<% (8 * error_byte)) | (slack <<% (8 * slack_byte))
}

pub inline fn grain_in(word: PackedWear, channel: Int) -> u64 {
  require 0 <= channel < 3

  (word >> (8 * channel)) & 7
}

pub inline fn error_in(word: PackedWear) -> u64 { (word >> (8 * error_byte)) & 255 }
pub inline fn slack_in(word: PackedWear) -> u64 { (word >> (8 * slack_byte)) & 255 }

// The wear of the pixels that aren't loose. They have no slack, and no error but their rounding's,
// as in `Wear.error_of`.
pub inline fn without_slack(word: PackedWear) -> PackedWear {
  coarsest = max(grain_in(word, 0), max(grain_in(word, 1), grain_in(word, 2)))
  error = min(error_in(word), (u64(1) << coarsest) >> 1)
  grains = word & ((1 << (8 * error_byte)) - 1)
  grains | (error << (8 * error_byte))
}

// The wear of a strip's tiles, as a PackedWear and a set of loose pixels for each.
pub data Worn { wear: Words = [0; 8], loose: Words = [0; 8] }

pub spec fn Worn.is_valid(self, lane: Lane) -> Bool {
  every channel in 0..3 { byte_of(@wear[lane], channel) <= 4 }
}

// What one lane means.
pub spec fn Worn.at(self, lane: Lane) -> Wear {
  word = @wear[lane]
  Wear {
    error: byte_of(word, error_byte),
    grains: [min(byte_of(word, 0), 4), min(byte_of(word, 1), 4), min(byte_of(word, 2), 4)],
    slack: byte_of(word, slack_byte),
    loose: @loose[lane],
  }
}

pub inline fn Worn.unpack(self, lane: Lane) -> Wear {
  [blue, green, red, error, slack, ..] = @wear[lane].le_bytes()
  Wear { error, grains: [blue, green, red], slack, loose: @loose[lane] }
}
