// That ramps span a tile's values, and that a level stands for what its value is rounded to.

part of gradient

// Whether each pixel is no lower than its byte in an even word, and no higher than the complement
// of its byte in an odd one.
spec fn has_ends(pairs: Words, plane: Plane, crisp: Mask) -> Bool {
  every i in 0..64 {
    has(crisp, i)
      or byte_of(pairs[i / 16 * 2], i % 8) <= plane[i]
        and byte_of(pairs[i / 16 * 2 + 1], i % 8) <= ~plane[i]
  }
}

proof fn folded_ends(pairs: [Words; 3], pixels: Pixels, crisp: Mask) {
  require every channel in 0..3 { has_ends(pairs[channel], pixels[channel], crisp) }

  spec lowest = fold(fold(pairs[0], pairs[1], 2), fold(pairs[2], pairs[2], 2), 4)
  claim every channel in 0..3 {
    every i in 0..64 {
      has(crisp, i)
        or byte_of(lowest[2 * channel], i % 8) <= pixels[channel][i]
          and byte_of(lowest[2 * channel + 1], i % 8) <= ~pixels[channel][i]
    }
  } by {
    cases channel, i / 16
  }
}

pub proof fn spans_between(low: u8, high: u8, finest: Grain, scale: Scale) {
  require Int(high >> finest) - (low >> finest) <= 15, finest <= pitch_of(scale)
  claim every value: u8 {
    not (low <= value <= high) or spans(on_scale(low, scale), scale, value)
  }
}

pub spec fn level_of(first: u8, scale: Scale, value: u8) -> u8 {
  opaque

  claim result < 16
  claim not spans(first, scale, value)
      or first + (Int(result) << pitch_of(scale)) == on_scale(value, scale) by {
    cases scale
  }

  ((value -% (first -% u8(offset_of(scale)))) >> pitch_of(scale)) & 15
}

// A word's bytes can be shifted all at once.
pub proof fn shifted_down(word: u64, grain: Grain) {
  claim every x in 0..8 {
    byte_of((word >> grain) & 0x0f0f_0f0f_0f0f_0f0f, x) == (byte_of(word, x) >> grain) & 15
  }
}

pub proof fn shifted_up(word: u64, grain: Grain) {
  require every x in 0..8 { byte_of(word, x) < 16 }
  claim every x in 0..8 { byte_of(word <<% grain, x) == Int(byte_of(word, x)) << grain } by {
    cases grain
  }
}

spec fn ink_nibble(pixels: Pixels, inks: Inks, channel: Int, i: Int) -> u8 {
  require 0 <= i < 64

  if channel == 0 {
    pixels[0][i] & 15
  } else if channel == 1 {
    pixels[0][i] >> 4
  } else {
    inks.numbers[i]
  }
}

proof fn levels_give_values(
  gradient: Gradient,
  pixels: Pixels,
  inks: Inks,
  ramps: Ramps,
  channel: Int,
  i: Int,
) {
  require 0 <= channel < 3, 0 <= i < 64, gradient.inks == inks.pixels, inks.count <= table_inks
  require inks.are_true_to(pixels), ramps.span(pixels, inks.pixels)
  require every other in 0..3 {
    nibble_of(gradient.levels[other], i)
      == if has(inks.pixels, i) {
        ink_nibble(pixels, inks, other, i)
      } else {
        ramps.levels(pixels, other)[i]
      }
  }

  require every k in 0..4 {
    byte_of(gradient.table, k) == pixels[1][inks.places[k] % 64]
      and byte_of(gradient.table, 4 + k) == pixels[2][inks.places[k] % 64]
  }

  claim gradient.value(ramps, channel, i) == rounded(pixels, inks.pixels, ramps.scales, channel, i)
}
