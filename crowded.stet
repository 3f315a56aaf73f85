// A gradient with too many inks for its table, which is rare. It's stored in the same fields.
//
// Its red nibbles are as usual. The blue and green ones, and the first two bytes of the table, are
// one run of shared bytes. From the front, each pixel that isn't ink has a byte for its green and
// blue levels. From the back, each ink has 3 bytes. The table's fifth byte counts the crisp inks.

import ./gradient { Gradient, Ramps, rounded }
import ./inks { Inks }
import ./pixels {
  Line, Pixels, byte_of, has, nibble_of, pack_nibbles, planes_of, rank, rank_counts_bits, side,
}

// This leaves room for one ink even if only one pixel uses it.
const shared_bytes = 66

// Whether a gradient has room for this many inks, given how many pixels they cover.
pub inline fn has_room_for(inks: Size, ink_pixels: Size) -> Bool {
  64 - ink_pixels + 3 * inks <= shared_bytes
}

spec fn shared_byte(gradient: Gradient, at: Int) -> u8 {
  require 0 <= at < shared_bytes

  if at < 64 { gradient.levels[at / 32][at % 32] } else { byte_of(gradient.table, at - 64) }
}

// It can pass 255 only if the gradient wasn't made by `pack`.
pub spec fn value(gradient: Gradient, ramps: Ramps, channel: Int, i: Int) -> Int {
  require 0 <= channel < 3, 0 <= i < 64

  nibble = nibble_of(gradient.levels[2], i)
  if has(gradient.inks, i) {
    return shared_byte(gradient, shared_bytes - 3 * (nibble + 1) + channel)
  }

  pair = shared_byte(gradient, i - rank(gradient.inks, i))
  ramps.value(
    channel,
    if channel == 0 { pair % 16 } else if channel == 1 { pair / 16 } else { nibble },
  )
}

pub spec fn color(gradient: Gradient, ramps: Ramps, i: Int) -> Int {
  require 0 <= i < 64

  value(gradient, ramps, 0, i)
    + 256 * value(gradient, ramps, 1, i)
    + 65536 * value(gradient, ramps, 2, i)
}

pub spec fn is_valid(gradient: Gradient, ramps: Ramps) -> Bool {
  every channel in 0..3 {
    every i in 0..64 { value(gradient, ramps, channel, i) <= 255 }
  }
}

internal simd fn pack(pixels: Pixels, inks: Inks, crisp_inks: Size, ramps: Ramps) -> Gradient {
  require has_room_for(inks.count, inks.pixels.count_ones())
  proved require inks.are_true_to(pixels), ramps.span(pixels, inks.pixels), crisp_inks <= inks.count
  claim result.inks == inks.pixels and result.table >> 32 == crisp_inks
  claim every i in 0..64 {
    not has(inks.pixels, i) or nibble_of(result.levels[2], i) == inks.numbers[i]
  }

  claim every channel in 0..3 {
    every i in 0..64 {
      value(result, ramps, channel, i) == rounded(pixels, inks.pixels, ramps.scales, channel, i)
    }
  }

  (blue, green, red) = (ramps.levels(pixels, 0), ramps.levels(pixels, 1), ramps.levels(pixels, 2))
  var nibbles = [u8(0); 64], shared = [u8(0); shared_bytes]
  for i in 0..64 {
    nibbles[i] = if has(inks.pixels, i) { inks.numbers[i] } else { red[i] }
    shared[i] = (green[i] <<% 4) | blue[i]
  }

  spec pairs = shared
  prove every i in 0..64 { pairs[i] % 16 == blue[i] and pairs[i] / 16 == green[i] }
  var used = 0
  for i in 0..64 {
    invariant used == i - rank(inks.pixels, i)
    invariant every j in i..64 { shared[j] == pairs[j] }
    invariant every j in 0..i {
      has(inks.pixels, j)
        or j - rank(inks.pixels, j) < used and shared[j - rank(inks.pixels, j)] == pairs[j]
    }

    shared[used] = shared[i]
    used += Int(not has(inks.pixels, i))
  }

  proof rank_counts_bits(inks.pixels, 64)
  for number, place in inks.places[..inks.count] {
    invariant every done in 0..number {
      every channel in 0..3 {
        shared[shared_bytes - 3 * (done + 1) + channel] == pixels[channel][inks.places[done]]
      }
    }

    at = shared_bytes - 3 * (number + 1)
    for channel in 0..3 { shared[at + channel] = pixels[channel][place] }
  }

  var levels = [pack_nibbles(nibbles); 3]
  levels[0].copy_from(shared[..32])
  levels[1].copy_from(shared[32..64])
  table = u64(shared.load_le16(64)) | (u64(crisp_inks) << 32)
  gradient = Gradient { levels, inks: inks.pixels, table }
  prove every at in 0..shared_bytes { shared_byte(gradient, at) == shared[at] }
  prove every i in 0..64 {
    nibble_of(gradient.levels[2], i) == if has(inks.pixels, i) { inks.numbers[i] } else { red[i] }
  }

  prove every channel in 0..3 {
    every i in 0..64 {
      value(gradient, ramps, channel, i) == rounded(pixels, inks.pixels, ramps.scales, channel, i)
    }
  } by {
    bytes_give_values(gradient, pixels, inks, ramps, channel, i)
  }

  gradient
}

pub inline fn crisp_inks(gradient: Gradient) -> u8 { u8.wrap(gradient.table >> 32) }

pub inline fn read_row(gradient: Gradient, ramps: Ramps, y: Line, edit out: [u32]) {
  require out.size == side
  claim every x in 0..side { out[x] == color(gradient, ramps, side * y + x) }

  var shared = [u8(0); shared_bytes]
  shared[..32].copy_from(gradient.levels[0])
  shared[32..64].copy_from(gradient.levels[1])
  shared.store_le16(64, u16.wrap(gradient.table))

  nibbles = gradient.levels[2].load_le64(side * (y % 4)) >> (y & 4)
  var at = side * y - (gradient.inks & ((u64(1) << (side * y)) - 1)).count_ones()
  proof rank_counts_bits(gradient.inks, side * y)
  prove every x in 0..side {
    (nibbles >> (8 * x)) & 15 == nibble_of(gradient.levels[2], side * y + x)
  }

  for x in 0..side {
    invariant at == side * y + x - rank(gradient.inks, side * y + x)

    nibble = u32((nibbles >> (8 * x)) & 15)
    is_ink = has(gradient.inks, side * y + x)
    ink = shared.load_le32(shared_bytes - 4 - 3 * Int(nibble)) >> 8
    ramp = ramps.first_color()
      + (u32(shared[at] & 15) << ramps.pitch(0))
      + (u32(shared[at] >> 4) << (8 + ramps.pitch(1)))
      + (nibble << (16 + ramps.pitch(2)))
    out[x] = if is_ink { ink } else { ramp }
    at += Int(not is_ink)
  }
}

pub simd fn unpack(gradient: Gradient, ramps: Ramps, edit pixels: Pixels) {
  claim if is_valid(gradient, ramps) {
    every channel in 0..3 {
      every i in 0..64 { pixels[channel][i] == value(gradient, ramps, channel, i) }
    }
  }

  var colors = [u32(0); 64]
  for y in 0..side {
    invariant every i in 0..side * y { colors[i] == color(gradient, ramps, i) }

    read_row(gradient, ramps, y, edit colors[side * y..side * y + side])
  }

  pixels = planes_of(colors)
}

proof fn bytes_give_values(
  gradient: Gradient,
  pixels: Pixels,
  inks: Inks,
  ramps: Ramps,
  channel: Int,
  i: Int,
) {
  require 0 <= channel < 3, 0 <= i < 64, gradient.inks == inks.pixels
  require inks.are_true_to(pixels), ramps.span(pixels, inks.pixels)

  spec nibble = nibble_of(gradient.levels[2], i)
  spec pair = shared_byte(gradient, i - rank(inks.pixels, i))

  require if has(inks.pixels, i) {
    nibble == inks.numbers[i]
      and shared_byte(gradient, shared_bytes - 3 * (nibble + 1) + channel)
        == pixels[channel][inks.places[nibble]]
  } else {
    pair % 16 == ramps.levels(pixels, 0)[i]
      and pair / 16 == ramps.levels(pixels, 1)[i]
      and nibble == ramps.levels(pixels, 2)[i]
  }

  claim value(gradient, ramps, channel, i) == rounded(pixels, inks.pixels, ramps.scales, channel, i)
}
