// A gradient with too many inks for its table, which is rare. It's stored in the same fields.
//
// Its red nibbles are as usual. The blue and green ones, and the first two bytes of the table, are
// one run of shared bytes. From the front, each pixel that isn't ink has a byte for its green and
// blue levels. From the back, each ink has 3 bytes. The table's third byte counts the crisp inks.

import ./gradient { Gradient, Ramps }
import ./inks { Inks }
import ./pixels { Line, Pixels, has, pack_nibbles, planes_of, side }

// This leaves room for one ink even if only one pixel uses it.
const shared_bytes = 66

// Whether a gradient has room for this many inks, given how many pixels they cover.
pub inline fn has_room_for(inks: Size, ink_pixels: Size) -> Bool {
  64 - ink_pixels + 3 * inks <= shared_bytes
}

pub simd fn pack(pixels: Pixels, inks: Inks, crisp_inks: Size, ramps: Ramps) -> Gradient {
  require has_room_for(inks.count, inks.pixels.count_ones())

  (blue, green, red) = (ramps.levels(pixels, 0), ramps.levels(pixels, 1), ramps.levels(pixels, 2))
  var nibbles = [u8(0); 64], shared = [u8(0); shared_bytes]
  for i in 0..64 {
    nibbles[i] = if has(inks.pixels, i) { inks.numbers[i] } else { red[i] }
    shared[i] = (green[i] <<% 4) | blue[i]
  }

  var used = 0
  for i in 0..64 {
    shared[used] = shared[i]
    used += Int(not has(inks.pixels, i))
  }

  for number, place in inks.places[..inks.count] {
    at = shared_bytes - 3 * (number + 1)
    for channel in 0..3 { shared[at + channel] = pixels[channel][place] }
  }

  var levels = [pack_nibbles(nibbles); 3]
  levels[0].copy_from(shared[..32])
  levels[1].copy_from(shared[32..64])
  Gradient { levels, inks: inks.pixels, table: u64(shared.load_le16(64)) | (u64(crisp_inks) << 16) }
}

pub inline fn crisp_inks(gradient: Gradient) -> u8 { u8.wrap(gradient.table >> 16) }

pub inline fn read_row(gradient: Gradient, ramps: Ramps, y: Line, edit out: [u32]) {
  require out.size == side

  var shared = [u8(0); shared_bytes]
  shared[..32].copy_from(gradient.levels[0])
  shared[32..64].copy_from(gradient.levels[1])
  shared.store_le16(64, u16.wrap(gradient.table))

  nibbles = gradient.levels[2].load_le64(side * (y % 4)) >> (y & 4)
  var at = side * y - (gradient.inks & ((u64(1) << (side * y)) - 1)).count_ones()
  for x in 0..side {
    nibble = u32((nibbles >> (8 * x)) & 15)
    is_ink = has(gradient.inks, side * y + x)
    ink = shared.load_le32(shared_bytes - 4 - 3 * Int(nibble)) >> 8
    ramp = ramps.first_color()
      + (u32(shared[at] & 15) << ramps.grains[0])
      + (u32(shared[at] >> 4) << (8 + ramps.grains[1]))
      + (nibble << (16 + ramps.grains[2]))
    out[x] = if is_ink { ink } else { ramp }
    at += Int(not is_ink)
  }
}

pub simd fn unpack(gradient: Gradient, ramps: Ramps, edit pixels: Pixels) {
  var colors = [u32(0); 64]
  for y in 0..side {
    read_row(gradient, ramps, y, edit colors[side * y..side * y + side])
  }

  pixels = planes_of(colors)
}
