// The exact form of a tile: up to 16 colors, and a 4-bit index for each pixel.

import masks
import ./inks { Inks }
import ./pixels {
  Mask, Nibbles, Pixels, Plane, Tables, colors_at, has, pack_nibbles, pixels_like, plane_of,
  repeated, unpack_nibbles, words_of,
}

pub const max_colors = 16

// A color may be in the tables more than once.
pub data Palette { tables: Tables, indexes: Nibbles }

// Returns none if there are too many colors. `inks` are those of the crisp pixels.
pub inline fn Palette.of(pixels: Pixels, crisp: Mask, inks: Inks) -> Palette? {
  // If there's room for each of the other pixels to have its own color, they needn't be compared.
  if (~crisp).count_ones() <= max_colors - 3 and inks.count <= 3 {
    return Palette.holding(pixels, inks, ~crisp, ranks(~crisp))
  }

  // Every color is at the end of some run of equal pixels.
  candidates = ~crisp & (~repeated(pixels) | (u64(1) << 63))
  if candidates.count_ones() > 2 * max_colors and has_plainly_too_many_colors(pixels) {
    return none
  }

  leaders = leaders_of(pixels, candidates)
  heads = masks.bitmask_x64(i => leaders[i] == u8(i)) & ~inks.pixels
  if heads.count_ones() + inks.count > max_colors { return none }

  numbers = ranks(heads)
  var indexes = [u8(0); 64]
  for i in 0..64 { indexes[i] = numbers[leaders[i] % 64] }
  Palette.holding(pixels, inks, heads, indexes)
}

// The tables start with the colors of `heads`, and end with the inks. `indexes` are for the pixels
// that aren't ink.
inline fn Palette.holding(pixels: Pixels, inks: Inks, heads: Mask, indexes: Plane) -> Palette {
  var places = places_of(heads), numbers = indexes
  for k in 0..max_colors { places[k] |= inks.places[max_colors - 1 - k] }
  for i in 0..64 {
    numbers[i] = if has(inks.pixels, i) { inks.numbers[i] ^ 15 } else { numbers[i] }
  }

  Palette { tables: colors_at(pixels, places), indexes: pack_nibbles(numbers) }
}

// Looking for one color after another would wait each time to learn which pixels are left. So the
// search tries this many pixels at once, though some may turn out to have the same color.
const batch_size = 8

const no_leader: u8 = 255

// Gives all the pixels of each candidate's color the position of one of them, their leader.
inline fn leaders_of(pixels: Pixels, candidates: Mask) -> Plane {
  var leaders = [no_leader; 64], left = candidates
  loop {
    decreases left

    // If the candidates run out, the first pixel leads its color, which does no harm.
    for _ in 0..batch_size {
      place = left.trailing_zeros() % 64
      same = pixels_like(pixels, place)
      for i in 0..64 {
        leaders[i] = if has(same, i) { u8(place) } else { leaders[i] }
      }

      left &= left -% 1
    }

    if left.count_ones() > 2 * batch_size {
      left &= masks.bitmask_x64(i => leaders[i] == no_leader)
    }

    if left == 0 { return leaders }
  }
}

// Spares most tiles of a photograph the search. Pixels with different hashes have different colors.
inline fn has_plainly_too_many_colors(pixels: Pixels) -> Bool {
  var hashes = [u8(0); 64]
  for i in 0..64 {
    sum = pixels[0][i] +% pixels[1][i].rotate_left(3) +% pixels[2][i].rotate_left(6)
    hashes[i] = sum +% (sum >> 3)
  }

  var bits = [u32(0); 16]
  for k in 0..16 { bits[k] = hash_bit(hashes.load_le32(4 * k)) }
  for byte in 1..4 {
    for k in 0..16 { bits[k] |= hash_bit(hashes.load_le32(4 * k) >> (8 * byte)) }
  }

  var seen: u32 = 0
  for k in 0..16 { seen |= bits[k] }
  seen.count_ones() > max_colors
}

inline fn hash_bit(hash: u32) -> u32 { u32(1).rotate_left(Int(hash & 31)) }

// The positions of the first 16 pixels in a set. Past its end they're 64.
inline fn places_of(set: Mask) -> [u8; max_colors] {
  // The halves are built in different ways, or the compiler would pair them up in a slow vector.
  var left = set, low: u64 = 0, high: u64 = 0
  for k in 0..8 {
    low |= u64(left.trailing_zeros()) << (8 * k)
    left &= left -% 1
  }

  for _ in 0..8 {
    high = (high | u64(left.trailing_zeros())).rotate_right(8)
    left &= left -% 1
  }

  var places = [u8(0); max_colors]
  places.store_le64(0, low)
  places.store_le64(8, high)
  places
}

// For each pixel, how many of a set's pixels come before it.
inline fn ranks(set: Mask) -> Plane {
  var ones = [u8(0); 64]
  for i in 0..64 { ones[i] = u8(has(set, i)) }

  // Adding up each row's bytes leaves the running totals in them.
  var sums = words_of(ones), above = [u8(0); 64]
  for step in 0..3 {
    for y in 0..8 { sums[y] = sums[y] +% (sums[y] <<% (8 << step)) }
  }

  for y in 0..8 {
    above.store_le64(8 * y, u64((set & ((u64(1) << (8 * y)) - 1)).count_ones()))
  }

  var counts = plane_of(sums)
  for i in 0..64 { counts[i] = counts[i] -% ones[i] +% above[i / 8 * 8] }
  counts
}

pub inline fn Palette.pixels(self) -> Pixels {
  indexes = unpack_nibbles(@indexes)
  var decoded = [[u8(0); 64]; 3]
  for channel in 0..3 {
    values = @tables[channel]
    for i in 0..64 { decoded[channel][i] = values[indexes[i] & 15] }
  }

  decoded
}
