// The exact form of a tile: up to 16 colors, and a 4-bit index for each pixel.

import masks
import ./block { mix }
import ./inks { Inks }
import ./pixels {
  Mask, Pixels, Plane, Tables, colors_at, has, pixels_like, plane_of, repeated, tables_of, words_of,
}

pub const max_colors = 16

// The tables start with the shades, which are for pixels that aren't crisp, and end with the inks.
// A color may be there twice, or be one that's been drawn over, so the counts are upper bounds.
pub data Palette { tables: Tables, indexes: Plane, shades: u8, inks: u8 }

// Returns none if there are too many colors. `inks` are those of the crisp pixels.
pub inline fn Palette.of(pixels: Pixels, crisp: Mask, inks: Inks) -> Palette? {
  // If there's room for each of the other pixels to have its own color, they needn't be compared.
  if (~crisp).count_ones() <= max_colors - 3 and inks.count <= 3 {
    return Palette.holding(pixels, inks, ~crisp, ranks(~crisp))
  }

  // Every color is at the end of some run of equal pixels.
  candidates = ~crisp & (~repeated(pixels) | (u64(1) << 63))
  if candidates.count_ones() > 2 * max_colors and has_plainly_too_many_colors(pixels) {
    return none
  }

  leaders = leaders_of(pixels, candidates)
  heads = masks.bitmask_x64(i => leaders[i] == u8(i)) & ~inks.pixels
  if heads.count_ones() + inks.count > max_colors { return none }

  numbers = ranks(heads)
  var indexes = [u8(0); 64]
  for i in 0..64 { indexes[i] = numbers[leaders[i] % 64] }
  Palette.holding(pixels, inks, heads, indexes)
}

// The tables start with the colors of `heads`, and end with the inks. `indexes` are for the pixels
// that aren't ink.
inline fn Palette.holding(pixels: Pixels, inks: Inks, heads: Mask, indexes: Plane) -> Palette {
  var places = places_of(heads), numbers = indexes
  for k in 0..max_colors { places[k] |= inks.places[max_colors - 1 - k] }
  for i in 0..64 {
    numbers[i] = if has(inks.pixels, i) { inks.numbers[i] ^ 15 } else { numbers[i] }
  }

  Palette {
    tables: colors_at(pixels, places),
    indexes: numbers,
    shades: u8(heads.count_ones()),
    inks: u8(inks.count),
  }
}

// Looking for one color after another would wait each time to learn which pixels are left. So the
// search tries this many pixels at once, though some may turn out to have the same color.
const batch_size = 8

const no_leader: u8 = 255

// Gives all the pixels of each candidate's color the position of one of them, their leader.
inline fn leaders_of(pixels: Pixels, candidates: Mask) -> Plane {
  var leaders = [no_leader; 64], left = candidates
  while left != 0 {
    decreases left

    // If the candidates run out, the first pixel leads its color, which does no harm.
    for _ in 0..batch_size {
      place = left.trailing_zeros() % 64
      same = pixels_like(pixels, place)
      for i in 0..64 {
        leaders[i] = if has(same, i) { u8(place) } else { leaders[i] }
      }

      left &= left -% 1
    }

    if left.count_ones() > 2 * batch_size {
      left &= masks.bitmask_x64(i => leaders[i] == no_leader)
    }
  }

  leaders
}

// Spares most tiles of a photograph the search.
inline fn has_plainly_too_many_colors(pixels: Pixels) -> Bool {
  bits = hash_bits(pixels)
  var seen: u32 = 0
  for k in 0..16 { seen |= bits[k] }
  seen.count_ones() > max_colors
}

// For each 4 pixels, the set of their hashes. Pixels with different hashes have different colors.
pub inline fn hash_bits(pixels: Pixels) -> [u32; 16] {
  var hashes = [u8(0); 64]
  for i in 0..64 {
    sum = pixels[0][i] +% pixels[1][i].rotate_left(3) +% pixels[2][i].rotate_left(6)
    hashes[i] = sum +% (sum >> 3)
  }

  var bits = [u32(0); 16]
  for k in 0..16 { bits[k] = hash_bit(hashes.load_le32(4 * k)) }
  for byte in 1..4 {
    for k in 0..16 { bits[k] |= hash_bit(hashes.load_le32(4 * k) >> (8 * byte)) }
  }

  bits
}

inline fn hash_bit(hash: u32) -> u32 { u32(1).rotate_left(Int(hash & 31)) }

// The positions of the first 16 pixels in a set. Past its end they're 0 or 64.
inline fn places_of(set: Mask) -> [u8; max_colors] {
  var left = set, places = [u8(0); max_colors]
  low = next_places(edit left)
  high = if left != 0 { next_places(edit left) } else { 0 }
  places.store_le64(0, low)
  places.store_le64(8, high)
  places
}

// Takes 8 pixels out of a set, and returns a byte for the position of each.
inline fn next_places(edit set: Mask) -> u64 {
  var places: u64 = 0
  for k in 0..8 {
    places |= u64(set.trailing_zeros()) << (8 * k)
    set &= set -% 1
  }

  places
}

// For each pixel, how many of a set's pixels come before it.
inline fn ranks(set: Mask) -> Plane {
  var ones = [u8(0); 64]
  for i in 0..64 { ones[i] = u8(has(set, i)) }

  // Adding up each row's bytes leaves the running totals in them.
  var sums = words_of(ones), above = [u8(0); 64]
  for step in 0..3 {
    for y in 0..8 { sums[y] = sums[y] +% (sums[y] <<% (8 << step)) }
  }

  for y in 0..8 {
    above.store_le64(8 * y, u64((set & ((u64(1) << (8 * y)) - 1)).count_ones()))
  }

  var counts = plane_of(sums)
  for i in 0..64 { counts[i] = counts[i] -% ones[i] +% above[i / 8 * 8] }
  counts
}

pub inline fn Palette.pixels(self) -> Pixels {
  var decoded = [[u8(0); 64]; 3]
  for channel in 0..3 {
    var values = [u8(0); max_colors]
    for k in 0..max_colors { values[k] = @tables[16 * channel + k] }
    for i in 0..64 { decoded[channel][i] = values[@indexes[i] & 15] }
  }

  decoded
}

pub inline fn Palette.room(self) -> Int { max_colors - Int(@shades) - Int(@inks) }

// Gives some pixels a crisp color. Unless there are none, there has to be room for one more.
pub inline fn Palette.fill(edit self, drawn: Mask, color: u32) {
  wanted = tables_of(color)
  equal = masks.bitmask_x64(i => @tables[i] == wanted[i])
  found = equal & (equal >> 16) & (equal >> 32) & 0xffff & (u64(0xffff_0000) >> @inks)
  is_new = (found == 0) & (drawn != 0)
  @inks += u8(is_new)

  index = if is_new { max_colors - Int(@inks) } else { found.trailing_zeros() }
  entry = (u64(is_new) * 0x0001_0001_0001) <<% (index & 15)
  for i in 0..64 {
    @tables[i] = if has(entry, i) { wanted[i] } else { @tables[i] }
  }

  for i in 0..64 {
    @indexes[i] = if has(drawn, i) { u8.wrap(index) } else { @indexes[i] }
  }
}

// Mixes a color into some pixels. Each gets a shade of its own, so there has to be room for them.
pub inline fn Palette.blend(edit self, shaded: Mask, coverage: Plane, color: u32) {
  places = places_of(shaded)
  var moved = [u8(0); max_colors], shares = [u8(0); max_colors], sources = [u8(0); max_colors]
  for k in 0..max_colors { moved[k] = places[(u8(k) -% @shades) & 15] }
  for k in 0..max_colors { shares[k] = coverage[moved[k] % 64] }
  for k in 0..max_colors { sources[k] = @indexes[moved[k] % 64] }

  // Each channel has its own quarter of the vector, so one mix does all three.
  var under = [u8(0); 64], all_shares = [u8(0); 64]
  for i in 0..64 { under[i] = @tables[(i & 48) + Int(sources[i % 16] & 15)] }
  for i in 0..64 { all_shares[i] = shares[i % 16] }
  mixed = mix(under, tables_of(color), all_shares)

  count = u8(shaded.count_ones())
  entries = (((u64(1) << count) - 1) <<% @shades) *% 0x0001_0001_0001
  numbers = ranks(shaded)
  for i in 0..64 {
    @tables[i] = if has(entries, i) { mixed[i] } else { @tables[i] }
  }

  for i in 0..64 {
    @indexes[i] = if has(shaded, i) { @shades +% numbers[i] } else { @indexes[i] }
  }

  @shades += count
}
