// The exact form of a tile: up to 16 colors, and a 4-bit index for each pixel.

import masks
import ./inks { Groups, no_leader }
import ./pixels {
  Mask, Nibbles, Pixels, Plane, pack_nibbles, pixels_like, repeated, unpack_nibbles,
}

pub const max_colors = 16

// `tables` has the colors' blue, green and red values.
pub data Palette { tables: [[u8; max_colors]; 3], indexes: Nibbles }

// Looking for one color after another would wait each time to learn which pixels are left. So the
// search tries this many pixels at once, though some may turn out to have the same color.
const batch_size = 8

// Returns none if there are too many colors. `found` has those that are already known.
pub inline fn Palette.of(pixels: Pixels, found: Groups) -> Palette? {
  // Every color is at the end of some run of equal pixels.
  var groups = found, candidates = found.left & (~repeated(pixels) | (u64(1) << 63))
  if candidates.count_ones() > 2 * max_colors and has_plainly_too_many_colors(pixels) {
    return none
  }

  while candidates != 0 {
    decreases candidates

    // If the candidates run out, the first pixel takes over its group, which does no harm.
    for _ in 0..batch_size {
      place = candidates.trailing_zeros() % 64
      groups.lead(place, pixels_like(pixels, place))
      candidates &= candidates -% 1
    }

    groups.heads = masks.bitmask_x64(i => groups.leaders[i] == u8(i))
    if groups.heads.count_ones() > max_colors { return none }
    candidates &= masks.bitmask_x64(i => groups.leaders[i] == no_leader)
  }

  Palette {
    tables: tables_of(pixels, groups.heads),
    indexes: pack_nibbles(ranks(groups.leaders, groups.heads)),
  }
}

// Spares most tiles of a photograph the search. Pixels with different hashes have different colors.
inline fn has_plainly_too_many_colors(pixels: Pixels) -> Bool {
  var hashes = [u8(0); 64]
  for i in 0..64 {
    sum = pixels[0][i] +% pixels[1][i].rotate_left(3) +% pixels[2][i].rotate_left(6)
    hashes[i] = sum +% (sum >> 3)
  }

  var seen: u32 = 0
  for k in 0..16 {
    four = hashes.load_le32(4 * k)
    seen |= hash_bit(four) | hash_bit(four >> 8) | hash_bit(four >> 16) | hash_bit(four >> 24)
  }

  seen.count_ones() > max_colors
}

inline fn hash_bit(hash: u32) -> u32 { u32(1).rotate_left(Int(hash & 31)) }

// The colors of the first 16 pixels in a set.
inline fn tables_of(pixels: Pixels, heads: Mask) -> [[u8; max_colors]; 3] {
  var places = [u8(0); max_colors], left = heads
  for half in 0..2 {
    var eight: u64 = 0
    for k in 0..8 {
      eight |= u64(left.trailing_zeros()) << (8 * k)
      left &= left -% 1
    }

    places.store_le64(8 * half, eight)
  }

  var tables = [[u8(0); max_colors]; 3]
  for channel in 0..3 {
    plane = pixels[channel]
    for k in 0..max_colors { tables[channel][k] = plane[places[k] % 64] }
  }

  tables
}

// For each pixel, how many heads come before its leader.
inline fn ranks(leaders: Plane, heads: Mask) -> Plane {
  pairs = heads -% ((heads >> 1) & 0x5555_5555_5555_5555)
  fours = (pairs & 0x3333_3333_3333_3333) +% ((pairs >> 2) & 0x3333_3333_3333_3333)
  in_each_row = (fours +% (fours >> 4)) & 0x0f0f_0f0f_0f0f_0f0f

  // The first 8 bytes are the rows of heads, and the rest count those in the rows above.
  var rows = [u8(0); 16]
  rows.store_le64(0, heads)
  rows.store_le64(8, in_each_row *% 0x0101_0101_0101_0100)

  to_the_left: [u8; 8] = [0, 1, 3, 7, 15, 31, 63, 127]
  var counts = [u8(0); 64]
  for i in 0..64 {
    row = (leaders[i] >> 3) & 7
    counts[i] = rows[8 + row] +% u8((rows[row] & to_the_left[leaders[i] & 7]).count_ones())
  }

  counts
}

pub inline fn Palette.pixels(self) -> Pixels {
  indexes = unpack_nibbles(@indexes)
  var decoded = [[u8(0); 64]; 3]
  for channel in 0..3 {
    values = @tables[channel]
    for i in 0..64 { decoded[channel][i] = values[indexes[i] & 15] }
  }

  decoded
}
