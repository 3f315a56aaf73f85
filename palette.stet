// The exact form of a tile: up to 16 colors, and a 4-bit index for each pixel.

part proofs/palette

import masks
import ./block { mix, mixture }
import ./inks { Inks }
import ./pixels {
  Mask, Pixels, Plane, Tables, all_pixels, byte_of, channel_of, color_at, colors_at, has,
  has_few_colors, has_many_colors, is_empty_or_has_first, members, rank, rank_counts_bits,
  ranks_are_below_count, pixels_like, plane_of, repeated, tables_of, words_of,
}

pub const max_colors = 16

// The tables start with the shades, which are for pixels that aren't crisp, and end with the inks.
// A color may be there twice, or be one that's been drawn over, so the counts are upper bounds.
pub data Palette { tables: Tables, indexes: Plane, shades: u8, inks: u8 }

pub spec fn Palette.value(self, channel: Int, i: Int) -> u8 {
  require 0 <= channel < 3, 0 <= i < 64

  @tables[16 * channel + @indexes[i] % 16]
}

pub spec fn Palette.shows(self, pixels: Pixels) -> Bool {
  every channel in 0..3 {
    every i in 0..64 { @value(channel, i) == pixels[channel][i] }
  }
}

// Whether the crisp pixels use inks, and no pixel uses the room between the shades and the inks.
pub spec fn Palette.is_valid(self, crisp: Mask) -> Bool {
  @shades + @inks <= max_colors and every i in 0..64 {
    max_colors - @inks <= @indexes[i] < max_colors or @indexes[i] < @shades and not has(crisp, i)
  }
}

// Returns none if there are too many colors. `inks` are those of the crisp pixels.
internal inline fn Palette.of(pixels: Pixels, crisp: Mask, inks: Inks) -> Palette? {
  proved require inks.are_among(pixels, crisp), crisp & ~inks.pixels == 0
  claim result is not none or crisp != all_pixels
  claim if result is some(palette) { palette.shows(pixels) and palette.is_valid(crisp) }
  claim result is not none or not has_few_colors(pixels)

  // If there's room for each of the other pixels to have its own color, they needn't be compared.
  if (~crisp).count_ones() <= max_colors - 3 and inks.count <= 3 {
    prove every i in 0..64 { has(inks.pixels, i) or has(~crisp, i) }
    proof ranks_find_members(~crisp)
    return Palette.holding(pixels, inks, ~crisp, ranks(~crisp))
  }

  // Every color is at the end of some run of equal pixels.
  candidates = ~crisp & (~repeated(pixels) | (u64(1) << 63))
  if candidates.count_ones() > 2 * max_colors and has_plainly_too_many_colors(pixels) {
    return none
  }

  leaders = leaders_of(pixels, candidates)
  heads = masks.bitmask_x64(i => leaders[i] == u8(i)) & ~inks.pixels
  prove every i in 0..64 {
    has(heads, i) == (leaders[i] == i and not has(inks.pixels, i))
  }

  proof heads_lead_the_rest(pixels, crisp, inks, candidates, leaders, heads)
  if heads.count_ones() + inks.count > max_colors {
    proof is_empty_or_has_first(heads)
    proof too_many_heads(pixels, crisp, inks, heads)
    return none
  }

  numbers = ranks(heads)
  var indexes = [u8(0); 64]
  for i in 0..64 { indexes[i] = numbers[leaders[i] % 64] }
  prove every i in 0..64 { indexes[i] == rank(heads, leaders[i] % 64) }
  proof ranks_find_members(heads)
  Palette.holding(pixels, inks, heads, indexes)
}

// The tables start with the colors of `heads`, and end with the inks. `indexes` are for the pixels
// that aren't ink.
inline fn Palette.holding(pixels: Pixels, inks: Inks, heads: Mask, indexes: Plane) -> Palette {
  proved require inks.are_true_to(pixels), heads.count_ones() + inks.count <= max_colors
  proved require every i in 0..64 {
    has(inks.pixels, i)
      or indexes[i] < heads.count_ones()
        and color_at(pixels, nth(heads, indexes[i]) % 64) == color_at(pixels, i)
  }

  claim result.shows(pixels) and result.is_valid(inks.pixels)

  var places = places_of(heads), numbers = indexes
  for k in 0..max_colors { places[k] |= inks.places[max_colors - 1 - k] }
  for i in 0..64 {
    numbers[i] = if has(inks.pixels, i) { inks.numbers[i] ^ 15 } else { numbers[i] }
  }

  prove every k in 0..max_colors {
    (k >= heads.count_ones() or places[k] == nth(heads, k))
      and (k < max_colors - inks.count or places[k] % 64 == inks.places[max_colors - 1 - k])
  } by {
    nth_runs_out(heads, k)
  }

  prove every i in 0..64 {
    numbers[i] < max_colors and color_at(pixels, places[numbers[i]] % 64) == color_at(pixels, i)
  }

  Palette {
    tables: colors_at(pixels, places),
    indexes: numbers,
    shades: u8(heads.count_ones()),
    inks: u8(inks.count),
  }
}

// Looking for one color after another would wait each time to learn which pixels are left. So the
// search tries this many pixels at once, though some may turn out to have the same color.
const batch_size = 8

const no_leader: u8 = 255

// Gives all the pixels of each candidate's color the position of one of them, their leader.
inline fn leaders_of(pixels: Pixels, candidates: Mask) -> Plane {
  claim are_leaders(result, pixels)
  claim every i in 0..64 { not has(candidates, i) or result[i] != no_leader }

  var leaders = [no_leader; 64], left = candidates
  while left != 0 {
    decreases left

    // If the candidates run out, the first pixel leads its color, which does no harm.
    for _ in 0..batch_size {
      invariant every i in 0..64 {
        not has(candidates, i) or has(left, i) or leaders[i] != no_leader
      }

      place = left.trailing_zeros() % 64
      same = pixels_like(pixels, place)
      for i in 0..64 {
        leaders[i] = if has(same, i) { u8(place) } else { leaders[i] }
      }

      left &= left -% 1
    }

    if left.count_ones() > 2 * batch_size {
      left &= masks.bitmask_x64(i => leaders[i] == no_leader)
    }
  }

  leaders
}

// Spares most tiles of a photograph the search.
inline fn has_plainly_too_many_colors(pixels: Pixels) -> Bool {
  claim not result or not has_few_colors(pixels)

  bits = hash_bits(pixels)
  var seen: u32 = 0
  for k in 0..16 { seen |= bits[k] }

  proof many_hashes(seen, pixels)
  seen.count_ones() > max_colors
}

// For each 4 pixels, the set of their hashes. Pixels with different hashes have different colors.
pub inline fn hash_bits(pixels: Pixels) -> [u32; 16] {
  claim every k in 0..16 {
    every bit in 0..32 {
      not has(result[k], bit) or any i in 4 * k..4 * k + 4 { hash_of(color_at(pixels, i)) == bit }
    }
  }

  var hashes = [u8(0); 64]
  for i in 0..64 {
    sum = pixels[0][i] +% pixels[1][i].rotate_left(3) +% pixels[2][i].rotate_left(6)
    hashes[i] = sum +% (sum >> 3)
  }

  prove every i in 0..64 { hashes[i] % 32 == hash_of(color_at(pixels, i)) }

  var bits = [u32(0); 16]
  for k in 0..16 { bits[k] = hash_bit(hashes.load_le32(4 * k)) }
  for byte in 1..4 {
    invariant every k in 0..16 { bits[k] == set_of(hashes.load_le32(4 * k), byte) }

    for k in 0..16 {
      invariant every j in 0..16 {
        bits[j] == set_of(hashes.load_le32(4 * j), byte + Int(j < k))
      }

      bits[k] |= hash_bit(hashes.load_le32(4 * k) >> (8 * byte))
    }
  }

  prove every k in 0..16 {
    every bit in 0..32 {
      if has(bits[k], bit) {
        any i in 4 * k..4 * k + 4 { hashes[i] % 32 == bit }
      }
    }
  } by {
    set_of_four(hashes, k, bit)
  }

  bits
}

inline fn hash_bit(hash: u32) -> u32 {
  claim every bit in 0..32 { has(result, bit) == (bit == hash % 32) }

  u32(1).rotate_left(Int(hash & 31))
}

// The positions of the first 16 pixels in a set. Past its end they're 0 or 64.
inline fn places_of(set: Mask) -> [u8; max_colors] {
  claim every k in 0..max_colors {
    result[k] == nth(set, k) or result[k] == 0 and nth(set, k) == 64
  }

  var left = set, places = [u8(0); max_colors]
  low = next_places(edit left)
  prove every k in 0..8 { without_first(left, k) == without_first(set, 8 + k) }

  prove every k in 0..8 { without_first(0, k) == 0 }
  high = if left != 0 { next_places(edit left) } else { 0 }
  places.store_le64(0, low)
  places.store_le64(8, high)
  places
}

// Takes 8 pixels out of a set, and returns a byte for the position of each.
inline fn next_places(edit set: Mask) -> u64 {
  claim set == without_first(old set, 8)
  claim every k in 0..8 { byte_of(result, k) == nth(old set, k) }

  var places: u64 = 0
  for k in 0..8 {
    places |= u64(set.trailing_zeros()) << (8 * k)
    set &= set -% 1
  }

  places
}

// For each pixel, how many of a set's pixels come before it.
inline fn ranks(set: Mask) -> Plane {
  claim every i in 0..64 { result[i] == rank(set, i) }

  var ones = [u8(0); 64]
  for i in 0..64 { ones[i] = u8(has(set, i)) }

  // Adding up each row's bytes leaves the running totals in them.
  var sums = words_of(ones), above = [u8(0); 64]
  spec rows = sums
  for step in 0..3 {
    invariant every y in 0..8 { sums[y] == added_up(rows[y], step) }

    for y in 0..8 { sums[y] = sums[y] +% (sums[y] <<% (8 << step)) }
  }

  prove every y in 0..8 {
    every x in 0..8 {
      byte_of(sums[y], x) == rank(set, 8 * y + x + 1) - rank(set, 8 * y)
    }
  } by {
    running_totals(set, y, rows[y])
  }

  for y in 0..8 {
    above.store_le64(8 * y, u64((set & ((u64(1) << (8 * y)) - 1)).count_ones()))
  }

  prove every y in 0..8 { above[8 * y] == rank(set, 8 * y) } by { rank_counts_bits(set, 8 * y) }
  var counts = plane_of(sums)
  prove every i in 0..64 { counts[i] == rank(set, i + 1) - rank(set, i / 8 * 8) }

  for i in 0..64 { counts[i] = counts[i] -% ones[i] +% above[i / 8 * 8] }
  counts
}

pub inline fn Palette.pixels(self) -> Pixels {
  claim @shows(result)

  var decoded = [[u8(0); 64]; 3]
  for channel in 0..3 {
    var values = [u8(0); max_colors]
    for k in 0..max_colors { values[k] = @tables[16 * channel + k] }
    for i in 0..64 { decoded[channel][i] = values[@indexes[i] & 15] }
  }

  decoded
}

pub inline fn Palette.room(self) -> Int { max_colors - Int(@shades) - Int(@inks) }

// Gives some pixels a crisp color. Unless there are none, there has to be room for one more.
internal inline fn Palette.fill(edit self, drawn: Mask, color: u32) {
  proved require @is_valid(0), drawn == 0 or @room() > 0
  claim @is_valid(0)
    and @shades == old @shades
    and old @inks <= @inks <= old @inks + Int(drawn != 0)
  claim every i in 0..64 {
    if has(drawn, i) { @indexes[i] >= max_colors - @inks } else { @indexes[i] == (old @indexes)[i] }
  }

  claim every channel in 0..3 {
    every i in 0..64 {
      @value(channel, i)
        == if has(drawn, i) { channel_of(color, channel) } else { (old self).value(channel, i) }
    }
  }

  wanted = tables_of(color)
  equal = masks.bitmask_x64(i => @tables[i] == wanted[i])
  found = equal & (equal >> 16) & (equal >> 32) & 0xffff & (u64(0xffff_0000) >> @inks)
  is_new = (found == 0) & (drawn != 0)
  @inks += u8(is_new)

  index = if is_new { max_colors - Int(@inks) } else { found.trailing_zeros() }
  entry = (u64(is_new) * 0x0001_0001_0001) <<% (index & 15)
  proof found_among_inks(equal, old @inks)
  proof one_entry(is_new, index & 15)
  for i in 0..64 {
    @tables[i] = if has(entry, i) { wanted[i] } else { @tables[i] }
  }

  prove drawn == 0
    or max_colors - @inks <= index < max_colors
      and every channel in 0..3 { @tables[16 * channel + index] == channel_of(color, channel) }

  prove every channel in 0..3 {
    every k in 0..16 {
      is_new and k == index or @tables[16 * channel + k] == (old @tables)[16 * channel + k]
    }
  }

  for i in 0..64 {
    @indexes[i] = if has(drawn, i) { u8.wrap(index) } else { @indexes[i] }
  }
}

// Mixes a color into some pixels. Each gets a shade of its own, so there has to be room for them.
internal inline fn Palette.blend(edit self, shaded: Mask, coverage: Plane, color: u32) {
  proved require @is_valid(0), shaded.count_ones() <= @room()
  claim @is_valid(0) and @inks == old @inks
  claim every i in 0..64 { has(shaded, i) or @indexes[i] == (old @indexes)[i] }
  claim every channel in 0..3 {
    every i in 0..64 {
      under = (old self).value(channel, i)
      @value(channel, i)
        == if has(shaded, i) {
          mixture(under, channel_of(color, channel), coverage[i])
        } else {
          under
        }
    }
  }

  places = places_of(shaded)
  var moved = [u8(0); max_colors], shares = [u8(0); max_colors], sources = [u8(0); max_colors]
  for k in 0..max_colors { moved[k] = places[(u8(k) -% @shades) & 15] }
  for k in 0..max_colors { shares[k] = coverage[moved[k] % 64] }
  for k in 0..max_colors { sources[k] = @indexes[moved[k] % 64] }
  proof ranks_find_members(shaded)
  prove every i in 0..64 { not has(shaded, i) or moved[@shades + rank(shaded, i)] == i }

  // Each channel has its own quarter of the vector, so one mix does all three.
  var under = [u8(0); 64], all_shares = [u8(0); 64]
  for i in 0..64 { under[i] = @tables[(i & 48) + Int(sources[i % 16] & 15)] }
  for i in 0..64 { all_shares[i] = shares[i % 16] }
  mixed = mix(under, tables_of(color), all_shares)
  prove every channel in 0..3 {
    every k in 0..16 {
      under[16 * channel + k] == @value(channel, moved[k] % 64)
        and all_shares[16 * channel + k] == coverage[moved[k] % 64]
    }
  }

  count = u8(shaded.count_ones())
  entries = (((u64(1) << count) - 1) <<% @shades) *% 0x0001_0001_0001
  numbers = ranks(shaded)
  proof new_entries(@shades, count)
  for i in 0..64 {
    @tables[i] = if has(entries, i) { mixed[i] } else { @tables[i] }
  }

  for i in 0..64 {
    @indexes[i] = if has(shaded, i) { @shades +% numbers[i] } else { @indexes[i] }
  }

  prove every channel in 0..3 {
    every k in 0..16 {
      @tables[16 * channel + k]
        == if @shades <= k < @shades + count {
          mixed[16 * channel + k]
        } else {
          (old @tables)[16 * channel + k]
        }
    }
  }

  prove every i in 0..64 {
    not has(shaded, i) or @indexes[i] == @shades + rank(shaded, i)
  }

  @shades += count
}
