// That the search for a tile's colors finds each of them once.

part of palette

spec fn without_first(set: Mask, count: Int) -> Mask {
  opaque

  decreases max(count, 0)

  if count <= 0 { return set }
  left = without_first(set, count - 1)
  left & (left -% 1)
}

// The position of a set's pixel that has this rank, or 64 if there's none.
spec fn nth(set: Mask, k: Int) -> Int { without_first(set, k).trailing_zeros() }

proof fn drop_more(set: Mask, first: Int, more: Int) {
  require first >= 0, more >= 0
  claim without_first(without_first(set, first), more) == without_first(set, first + more)

  if more > 0 { drop_more(set, first, more - 1) }
}

// Dropping as many pixels as come before a position leaves those from there on.
proof fn drop_rank(set: Mask, i: Int) {
  require 0 <= i <= 64
  claim without_first(set, rank(set, i)) == if i == 64 { 0 } else { (set >> i) <<% i }

  if i > 0 {
    drop_rank(set, i - 1)
    drop_one(set, i - 1)
  }
}

proof fn drop_one(set: Mask, i: Int) {
  require 0 <= i < 64

  spec left = (set >> i) <<% i
  claim (if has(set, i) { left & (left -% 1) } else { left })
    == if i == 63 { 0 } else { (set >> (i + 1)) <<% (i + 1) }

  claim not has(set, i) or left.trailing_zeros() == i
}

proof fn ranks_find_members(set: Mask) {
  claim every i in 0..64 {
    if has(set, i) {
      rank(set, i) < set.count_ones() and nth(set, rank(set, i)) == i
    }
  } by {
    ranks_are_below_count(set)
    drop_rank(set, i)
    drop_one(set, i)
  }
}

proof fn nth_runs_out(set: Mask, k: Int) {
  require k >= 0
  claim (nth(set, k) == 64) == (k >= set.count_ones())

  rank_counts_bits(set, 64)
  if k >= set.count_ones() {
    drop_rank(set, 64)
    drop_more(set, set.count_ones(), k - set.count_ones())
    nothing_to_drop(k - set.count_ones())
  } else {
    ranks_find_members(set)
    prove nth(set, rank(set, members(set, 64)[k])) < 64
  }
}

proof fn nothing_to_drop(count: Int) {
  require count >= 0
  claim without_first(0, count) == 0

  if count > 0 { nothing_to_drop(count - 1) }
}

spec fn added_up(row: u64, steps: Int) -> u64 {
  pairs = row +% (row <<% 8)
  fours = pairs +% (pairs <<% 16)
  if steps <= 0 {
    row
  } else if steps == 1 {
    pairs
  } else if steps == 2 {
    fours
  } else {
    fours +% (fours <<% 32)
  }
}

proof fn totals_of_ones(word: u64) {
  spec row = word & 0x0101_0101_0101_0101
  claim byte_of(added_up(row, 3), 0) == byte_of(row, 0) by bits
  claim every x in 1..8 {
    byte_of(added_up(row, 3), x) == byte_of(added_up(row, 3), x - 1) + byte_of(row, x)
  } by {
    cases x
  }
}

proof fn only_ones(row: u64) {
  require every x in 0..8 { byte_of(row, x) <= 1 }
  claim row == row & 0x0101_0101_0101_0101 by bits
}

proof fn running_totals(set: Mask, y: Int, row: u64) {
  require 0 <= y < 8, every x in 0..8 { byte_of(row, x) == Int(has(set, 8 * y + x)) }
  claim every x in 0..8 {
    byte_of(added_up(row, 3), x) == rank(set, 8 * y + x + 1) - rank(set, 8 * y)
  }

  only_ones(row)
  totals_of_ones(row)
}

// Whether pixels of one color have one leader, which has that color too, or else none.
spec fn are_leaders(leaders: Plane, pixels: Pixels) -> Bool {
  every i in 0..64 {
    (leaders[i] == no_leader
        or leaders[i] < 64 and color_at(pixels, leaders[i]) == color_at(pixels, i))
      and every j in 0..64 {
        color_at(pixels, j) != color_at(pixels, i) or leaders[j] == leaders[i]
      }
  }
}

// Where the run of equal pixels that has this one ends.
spec fn end_of_run(pixels: Pixels, i: Int) -> Int {
  opaque

  require 0 <= i < 64
  decreases 64 - i
  claim i <= result < 64 and color_at(pixels, result) == color_at(pixels, i)
  claim result == 63 or color_at(pixels, result + 1) != color_at(pixels, result)

  if i < 63 and color_at(pixels, i + 1) == color_at(pixels, i) {
    end_of_run(pixels, i + 1)
  } else {
    i
  }
}

proof fn heads_lead_the_rest(
  pixels: Pixels,
  crisp: Mask,
  inks: Inks,
  candidates: Mask,
  leaders: Plane,
  heads: Mask,
) {
  require inks.are_among(pixels, crisp), crisp & ~inks.pixels == 0, are_leaders(leaders, pixels)
  require candidates == ~crisp & (~repeated(pixels) | (u64(1) << 63))
  require every i in 0..64 { not has(candidates, i) or leaders[i] != no_leader }
  require every i in 0..64 {
    has(heads, i) == (leaders[i] == i and not has(inks.pixels, i))
  }

  claim every i in 0..64 {
    if not has(inks.pixels, i) { leaders[i] < 64 and has(heads, leaders[i]) }
  } by {
    prove not has(inks.pixels, end_of_run(pixels, i))
  }
}

proof fn too_many_heads(pixels: Pixels, crisp: Mask, inks: Inks, heads: Mask) {
  require inks.are_among(pixels, crisp), heads.count_ones() + inks.count > max_colors
  require every i in 0..64 {
    not has(heads, i)
      or not has(inks.pixels, i) and every j in 0..64 {
        j == i or not has(heads, j) or color_at(pixels, j) != color_at(pixels, i)
      }
  }

  claim not has_few_colors(pixels)

  rank_counts_bits(heads, 64)
  has_many_colors(pixels, members(heads, 64) + inks.places[..inks.count].map(at => Int(at)))
}

pub spec fn hash_of(color: Int) -> Int {
  opaque

  (blue, green, red) = (u8.wrap(color), u8.wrap(color / 256), u8.wrap(color / 65536))
  sum = blue +% green.rotate_left(3) +% red.rotate_left(6)
  (sum +% (sum >> 3)) % 32
}

// The set of the first `count` of four hashes.
spec fn set_of(hashes: u32, count: Int) -> u32 {
  hash_bit(hashes)
    | (if count > 1 { hash_bit(hashes >> 8) } else { 0 })
    | (if count > 2 { hash_bit(hashes >> 16) } else { 0 })
    | (if count > 3 { hash_bit(hashes >> 24) } else { 0 })
}

proof fn set_of_four(hashes: Plane, k: Int, bit: Int) {
  require 0 <= k < 16, 0 <= bit < 32, has(set_of(hashes.load_le32(4 * k), 4), bit)
  claim hashes[4 * k] % 32 == bit
    or hashes[4 * k + 1] % 32 == bit
    or hashes[4 * k + 2] % 32 == bit
    or hashes[4 * k + 3] % 32 == bit

  spec four = hashes.load_le32(4 * k)
  prove four % 32 == hashes[4 * k] % 32, (four >> 8) % 32 == hashes[4 * k + 1] % 32
}

// Whether each bit that's set is some pixel's hash.
pub spec fn are_hashes(seen: u32, pixels: Pixels) -> Bool {
  every bit in 0..32 {
    not has(seen, bit) or any i in 0..64 { hash_of(color_at(pixels, i)) == bit }
  }
}

pub proof fn many_hashes(seen: u32, pixels: Pixels) {
  require are_hashes(seen, pixels)
  claim seen.count_ones() <= max_colors or not has_few_colors(pixels)

  if seen.count_ones() > max_colors {
    rank_counts_bits(seen, 64)
    spec bits = members(seen, 64)
    spec places = bits.map(bit => place_of_hash(pixels, bit, 63))
    prove every k in 0..bits.size {
      bits[k] < 32 and hash_of(color_at(pixels, places[k])) == bits[k]
    }

    has_many_colors(pixels, places)
  }
}

spec fn place_of_hash(pixels: Pixels, hash: Int, last: Int) -> Int {
  opaque

  require 0 <= last < 64
  claim 0 <= result < 64
  claim hash_of(color_at(pixels, result)) == hash
    or every i in 0..last + 1 { hash_of(color_at(pixels, i)) != hash }

  if last == 0 or hash_of(color_at(pixels, last)) == hash {
    last
  } else {
    place_of_hash(pixels, hash, last - 1)
  }
}

proof fn found_among_inks(equal: Mask, inks: u8) {
  require inks <= max_colors

  spec found = equal & (equal >> 16) & (equal >> 32) & 0xffff & (u64(0xffff_0000) >> inks)
  spec k = found.trailing_zeros()
  claim found == 0
    or max_colors - inks <= k < max_colors
      and has(equal, k)
      and has(equal, 16 + k)
      and has(equal, 32 + k)
}

proof fn one_entry(is_new: Bool, index: Int) {
  require 0 <= index < 16
  claim every channel in 0..3 {
    every k in 0..16 {
      has((u64(is_new) * 0x0001_0001_0001) <<% index, 16 * channel + k) == (is_new and k == index)
    }
  } by bits
}

proof fn new_entries(first: u8, count: u8) {
  require first + count <= max_colors
  claim every channel in 0..3 {
    every k in 0..16 {
      has((((u64(1) << count) - 1) <<% first) *% 0x0001_0001_0001, 16 * channel + k)
        == (first <= k < first + count)
    }
  } by bits
}
