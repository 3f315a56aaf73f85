// Counting a set's pixels, and a tile's colors.

part of pixels

proof fn one_more_bit(set: Mask, i: Int) {
  require 0 <= i < 64
  claim (set & ~(all_pixels <<% i <<% 1)).count_ones()
    == (set & ~(all_pixels <<% i)).count_ones() + Int(has(set, i))
}

pub proof fn rank_counts_bits(set: Mask, i: Int) {
  require 0 <= i <= 64
  claim rank(set, i)
    == if i == 64 { set.count_ones() } else { (set & ((u64(1) << i) - 1)).count_ones() }

  if i > 0 {
    rank_counts_bits(set, i - 1)
    one_more_bit(set, i - 1)
  }
}

pub proof fn rank_grows(set: Mask, end: Int) {
  require 0 <= end <= 64
  claim every i in 0..end { rank(set, i) + Int(has(set, i)) <= rank(set, end) }

  if end > 0 { rank_grows(set, end - 1) }
}

pub proof fn ranks_are_below_count(set: Mask) {
  claim every i in 0..64 { rank(set, i) + Int(has(set, i)) <= set.count_ones() }

  rank_counts_bits(set, 64)
}

// The positions of a set's pixels that come before `end`.
pub spec fn members(set: Mask, end: Int) -> [Int] {
  opaque

  require 0 <= end <= 64
  claim result.size == rank(set, end)
  claim every i in 0..end {
    not has(set, i) or rank(set, i) < result.size and result[rank(set, i)] == i
  }

  claim every k in 0..result.size {
    0 <= result[k] < end and has(set, result[k]) and rank(set, result[k]) == k
  }

  if end == 0 { return [] }
  if has(set, end - 1) { members(set, end - 1) + [end - 1] } else { members(set, end - 1) }
}

pub proof fn has_many_colors(pixels: Pixels, places: [Int]) {
  require places.size > 16, every k in 0..places.size { 0 <= places[k] < 64 }
  require every k in 0..places.size {
    every j in 0..k { color_at(pixels, places[j]) != color_at(pixels, places[k]) }
  }

  claim not has_few_colors(pixels)

  spec found = places.map(place => color_at(pixels, place % 64))
  prove every colors: [Int; 16] {
    not every i in 0..64 { colors.has(color_at(pixels, i)) }
  } by {
    pigeonhole(found, color => color, colors)
  }
}

pub proof fn same_pixels(a: Mask, b: Mask) {
  require every i in 0..64 { has(a, i) == has(b, i) }
  claim a == b by bits
}

pub proof fn is_empty_or_has_first(set: Mask) {
  claim if set == 0 {
    every i in 0..64 { not has(set, i) }
  } else {
    set.trailing_zeros() < 64 and has(set, set.trailing_zeros())
  }
}

pub proof fn rotated(set: Mask, count: Int) {
  // A proof's numbers have no limit, and `rotate_left` takes any that code can hold.
  require Int.min_value() <= count <= Int.max_value()
  claim every i in 0..64 { has(set.rotate_left(count), i) == has(set, (i - count) & 63) }
}
