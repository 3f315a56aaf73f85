// The colors that a tile has to keep exactly, whichever form it takes.

import masks { Lane64 }
import ./pixels {
  Mask, Pixels, Plane, Tables, color_at, colors_at, has, has_few_colors, has_many_colors, members,
  rank, rank_counts_bits, pixels_like, repeated,
}

pub const max_inks = 16

// A patch of this many pixels frees more bytes than its color takes.
const min_patch_size = 4

pub data Inks {
  count: Size = 0,
  // The pixels that are drawn in an ink.
  pixels: Mask = 0,
  // The number of each of those pixels' inks.
  numbers: Plane = [0; 64],
  // Where there's a pixel of each ink's color. The rest are 0.
  places: [u8; max_inks] = [0; max_inks],
}

// Whether each ink pixel has the color of its ink.
pub spec fn Inks.are_true_to(self, pixels: Pixels) -> Bool {
  @count <= max_inks
    and (every k in 0..max_inks {
      @places[k] < if k < @count { 64 } else { 1 }
    })
    and every i in 0..64 {
      not has(@pixels, i)
        or @numbers[i] < @count and color_at(pixels, @places[@numbers[i]]) == color_at(pixels, i)
    }
}

// Whether the inks are different colors of crisp pixels, and each has all the pixels of its color.
pub spec fn Inks.are_among(self, pixels: Pixels, crisp: Mask) -> Bool {
  @are_true_to(pixels) and every k in 0..@count {
    color = color_at(pixels, @places[k])
    has(crisp, @places[k])
      and (every j in 0..k { color_at(pixels, @places[j]) != color })
      and every i in 0..64 { color_at(pixels, i) != color or has(@pixels, i) }
  }
}

// Whether the only change is that some of these pixels have new inks.
pub spec fn Inks.extend(self, before: Inks, allowed: Mask) -> Bool {
  @count >= before.count and every i in 0..64 {
    if has(before.pixels, i) {
      has(@pixels, i) and @numbers[i] == before.numbers[i]
    } else {
      not has(@pixels, i) or has(allowed, i) and @numbers[i] >= before.count
    }
  }
}

// Some colors, which needn't differ.
pub spec data Swatch { colors: [Int] }

pub spec fn Swatch.has_all(self, pixels: Pixels, set: Mask) -> Bool {
  opaque

  every i in 0..64 { not has(set, i) or @colors.has(color_at(pixels, i)) }
}

// Whether a gradient has room for as many inks as this has colors, if they cover these pixels.
pub spec fn Swatch.suits(self, set: Mask) -> Bool {
  @colors.size <= max_inks and 3 * @colors.size <= set.count_ones() + 2
}

// Makes an ink of each color that a crisp pixel has, for all the pixels of that color. Returns none
// if there are too many.
pub inline fn Inks.of_crisp(pixels: Pixels, crisp: Mask) -> Inks? {
  claim result is not none or every swatch: Swatch {
    not swatch.has_all(pixels, crisp) or swatch.colors.size > max_inks
  }

  claim if result is some(inks) {
    inks.are_among(pixels, crisp) and crisp & ~inks.pixels == 0
  } else {
    crisp != 0 and not has_few_colors(pixels)
  }

  var inks = Inks {}
  if crisp == 0 { return inks }

  first = masks.first_set_bit(crisp)
  inks.add(first, pixels_like(pixels, first))

  // One color is about as likely as two, so a branch would often be mispredicted. With only one,
  // this adds an ink that has no pixels, and then takes it back.
  left = crisp & ~inks.pixels
  second = left.trailing_zeros() % 64
  inks.add(second, pixels_like(pixels, second) & (0 -% u64(left != 0)))
  inks.count -= Int(left == 0)

  while crisp & ~inks.pixels != 0 {
    decreases max_inks - inks.count
    invariant inks.are_among(pixels, crisp)

    if inks.count >= max_inks {
      proof one_ink_too_many(inks, pixels, crisp, masks.first_set_bit(crisp & ~inks.pixels))
      return none
    }

    place = masks.first_set_bit(crisp & ~inks.pixels)
    inks.add(place, pixels_like(pixels, place))
  }

  inks
}

// Makes inks of the flat patches among the other exact pixels. Otherwise the white behind a
// picture's text would be rounded, and show as a gray square among the exact tiles around it.
internal inline fn Inks.add_patches(edit self, pixels: Pixels, exact: Mask) {
  proved require @are_true_to(pixels)
  claim @are_true_to(pixels) and @extend(old self, exact)

  uninked = exact & ~@pixels
  var patches = uninked & repeated(pixels)
  while patches != 0 and @count < max_inks {
    decreases patches
    invariant @are_true_to(pixels) and @extend(old self, exact)

    place = masks.first_set_bit(patches)
    patch = uninked & pixels_like(pixels, place)
    if patch.count_ones() >= min_patch_size { @add(place, patch) }
    patches = masks.clear_first_set_bit(patches) & ~patch
  }
}

inline fn Inks.add(edit self, place: Lane64, pixels: Mask) {
  require @count < max_inks
  claim @count == old @count + 1 and @pixels == old @pixels | pixels
  claim every i in 0..64 {
    @numbers[i] == if has(pixels, i) { old @count } else { (old @numbers)[i] }
  }

  claim every k in 0..max_inks {
    @places[k] == if k == old @count { place } else { (old @places)[k] }
  }

  number = u8(@count)
  for i in 0..64 {
    @numbers[i] = if has(pixels, i) { number } else { @numbers[i] }
  }

  for k in 0..max_inks {
    @places[k] = if u8(k) == number { u8(place) } else { @places[k] }
  }

  @pixels |= pixels
  @count += 1
}

pub inline fn Inks.colors(self, pixels: Pixels) -> Tables { colors_at(pixels, @places) }

proof fn one_ink_too_many(inks: Inks, pixels: Pixels, crisp: Mask, place: Lane64) {
  require inks.are_among(pixels, crisp),
    inks.count == max_inks,
    not has(inks.pixels, place),
    has(crisp, place)

  spec places = inks.places.map(at => Int(at)) + [place]
  claim not has_few_colors(pixels)
  claim every swatch: Swatch {
    if swatch.has_all(pixels, crisp) { swatch.colors.size > max_inks }
  } by {
    swatch_is_as_large(swatch, pixels, crisp, places)
  }

  has_many_colors(pixels, places)
}

proof fn swatch_is_as_large(swatch: Swatch, pixels: Pixels, set: Mask, places: [Int]) {
  require swatch.has_all(pixels, set),
    every k in 0..places.size { 0 <= places[k] < 64 and has(set, places[k]) }
  require every k in 0..places.size {
    every j in 0..k { color_at(pixels, places[j]) != color_at(pixels, places[k]) }
  }

  claim places.size <= swatch.colors.size

  pigeonhole(places.map(place => color_at(pixels, place % 64)), color => color, swatch.colors)
}

// There are no more inks than crisp pixels, or than colors in a swatch that has all of those.
pub proof fn inks_are_few(inks: Inks, pixels: Pixels, crisp: Mask, swatch: Swatch) {
  require inks.are_among(pixels, crisp), swatch.has_all(pixels, crisp)
  claim inks.count <= swatch.colors.size and inks.count <= crisp.count_ones()

  spec places = inks.places[..inks.count].map(at => Int(at))
  swatch_is_as_large(swatch, pixels, crisp, places)
  spec all = Swatch { colors: members(crisp, 64).map(place => color_at(pixels, place & 63)) }
  rank_counts_bits(crisp, 64)

  swatch_is_as_large(all, pixels, crisp, places)
}
