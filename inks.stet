// The colors that a tile has to keep exactly, whichever form it takes.

import masks { Lane64 }
import ./pixels { Mask, Pixels, Plane, Tables, colors_at, has, pixels_like, repeated }

pub const max_inks = 16

// A patch of this many pixels frees more bytes than its color takes.
const min_patch_size = 4

pub data Inks {
  count: Size = 0,
  // The pixels that are drawn in an ink.
  pixels: Mask = 0,
  // The number of each of those pixels' inks.
  numbers: Plane = [0; 64],
  // Where there's a pixel of each ink's color. The rest are 0.
  places: [u8; max_inks] = [0; max_inks],
}

// Makes an ink of each color that a crisp pixel has, for all the pixels of that color. Returns none
// if there are too many.
pub inline fn Inks.of_crisp(pixels: Pixels, crisp: Mask) -> Inks? {
  var inks = Inks {}
  if crisp == 0 { return inks }

  first = masks.first_set_bit(crisp)
  inks.add(first, pixels_like(pixels, first))

  // One color is about as likely as two, so a branch would often be mispredicted. With only one,
  // this adds an ink that has no pixels, and then takes it back.
  left = crisp & ~inks.pixels
  second = left.trailing_zeros() % 64
  inks.add(second, pixels_like(pixels, second) & (0 -% u64(left != 0)))
  inks.count -= Int(left == 0)

  while crisp & ~inks.pixels != 0 {
    decreases max_inks - inks.count

    if inks.count >= max_inks { return none }
    place = masks.first_set_bit(crisp & ~inks.pixels)
    inks.add(place, pixels_like(pixels, place))
  }

  inks
}

// Makes inks of the flat patches among the other exact pixels. Otherwise the white behind a
// picture's text would be rounded, and show as a gray square among the exact tiles around it.
pub inline fn Inks.add_patches(edit self, pixels: Pixels, exact: Mask) {
  loose = exact & ~@pixels
  var patches = loose & repeated(pixels)
  while patches != 0 and @count < max_inks {
    decreases patches

    place = masks.first_set_bit(patches)
    patch = loose & pixels_like(pixels, place)
    if patch.count_ones() >= min_patch_size { @add(place, patch) }
    patches = masks.clear_first_set_bit(patches) & ~patch
  }
}

inline fn Inks.add(edit self, place: Lane64, pixels: Mask) {
  require @count < max_inks

  number = u8(@count)
  for i in 0..64 {
    @numbers[i] = if has(pixels, i) { number } else { @numbers[i] }
  }

  for k in 0..max_inks {
    @places[k] = if u8(k) == number { u8(place) } else { @places[k] }
  }

  @pixels |= pixels
  @count += 1
}

pub inline fn Inks.colors(self, pixels: Pixels) -> Tables { colors_at(pixels, @places) }
