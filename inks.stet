// The colors that a tile has to keep exactly, whichever form it takes.

import masks { Lane64 }
import ./pixels { Mask, Pixels, Plane, all_pixels, has, pixels_like, repeated }

pub const max_inks = 16

// A patch of this many pixels frees more bytes than its color takes.
const min_patch_size = 4

// In `leaders`, this marks a pixel whose color hasn't been found yet.
pub const no_leader: u8 = 255

pub type Place = u8 where it < 64

pub data Inks {
  count: Size = 0,
  // The pixels that are drawn in an ink.
  pixels: Mask = 0,
  // The number of each of those pixels' inks.
  numbers: Plane = [0; 64],
  // A pixel that has each ink's color.
  places: [Place; max_inks] = [0; max_inks],
}

// Groups a tile's pixels by color. One pixel of each color leads the others.
pub data Groups {
  // The position of each pixel's leader.
  leaders: Plane = [no_leader; 64],
  // The leaders themselves.
  heads: Mask = 0,
  // The pixels that have no leader yet.
  left: Mask = all_pixels,
}

// Makes an ink of each color that a crisp pixel has, and groups all the pixels of those colors.
// Returns false if there are too many.
pub inline fn Inks.add_crisp(edit self, pixels: Pixels, crisp: Mask, edit groups: Groups) -> Bool {
  while crisp & groups.left != 0 {
    decreases max_inks - @count

    if @count >= max_inks { return false }
    place = masks.first_set_bit(crisp & groups.left)
    same = pixels_like(pixels, place)
    @add(place, same)
    groups.lead(place, same)
    groups.heads |= u64(1) << place
    groups.left &= ~same
  }

  @pixels = crisp
  true
}

// Makes inks of the flat patches among the other exact pixels. Otherwise the white behind a
// picture's text would be rounded, and show as a gray square among the exact tiles around it.
pub inline fn Inks.add_patches(edit self, pixels: Pixels, exact: Mask) {
  loose = exact & ~@pixels
  var patches = loose & repeated(pixels)
  while patches != 0 and @count < max_inks {
    decreases patches

    place = masks.first_set_bit(patches)
    patch = loose & pixels_like(pixels, place)
    if patch.count_ones() >= min_patch_size { @add(place, patch) }
    patches = masks.clear_first_set_bit(patches) & ~patch
  }
}

inline fn Inks.add(edit self, place: Lane64, pixels: Mask) {
  require @count < max_inks

  for i in 0..64 {
    @numbers[i] = if has(pixels, i) { u8(@count) } else { @numbers[i] }
  }

  @places[@count] = u8(place)
  @pixels |= pixels
  @count += 1
}

pub inline fn Groups.lead(edit self, place: Lane64, same: Mask) {
  for i in 0..64 {
    @leaders[i] = if has(same, i) { u8(place) } else { @leaders[i] }
  }
}
