import random
import ./pixels { Colors, all_pixels, colors_of, planes_of }

fn round_trip(colors: Colors, crisp: Mask) -> Colors? {
  pixels = planes_of(colors)
  colors_of((try Palette.of(pixels, crisp, try Inks.of_crisp(pixels, crisp))).pixels())
}

test "a tile fits exactly when it has at most 16 colors, and reads back the same" (seed: u32) {
  var rng = random.new(seed)
  for count in [1, 2, 15, 16, 17, 18, 64] {
    var colors = Set<u32>()
    while colors.size < count { colors.add(u32(rng.below(1 << 24))) }

    choices = colors.keys()
    var pixels = [u32(0); 64]
    for i in 0..64 {
      pixels[i] = choices[if i < count { i } else { rng.below(count) }]
    }

    rng.shuffle(edit pixels)

    for crisp in [0, rng.next() & rng.next() & rng.next(), rng.next() | rng.next(), all_pixels] {
      expect round_trip(pixels, crisp) == if count <= 16 { some(pixels) } else { none }
    }
  }
}

test "black and white can be a palette's first and last colors" {
  var pixels = [u32(0); 64]
  for i in 0..64 { pixels[i] = u32(i / 4) * 0x11_1111 }
  expect round_trip(pixels, 0) == pixels
}
