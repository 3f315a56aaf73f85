import random

fn Palette.pixels(self) -> Colors {
  var pixels = [u32(0); 64]
  for y in 0..side { @read_row(y, edit pixels[side * y..side * y + side]) }
  pixels
}

test "a tile fits exactly when it has at most 16 colors, and reads back the same" (seed: u32) {
  var rng = random.new(seed)
  for count in [1, 2, 15, 16, 17, 18, 64] {
    var colors = Set<u32>()
    while colors.size < count { colors.add(u32(rng.below(1 << 24))) }

    choices = colors.keys()
    var pixels = [u32(0); 64]
    for i in 0..64 {
      pixels[i] = choices[if i < count { i } else { rng.below(count) }]
    }

    rng.shuffle(edit pixels)

    expect Palette.of(pixels)?.pixels() == if count <= 16 { some(pixels) } else { none }
  }
}

test "black and white can be a palette's first and last colors" {
  var pixels = [u32(0); 64]
  for i in 0..64 { pixels[i] = u32(i / 4) * 0x11_1111 }
  expect Palette.of(pixels)?.pixels() == pixels
}
