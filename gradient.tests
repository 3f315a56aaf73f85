import random
import ./crowded
import ./pixels { Colors, colors_of, planes_of, side }

const finest: Grains = [0, 0, 0]

fn round_trip(pixels: Colors, inks: Mask, at_least: Grains = finest) -> Colors? {
  planes = planes_of(pixels)
  found = Inks { ..try Inks.of_crisp(planes, inks), pixels: inks }
  if not crowded.has_room_for(found.count, inks.count_ones()) { return none }

  ramps = Ramps.spanning(planes, inks, at_least)
  if found.count <= table_inks {
    return colors_of(Gradient.of(planes, found, ramps).pixels(ramps))
  }

  gradient = crowded.pack(planes, found, found.count, ramps)
  var out = [u32(0); 64]
  for y in 0..side {
    crowded.read_row(gradient, ramps, y, edit out[side * y..side * y + side])
  }

  out
}

// Each channel gets a range of its own, which is as often narrow as wide.
fn noise(edit rng: random.Rng) -> Colors {
  var pixels = [u32(0); 64]
  for shift in [0, 8, 16] {
    width = 1 + rng.below(1 << rng.below(9))
    low = rng.below(257 - width)
    for edit pixel in pixels { pixel |= u32(low + rng.below(width)) << shift }
  }

  pixels
}

// The format, in plain arithmetic.
fn plain_round_trip(pixels: Colors, inks: Mask) -> Colors {
  var out = [u32(0); 64]
  for unit in [1, 256, 65536] {
    values = pixels.map(pixel => Int(pixel) / unit % 256)
    var low = 255, high = 0, cell = 1
    for i, value in values {
      if (inks >> i) & 1 == 0 { (low, high) = (min(low, value), max(high, value)) }
    }

    while high / cell - low / cell >= 16 { cell *= 2 }
    for i, value in values {
      shown = if (inks >> i) & 1 == 1 { value } else { value / cell * cell + cell / 2 }
      out[i] += u32(shown * unit)
    }
  }

  out
}

test "inks are exact, and other pixels go to the middles of the finest cells" (seed: u32) {
  var rng = random.new(seed)
  var pixels = noise(edit rng)
  expect round_trip(pixels, 0) == plain_round_trip(pixels, 0)

  inks = rng.next() | 0xff00
  colors = List.filled_by(3, _ => u32(rng.below(1 << 24)))
  for i in 0..64 {
    if (inks >> i) & 1 == 1 { pixels[i] = colors[rng.below(3)] }
  }

  expect round_trip(pixels, inks) == plain_round_trip(pixels, inks)
}

test "packing twice is no worse than packing once" (seed: u32, coarser: Grains) {
  var rng = random.new(seed)
  pixels = noise(edit rng)
  grains = Ramps.spanning(planes_of(pixels), 0, coarser).grains()
  expect round_trip(try round_trip(pixels, 0), 0, grains) == round_trip(pixels, 0, grains)
}

test "each ink pixel frees a byte, and each ink takes three" {
  for ink_pixels in 1..=64 {
    for colors in 1..=min(ink_pixels, 17) {
      var pixels = [u32(0); 64], inks: Mask = 0
      for i in 0..64 {
        pixels[i] = u32(i * 0x04_0404)
        if i >= 64 - ink_pixels {
          pixels[i] = 0xff_ffff - u32(i % colors) * 0x01_0305
          inks |= u64(1) << i
        }
      }

      fits = colors <= 16 and 3 * colors <= ink_pixels + 2
      expect round_trip(pixels, inks)
        == if fits { some(plain_round_trip(pixels, inks)) } else { none }
    }
  }
}
