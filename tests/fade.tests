// The ways to fade a picture that README.md gives, and the one that it warns of.

import halfscreen { Surface }
import random
import ./helpers/buffer { check_writes }
import ./helpers/generators { random_color, random_picture }
import ./helpers/one_tile { drawn, white_top_row }
import ./helpers/samples { distance, rect_at, row_of, steep }
import ./helpers/writes { Write, write_at }

test "a slow fade is never refused at a limit of 255, and its text stays exact" {
  fade = List.filled(200, write_at(0, 0, 8, 8, :tint(0, 4)))
  writes = [write_at(0, 0, 8, 8, :picture(steep())), white_top_row()] + fade
  expect check_writes(8, 8, 255, 0, writes) == 0

  var surface = drawn(writes, error_limit: 255)
  expect row_of(surface, 0) == List.filled(8, u32(0x1f_1f1f))
  surface.fill(rect_at(0, 0, 8, 8), 0)
  expect surface.error_at(0, 0) == 0
}

fn faded(picture: List<u32>, color: u32, opacity: u8) -> Surface {
  fade = List.filled(200, write_at(0, 0, 8, 8, :tint(color, opacity)))
  drawn([write_at(0, 0, 8, 8, :picture(picture))] + fade, error_limit: 255)
}

test "a very light fade stalls on a sharp picture, and a stronger one gets there" {
  expect faded(steep(), 0, 8).pixel(7, 7) == 0xf8_f800
  expect faded(steep(), 0, 32).pixel(7, 7) == 0x03_0300
}

test "a fade at 32 gets close to black or white, and one at 64 to any color" (seed: u32) {
  set_time_limit(120s)
  var rng = random.new(seed)
  picture = random_picture(edit rng, 64)
  for (color, opacity) in [(u32(0), 32), (0xff_ffff, 32), (random_color(edit rng), 64)] {
    surface = faded(picture, color, u8(opacity))
    for y in 0..8 {
      expect row_of(surface, y).all(shown => distance(shown, color) <= 8)
    }
  }
}

test "a fade that draws its picture again for each tint needs no pool at a limit of 16" {
  color = u32(each(0, 0x33_66ff))
  var writes = List<Write>()
  for opacity in 0..=255 {
    writes.push(write_at(0, 0, 8, 8, :picture(steep())))
    writes.push(write_at(0, 0, 8, 8, :tint(color, u8(opacity))))
  }

  expect check_writes(8, 8, 16, 0, writes) == 0
}
