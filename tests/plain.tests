// Makes the same calls on a surface and on its plain version. After each one, they have to agree on
// every pixel, every tile's records, the free slots and any refusal.

import random
import ../halfscreen { LimitTooLow, Options, OverflowFull, Surface, plain_tile }
import ./helpers/plain_surface { PlainSurface }
import ./helpers/samples { noise }
import ./helpers/scenes { Scene }
import ./helpers/writes { Letter, Write, draw, write_at }

fn expect_same(surface: Surface, plain: PlainSurface, edit rng: random.Rng) {
  expect surface.overflow_capacity() - surface.overflow_used() == plain.free
  for y in 0..plain.height by 8 {
    for x in 0..plain.width by 8 {
      expect plain_tile(surface, x / 8, y / 8) == plain.tile_at(x, y)
      expect surface.error_at(x, y) == u8(plain.tile_at(x, y).wear.error)
    }
  }

  for y in 0..plain.height {
    left = if rng.chance(0.5) { 0 } else { rng.below(plain.width) }
    right = plain.width - if rng.chance(0.5) { 0 } else { rng.below(plain.width - left) }
    var row = List.filled(right - left, u32(0))
    surface.read_row(y, edit row, left)
    expect row == List.filled_by(row.size, i => {
      plain.tile_at(left + i, y).pixels[y % 8 * 8 + (left + i) % 8].color
    })

    expect surface.pixel(left, y) == row[0]
  }
}

// Returns false if both refuse the write.
fn draw_on_both(edit surface: Surface, edit plain: PlainSurface, write: Write) -> Bool {
  if plain.draw(write) is some(needed) {
    expect draw(edit surface, write) fails OverflowFull { needed: wanted, free }
      and wanted == needed
      and free == plain.free
    return false
  }

  draw(edit surface, write)
  true
}

// Returns how many of the writes were refused.
fn compare_writes(width: Size, height: Size, error_limit: u8, slots: Size, writes: [Write]) -> Int {
  var surface = Surface(width, height, Options { error_limit, overflow_tiles: slots })
  var plain = PlainSurface(width, height, error_limit, slots)
  var rng = random.new(width * height), refused = 0
  for write in writes {
    if not draw_on_both(edit surface, edit plain, write) { refused += 1 }
    expect_same(surface, plain, edit rng)
  }

  refused
}

fn compare_with_plain(seed: Int, error_limit: u8, overflow_tiles: Size) {
  var rng = random.new(seed)
  scene = Scene(edit rng)
  writes = List.filled_by(30, _ => scene.next_write(edit rng))
  _ = compare_writes(scene.width, scene.height, error_limit, overflow_tiles, writes)
}

test "every answer is the plain version's, at any limit and with any pool" {
  set_time_limit(120s)
  (error_limit, overflow_tiles) = (u8(each(0, 4, 8, 16, 40)), each(0, 2, 12, 100))
  for run in 0..6 {
    compare_with_plain(
      10_000 * Int(error_limit) + 10 * overflow_tiles + run,
      error_limit,
      overflow_tiles,
    )
  }
}

test "every answer is the plain version's, in generated scenes" (seed: u32, slots: u8) {
  set_time_limit(120s)
  compare_with_plain(seed, if seed % 3 == 0 { u8(seed % 29) } else { 16 }, slots % 40)
}

test "every answer is the plain version's, as the error nears 255" {
  set_time_limit(120s)
  (error_limit, slots) = (u8(each(248, 254, 255)), each(0, 100))
  for run in 0..8 {
    var rng = random.new(1000 * Int(error_limit) + slots + run)
    scene = Scene(edit rng)
    writes = scene.wearing_writes(edit rng)
    _ = compare_writes(scene.width, scene.height, error_limit, slots, writes)
  }
}

test "every answer is the plain version's, while the limit goes up and down" {
  set_time_limit(120s)
  slots = each(2, 12, 100)
  var refused = 0, lowered = 0, freed = 0
  for run in 0..40 {
    var rng = random.new(1000 * slots + run)
    scene = Scene(edit rng)
    var surface =
      Surface(scene.width, scene.height, Options { error_limit: 0, overflow_tiles: slots })
    var plain = PlainSurface(scene.width, scene.height, 0, slots)
    for step in scene.steps(40, edit rng) {
      (old_limit, old_free) = (plain.error_limit, plain.free)
      match step {
        :write(write) => _ = draw_on_both(edit surface, edit plain, write)
        :limit(limit) => if plain.set_error_limit(limit) is some(least) {
          expect surface.set_error_limit(limit) fails LimitTooLow { lowest } and lowest == least
          refused += 1
        } else {
          surface.set_error_limit(limit)
          lowered += Int(limit < old_limit)
          freed += plain.free - old_free
        }
      }

      expect surface.error_limit == plain.error_limit
      expect_same(surface, plain, edit rng)
    }
  }

  // Make sure that each thing that a new limit can do was tried.
  expect refused > 0 and lowered > 0 and freed > 0
}

fn photo_at(x: Int, width: Size, pixels: List<u32>) -> Write {
  write_at(x, 0, width, 8, :picture(pixels))
}

fn dot_at(x: Int, y: Int, color: u32) -> Write { write_at(x, y, 1, 1, :fill(color)) }

// Blends onto one pixel of the first tile's right half.
fn smudge() -> Write {
  letter = Letter { coverage: [9], is_smooth: true, color: 0, background: none }
  write_at(5, 5, 1, 1, :glyph(letter))
}

// Makes the third tile from the first one's right half and the second one's left half.
fn splice() -> Write { write_at(16, 0, 8, 8, :copy_of(4, 0)) }

test "a copy is refused if two tiles that each fit make one that doesn't" {
  many_colors = List.filled_by(16, i => dot_at(4 + i % 8, i / 8, u32(i + 1)))
  two_specks: List<Write> = [photo_at(0, 16, noise(128)), dot_at(7, 0, 1), dot_at(8, 0, 2)]
  faint = noise(64).map(color => color & 0x1f_1f1f)
  slack_beside_noise: List<Write> = [photo_at(0, 8, faint), smudge(), photo_at(8, 8, noise(64))]
  var writes: List<Write> = each(many_colors, two_specks, slack_beside_noise)
  expect compare_writes(24, 8, 8, 0, writes) == 0
  writes.push(splice())
  expect compare_writes(24, 8, 8, 0, writes) == 1
}

test "a copy of a photograph remembers where it was blended on" {
  expect compare_writes(24, 8, 16, 0, [photo_at(0, 16, noise(128)), smudge(), splice()]) == 0
}

test "a wide picture keeps a tile of 16 colors exact, though no two neighbors are alike" {
  pixels = List.filled_by(64 * 8, i => u32(8 * (i % 8 + i / 64 % 2 * 8)))
  expect compare_writes(64, 8, 16, 0, [photo_at(0, 64, pixels)]) == 0
}

test "a wide picture keeps a flat patch whose only run goes from one row to the next" {
  var pixels = noise(64 * 8)
  for (x, y) in [(7, 0), (0, 1), (3, 3), (5, 5)] { pixels[64 * y + x] = 0xff_ffff }
  expect compare_writes(64, 8, 16, 0, [photo_at(0, 64, pixels)]) == 0
}
