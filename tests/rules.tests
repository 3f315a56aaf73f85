// Makes random calls, and checks the rules in NOTES.md after each one against a full-color buffer.

import halfscreen { Options, Rect, Surface }
import random
import ./helpers/buffer { Buffer, check_steps, check_writes, expect_within_limits }
import ./helpers/generators {
  random_bounds, random_color, random_opacity, random_picture, random_write, uneven_photo,
}
import ./helpers/scenes { Scene }
import ./helpers/writes { Drawing, Letter, Step, Write, draw }

fn run_writes(seed: Int, error_limit: u8, overflow_tiles: Size) -> Int {
  var rng = random.new(seed)
  (width, height) = (1 + rng.below(26), 1 + rng.below(18))
  writes = List.filled_by(30, _ => random_write(edit rng, width, height))
  check_writes(width, height, error_limit, overflow_tiles, writes)
}

test "every write follows the rules, at any limit and with any pool" {
  set_time_limit(120s)
  error_limit = u8(each(0, 1, 3, 4, 8, 12, 16, 255))
  overflow_tiles = each(0, 1, 3)
  var refused = 0
  for run in 0..40 {
    refused += run_writes(
      1000 * Int(error_limit) + 100 * overflow_tiles + run,
      error_limit,
      overflow_tiles,
    )
  }

  // Make sure that refusals are tried too.
  if error_limit < 8 and overflow_tiles == 0 { expect refused > 0 }
}

// A strip is 64 pixels wide, and these surfaces have room for one or two and part of another.
test "every write follows the rules on a surface that's wider than a strip" {
  set_time_limit(120s)
  (error_limit, overflow_tiles) = (u8(each(0, 4, 8, 16, 40)), each(0, 5, 60))
  for run in 0..4 {
    var rng = random.new(1000 * Int(error_limit) + 10 * overflow_tiles + run)
    scene = Scene { ..Scene(edit rng), width: 73 + rng.below(80), height: 9 + rng.below(16) }
    writes = List.filled_by(25, _ => scene.next_write(edit rng))
    _ = check_writes(scene.width, scene.height, error_limit, overflow_tiles, writes)
  }
}

test "the rules hold while the limit goes up and down" (seed: u32) {
  set_time_limit(120s)
  var rng = random.new(seed)
  scene = Scene { ..Scene(edit rng), width: 1 + rng.below(40), height: 1 + rng.below(20) }
  _ = check_steps(scene.width, scene.height, 0, rng.below(16), scene.steps(30, edit rng))
}

test "at a limit of 255, no amount of wear sends a tile to the pool or keeps it there" (seed: u32) {
  set_time_limit(120s)
  var rng = random.new(seed)
  width = 1 + rng.below(if rng.chance(0.8) { 24 } else { 90 })
  scene = Scene { ..Scene(edit rng), width, height: 1 + rng.below(16) }
  var steps = scene.wearing_writes(edit rng).map(write => Step.write(write))
  steps.insert(rng.below(steps.size), :limit(255))
  _ = check_steps(scene.width, scene.height, u8(240 + rng.below(16)), rng.below(16), steps)
}

// Faint glyphs barely change a pixel, so rounding keeps undoing them and the real error climbs as
// fast as it can. The writes above seldom come near the reported error.
test "the reported error keeps up with faint glyphs that are drawn and moved about" (seed: u32) {
  var rng = random.new(seed)
  var surface = Surface(16, 8, Options { error_limit: u8(each(16, 40, 255)), overflow_tiles: 2 })
  var truth = Buffer.of(surface)
  for step in 0..25 {
    bounds = Rect {
      x: rng.below(12),
      y: rng.below(6),
      width: 1 + rng.below(5),
      height: 1 + rng.below(5),
    }

    coverage = List.filled(bounds.width * bounds.height, u8(7))
    write = if step == 0 {
      photo = List.filled_by(16 * 8, _ => random_color(edit rng))
      Write { bounds: Rect { x: 0, y: 0, width: 16, height: 8 }, drawing: :picture(photo) }
    } else if rng.chance(0.2) {
      Write { bounds, drawing: :copy_of(rng.below(12), rng.below(6)) }
    } else {
      Write {
        bounds,
        drawing: :glyph(Letter { coverage, is_smooth: true, color: 0, background: none }),
      }
    }

    draw(edit surface, write)
    truth = truth.after(write)
    expect_within_limits(surface, truth)
  }
}

// A scroll by part of a tile works out the error of 8 tiles at once, in a way of its own.
test "the reported error keeps up with faint glyphs on a wide photograph that scrolls" (seed: u32) {
  set_time_limit(120s)
  var rng = random.new(seed)
  (width, height) = (73 + rng.below(16), 24)
  var writes: List<Write> = [uneven_photo(edit rng, width, height)]
  for _ in 0..5 {
    for _ in 0..1 + rng.below(3) {
      bounds = Rect {
        x: rng.below(width / 2),
        y: rng.below(height),
        width: 1 + rng.below(width),
        height: 1 + rng.below(12),
      }

      coverage = List.filled(bounds.width * bounds.height, u8(1 + rng.below(9)))
      letter = Letter { coverage, is_smooth: true, color: 0, background: none }
      writes.push(Write { bounds, drawing: :glyph(letter) })
    }

    scroll: Drawing = :copy_of(rng.below(19) - 9, rng.below(9) - 4)
    writes.push(Write { bounds: Rect { x: 0, y: 0, width, height }, drawing: scroll })
  }

  _ = check_writes(width, height, u8([12, 16, 40, 255][rng.below(4)]), rng.below(34), writes)
}

// A smooth glyph that leaves out the pixels that already have a layer of one on a picture.
fn first_layer(edit rng: random.Rng, truth: Buffer, bounds: Rect, color: u32) -> Drawing {
  coverage = List.filled_by(bounds.width * bounds.height, i => {
    under = truth.get(bounds.x + i % bounds.width, bounds.y + i / bounds.width)
    if (under?.max_error else 0) > 8 or rng.chance(0.6) { u8(0) } else { u8(rng.below(256)) }
  })

  :glyph(Letter { coverage, is_smooth: true, color, background: none })
}

// There's only one exact color, so nothing but its error could send a tile to the pool.
test "one layer of smooth text on a photograph needs no pool, at a limit of 16" (seed: u32) {
  set_time_limit(120s)
  var rng = random.new(seed)
  (width, height) = (1 + rng.below(if rng.chance(0.8) { 24 } else { 90 }), 1 + rng.below(24))
  color = random_color(edit rng)
  var writes: List<Write> = [uneven_photo(edit rng, width, height)]
  var truth = Buffer.of(Surface(width, height)).after(writes[0])
  for _ in 0..20 {
    bounds = random_bounds(edit rng, width, height)
    drawing: Drawing = match rng.below(8) {
      0 => :fill(color)
      1 | 2 => :picture(random_picture(edit rng, bounds.width * bounds.height))
      3 | 4 => :copy_of(bounds.x + rng.below(19) - 9, bounds.y + rng.below(19) - 9)
      else => first_layer(edit rng, truth, bounds, color)
    }

    write = Write { bounds, drawing }
    truth = truth.after(write)
    writes.push(write)
  }

  expect check_writes(width, height, 16, 0, writes) == 0
}

// Neither write is laid on a pixel that already has a layer, but they come right up to each other.
test "one layer of tints and see-through pictures on a photograph needs no pool" (seed: u32) {
  set_time_limit(120s)
  var rng = random.new(seed)
  (width, height) = (1 + rng.below(if rng.chance(0.8) { 24 } else { 90 }), 1 + rng.below(24))
  var writes: List<Write> = [uneven_photo(edit rng, width, height)]
  var truth = Buffer.of(Surface(width, height)).after(writes[0])
  for _ in 0..12 {
    bounds = random_bounds(edit rng, width, height)
    is_bare = List.filled_by(bounds.width * bounds.height, i => {
      (truth.get(bounds.x + i % bounds.width, bounds.y + i / bounds.width)?.max_error else 0) <= 8
    })

    drawing: Drawing = match rng.below(4) {
      0 => :copy_of(bounds.x + rng.below(19) - 9, bounds.y + rng.below(19) - 9)
      1 | 2 if not is_bare.has(false) => :tint(random_color(edit rng), u8(rng.below(255)))
      else => {
        colors = is_bare.map(bare => {
          opacity = if bare { random_opacity(edit rng) } else { 255 * u8(rng.below(2)) }
          (u32(opacity) << 24) | random_color(edit rng)
        })

        :see_through(colors, 255)
      }
    }

    write = Write { bounds, drawing }
    truth = truth.after(write)
    writes.push(write)
  }

  expect check_writes(width, height, 16, 0, writes) == 0
}

// Faint tints bring the real error near the reported one, so a tint that hid too much would show.
test "the reported error keeps up with faint tints, and with a strong one after them" (seed: u32) {
  set_time_limit(120s)
  var rng = random.new(seed)
  var writes: List<Write> = [uneven_photo(edit rng, 16, 8)]
  for _ in 0..25 {
    bounds = Rect { x: rng.below(12) - 4, y: rng.below(6) - 4, width: 12, height: 10 }
    opacity = u8(if rng.chance(0.8) { 7 } else { rng.below(255) })
    drawing: Drawing = if rng.chance(0.1) {
      :copy_of(rng.below(12), rng.below(6))
    } else {
      :tint(0, opacity)
    }

    writes.push(Write { bounds, drawing })
  }

  expect check_writes(16, 8, u8([24, 40, 255][rng.below(3)]), 2, writes) == 0
}
