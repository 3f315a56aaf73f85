// A full-color buffer, and the checks of a surface against it after each call. They're the rules in
// NOTES.md. This uses only what the package's users can, and has to share no code with it.

import halfscreen { LimitTooLow, Options, OverflowFull, Rect, Surface }
import ./samples { distance, pixels_of }
import ./writes { Letter, Step, Write, draw }

// `max_error` is what the pixel is promised, whatever the surface's limit is.
pub data Pixel { color: u32, max_error: Int }

pub data Buffer { width: Size, height: Size, pixels: List<Pixel> }

pub fn Buffer.of(surface: Surface) -> Buffer {
  pixels = pixels_of(surface).map(color => Pixel { color, max_error: 0 })
  Buffer { width: surface.width(), height: surface.height(), pixels }
}

fn covers(bounds: Rect, x: Int, y: Int) -> Bool {
  bounds.x <= x < bounds.x + bounds.width and bounds.y <= y < bounds.y + bounds.height
}

// Whether the write has a pixel here that isn't clear.
fn marks(write: Write, x: Int, y: Int) -> Bool {
  bounds = write.bounds
  covers(bounds, x, y) and match write.drawing {
    :see_through(colors, overall) => {
      opacity_of(colors[(y - bounds.y) * bounds.width + x - bounds.x], overall) > 0
    }
    :tint(_, opacity) => opacity > 0
    else => true
  }
}

fn opacity_of(color: u32, overall: Int) -> Int { (2 * Int(color >> 24) * overall + 255) / 510 }

pub fn Buffer.after(self, write: Write) -> Buffer {
  bounds = write.bounds
  pixels = List.filled_by(@pixels.size, i => {
    (x, y) = (i % @width, i / @width)
    if not covers(bounds, x, y) { return @pixels[i] }

    at = (y - bounds.y) * bounds.width + x - bounds.x
    match write.drawing {
      :fill(color) => Pixel { color, max_error: 0 }
      :picture(colors) => Pixel { color: colors[at], max_error: 8 }
      :glyph(letter) => lettered(@pixels[i], letter, letter.coverage[at])
      :copy_of(left, top) => @get(left + x - bounds.x, top + y - bounds.y) else @pixels[i]
      :see_through(colors, opacity) => seen_through(@pixels[i], colors[at], opacity)
      :tint(color, opacity) => tinted(@pixels[i], color, opacity)
    }
  })

  Buffer { ..self, pixels }
}

pub fn Buffer.get(self, x: Int, y: Int) -> Pixel? {
  if 0 <= x < @width and 0 <= y < @height { @pixels[y * @width + x] } else { none }
}

fn lettered(pixel: Pixel, letter: Letter, coverage: Int) -> Pixel {
  under = if letter.background is some(color) { Pixel { color, max_error: 0 } } else { pixel }
  if coverage == 0 { return under }
  if coverage == 255 { return Pixel { color: letter.color, max_error: 0 } }
  blended(under, letter.color, coverage)
}

fn seen_through(pixel: Pixel, color: u32, overall: Int) -> Pixel {
  match opacity_of(color, overall) {
    0 => pixel
    255 => Pixel { color: color % (1 << 24), max_error: 8 }
    opacity => blended(pixel, color, opacity)
  }
}

fn tinted(pixel: Pixel, color: u32, opacity: Int) -> Pixel {
  if opacity == 0 { return pixel }

  mixed = blended(pixel, color, opacity)
  if opacity == 255 or pixel.max_error == 0 { Pixel { ..mixed, max_error: 0 } } else { mixed }
}

fn blended(under: Pixel, over: u32, opacity: Int) -> Pixel {
  var color = 0
  for unit in [1, 256, 65536] {
    (old_value, new_value) = (Int(under.color) / unit % 256, Int(over) / unit % 256)
    color += (new_value * opacity + old_value * (255 - opacity) + 127) / 255 * unit
  }

  Pixel { color: u32(color), max_error: under.max_error + 8 }
}

// The positions in `pixels` of each tile's pixels.
fn Buffer.tiles(self) -> List<List<Int>> {
  List.filled_by(@pixels.size, i => i).group_by(i => (i % @width / 8, i / @width / 8)).values()
}

fn Buffer.colors(self, tile: [Int]) -> List<u32> { tile.map(i => @pixels[i].color) }

pub fn expect_within_limits(surface: Surface, truth: Buffer) {
  shown = Buffer.of(surface)
  for i, pixel in truth.pixels {
    reported = surface.error_at(i % truth.width, i / truth.width) else panic("it's on the surface")
    expect distance(shown.pixels[i].color, pixel.color) <= min(pixel.max_error, Int(reported))
    expect reported <= surface.error_limit
  }

  // A tile's error is down to its own pixels, and not to any that it once had or was beside.
  for tile in truth.tiles() {
    most = tile.map(i => truth.pixels[i].max_error).max() else panic("a tile has pixels")
    reported = surface.error_at(tile[0] % truth.width, tile[0] / truth.width)
    if most <= 8 { expect (try reported) <= most }
  }
}

fn expect_tiles_follow_rules(before: Surface, write: Write, after: Surface) {
  (old_shown, shown) = (Buffer.of(before), Buffer.of(after))
  wanted = old_shown.after(write)
  var many_colored = 0
  for tile in shown.tiles() {
    (x, y) = (tile[0] % shown.width, tile[0] / shown.width)
    if not tile.any(i => marks(write, i % shown.width, i / shown.width)) {
      expect shown.colors(tile) == old_shown.colors(tile)
      expect after.error_at(x, y) == before.error_at(x, y)
    }

    if write.drawing is :see_through(_, _) | :tint(_, _) {
      expect (try after.error_at(x, y)) <= Int(try before.error_at(x, y)) + 8
    }

    if Set.of(wanted.colors(tile)).size <= 16 {
      expect shown.colors(tile) == wanted.colors(tile)
    } else {
      many_colored += 1
    }
  }

  expect after.overflow_used() <= many_colored
  expect after.memory_bytes() == before.memory_bytes()
}

// No pixel can be out by more than 255, so at that limit a tile is in the pool only if it has more
// fill and solid text colors than README.md gives it room for.
fn expect_no_slot_for_error(surface: Surface, truth: Buffer) {
  if surface.error_limit < 255 { return }

  overfull = truth.tiles().count(tile => {
    exact = truth.colors(tile.filter(i => truth.pixels[i].max_error == 0))
    Set.of(exact).size > min(16, exact.size.ceil_div(3))
  })

  expect surface.overflow_used() <= overfull
}

fn check_new_limit(edit surface: Surface, limit: u8) {
  (before, old_shown) = (surface, Buffer.of(surface))
  corners = old_shown.tiles().map(tile => (tile[0] % old_shown.width, tile[0] / old_shown.width))
  worst = corners.filter_map(((x, y)) => before.error_at(x, y)).max() else 0
  if limit < worst {
    expect surface.set_error_limit(limit) fails LimitTooLow { lowest } and lowest == worst
    expect surface == before
    return
  }

  surface.set_error_limit(limit)
  expect surface.error_limit == limit and surface.memory_bytes() == before.memory_bytes()
  if limit == before.error_limit { expect surface == before }

  // Only a tile that leaves the pool may look different.
  shown = Buffer.of(surface)
  changed = shown.tiles().count(tile => shown.colors(tile) != old_shown.colors(tile))
  expect changed <= before.overflow_used() - surface.overflow_used()

  // Copying the surface onto itself packs each tile in the pool again, and finds no slot to free.
  var repacked = copy surface
  repacked.copy_rect(Rect { x: 0, y: 0, width: shown.width, height: shown.height }, 0, 0)
  expect repacked.overflow_used() == surface.overflow_used()
}

// Returns how many of the writes were refused.
pub fn check_writes(
  width: Size,
  height: Size,
  error_limit: u8,
  overflow_tiles: Size,
  writes: [Write],
) -> Int {
  check_steps(width, height, error_limit, overflow_tiles, writes.map(write => Step.write(write)))
}

pub fn check_steps(
  width: Size,
  height: Size,
  error_limit: u8,
  overflow_tiles: Size,
  steps: [Step],
) -> Int {
  var surface = Surface(width, height, Options { error_limit, overflow_tiles })
  var truth = Buffer.of(surface), refused = 0

  // This one has a slot for every tile, so it shows how many a write really needs.
  var roomy = Surface(width, height, Options { error_limit, overflow_tiles: truth.tiles().size })
  for step in steps {
    write = match step {
      :write(next) => next
      :limit(limit) => {
        check_new_limit(edit surface, limit)
        check_new_limit(edit roomy, limit)
        expect_within_limits(surface, truth)
        expect_no_slot_for_error(surface, truth)
        continue
      }
    }

    before = surface
    var trial = copy roomy
    draw(edit trial, write) catch e { panic("{e}") }
    wanted = truth.after(write)
    expect_no_slot_for_error(trial, wanted)
    draw(edit surface, write) catch OverflowFull(full) {
      expect surface == before
      expect full.free == overflow_tiles - surface.overflow_used() and full.needed > full.free
      growth = trial.overflow_used() - roomy.overflow_used()
      if write.drawing is :copy_of(_, _) {
        // It may need a slot for each tile that it brings into the pool.
        expect growth <= full.needed <= trial.overflow_used()
      } else {
        expect full.needed == growth
      }

      refused += 1
      continue
    }

    roomy = trial
    truth = wanted
    expect Buffer.of(surface) == Buffer.of(roomy)
      and surface.overflow_used() == roomy.overflow_used()
    expect_within_limits(surface, truth)
    expect_tiles_follow_rules(before, write, surface)
  }

  refused
}
