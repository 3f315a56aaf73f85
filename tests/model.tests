// Checks the rules in NOTES.md after each of a series of random writes, against a plain full-color
// buffer. It uses only what the package's users can.

import halfscreen { Glyph, LimitTooLow, Options, OverflowFull, Picture, Rect, Surface }
import random
import ./helpers/samples { distance, pixels_of }
import ./scenes { Scene }

pub data Letter { coverage: List<u8>, is_smooth: Bool, color: u32, background: u32? }

pub type Drawing =
  | fill(u32)
  | picture(List<u32>)
  | glyph(Letter)
  | copy_of(x: Int, y: Int)
  | see_through(List<u32>, opacity: u8)
  | tint(u32, opacity: u8)

pub data Write { bounds: Rect, drawing: Drawing }

pub type Step = write(Write) | limit(u8)

// `max_error` is what the pixel is promised, whatever the surface's limit is.
data Pixel { color: u32, max_error: Int }

data Buffer { width: Size, height: Size, pixels: List<Pixel> }

fn covers(bounds: Rect, x: Int, y: Int) -> Bool {
  bounds.x <= x < bounds.x + bounds.width and bounds.y <= y < bounds.y + bounds.height
}

// Whether the write has a pixel here that isn't clear.
fn marks(write: Write, x: Int, y: Int) -> Bool {
  bounds = write.bounds
  covers(bounds, x, y) and match write.drawing {
    :see_through(colors, overall) => {
      opacity_of(colors[(y - bounds.y) * bounds.width + x - bounds.x], overall) > 0
    }
    :tint(_, opacity) => opacity > 0
    else => true
  }
}

fn opacity_of(color: u32, overall: Int) -> Int { (2 * Int(color >> 24) * overall + 255) / 510 }

fn Buffer.after(self, write: Write) -> Buffer {
  bounds = write.bounds
  pixels = List.filled_by(@pixels.size, i => {
    (x, y) = (i % @width, i / @width)
    if not covers(bounds, x, y) { return @pixels[i] }

    at = (y - bounds.y) * bounds.width + x - bounds.x
    match write.drawing {
      :fill(color) => Pixel { color, max_error: 0 }
      :picture(colors) => Pixel { color: colors[at], max_error: 8 }
      :glyph(letter) => lettered(@pixels[i], letter, letter.coverage[at])
      :copy_of(left, top) => @get(left + x - bounds.x, top + y - bounds.y) else @pixels[i]
      :see_through(colors, opacity) => seen_through(@pixels[i], colors[at], opacity)
      :tint(color, opacity) => tinted(@pixels[i], color, opacity)
    }
  })

  Buffer { ..self, pixels }
}

fn Buffer.get(self, x: Int, y: Int) -> Pixel? {
  if 0 <= x < @width and 0 <= y < @height { @pixels[y * @width + x] } else { none }
}

fn lettered(pixel: Pixel, letter: Letter, coverage: Int) -> Pixel {
  under = if letter.background is some(color) { Pixel { color, max_error: 0 } } else { pixel }
  if coverage == 0 { return under }
  if coverage == 255 { return Pixel { color: letter.color, max_error: 0 } }
  blended(under, letter.color, coverage)
}

fn seen_through(pixel: Pixel, color: u32, overall: Int) -> Pixel {
  match opacity_of(color, overall) {
    0 => pixel
    255 => Pixel { color: color % (1 << 24), max_error: 8 }
    opacity => blended(pixel, color, opacity)
  }
}

fn tinted(pixel: Pixel, color: u32, opacity: Int) -> Pixel {
  if opacity == 0 { return pixel }

  mixed = blended(pixel, color, opacity)
  if opacity == 255 or pixel.max_error == 0 { Pixel { ..mixed, max_error: 0 } } else { mixed }
}

fn blended(under: Pixel, over: u32, opacity: Int) -> Pixel {
  var color = 0
  for unit in [1, 256, 65536] {
    (old_value, new_value) = (Int(under.color) / unit % 256, Int(over) / unit % 256)
    color += (new_value * opacity + old_value * (255 - opacity) + 127) / 255 * unit
  }

  Pixel { color: u32(color), max_error: under.max_error + 8 }
}

// The positions in `pixels` of each tile's pixels.
fn Buffer.tiles(self) -> List<List<Int>> {
  List.filled_by(@pixels.size, i => i).group_by(i => (i % @width / 8, i / @width / 8)).values()
}

fn Buffer.colors(self, tile: [Int]) -> List<u32> { tile.map(i => @pixels[i].color) }

fn Buffer.of(surface: Surface) -> Buffer {
  pixels = pixels_of(surface).map(color => Pixel { color, max_error: 0 })
  Buffer { width: surface.width(), height: surface.height(), pixels }
}

pub fn draw(edit surface: Surface, write: Write) {
  Rect { x, y, width, height } = write.bounds
  match write.drawing {
    :fill(color) => surface.fill(write.bounds, color)
    :picture(colors) => surface.draw_picture(x, y, Picture(colors, width, height))
    :copy_of(left, top) => surface.copy_rect(Rect { x: left, y: top, width, height }, x, y)
    :see_through(colors, opacity) => {
      surface.draw_see_through(x, y, Picture(colors, width, height), opacity)
    }
    :tint(color, opacity) => surface.tint(write.bounds, color, opacity)
    :glyph(Letter { coverage, is_smooth: true, color, background }) => {
      surface.draw_glyph(x, y, Glyph.smooth(coverage, width, height), color, background)
    }
    :glyph(Letter { coverage, is_smooth: false, color, background }) => {
      stride = (width + 7) / 8
      var bits = List.filled(stride * height, u8(0))
      for i, value in coverage {
        if value == 255 {
          bits[i / width * stride + i % width / 8] |= u8(128) >> (i % width % 8)
        }
      }

      surface.draw_glyph(x, y, Glyph.bitmap(bits, width, height), color, background)
    }
  }
}

pub fn random_color(edit rng: random.Rng) -> u32 { u32(rng.below(1 << 24)) }

// As often as not, it's at or beside a value where the rules change.
pub fn random_opacity(edit rng: random.Rng) -> u8 {
  u8(if rng.chance(0.5) { [0, 1, 127, 128, 254, 255][rng.below(6)] } else { rng.below(256) })
}

// Has few colors, or many that lie in a narrow or a wide range, or those on a flat background.
pub fn random_picture(edit rng: random.Rng, size: Size) -> List<u32> {
  spread = 2 << rng.below(8)
  low = rng.below(257 - spread) * 0x01_0101
  colors = List.filled_by(if rng.chance(0.3) { 1 + rng.below(20) } else { 200 }, _ => {
    u32(low + rng.below(spread) + 256 * rng.below(spread) + 65536 * rng.below(spread))
  })

  flat_share = if rng.chance(0.3) { 0.6 } else { 0.0 }
  List.filled_by(size, _ => colors[if rng.chance(flat_share) { 0 } else { rng.below(colors.size) }])
}

// Its pixels are clear, opaque or in between, in any proportions.
pub fn random_see_through(edit rng: random.Rng, size: Size) -> Drawing {
  (density, softness) = (if rng.chance(0.3) { 0.02 } else { rng.float() }, rng.float())
  var colors = random_picture(edit rng, size)
  for edit color in colors {
    if rng.chance(density) {
      color |= u32(if rng.chance(softness) { random_opacity(edit rng) } else { 255 }) << 24
    }
  }

  :see_through(colors, if rng.chance(0.6) { 255 } else { random_opacity(edit rng) })
}

pub fn random_letter(edit rng: random.Rng, size: Size) -> Letter {
  is_smooth = rng.chance(0.6)
  (density, softness) = (rng.float(), if is_smooth { rng.float() } else { 0.0 })
  coverage = List.filled_by(size, _ => {
    if not rng.chance(density) {
      u8(0)
    } else if rng.chance(softness) {
      u8(rng.below(256))
    } else {
      u8(255)
    }
  })

  background = if rng.chance(0.2) { some(random_color(edit rng)) } else { none }
  Letter { coverage, is_smooth, color: random_color(edit rng), background }
}

fn random_bounds(edit rng: random.Rng, width: Size, height: Size) -> Rect {
  (x, y) = (rng.below(width + 3) - 3, rng.below(height + 3) - 3)
  match rng.below(4) {
    0 => Rect { x, y, width: 1 + rng.below(2), height: 1 + rng.below(2) }
    1 => Rect { x: x / 8 * 8, y: y / 8 * 8, width: 8 * rng.below(4), height: 8 * rng.below(3) }
    else => Rect { x, y, width: rng.below(24), height: rng.below(18) }
  }
}

fn random_write(edit rng: random.Rng, width: Size, height: Size) -> Write {
  bounds = random_bounds(edit rng, width, height)
  size = bounds.width * bounds.height
  drawing: Drawing = match rng.below(9) {
    0 => :fill(random_color(edit rng))
    1 | 2 => :glyph(random_letter(edit rng, size))
    3 | 4 => {
      from = random_bounds(edit rng, width, height)
      :copy_of(from.x, from.y)
    }
    5 => :tint(random_color(edit rng), random_opacity(edit rng))
    6 => random_see_through(edit rng, size)
    else => :picture(random_picture(edit rng, size))
  }

  Write { bounds, drawing }
}

fn expect_within_limits(surface: Surface, truth: Buffer) {
  shown = Buffer.of(surface)
  for i, pixel in truth.pixels {
    reported = surface.error_at(i % truth.width, i / truth.width) else panic("it's on the surface")
    expect distance(shown.pixels[i].color, pixel.color) <= min(pixel.max_error, Int(reported))
    expect reported <= surface.error_limit
  }

  // A tile's error is down to its own pixels, and not to any that it once had or was beside.
  for tile in truth.tiles() {
    most = tile.map(i => truth.pixels[i].max_error).max() else panic("a tile has pixels")
    reported = surface.error_at(tile[0] % truth.width, tile[0] / truth.width)
    if most <= 8 { expect (try reported) <= most }
  }
}

fn expect_tiles_follow_rules(before: Surface, write: Write, after: Surface) {
  (old_shown, shown) = (Buffer.of(before), Buffer.of(after))
  wanted = old_shown.after(write)
  var many_colored = 0
  for tile in shown.tiles() {
    (x, y) = (tile[0] % shown.width, tile[0] / shown.width)
    if not tile.any(i => marks(write, i % shown.width, i / shown.width)) {
      expect shown.colors(tile) == old_shown.colors(tile)
      expect after.error_at(x, y) == before.error_at(x, y)
    }

    if write.drawing is :see_through(_, _) | :tint(_, _) {
      expect (try after.error_at(x, y)) <= Int(try before.error_at(x, y)) + 8
    }

    if Set.of(wanted.colors(tile)).size <= 16 {
      expect shown.colors(tile) == wanted.colors(tile)
    } else {
      many_colored += 1
    }
  }

  expect after.overflow_used() <= many_colored
  expect after.memory_bytes() == before.memory_bytes()
}

// No pixel can be out by more than 255, so at that limit a tile is in the pool only if it has more
// fill and solid text colors than NOTES.md gives it room for.
fn expect_no_slot_for_error(surface: Surface, truth: Buffer) {
  if surface.error_limit < 255 { return }

  overfull = truth.tiles().count(tile => {
    exact = truth.colors(tile.filter(i => truth.pixels[i].max_error == 0))
    Set.of(exact).size > min(16, exact.size.ceil_div(3))
  })

  expect surface.overflow_used() <= overfull
}

fn check_new_limit(edit surface: Surface, limit: u8) {
  (before, old_shown) = (surface, Buffer.of(surface))
  corners = old_shown.tiles().map(tile => (tile[0] % old_shown.width, tile[0] / old_shown.width))
  worst = corners.filter_map(((x, y)) => before.error_at(x, y)).max() else 0
  if limit < worst {
    expect surface.set_error_limit(limit) fails LimitTooLow { lowest } and lowest == worst
    expect surface == before
    return
  }

  surface.set_error_limit(limit)
  expect surface.error_limit == limit and surface.memory_bytes() == before.memory_bytes()
  if limit == before.error_limit { expect surface == before }

  // Only a tile that leaves the pool may look different.
  shown = Buffer.of(surface)
  changed = shown.tiles().count(tile => shown.colors(tile) != old_shown.colors(tile))
  expect changed <= before.overflow_used() - surface.overflow_used()

  // Copying the surface onto itself packs each tile in the pool again, and finds no slot to free.
  var repacked = copy surface
  repacked.copy_rect(Rect { x: 0, y: 0, width: shown.width, height: shown.height }, 0, 0)
  expect repacked.overflow_used() == surface.overflow_used()
}

// Returns how many of the writes were refused.
pub fn check_writes(
  width: Size,
  height: Size,
  error_limit: u8,
  overflow_tiles: Size,
  writes: [Write],
) -> Int {
  check_steps(width, height, error_limit, overflow_tiles, writes.map(write => Step.write(write)))
}

fn check_steps(
  width: Size,
  height: Size,
  error_limit: u8,
  overflow_tiles: Size,
  steps: [Step],
) -> Int {
  var surface = Surface(width, height, Options { error_limit, overflow_tiles })
  var truth = Buffer.of(surface), refused = 0

  // This one has a slot for every tile, so it shows how many a write really needs.
  var roomy = Surface(width, height, Options { error_limit, overflow_tiles: truth.tiles().size })
  for step in steps {
    write = match step {
      :write(next) => next
      :limit(limit) => {
        check_new_limit(edit surface, limit)
        check_new_limit(edit roomy, limit)
        expect_within_limits(surface, truth)
        expect_no_slot_for_error(surface, truth)
        continue
      }
    }

    before = surface
    var trial = copy roomy
    draw(edit trial, write) catch e { panic("{e}") }
    wanted = truth.after(write)
    expect_no_slot_for_error(trial, wanted)
    draw(edit surface, write) catch OverflowFull(full) {
      expect surface == before
      expect full.free == overflow_tiles - surface.overflow_used() and full.needed > full.free
      growth = trial.overflow_used() - roomy.overflow_used()
      if write.drawing is :copy_of(_, _) {
        // It may need a slot for each tile that it brings into the pool.
        expect growth <= full.needed <= trial.overflow_used()
      } else {
        expect full.needed == growth
      }

      refused += 1
      continue
    }

    roomy = trial
    truth = wanted
    expect Buffer.of(surface) == Buffer.of(roomy)
      and surface.overflow_used() == roomy.overflow_used()
    expect_within_limits(surface, truth)
    expect_tiles_follow_rules(before, write, surface)
  }

  refused
}

fn run_writes(seed: Int, error_limit: u8, overflow_tiles: Size) -> Int {
  var rng = random.new(seed)
  (width, height) = (1 + rng.below(26), 1 + rng.below(18))
  writes = List.filled_by(30, _ => random_write(edit rng, width, height))
  check_writes(width, height, error_limit, overflow_tiles, writes)
}

test "every write follows the rules, at any limit and with any pool" {
  set_time_limit(120s)
  error_limit = u8(each(0, 1, 3, 4, 8, 12, 16, 255))
  overflow_tiles = each(0, 1, 3)
  var refused = 0
  for run in 0..40 {
    refused += run_writes(
      1000 * Int(error_limit) + 100 * overflow_tiles + run,
      error_limit,
      overflow_tiles,
    )
  }

  // Make sure that refusals are tried too.
  if error_limit < 8 and overflow_tiles == 0 { expect refused > 0 }
}

// A strip is 64 pixels wide, and these surfaces have room for one or two and part of another.
test "every write follows the rules on a surface that's wider than a strip" {
  set_time_limit(120s)
  (error_limit, overflow_tiles) = (u8(each(0, 4, 8, 16, 40)), each(0, 5, 60))
  for run in 0..4 {
    var rng = random.new(1000 * Int(error_limit) + 10 * overflow_tiles + run)
    scene = Scene { ..Scene(edit rng), width: 73 + rng.below(80), height: 9 + rng.below(16) }
    writes = List.filled_by(25, _ => scene.next_write(edit rng))
    _ = check_writes(scene.width, scene.height, error_limit, overflow_tiles, writes)
  }
}

test "the rules hold while the limit goes up and down" (seed: u32) {
  set_time_limit(120s)
  var rng = random.new(seed)
  scene = Scene { ..Scene(edit rng), width: 1 + rng.below(40), height: 1 + rng.below(20) }
  _ = check_steps(scene.width, scene.height, 0, rng.below(16), scene.steps(30, edit rng))
}

test "at a limit of 255, no amount of wear sends a tile to the pool or keeps it there" (seed: u32) {
  set_time_limit(120s)
  var rng = random.new(seed)
  width = 1 + rng.below(if rng.chance(0.8) { 24 } else { 90 })
  scene = Scene { ..Scene(edit rng), width, height: 1 + rng.below(16) }
  var steps = scene.wearing_writes(edit rng).map(write => Step.write(write))
  steps.insert(rng.below(steps.size), :limit(255))
  _ = check_steps(scene.width, scene.height, u8(240 + rng.below(16)), rng.below(16), steps)
}

// Faint glyphs barely change a pixel, so rounding keeps undoing them and the real error climbs as
// fast as it can. The writes above seldom come near the reported error.
test "the reported error keeps up with faint glyphs that are drawn and moved about" (seed: u32) {
  var rng = random.new(seed)
  var surface = Surface(16, 8, Options { error_limit: u8(each(16, 40, 255)), overflow_tiles: 2 })
  var truth = Buffer.of(surface)
  for step in 0..25 {
    bounds = Rect {
      x: rng.below(12),
      y: rng.below(6),
      width: 1 + rng.below(5),
      height: 1 + rng.below(5),
    }

    coverage = List.filled(bounds.width * bounds.height, u8(7))
    write = if step == 0 {
      photo = List.filled_by(16 * 8, _ => random_color(edit rng))
      Write { bounds: Rect { x: 0, y: 0, width: 16, height: 8 }, drawing: :picture(photo) }
    } else if rng.chance(0.2) {
      Write { bounds, drawing: :copy_of(rng.below(12), rng.below(6)) }
    } else {
      Write {
        bounds,
        drawing: :glyph(Letter { coverage, is_smooth: true, color: 0, background: none }),
      }
    }

    draw(edit surface, write)
    truth = truth.after(write)
    expect_within_limits(surface, truth)
  }
}

// Its contrast changes from tile to tile, so that neighbors are rounded to different grains.
pub fn uneven_photo(edit rng: random.Rng, width: Size, height: Size) -> Write {
  spreads = List.filled_by(width.ceil_div(8) * height.ceil_div(8), _ => 16 << rng.below(5))
  pixels = List.filled_by(width * height, i => {
    spread = spreads[i / width / 8 * width.ceil_div(8) + i % width / 8]
    0xff_ffff - (random_color(edit rng) & (u32(spread - 1) * 0x01_0101))
  })

  Write { bounds: Rect { x: 0, y: 0, width, height }, drawing: :picture(pixels) }
}

// A scroll by part of a tile works out the error of 8 tiles at once, in a way of its own.
test "the reported error keeps up with faint glyphs on a wide photograph that scrolls" (seed: u32) {
  set_time_limit(120s)
  var rng = random.new(seed)
  (width, height) = (73 + rng.below(16), 24)
  var writes: List<Write> = [uneven_photo(edit rng, width, height)]
  for _ in 0..5 {
    for _ in 0..1 + rng.below(3) {
      bounds = Rect {
        x: rng.below(width / 2),
        y: rng.below(height),
        width: 1 + rng.below(width),
        height: 1 + rng.below(12),
      }

      coverage = List.filled(bounds.width * bounds.height, u8(1 + rng.below(9)))
      letter = Letter { coverage, is_smooth: true, color: 0, background: none }
      writes.push(Write { bounds, drawing: :glyph(letter) })
    }

    scroll: Drawing = :copy_of(rng.below(19) - 9, rng.below(9) - 4)
    writes.push(Write { bounds: Rect { x: 0, y: 0, width, height }, drawing: scroll })
  }

  _ = check_writes(width, height, u8([12, 16, 40, 255][rng.below(4)]), rng.below(34), writes)
}

// A smooth glyph that leaves out the pixels that already have a layer of one on a picture.
fn first_layer(edit rng: random.Rng, truth: Buffer, bounds: Rect, color: u32) -> Drawing {
  coverage = List.filled_by(bounds.width * bounds.height, i => {
    under = truth.get(bounds.x + i % bounds.width, bounds.y + i / bounds.width)
    if (under?.max_error else 0) > 8 or rng.chance(0.6) { u8(0) } else { u8(rng.below(256)) }
  })

  :glyph(Letter { coverage, is_smooth: true, color, background: none })
}

// There's only one exact color, so nothing but its error could send a tile to the pool.
test "one layer of smooth text on a photograph needs no pool, at a limit of 16" (seed: u32) {
  set_time_limit(120s)
  var rng = random.new(seed)
  (width, height) = (1 + rng.below(if rng.chance(0.8) { 24 } else { 90 }), 1 + rng.below(24))
  color = random_color(edit rng)
  var writes: List<Write> = [uneven_photo(edit rng, width, height)]
  var truth = Buffer.of(Surface(width, height)).after(writes[0])
  for _ in 0..20 {
    bounds = random_bounds(edit rng, width, height)
    drawing: Drawing = match rng.below(8) {
      0 => :fill(color)
      1 | 2 => :picture(random_picture(edit rng, bounds.width * bounds.height))
      3 | 4 => :copy_of(bounds.x + rng.below(19) - 9, bounds.y + rng.below(19) - 9)
      else => first_layer(edit rng, truth, bounds, color)
    }

    write = Write { bounds, drawing }
    truth = truth.after(write)
    writes.push(write)
  }

  expect check_writes(width, height, 16, 0, writes) == 0
}

// Neither write is laid on a pixel that already has a layer, but they come right up to each other.
test "one layer of tints and see-through pictures on a photograph needs no pool" (seed: u32) {
  set_time_limit(120s)
  var rng = random.new(seed)
  (width, height) = (1 + rng.below(if rng.chance(0.8) { 24 } else { 90 }), 1 + rng.below(24))
  var writes: List<Write> = [uneven_photo(edit rng, width, height)]
  var truth = Buffer.of(Surface(width, height)).after(writes[0])
  for _ in 0..12 {
    bounds = random_bounds(edit rng, width, height)
    is_bare = List.filled_by(bounds.width * bounds.height, i => {
      (truth.get(bounds.x + i % bounds.width, bounds.y + i / bounds.width)?.max_error else 0) <= 8
    })

    drawing: Drawing = match rng.below(4) {
      0 => :copy_of(bounds.x + rng.below(19) - 9, bounds.y + rng.below(19) - 9)
      1 | 2 if not is_bare.has(false) => :tint(random_color(edit rng), u8(rng.below(255)))
      else => {
        colors = is_bare.map(bare => {
          opacity = if bare { random_opacity(edit rng) } else { 255 * u8(rng.below(2)) }
          (u32(opacity) << 24) | random_color(edit rng)
        })

        :see_through(colors, 255)
      }
    }

    write = Write { bounds, drawing }
    truth = truth.after(write)
    writes.push(write)
  }

  expect check_writes(width, height, 16, 0, writes) == 0
}

// Faint tints bring the real error near the reported one, so a tint that hid too much would show.
test "the reported error keeps up with faint tints, and with a strong one after them" (seed: u32) {
  set_time_limit(120s)
  var rng = random.new(seed)
  var writes: List<Write> = [uneven_photo(edit rng, 16, 8)]
  for _ in 0..25 {
    bounds = Rect { x: rng.below(12) - 4, y: rng.below(6) - 4, width: 12, height: 10 }
    opacity = u8(if rng.chance(0.8) { 7 } else { rng.below(255) })
    drawing: Drawing = if rng.chance(0.1) {
      :copy_of(rng.below(12), rng.below(6))
    } else {
      :tint(0, opacity)
    }

    writes.push(Write { bounds, drawing })
  }

  expect check_writes(16, 8, u8([24, 40, 255][rng.below(3)]), 2, writes) == 0
}
