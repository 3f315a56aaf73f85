// The surface, written as plainly as can be, with nothing packed and no shortcuts. The real one has
// to give just the same answers. This shares no code with it, and has to stay that way.

import ./writes { Letter, Write }

pub data PlainPixel { color: u32, is_crisp: Bool, is_exact: Bool }

// These mean what the fields of block.stet's Wear do.
pub data PlainWear { error: Int = 0, grains: [Int; 3] = [0; 3], slack: Int = 0, loose: u64 = 0 }

pub data PlainTile { pixels: [PlainPixel; 64], wear: PlainWear, is_overflow: Bool = false }

pub data PlainSurface {
  width: Size,
  height: Size,
  error_limit: Int,
  free: Int,
  tiles: List<PlainTile>,
}

pub fn PlainSurface.new(width: Size, height: Size, error_limit: u8, slots: Size) -> PlainSurface {
  black = PlainTile { pixels: [solid(0); 64], wear: PlainWear {} }
  tiles = List.filled(width.ceil_div(8) * height.ceil_div(8), black)
  PlainSurface { width, height, error_limit, free: slots, tiles }
}

pub fn PlainSurface.tile_at(self, x: Int, y: Int) -> read PlainTile {
  @tiles[y / 8 * @width.ceil_div(8) + x / 8]
}

// Returns none if the write is made, and otherwise the number of free slots that it needs.
pub fn PlainSurface.draw(edit self, write: Write) -> Int? {
  bounds = write.bounds
  (is_copy, leftward, upward) = match write.drawing {
    :copy_of(x, y) => (true, bounds.x > x, bounds.y > y)
    else => (false, false, false)
  }

  (columns, rows) = (@width.ceil_div(8), @height.ceil_div(8))
  var tiles = @tiles, needed = 0, peak = 0
  for i in 0..tiles.size {
    column = if leftward { columns - 1 - i % columns } else { i % columns }
    row = if upward { rows - 1 - i / columns } else { i / columns }
    tile = @redrawn(8 * column, 8 * row, write) else continue
    needed += Int(tile.is_overflow) - Int(tiles[row * columns + column].is_overflow)
    peak = max(peak, needed)
    tiles[row * columns + column] = tile
  }

  wanted = if is_copy { peak } else { needed }
  if wanted > @free { return wanted }

  @tiles = tiles
  @free -= needed
  none
}

// Returns none if the limit is set, and otherwise the lowest one that could be.
pub fn PlainSurface.set_error_limit(edit self, error_limit: Int) -> Int? {
  lowest = @tiles.map(tile => tile.wear.error).max() else 0
  if error_limit < lowest { return lowest }

  @error_limit = error_limit
  for edit tile in @tiles {
    if tile.is_overflow and tile.compressed(error_limit) is some(packed) {
      tile = packed
      @free += 1
    }
  }

  none
}

fn solid(color: u32) -> PlainPixel { PlainPixel { color, is_crisp: true, is_exact: true } }
fn bit(i: Int) -> u64 { u64(1) << i }
fn value_of(color: u32, channel: Int) -> Int { Int(color >> (8 * channel)) % 256 }
fn PlainWear.rounding(self) -> Int { (1 << (@grains.max() else 0)) / 2 }
fn PlainSurface.has(self, x: Int, y: Int) -> Bool { 0 <= x < @width and 0 <= y < @height }

fn PlainSurface.is_drawn(self, x: Int, y: Int, write: Write) -> Bool {
  (across, down) = (x - write.bounds.x, y - write.bounds.y)
  if write.drawing is :copy_of(left, top) and not @has(left + across, top + down) { return false }
  0 <= across < write.bounds.width and 0 <= down < write.bounds.height and @has(x, y)
}

// What the tile whose first pixel is at (left, top) becomes, or none if the write misses it.
fn PlainSurface.redrawn(self, left: Int, top: Int, write: Write) -> PlainTile? {
  var drawn = List<Int>()
  for i in 0..64 {
    if @is_drawn(left + i % 8, top + i / 8, write) { drawn.push(i) }
  }

  if drawn.is_empty() { return none }

  var tile = copy @tile_at(left, top)
  hidden = List.filled_by(64, i => i).filter(i => not @has(left + i % 8, top + i / 8))
  for i in hidden { tile.pixels[i].is_exact = true }

  (across, down) = (left - write.bounds.x, top - write.bounds.y)
  places = drawn.map(i => (down + i / 8) * write.bounds.width + across + i % 8)
  match write.drawing {
    :fill(color) => tile.cover(drawn, _ => solid(color))
    :picture(colors) => {
      tile.cover(drawn, n => PlainPixel { ..solid(colors[places[n]]), is_crisp: false })
    }
    :glyph(letter) => tile.letter(drawn, places.map(at => letter.coverage[at]), letter)
    :copy_of(x, y) => {
      source = (x + across, y + down)
      if drawn.size == 64 and source.0 % 8 == 0 and source.1 % 8 == 0 {
        whole = @tile_at(source.0, source.1)
        if not whole.is_overflow { return whole }
      }

      tile.copy_in(drawn, self, source.0, source.1)
    }
    :see_through(colors, opacity) => {
      shares = places.map(at => u8((Int(colors[at] >> 24) * opacity + 127) / 255))
      if shares.all(share => share == 0) { return none }

      tile.lay(drawn, shares, places.map(at => colors[at] & 0xff_ffff), is_crisp: false)
    }
    :tint(_, 0) => return none
    :tint(color, 255) => tile.cover(drawn, _ => solid(color))
    :tint(color, opacity) => tile.tint(drawn, color, opacity)
  }

  for i in hidden { tile.pixels[i] = tile.pixels[0] }
  tile.compressed(@error_limit) else PlainTile { ..tile, is_overflow: true }
}

fn PlainTile.cover(edit self, drawn: [Int], pixel_for: fn(Int) -> PlainPixel) {
  for n, i in drawn { @pixels[i] = pixel_for(n) }
  for i in drawn { @wear.loose &= ~bit(i) }
  if @wear.loose == 0 {
    @wear = PlainWear { error: @wear.rounding(), grains: @wear.grains }
  }

  if @pixels.all(pixel => pixel.is_exact) { @wear = PlainWear {} }
}

fn PlainTile.letter(edit self, drawn: [Int], coverage: [u8], letter: Letter) {
  if letter.background is some(under) { @cover(drawn, _ => solid(under)) }

  @lay(drawn, coverage, List.filled(drawn.size, letter.color), is_crisp: true)
}

// `is_crisp` is for the pixels that are wholly covered.
fn PlainTile.lay(edit self, drawn: [Int], coverage: [u8], colors: [u32], is_crisp: Bool) {
  var covered = List<Int>(), pixels = List<PlainPixel>(), loosened: u64 = 0
  for n, i in drawn {
    if coverage[n] == 255 {
      covered.push(i)
      pixels.push(PlainPixel { ..solid(colors[n]), is_crisp })
    }
  }

  @cover(covered, n => pixels[n])
  for n, i in drawn {
    share = Int(coverage[n])
    if share is 0 | 255 { continue }

    color = mixed(@pixels[i].color, colors[n], share)
    @pixels[i] = PlainPixel { ..@pixels[i], color, is_crisp: false }
    if not @pixels[i].is_exact { loosened |= bit(i) }
  }

  if loosened != 0 {
    @wear.slack = max(@wear.slack, @wear.error_of(loosened))
    @wear.loose |= loosened
  }
}

fn PlainTile.tint(edit self, drawn: [Int], color: u32, opacity: Int) {
  var loosened: u64 = 0
  for i in drawn {
    @pixels[i].color = mixed(@pixels[i].color, color, opacity)
    if not @pixels[i].is_exact { loosened |= bit(i) }
  }

  if loosened == 0 { return }

  // The tint hides its share of the error, but loose pixels that it misses keep what they had.
  left = (@wear.error_of(loosened) * (255 - opacity)).ceil_div(255)
  if @wear.loose & ~loosened == 0 { (@wear.error, @wear.slack) = (@wear.rounding(), 0) }
  @wear.error = max(@wear.error, left)
  @wear.slack = max(@wear.slack, left)
  @wear.loose |= loosened
}

fn PlainWear.error_of(self, pixels: u64) -> Int {
  if pixels & @loose != 0 { @error } else { min(@error, @rounding()) }
}

fn mixed(below: u32, above: u32, share: Int) -> u32 {
  var color = 0
  for channel in 0..3 {
    (over, under) = (value_of(above, channel), value_of(below, channel))
    color += ((over * share + under * (255 - share) + 127) / 255) << (8 * channel)
  }

  u32(color)
}

// The tile's first pixel comes from (left, top).
fn PlainTile.copy_in(edit self, drawn: [Int], surface: PlainSurface, left: Int, top: Int) {
  @cover(drawn, _ => solid(0))
  for i in drawn {
    (x, y) = (left + i % 8, top + i / 8)
    source = surface.tile_at(x, y)
    @pixels[i] = source.pixels[y % 8 * 8 + x % 8]
    if @pixels[i].is_exact { continue }

    @wear.error = max(@wear.error, source.wear.rounding())
    for channel, grain in source.wear.grains {
      @wear.grains[channel] = max(@wear.grains[channel], grain)
    }

    if source.wear.loose & bit(y % 8 * 8 + x % 8) != 0 {
      @wear.error = max(@wear.error, source.wear.error)
      @wear.slack = max(@wear.slack, source.wear.slack)
      @wear.loose |= bit(i)
    }
  }
}

// What the tile shows once it's stored, or none if it needs an overflow slot.
fn PlainTile.compressed(self, error_limit: Int) -> PlainTile? {
  var tile = PlainTile { ..self, is_overflow: false }
  if Set.of(@pixels.map(pixel => pixel.color)).size <= 16 { return tile }

  crisp = @pixels.filter(pixel => pixel.is_crisp).map(pixel => pixel.color)
  var inks = Set.of(crisp).size
  if inks > 16 or 3 * inks > crisp.size + 2 { return none }

  var needed = [0; 3]
  for channel in 0..3 {
    values =
      @pixels.filter(pixel => not pixel.is_crisp).map(pixel => value_of(pixel.color, channel))
    (low, high) = (try values.min(), try values.max())
    edit grain = needed[channel]
    while (high >> grain) - (low >> grain) > 15 { grain += 1 }
    tile.wear.grains[channel] = max(tile.wear.grains[channel], grain)
  }

  // No pixel can be out by more than 255.
  tile.wear.error = min(tile.wear.slack + tile.wear.rounding(), 255)
  if tile.wear.error > error_limit { return none }

  // A patch is four or more exact pixels of one color, one of which is followed by that color.
  for edit pixel in tile.pixels { pixel.is_exact = pixel.is_crisp or tile.wear.error == 0 }
  for i, pixel in @pixels {
    is_candidate = pixel.is_exact and not tile.pixels[i].is_exact and tile.wear.rounding() > 0
    if not is_candidate or inks == 16 or pixel.color != @pixels[(i + 1) % 64].color { continue }
    if @pixels.count(other => other == pixel) < 4 { continue }

    inks += 1
    for j, other in @pixels {
      if other == pixel { tile.pixels[j].is_exact = true }
    }
  }

  for edit pixel in tile.pixels {
    if pixel.is_exact { continue }

    var color = 0
    for channel, grain in tile.wear.grains {
      (value, cell, fine) =
        (value_of(pixel.color, channel), 1 << grain, max(1 << needed[channel], 2))

      // Values that are close together go to the starts of cells, if those are much smaller.
      shown = if 4 * fine <= cell { value / fine * fine } else { value / cell * cell + cell / 2 }
      color += shown << (8 * channel)
    }

    pixel.color = u32(color)
  }

  tile
}
