// Random colors, pictures, glyphs and writes.

import halfscreen { Rect }
import random
import ./writes { Drawing, Letter, Write }

pub fn random_color(edit rng: random.Rng) -> u32 { u32(rng.below(1 << 24)) }

// As often as not, it's at or beside a value where the rules change.
pub fn random_opacity(edit rng: random.Rng) -> u8 {
  u8(if rng.chance(0.5) { [0, 1, 127, 128, 254, 255][rng.below(6)] } else { rng.below(256) })
}

// Has few colors, or many that lie in a narrow or a wide range, or those on a flat background.
pub fn random_picture(edit rng: random.Rng, size: Size) -> List<u32> {
  spread = 2 << rng.below(8)
  low = rng.below(257 - spread) * 0x01_0101
  colors = List.filled_by(if rng.chance(0.3) { 1 + rng.below(20) } else { 200 }, _ => {
    u32(low + rng.below(spread) + 256 * rng.below(spread) + 65536 * rng.below(spread))
  })

  flat_share = if rng.chance(0.3) { 0.6 } else { 0.0 }
  List.filled_by(size, _ => colors[if rng.chance(flat_share) { 0 } else { rng.below(colors.size) }])
}

// Its pixels are clear, opaque or in between, in any proportions.
pub fn random_see_through(edit rng: random.Rng, size: Size) -> Drawing {
  (density, softness) = (if rng.chance(0.3) { 0.02 } else { rng.float() }, rng.float())
  var colors = random_picture(edit rng, size)
  for edit color in colors {
    if rng.chance(density) {
      color |= u32(if rng.chance(softness) { random_opacity(edit rng) } else { 255 }) << 24
    }
  }

  :see_through(colors, if rng.chance(0.6) { 255 } else { random_opacity(edit rng) })
}

pub fn random_letter(edit rng: random.Rng, size: Size) -> Letter {
  is_smooth = rng.chance(0.6)
  (density, softness) = (rng.float(), if is_smooth { rng.float() } else { 0.0 })
  coverage = List.filled_by(size, _ => {
    if not rng.chance(density) {
      u8(0)
    } else if rng.chance(softness) {
      u8(rng.below(256))
    } else {
      u8(255)
    }
  })

  background = if rng.chance(0.2) { some(random_color(edit rng)) } else { none }
  Letter { coverage, is_smooth, color: random_color(edit rng), background }
}

pub fn random_bounds(edit rng: random.Rng, width: Size, height: Size) -> Rect {
  (x, y) = (rng.below(width + 3) - 3, rng.below(height + 3) - 3)
  match rng.below(4) {
    0 => Rect { x, y, width: 1 + rng.below(2), height: 1 + rng.below(2) }
    1 => Rect { x: x / 8 * 8, y: y / 8 * 8, width: 8 * rng.below(4), height: 8 * rng.below(3) }
    else => Rect { x, y, width: rng.below(24), height: rng.below(18) }
  }
}

pub fn random_write(edit rng: random.Rng, width: Size, height: Size) -> Write {
  bounds = random_bounds(edit rng, width, height)
  size = bounds.width * bounds.height
  drawing: Drawing = match rng.below(9) {
    0 => :fill(random_color(edit rng))
    1 | 2 => :glyph(random_letter(edit rng, size))
    3 | 4 => {
      from = random_bounds(edit rng, width, height)
      :copy_of(from.x, from.y)
    }
    5 => :tint(random_color(edit rng), random_opacity(edit rng))
    6 => random_see_through(edit rng, size)
    else => :picture(random_picture(edit rng, size))
  }

  Write { bounds, drawing }
}

// Its contrast changes from tile to tile, so that neighbors are rounded to different grains.
pub fn uneven_photo(edit rng: random.Rng, width: Size, height: Size) -> Write {
  spreads = List.filled_by(width.ceil_div(8) * height.ceil_div(8), _ => 16 << rng.below(5))
  pixels = List.filled_by(width * height, i => {
    spread = spreads[i / width / 8 * width.ceil_div(8) + i % width / 8]
    0xff_ffff - (random_color(edit rng) & (u32(spread - 1) * 0x01_0101))
  })

  Write { bounds: Rect { x: 0, y: 0, width, height }, drawing: :picture(pixels) }
}
