// Random writes of the kinds that desktops make, at sizes that cross many tiles.

import halfscreen { Rect }
import random
import ./generators {
  random_color, random_letter, random_opacity, random_picture, random_see_through, uneven_photo,
}
import ./writes { Drawing, Letter, Step, Write }

const kinds = 9

// A scene draws mostly in a few colors, and favors one kind of write, so that its tiles come to be
// full of text, or of small fills, or of pieces of pictures.
pub data Scene { width: Size, height: Size, colors: List<u32>, favorite: Int }

pub fn Scene.new(edit rng: random.Rng) -> Scene {
  width = 1 + rng.below(if rng.chance(0.5) { 30 } else { 170 })
  colors = List.filled_by(2 + rng.below(6), _ => random_color(edit rng))
  Scene { width, height: 1 + rng.below(30), colors, favorite: rng.below(kinds) }
}

fn Scene.color(self, edit rng: random.Rng) -> u32 {
  if rng.chance(0.1) { random_color(edit rng) } else { @colors[rng.below(@colors.size)] }
}

fn Scene.bounds(self, largest_width: Size, largest_height: Size, edit rng: random.Rng) -> Rect {
  (width, height) = (1 + rng.below(largest_width), 1 + rng.below(largest_height))
  Rect {
    x: rng.below(max(@width - width, 0) + 7) - 3,
    y: rng.below(max(@height - height, 0) + 7) - 3,
    width,
    height,
  }
}

// A move along one side, which is as often by whole tiles as not.
fn random_move(edit rng: random.Rng) -> Int {
  match rng.below(4) {
    0 => 0
    1 => 8 * (rng.below(5) - 2)
    else => rng.below(39) - 19
  }
}

// Short runs of a few colors, among noise.
fn patchwork(size: Size, edit rng: random.Rng) -> List<u32> {
  colors = List.filled_by(1 + rng.below(14), _ => random_color(edit rng))
  var pixels = random_picture(edit rng, size), at = 0
  while at < size {
    end = min(at + 1 + rng.below(5), size)
    pixels[at..end].fill(colors[rng.below(colors.size)])
    at = end + rng.below(3)
  }

  pixels
}

pub fn Scene.next_write(self, edit rng: random.Rng) -> Write {
  kind = if rng.chance(0.4) { @favorite } else { rng.below(kinds) }
  bounds = match kind {
    0 => @bounds(4, 4, edit rng)
    1 => @bounds(10, 17, edit rng)
    else => @bounds(@width + 6, @height + 6, edit rng)
  }

  size = bounds.width * bounds.height
  drawing: Drawing = match kind {
    0 | 2 => :fill(@color(edit rng))
    1 | 3 => {
      letter = random_letter(edit rng, size)
      background = letter.background.map(_ => @color(edit rng))
      :glyph(Letter { ..letter, color: @color(edit rng), background })
    }
    4 if rng.chance(0.3) => :picture(patchwork(size, edit rng))
    4 => :picture(random_picture(edit rng, size))
    7 => :tint(@color(edit rng), random_opacity(edit rng))
    8 => random_see_through(edit rng, size)
    else => :copy_of(bounds.x + random_move(edit rng), bounds.y + random_move(edit rng))
  }

  Write { bounds, drawing }
}

// A blend of any kind over the whole screen, which is too faint to hide any error.
fn Scene.faint_write(self, edit rng: random.Rng) -> Write {
  (size, color) = (@width * @height, @color(edit rng))
  letter = Letter { coverage: List.filled(size, u8(1)), is_smooth: true, color, background: none }
  drawing: Drawing = match rng.below(3) {
    0 => :tint(color, 1)
    1 => :see_through(List.filled(size, color | 0x0100_0000), 255)
    else => :glyph(letter)
  }

  Write { bounds: Rect { x: 0, y: 0, width: @width, height: @height }, drawing }
}

// Blends that take a photograph's error to about 255, and then more of them among other writes.
pub fn Scene.wearing_writes(self, edit rng: random.Rng) -> List<Write> {
  var writes: List<Write> = [uneven_photo(edit rng, @width, @height)]
  for done in 0..50 {
    is_faint = done < 29 or rng.chance(0.5)
    writes.push(if is_faint { @faint_write(edit rng) } else { @next_write(edit rng) })
  }

  writes
}

// Writes and new limits, which mostly creep up, so that tiles go to the pool and leave it again.
// Now and then the screen is cleared, which lets the limit drop.
pub fn Scene.steps(self, count: Size, edit rng: random.Rng) -> List<Step> {
  screen = Rect { x: 0, y: 0, width: @width, height: @height }
  var steps = List<Step>(), limit = 0
  while steps.size < count {
    match rng.below(20) {
      0 => {
        limit = rng.below(9)
        steps.extend([:write(Write { bounds: screen, drawing: :fill(0) }), :limit(u8(limit))])
      }
      1..=3 => {
        limit = min(limit + rng.below(9), 255)
        steps.push(:limit(u8(limit)))
      }
      4 | 5 => steps.push(:limit(u8(rng.below(if rng.chance(0.1) { 256 } else { limit + 1 }))))
      6 | 7 => steps.push(:write(Write { bounds: screen, drawing: :tint(@color(edit rng), 1) }))
      else => steps.push(:write(@next_write(edit rng)))
    }
  }

  steps
}
