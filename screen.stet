// A plain full-color buffer, and what each call does to it. This is only for claims.
//
// It's what "true value" means in the Surface's claims, and knows nothing of tiles' forms.

import ./dot { Change, Sample }
import ./glyph { Glyph }
import ./picture { Picture }
import ./pixels { channel_of, side }
import ./rect { Rect, touches }

pub spec data Screen { width: Size, height: Size, planes: [[[Sample]]] }

pub spec fn Screen.of(width: Size, height: Size, sample_at: fn(Int, Int, Int) -> Sample) -> Screen {
  opaque

  claim result.width == width and result.height == height
  claim every channel in 0..3 {
    every y in 0..height {
      every x in 0..width { result.at(channel, x, y) == sample_at(channel, x, y) }
    }
  } by {
    unfold result.at(channel, x, y)
  }

  planes = range_list(0, 3).map(channel => {
    range_list(0, height).map(y => range_list(0, width).map(x => sample_at(channel, x, y)))
  })

  Screen { width, height, planes }
}

pub spec fn Screen.at(self, channel: Int, x: Int, y: Int) -> Sample {
  opaque

  ((@planes.get(channel) else []).get(y) else []).get(x) else Sample { value: 0, is_crisp: false }
}

pub spec fn Screen.has(self, x: Int, y: Int) -> Bool { 0 <= x < @width and 0 <= y < @height }

pub spec fn Screen.color(self, x: Int, y: Int) -> Int {
  @at(0, x, y).value + 256 * @at(1, x, y).value + 65536 * @at(2, x, y).value
}

pub spec fn Screen.blank(width: Size, height: Size, color: u32) -> Screen {
  Screen.of(width, height, (channel, _, _) => crisp(color, channel))
}

pub spec fn Screen.filled(self, bounds: Rect, color: u32) -> Screen {
  Screen.of(@width, @height, (channel, x, y) => {
    if bounds.has(x, y) { crisp(color, channel) } else { @at(channel, x, y) }
  })
}

pub spec fn Screen.with_picture(self, left: Int, top: Int, image: Picture) -> Screen {
  Screen.of(@width, @height, (channel, x, y) => {
    if 0 <= x - left < image.width and 0 <= y - top < image.height {
      Sample { value: image.value(channel % 3, x - left, y - top), is_crisp: false }
    } else {
      @at(channel, x, y)
    }
  })
}

pub spec fn Screen.with_see_through(
  self,
  left: Int,
  top: Int,
  image: Picture,
  opacity: u8,
) -> Screen {
  Screen.of(@width, @height, (channel, x, y) => {
    share = share_at(image, opacity, x - left, y - top)
    Change.see_through(image.value(channel % 3, x - left, y - top), share).on(@at(channel, x, y))
  })
}

// How opaque a see-through picture is at a point, out of 255. It's clear beyond its edges.
pub spec fn share_at(image: Picture, opacity: u8, x: Int, y: Int) -> u8 {
  if not (0 <= x < image.width and 0 <= y < image.height) { return 0 }
  u8((image.opacity(x, y) * opacity + 127) / 255)
}

// Whether a see-through picture has a pixel that isn't clear, on the screen and in a tile's place.
pub spec fn Screen.is_marked(
  self,
  column: Int,
  row: Int,
  left: Int,
  top: Int,
  image: Picture,
  opacity: u8,
) -> Bool {
  opaque

  any i in 0..64 {
    (x, y) = (side * column + i % side, side * row + i / side)
    @has(x, y) and share_at(image, opacity, x - left, y - top) > 0
  }
}

pub spec fn Screen.with_copy(self, bounds: Rect, left: Int, top: Int) -> Screen {
  Screen.of(@width, @height, (channel, x, y) => {
    (from_x, from_y) = (x - left + bounds.x, y - top + bounds.y)
    if bounds.has(from_x, from_y) and @has(from_x, from_y) {
      @at(channel, from_x, from_y)
    } else {
      @at(channel, x, y)
    }
  })
}

pub spec fn Screen.with_glyph(
  self,
  left: Int,
  top: Int,
  shape: Glyph,
  color: u32,
  background: u32?,
) -> Screen {
  Screen.of(@width, @height, (channel, x, y) => {
    if 0 <= x - left < shape.width and 0 <= y - top < shape.height {
      under = if background is some(filling) { crisp(filling, channel) } else { @at(channel, x, y) }
      Change { over: crisp(color, channel).value, share: shape.share(x - left, y - top) }.on(under)
    } else {
      @at(channel, x, y)
    }
  })
}

pub spec fn Screen.tinted(self, bounds: Rect, color: u32, opacity: u8) -> Screen {
  Screen.of(@width, @height, (channel, x, y) => {
    change = Change { over: crisp(color, channel).value, share: opacity, is_tint: true }
    if bounds.has(x, y) { change.on(@at(channel, x, y)) } else { @at(channel, x, y) }
  })
}

spec fn crisp(color: u32, channel: Int) -> Sample {
  Sample { value: channel_of(color, channel % 3), is_crisp: true }
}

// Whether the pixels in a tile's place have at most 16 colors.
pub spec fn Screen.has_few_colors(self, column: Int, row: Int) -> Bool {
  opaque

  any colors: [Int; 16] {
    every i in 0..64 {
      (x, y) = (side * column + i % side, side * row + i / side)
      not @has(x, y) or colors.has(@color(x, y))
    }
  }
}

// Whether some tile's place has more than 16 colors, and a pixel between these edges.
pub spec fn Screen.has_many_colors_in(self, left: Int, top: Int, right: Int, bottom: Int) -> Bool {
  any row in 0..(@height + side - 1) / side {
    any column in 0..(@width + side - 1) / side {
      touches(column, row, left, top, right, bottom) and not @has_few_colors(column, row)
    }
  }
}
