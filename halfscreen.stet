// A drawing surface that stays compressed, in half the memory of a full-color screen buffer.
//
// Colors are 0xRRGGBB. The top byte of a color that's passed in is ignored, as it is by a screen,
// except by `draw_see_through`. The top byte of one that's read is 0.

pub module

part proofs/calls

import ./band { tile_bytes }
import ./display
import ./glyph
import ./grid { Grid, tile_count }
import ./layer { Layer }
import ./picture
import ./pixels { channel_of, color_bits, side }
import ./pool { no_slot, slot_bytes }
import ./rect { Area }
import ./screen { Screen }
import ./source { Lettering, Source }
import ./tile { Tile, solid_has_dots }
import ./write { is_drawing }

pub type Rect = rect.Rect
pub type Picture = picture.Picture
pub type Glyph = glyph.Glyph
pub type BadLayout = picture.BadLayout
pub type OverflowFull = write.OverflowFull

// A tile is a square of this many pixels on each side. The first is at the top left corner.
pub const tile_side = side

pub data Options {
  // The color that the surface starts as.
  background: u32 = 0,
  // The most that a pixel's red, green or blue may be from its true value, out of 255. At 8 or
  // more, a tile that a picture covers needs no overflow. At 0, nothing is approximated.
  error_limit: u8 = 24,
  // How many tiles the overflow pool holds. By default it has room for about one tile in 22, which
  // keeps the surface within 2 bytes for each pixel.
  overflow_tiles: Size? = none,
}

// A tile already has more error than the limit that was asked for, so nothing was changed. `lowest`
// is the lowest limit that the surface can take until that's drawn over.
pub data LimitTooLow { lowest: u8 }

LimitTooLow is Shown {
  fn text(self) -> Text {
    "the limit can't be below {@lowest}, which is the error that a tile has"
  }
}

pub type Surface { grid: Grid, pub readonly error_limit: u8 }
  claim @grid.is_within(@error_limit)
  // No two tiles share a slot, and the free slots are just those that no tile holds.
  claim @grid.has_sound_pool()
  claim @grid.is_settled()
  claim @grid.has_only_visible_tiles()
  claim every pub method except [set_error_limit] { @error_limit == old @error_limit }

// Allocates all the memory that the surface will ever use.
pub fn Surface.new(width: Size, height: Size, options: Options = Options {}) -> Surface {
  claim result.grid.stands_for(Screen.blank(width, height, options.background)) by {
    new_grid_is_blank(result.grid, options.background)
  }

  claim result.error_limit == options.error_limit
  claim if options.overflow_tiles is some(asked) {
    result.overflow_capacity() == asked
  } else {
    result.overflow_capacity() == 0 or result.memory_bytes() <= 2 * width * height
  }

  overflow_tiles = options.overflow_tiles else default_overflow_tiles(width, height)
  grid = Grid(width, height, options.background & color_bits, overflow_tiles)
  Surface { grid, error_limit: options.error_limit }
}

// The bytes that a tile and a slot took in an earlier layout, when the default pool had all that
// was left of 2 bytes a pixel. The pool keeps that size, since it decides which writes are refused.
const earlier_tile_bytes = 119
const earlier_slot_bytes = 192

// The pool is cut short where, in today's layout, it would take a surface past 2 bytes a pixel.
fn default_overflow_tiles(width: Size, height: Size) -> Size {
  claim result == 0
    or tile_count(width, height) * tile_bytes + result * slot_bytes <= 2 * width * height

  (budget, tiles) = (2 * width * height, tile_count(width, height))
  usual = (budget - tiles * earlier_tile_bytes) / earlier_slot_bytes
  most = (budget - tiles * tile_bytes) / slot_bytes
  max(min(usual, most), 0)
}

pub fn Surface.width(self) -> Size { @grid.width }
pub fn Surface.height(self) -> Size { @grid.height }

// The bytes that the tiles and the pool take.
pub fn Surface.memory_bytes(self) -> Size {
  @grid.columns * @grid.rows * tile_bytes + @overflow_capacity() * slot_bytes
}

// How many tiles the overflow pool can hold.
pub fn Surface.overflow_capacity(self) -> Size { @grid.pool.size() }

// How many tiles are in the overflow pool now.
pub fn Surface.overflow_used(self) -> Size {
  claim result == @grid.pooled() by { grid.used_counts_tiles(@grid) }

  @grid.pool.used()
}

// Sets the limit that later writes go by. It can't go below the error that a tile already has,
// since the tile's true colors are no longer known. When it goes up, the tiles in the pool that now
// fit another form are rounded, and give their slots back.
pub fn Surface.set_error_limit(edit self, error_limit: u8) fails LimitTooLow {
  claim never allocates
  claim if fails { identical(self, old self) } else { @error_limit == error_limit }
  claim fails == any row in 0..@grid.rows {
    any column in 0..@grid.columns {
      (old @grid).tile_at(column, row).recorded_wear().error > error_limit
    }
  }

  claim @grid.has_shape_of(old @grid) and @memory_bytes() == (old self).memory_bytes()
  claim if error_limit <= old @error_limit { identical(@grid, old @grid) }
  claim if (old @grid).pool.free == (old @grid).pool.size() { identical(@grid, old @grid) }
  claim every truth: Screen {
    if (old @grid).stands_for(truth) { @grid.stands_for(truth) }
  }

  // Only a tile in the pool may change, and at a higher limit it stays there only if it has to.
  claim every row in 0..@grid.rows {
    every column in 0..@grid.columns {
      if (old @grid).slot_at(column, row) < 0 {
        @grid.stored(column, row) == (old @grid).stored(column, row)
      } else if error_limit > old @error_limit and @grid.slot_at(column, row) >= 0 {
        (old @grid).sketch(column, row).needs_slot(error_limit)
      } else {
        true
      }
    }
  }

  if error_limit < @error_limit {
    lowest = @grid.worst_error()
    proof grid.worst_is_the_lowest_limit(@grid, @error_limit, lowest)
    if error_limit < lowest { fail LimitTooLow { lowest } }
  } else if error_limit > @error_limit {
    @grid.repack_pool(error_limit)
  }

  @error_limit = error_limit
}

// Sets a rectangle to one color, exactly.
pub fn Surface.fill(edit self, bounds: Rect, color: u32) fails OverflowFull {
  claim never allocates
  claim if fails { identical(self, old self) }
  claim @is_same_outside(old self, bounds.x, bounds.y, bounds.width, bounds.height)
  claim every truth: Screen {
    if succeeds and (old @grid).stands_for(truth) { @grid.stands_for(truth.filled(bounds, color)) }
  }

  spec wanted = (old @grid).screen().filled(bounds, color)
  claim if succeeds { @grid.shows_few_colors_of(wanted) }
  claim if fails {
    wanted.has_many_colors_in(bounds.x, bounds.y, bounds.x + bounds.width, bounds.y + bounds.height)
  }

  area = rect.clip(bounds, @width(), @height()) else return
  proof fill_is_drawing(@grid, bounds, color, area)
  write.apply(edit @grid, area, :solid(color & color_bits), @error_limit)
}

// Copies a picture to the surface, with its top left corner at (x, y).
pub fn Surface.draw_picture(edit self, x: Int, y: Int, image: Picture) fails OverflowFull {
  claim never allocates
  claim if fails { identical(self, old self) }
  claim @is_same_outside(old self, x, y, image.width, image.height)
  claim every truth: Screen {
    if succeeds and (old @grid).stands_for(truth) {
      @grid.stands_for(truth.with_picture(x, y, image))
    }
  }

  spec wanted = (old @grid).screen().with_picture(x, y, image)
  claim if succeeds { @grid.shows_few_colors_of(wanted) }
  claim if fails {
    wanted.has_many_colors_in(x, y, x + image.width, y + image.height)
  }

  bounds = Rect { x, y, width: image.width, height: image.height }
  area = rect.clip(bounds, @width(), @height()) else return
  proof picture_is_drawing(@grid, x, y, image, area)
  write.apply(edit @grid, area, :picture(image, x, y), @error_limit)
}

// Lays a picture on the surface, with its top left corner at (x, y). Each pixel's top byte is its
// opacity, from 0 for clear to 255, and its colors aren't premultiplied. `opacity` scales them all.
pub fn Surface.draw_see_through(edit self, x: Int, y: Int, image: Picture, opacity: u8 = 255)
    fails OverflowFull {
  claim never allocates
  claim if fails { identical(self, old self) }
  claim @is_same_outside(old self, x, y, image.width, image.height)
  claim every truth: Screen {
    if succeeds and (old @grid).stands_for(truth) {
      @grid.stands_for(truth.with_see_through(x, y, image, opacity))
    }
  }

  spec wanted = (old @grid).screen().with_see_through(x, y, image, opacity)
  claim if succeeds { @grid.shows_few_colors_of(wanted) }

  // A tile that gets only clear pixels stays as it's stored.
  claim every row in 0..@grid.rows {
    every column in 0..@grid.columns {
      wanted.is_marked(column, row, x, y, image, opacity)
        or @grid.stored(column, row) == (old @grid).stored(column, row)
    }
  }

  // Nor is it ever why the write is refused. That takes a tile that's drawn on and has many colors.
  claim if fails {
    any row in 0..@grid.rows {
      any column in 0..@grid.columns {
        wanted.is_marked(column, row, x, y, image, opacity)
          and not wanted.has_few_colors(column, row)
      }
    }
  }

  bounds = Rect { x, y, width: image.width, height: image.height }
  area = rect.clip(bounds, @width(), @height()) else return
  proof drawn_tiles_are_marked(wanted, x, y, Layer { image, opacity }, area)
  proof layer_is_drawing(@grid, x, y, Layer { image, opacity }, area)
  write.apply(edit @grid, area, :see_through(Layer { image, opacity }, x, y), @error_limit)
}

// Copies a rectangle of the surface so that its top left corner is at (x, y), as for scrolling. The
// two places may overlap. A pixel whose source is off the surface is left alone.
pub fn Surface.copy_rect(edit self, bounds: Rect, x: Int, y: Int) fails OverflowFull {
  claim never allocates
  claim if fails { identical(self, old self) }
  claim @is_same_outside(old self, x, y, bounds.width, bounds.height)
  claim every truth: Screen {
    if succeeds and (old @grid).stands_for(truth) {
      @grid.stands_for(truth.with_copy(bounds, x, y))
    }
  }

  spec wanted = (old @grid).screen().with_copy(bounds, x, y)
  claim if succeeds { @grid.shows_few_colors_of(wanted) }
  claim if fails {
    wanted.has_many_colors_in(x, y, x + bounds.width, y + bounds.height)
  }

  visible = rect.clip(bounds, @width(), @height()) else return

  // A move that's too far for an Int is too far to land on the surface.
  move_x = x.checked_sub(bounds.x) else return
  move_y = y.checked_sub(bounds.y) else return
  target = Rect {
    x: visible.left.checked_add(move_x) else return,
    y: visible.top.checked_add(move_y) else return,
    width: visible.right - visible.left,
    height: visible.bottom - visible.top,
  }

  area = rect.clip(target, @width(), @height()) else return
  proof copy_is_drawing(@grid, bounds, x, y, area, :copy_by(move_x, move_y))
  write.apply(edit @grid, area, :copy_by(move_x, move_y), @error_limit)
}

// Draws a glyph with its top left corner at (x, y). With a background, the rest of its rectangle is
// filled as part of the same write. Pixels that it covers fully are exact, and stay so.
pub fn Surface.draw_glyph(
  edit self,
  x: Int,
  y: Int,
  shape: Glyph,
  color: u32,
  background: u32? = none,
) fails OverflowFull {
  claim never allocates
  claim if fails { identical(self, old self) }
  claim @is_same_outside(old self, x, y, shape.width, shape.height)
  claim every truth: Screen {
    if succeeds and (old @grid).stands_for(truth) {
      @grid.stands_for(truth.with_glyph(x, y, shape, color, background))
    }
  }

  spec wanted = (old @grid).screen().with_glyph(x, y, shape, color, background)
  claim if succeeds { @grid.shows_few_colors_of(wanted) }
  claim if fails {
    wanted.has_many_colors_in(x, y, x + shape.width, y + shape.height)
  }

  bounds = Rect { x, y, width: shape.width, height: shape.height }
  area = rect.clip(bounds, @width(), @height()) else return
  lettering = Lettering {
    glyph: shape,
    color: color & color_bits,
    background: background.map(under => under & color_bits),
  }

  proof glyph_is_drawing(@grid, x, y, color, background, area, lettering)
  write.apply(edit @grid, area, :glyph(lettering, x, y), @error_limit)
}

// Lays a color over a rectangle, with an opacity from 0, which draws nothing, to 255, which is a
// fill. Pixels that a fill or solid text drew are exact in their new colors, and stay so.
pub fn Surface.tint(edit self, bounds: Rect, color: u32, opacity: u8) fails OverflowFull {
  claim never allocates
  claim if fails or opacity == 0 { identical(self, old self) }
  claim @is_same_outside(old self, bounds.x, bounds.y, bounds.width, bounds.height)
  claim every truth: Screen {
    if succeeds and (old @grid).stands_for(truth) {
      @grid.stands_for(truth.tinted(bounds, color, opacity))
    }
  }

  spec wanted = (old @grid).screen().tinted(bounds, color, opacity)
  claim if succeeds { @grid.shows_few_colors_of(wanted) }
  claim if fails {
    opacity > 0
      and wanted.has_many_colors_in(
        bounds.x,
        bounds.y,
        bounds.x + bounds.width,
        bounds.y + bounds.height,
      )
  }

  // A strong tint sends no tile that it wholly covers to the pool, and nor does any tint at a limit
  // of 255. So the screen can always be dimmed, and at that limit it can always be faded.
  spec has_room = opacity >= 128 and (old @error_limit) >= 24 or (old @error_limit) == 255
  claim every row in 0..@grid.rows {
    every column in 0..@grid.columns {
      if has_room
          and @grid.is_covered(column, row, bounds)
          and (old @grid).slot_at(column, row) < 0 {
        @grid.slot_at(column, row) < 0
      }
    }
  }

  spec is_whole = bounds.has(0, 0) and bounds.has((old @grid).width - 1, (old @grid).height - 1)
  claim if has_room and is_whole { succeeds }

  if opacity == 0 { return }

  area = rect.clip(bounds, @width(), @height()) else return
  over = color & color_bits
  source: Source = if opacity == 255 { :solid(over) } else { :tint(over, opacity) }
  proof tint_is_drawing(@grid, bounds, color, opacity, area, source)
  proof if has_room {
    spec plan = write.Write { area, source, error_limit: @error_limit, before: proof_only(@grid) }
    write.covered_tiles_fit(plan, bounds, over, opacity)
    if is_whole { write.old_slots_are_enough(plan) }
  }

  write.apply(edit @grid, area, source, @error_limit)
}

// Decodes `out.size` pixels of row y, starting at x. They all have to be on the surface.
pub fn Surface.read_row(self, y: Size, edit out: [u32], x: Size = 0) {
  require y < @height(), x + out.size <= @width()
  claim never allocates
  claim every i in 0..out.size { out[i] == @grid.color(x + i, y) }

  display.read_row(@grid, x, y, edit out)
}

// Returns none for a point that's off the surface. To read many pixels, `read_row` is much faster.
pub fn Surface.pixel(self, x: Int, y: Int) -> u32? {
  claim never allocates
  claim if result is some(color) {
    @has_point(x, y) and color == @grid.color(x, y)
  } else {
    not @has_point(x, y)
  }

  if @has_point(x, y) { display.pixel(@grid, x, y) } else { none }
}

// Returns the accumulated error of the tile that has this point. No red, green or blue value in the
// tile is further than that from its true value, so 0 means that the tile is exact.
pub fn Surface.error_at(self, x: Int, y: Int) -> u8? {
  claim never allocates
  claim (result is none) == not @has_point(x, y)
  claim if result is some(error) { error <= @error_limit }
  claim every truth: Screen {
    if @grid.stands_for(truth) and result is some(error) {
      every channel in 0..3 {
        sample = truth.at(channel, x, y)
        (Int(@grid.dot(channel, x, y).shown.value) - sample.value).abs()
          <= if sample.is_crisp { 0 } else { error }
      }
    }
  }

  if not @has_point(x, y) { return none }

  @grid.tile(x / side, y / side).wear().error
}

fn Surface.has_point(self, x: Int, y: Int) -> Bool { 0 <= x < @width() and 0 <= y < @height() }

// Whether each tile that the rectangle doesn't touch is stored just as it was before, in its own
// bytes and in its slot.
spec fn Surface.is_same_outside(
  self,
  before: Surface,
  x: Int,
  y: Int,
  width: Int,
  height: Int,
) -> Bool {
  @grid.is_same_outside(before.grid, x, y, x + width, y + height)
}
