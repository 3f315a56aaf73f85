// That a tint needs no slot for a tile that it wholly covers, if it's strong or the limit is 255.
//
// It changes all the pixels alike, so the tile has no more colors than it had, and the same crisp
// pixels. A strong one also halves their error, which leaves room to round them again, and a limit
// of 255 always leaves room.

part of write

// Whether the write is a tint whose error is sure to be within the limit. A tint of 255 is a fill.
pub spec fn Write.is_tint_with_room(self, color: u32, opacity: u8) -> Bool {
  (opacity >= 128 and @error_limit >= 24 or opacity > 0 and @error_limit == 255)
    and identical(@source, if opacity == 255 { :solid(color) } else { :tint(color, opacity) })
}

// What a tint makes of a color.
spec fn tinted(under: Int, over: u32, opacity: u8) -> Int {
  opaque

  mixture(u8(under & 255), channel_of(over, 0), opacity)
    + 256 * mixture(u8((under >> 8) & 255), channel_of(over, 1), opacity)
    + 65536 * mixture(u8((under >> 16) & 255), channel_of(over, 2), opacity)
}

spec fn sixteen(f: fn(Int) -> Int) -> [Int; 16] {
  claim every k in 0..16 { result[k] == f(k) }

  [
    f(0),
    f(1),
    f(2),
    f(3),
    f(4),
    f(5),
    f(6),
    f(7),
    f(8),
    f(9),
    f(10),
    f(11),
    f(12),
    f(13),
    f(14),
    f(15),
  ]
}

proof fn pixel_is_tinted(write: Write, color: u32, opacity: u8, column: Size, row: Size, i: Int) {
  spec (sketch, tile) = (write.sketch(column, row), write.before.tile_at(column, row))

  require write.is_tint_with_room(color, opacity),
    tile.is_within(write.error_limit),
    tile.slot_number() < 0
  require 0 <= i < 64,
    sketch.has(i),
    write.area.has(side * column + i % side, side * row + i / side)
  require tile.dot(no_slot, 0, i).is_valid()

  claim sketch.color(i) == tinted(tile.color(no_slot, i), color, opacity)
  claim opacity == 255 or sketch.at(0, i).shown.is_crisp == tile.is_crisp(i)
  claim sketch.at(0, i).is_exact or min(sketch.at(0, i).slack + 8, 255) <= write.error_limit

  dots_of_tile(write.before, column, row)
  prove every channel in 0..3 {
    sketch.at(channel, i) == tile.dot(no_slot, channel, i).after(write.source.change(channel, 0, 0))
  }
}

proof fn tinted_tile_fits(write: Write, color: u32, opacity: u8, column: Size, row: Size) {
  spec (grid, sketch, tile) =
    (write.before, write.sketch(column, row), write.before.tile_at(column, row))

  require write.is_tint_with_room(color, opacity), write.suits(grid), grid.is_settled()
  require write.area.touches(column, row), tile.slot_number() < 0
  require every i in 0..64 {
    not grid.is_visible(column, row, i)
      or write.area.has(side * column + i % side, side * row + i / side)
  }

  claim not sketch.needs_slot(write.error_limit)

  prove grid.is_settled_at(column, row) and tile.is_within(write.error_limit) and sketch.has(0)
  prove every i in 0..64 {
    if sketch.has(i) {
      sketch.color(i) == tinted(tile.color(no_slot, i), color, opacity)
        and (opacity == 255 or sketch.at(0, i).shown.is_crisp == tile.is_crisp(i))
        and (sketch.at(0, i).is_exact or min(sketch.at(0, i).slack + 8, 255) <= write.error_limit)
    }
  } by {
    pixel_is_tinted(write, color, opacity, column, row, i)
  }

  if opacity == 255 {
    prove every i in 0..64 { not sketch.has(i) or [Int(color); 16].has(sketch.color(i)) }
    few_colors_fit(sketch, write.error_limit)
  } else if tile.kind() == form.solid or tile.kind() == form.palette {
    palette_has_colors(tile)
    spec colors = sixteen(k => tinted(tile.table_color(k), color, opacity))
    prove every i in 0..64 { not sketch.has(i) or colors.has(sketch.color(i)) }
    few_colors_fit(sketch, write.error_limit)
  } else {
    spec (width, height) = (min(sketch.width, side), min(sketch.height, side))
    prove tile.has_ink_room(width, height)
    prove every crisp: Mask {
      every swatch: Swatch {
        if tile.has_inks(width, height, crisp, swatch) { not sketch.needs_slot(write.error_limit) }
      }
    } by {
      few_inks_fit(
        sketch,
        crisp,
        Swatch { colors: swatch.colors.map(under => tinted(under, color, opacity)) },
        write.error_limit,
      )
    }
  }
}

pub proof fn covered_tiles_fit(write: Write, bounds: Rect, color: u32, opacity: u8) {
  spec grid = write.before

  require write.is_tint_with_room(color, opacity), write.suits(grid), grid.is_settled()
  require write.area.is_clipped(
    bounds.x, bounds.y, bounds.width, bounds.height, grid.width, grid.height,
  )

  claim every row in 0..grid.rows {
    every column in 0..grid.columns {
      if grid.is_covered(column, row, bounds)
          and grid.slot_at(column, row) < 0
          and write.area.touches(column, row) {
        not write.needs_slot(column, row)
      }
    }
  } by {
    tinted_tile_fits(write, color, opacity, column, row)
  }
}

// A write that needs slots only for tiles that have them can't be refused.
pub proof fn old_slots_are_enough(write: Write) {
  spec (grid, end) = (write.before, write.row_after(write.area.tiles().height()))

  require write.source is not :copy_by(_, _), grid.has_sound_pool()
  require every row in 0..grid.rows {
    every column in 0..grid.columns {
      grid.slot_at(column, row) >= 0 or not write.needs_slot(column, row)
    }
  }

  claim write.fits_in(grid.pool.size())

  used_counts_tiles(grid)
  tally_is_less(
    grid.columns,
    grid.rows,
    (column, row) => write.holds_slot(0, end, column, row),
    (column, row) => grid.slot_at(column, row) >= 0,
    -1,
    -1,
  )
}
