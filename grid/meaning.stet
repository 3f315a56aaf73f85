// What a grid's bytes mean, and what holds of its tiles and its pool. This is only for claims.

part of grid

pub spec fn Grid.has_tile(self, column: Int, row: Int) -> Bool {
  0 <= column < @columns and 0 <= row < @rows
}

pub spec fn Grid.tile_at(self, column: Int, row: Int) -> Tile {
  tile_in(@bytes, @columns, column, row)
}

spec fn tile_in(bytes: [u8], columns: Size, column: Int, row: Int) -> Tile {
  opaque

  start = tile_bytes * columns * row
  if not (0 <= column < columns and 0 <= start and start + span(columns) <= bytes.size) {
    return Tile.solid(0)
  }

  Band { bytes: bytes[start..start + span(columns)], columns }.tile(column)
}

pub spec fn Grid.has_shape_of(self, other: Grid) -> Bool {
  @width == other.width
    and @height == other.height
    and @columns == other.columns
    and @rows == other.rows
    and @pool.size() == other.pool.size()
}

// Whether every tile is as it was, apart from those from `left` up to `right` in one row.
pub spec fn Grid.has_tiles_of(self, before: Grid, changed: Int, left: Int, right: Int) -> Bool {
  @has_shape_of(before) and every row in 0..@rows {
    every column in 0..@columns {
      row == changed and left <= column < right
        or @tile_at(column, row) == before.tile_at(column, row)
    }
  }
}

// All that's kept for a tile. `spilled` is what's in its slot, or zeros if it has none.
pub spec data Stored { tile: Tile, spilled: Slot }

pub spec fn Grid.stored(self, column: Int, row: Int) -> Stored {
  Stored { tile: @tile_at(column, row), spilled: @pool.contents(@slot_at(column, row)) }
}

pub spec fn Grid.slot_at(self, column: Int, row: Int) -> Int { @tile_at(column, row).slot_number() }

pub spec fn Grid.tile_dot(self, column: Int, row: Int, channel: Int, i: Int) -> Dot {
  require 0 <= channel < 3, 0 <= i < 64

  @stored(column, row).tile.dot(@stored(column, row).spilled, channel, i)
}

// What's known about one channel of the pixel at (x, y).
pub spec fn Grid.dot(self, channel: Int, x: Int, y: Int) -> Dot {
  require 0 <= channel < 3

  @tile_dot(x / side, y / side, channel, side * (y & 7) + (x & 7))
}

// The color that's shown at (x, y).
pub spec fn Grid.color(self, x: Int, y: Int) -> Int {
  @dot(0, x, y).shown.value + 256 * @dot(1, x, y).shown.value + 65536 * @dot(2, x, y).shown.value
}

pub spec fn Grid.has_point(self, x: Int, y: Int) -> Bool { 0 <= x < @width and 0 <= y < @height }

pub spec fn Grid.is_size_of(self, screen: Screen) -> Bool {
  @width == screen.width and @height == screen.height
}

// All that's shown.
pub spec fn Grid.screen(self) -> Screen {
  Screen.of(@width, @height, (channel, x, y) => @dot(channel % 3, x, y).shown)
}

// Whether the tiles' records allow each of these true values.
pub spec fn Grid.stands_for(self, truth: Screen) -> Bool {
  @is_size_of(truth) and every channel in 0..3 {
    every y in 0..@height {
      every x in 0..@width { @dot(channel, x, y).allows(truth.at(channel, x, y)) }
    }
  }
}

// Whether each tile shows just the pixels that are wanted, if those have at most 16 colors.
pub spec fn Grid.shows_few_colors_of(self, wanted: Screen) -> Bool {
  every y in 0..@height {
    every x in 0..@width {
      not wanted.has_few_colors(x / side, y / side) or @color(x, y) == wanted.color(x, y)
    }
  }
}

pub spec fn Grid.has_valid_tiles(self) -> Bool {
  every row in 0..@rows {
    every column in 0..@columns { @tile_at(column, row).is_valid() }
  }
}

// What holds between writes: no tile is waiting, each has room for its crisp pixels, and only
// rounding has made pixels approximate.
pub spec fn Grid.is_settled(self) -> Bool {
  opaque

  every row in 0..@rows {
    every column in 0..@columns { @is_settled_at(column, row) }
  }
}

pub spec fn Grid.is_settled_at(self, column: Int, row: Int) -> Bool {
  @tile_at(column, row).form & form.waiting_flag == 0
    and @tile_at(column, row).is_roomy(@width - side * column, @height - side * row)
    and every channel in 0..3 {
      every i in 0..64 {
        not @is_visible(column, row, i) or @tile_dot(column, row, channel, i).is_valid()
      }
    }
}

pub spec fn Grid.is_visible(self, column: Int, row: Int, i: Int) -> Bool {
  side * column + i % side < @width and side * row + i / side < @height
}

// Whether each tile has a pixel on the surface.
pub spec fn Grid.has_only_visible_tiles(self) -> Bool {
  side * @columns < @width + side and side * @rows < @height + side
}

// Whether a rectangle has all of a tile's visible pixels.
pub spec fn Grid.is_covered(self, column: Int, row: Int, bounds: Rect) -> Bool {
  bounds.has(side * column, side * row)
    and bounds.has(min(side * column + side, @width) - 1, min(side * row + side, @height) - 1)
}

// Whether the sketch is the size of what's on the surface of a tile.
pub spec fn Grid.frames(self, column: Int, row: Int, sketch: Sketch) -> Bool {
  sketch.width == @width - side * column and sketch.height == @height - side * row
}

// All that's known about a tile as it is.
pub spec fn Grid.sketch(self, column: Int, row: Int) -> Sketch {
  opaque

  claim @frames(column, row, result)
  claim every channel in 0..3 {
    every i in 0..64 { result.at(channel, i) == @tile_dot(column, row, channel, i) }
  }

  Sketch.of(@width - side * column, @height - side * row, (channel, i) => {
    @tile_dot(column, row, channel % 3, i & 63)
  })
}

pub spec fn Grid.is_stroked(self, column: Int, row: Int, stroke: Stroke, sketch: Sketch) -> Bool {
  @frames(column, row, sketch) and stroke.is_valid() and every channel in 0..3 {
    every i in 0..64 {
      not sketch.has(i)
        or @tile_dot(column, row, channel, i).is_valid()
          and sketch.at(channel, i)
            == @tile_dot(column, row, channel, i).after(stroke.change(channel, i))
    }
  }
}

pub spec fn Grid.keeps(self, column: Int, row: Int, sketch: Sketch, error_limit: u8) -> Bool {
  sketch.is_kept_by(@stored(column, row).tile, @stored(column, row).spilled, error_limit)
}

// Whether a tile has been left as it was, to be drawn once there's a slot for it.
pub spec fn Grid.is_waiting(self, before: Grid, column: Int, row: Int) -> Bool {
  @has_waiting
    and before.slot_at(column, row) < 0
    and @tile_at(column, row) == before.tile_at(column, row).waiting()
}

// Whether a tile keeps its sketch, or else is waiting because it needed a slot and none was free.
pub spec fn Grid.has_drawn(
  self,
  before: Grid,
  column: Int,
  row: Int,
  sketch: Sketch,
  error_limit: u8,
) -> Bool {
  @keeps(column, row, sketch, error_limit)
    or @is_waiting(before, column, row) and before.pool.free == 0 and sketch.needs_slot(error_limit)
}

// Whether no two tiles share a slot, and the free slots are just those that no tile holds.
pub spec fn Grid.has_sound_pool(self) -> Bool {
  opaque

  (every row in 0..@rows {
    every column in 0..@columns {
      @slot_at(column, row) < @pool.size() and @is_only_holder(column, row)
    }
  }) and every slot in 0..@pool.size() { @pool.is_free(slot) != @is_held(slot) }
}

pub spec fn Grid.is_only_holder(self, column: Int, row: Int) -> Bool {
  @slot_at(column, row) < 0 or every other_row in 0..@rows {
    every other in 0..@columns {
      @slot_at(other, other_row) != @slot_at(column, row) or other == column and other_row == row
    }
  }
}

pub spec fn Grid.is_held(self, slot: Int) -> Bool {
  any row in 0..@rows {
    any column in 0..@columns { @slot_at(column, row) == slot }
  }
}

// How many tiles are in the pool.
pub spec fn Grid.pooled(self) -> Int {
  tally(@columns, @rows, (column, row) => @slot_at(column, row) >= 0)
}

// Whether every tile is stored as it was, apart from those from `left` up to `right` in one row.
pub spec fn Grid.is_same_beside(self, before: Grid, changed: Int, left: Int, right: Int) -> Bool {
  @has_shape_of(before) and every row in 0..@rows {
    every column in 0..@columns {
      row == changed and left <= column < right
        or @stored(column, row) == before.stored(column, row)
    }
  }
}

// Whether each tile with no pixel between these edges is stored just as it was before.
pub spec fn Grid.is_same_outside(
  self,
  before: Grid,
  left: Int,
  top: Int,
  right: Int,
  bottom: Int,
) -> Bool {
  @has_shape_of(before) and every row in 0..@rows {
    every column in 0..@columns {
      touches(column, row, left, top, right, bottom)
        or @stored(column, row) == before.stored(column, row)
    }
  }
}

pub spec fn Grid.is_within(self, error_limit: u8) -> Bool {
  every row in 0..@rows {
    every column in 0..@columns { @tile_at(column, row).is_within(error_limit) }
  }
}

// Whether this is the largest error among the tiles that come before (end, end_row).
pub spec fn Grid.is_worst_before(self, worst: u8, end: Int, end_row: Int) -> Bool {
  (every row in 0..@rows {
    every column in 0..@columns {
      not is_before(column, row, end, end_row)
        or @tile_at(column, row).recorded_wear().error <= worst
    }
  })
    and (worst == 0 or any row in 0..@rows {
      any column in 0..@columns { @tile_at(column, row).recorded_wear().error == worst }
    })
}

// Whether the pool's tiles before (end, end_row) have been packed again, and the other tiles are as
// they were.
pub spec fn Grid.has_repacked(self, before: Grid, end: Int, end_row: Int, error_limit: u8) -> Bool {
  @has_shape_of(before)
    and @has_sound_pool()
    and @is_within(error_limit)
    and every row in 0..@rows {
      every column in 0..@columns {
        if before.slot_at(column, row) >= 0 and is_before(column, row, end, end_row) {
          @keeps(column, row, before.sketch(column, row), error_limit)
        } else {
          @stored(column, row) == before.stored(column, row)
        }
      }
    }
}

spec fn is_before(column: Int, row: Int, end: Int, end_row: Int) -> Bool {
  row < end_row or row == end_row and column < end
}
