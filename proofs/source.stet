// That painting a source on a block gives the tile's sketch.

part of source

// Whether the block is the tile, or has no wear and is about to be replaced. Its hidden pixels
// count as exact.
spec fn Source.starts_from(
  self,
  block: Block,
  area: Area,
  column: Int,
  row: Int,
  grid: Grid,
) -> Bool {
  is_replaced = @is_opaque()
    and every i in 0..64 { area.has(side * column + i % side, side * row + i / side) }
  is_replaced or every i in 0..64 {
    if grid.is_visible(column, row, i) {
      every channel in 0..3 {
        block.dot(channel, i) == grid.tile_dot(column, row, channel, i)
      }
    } else {
      has(block.exact, i)
    }
  }
}

pub proof fn dots_of_tile(grid: Grid, column: Size, row: Size) {
  claim every channel in 0..3 {
    every i in 0..64 {
      grid.dot(channel, side * column + i % side, side * row + i / side)
        == grid.tile_dot(column, row, channel, i)
    }
  }
}

proof fn covering_paints(
  source: Source,
  area: Area,
  column: Size,
  row: Size,
  grid: Grid,
  part: Mask,
  before: Block,
  after: Block,
) {
  require source is :solid(_) | :picture(_, _, _),
    source.starts_from(before, area, column, row, grid)
  require area.is_inside(0, 0, grid.width, grid.height)
  require every i in 0..64 {
    has(part, i) == area.has(side * column + i % side, side * row + i / side)
  }

  require after.has_marked(before, part, if source is :solid(_) { part } else { 0 })
  require every channel in 0..3 {
    every i in 0..64 {
      change = source.change(channel, side * column + i % side, side * row + i / side)
      after.pixels[channel][i]
        == if has(part, i) {
          change.on(before.dot(channel, i).shown).value
        } else {
          before.pixels[channel][i]
        }
    }
  }

  claim every sketch: Sketch {
    if source.sketches(area, column, row, grid, sketch) { sketch.is_painted_in(after) }
  } by {
    dots_of_tile(grid, column, row)
    is_empty_or_has_first(~after.exact)
    prove every channel in 0..3 {
      every i in 0..64 {
        not sketch.has(i) or after.dot(channel, i).bears(sketch.at(channel, i))
      }
    }

    prove every channel in 0..3 {
      every i in 0..64 {
        has(after.exact, i) or sketch.has(i) and sketch.at(channel, i) == before.dot(channel, i)
      }
    }

    prove sketch.accounts_for(after)
  }
}

proof fn square_is_drawn(
  lettering: Lettering,
  stroke: Stroke,
  starts: RowStarts,
  x: Int,
  top: Int,
) {
  spec glyph = lettering.glyph

  require glyph.has_starts(starts, top), -side < x, stroke.color == lettering.color
  require if lettering.background is some(under) {
    stroke.background == all_pixels and stroke.under == under
  } else {
    stroke.background == 0
  }

  require every y in 0..side {
    every i in 0..side {
      column = glyph.column_at(x, i)
      not (0 <= column < glyph.width)
        or stroke.change(0, side * y + i).share == glyph.share_in_row(starts[y], column)
    }
  }

  claim lettering.is_drawn_by(stroke, x, top)
  claim glyph.width > side
    or x + side >= glyph.width
    or lettering.is_drawn_by(stroke, x + side, top)
}

// A glyph's stroke, cut to the area, does to each dot what the glyph should.
pub proof fn lettering_changes(
  lettering: Lettering,
  x: Int,
  y: Int,
  area: Area,
  column: Size,
  row: Size,
  stroke: Stroke,
  part: Mask,
) {
  require area.is_inside(x, y, lettering.glyph.width, lettering.glyph.height)
  require lettering.is_drawn_by(stroke, side * column - x, side * row - y)
  require every i in 0..64 {
    has(part, i) == area.has(side * column + i % side, side * row + i / side)
  }

  claim every channel in 0..3 {
    every i in 0..64 {
      change = stroke.within(part).change(channel, i)
      if has(part, i) {
        change == lettering.change(channel, side * column + i % side - x, side * row + i / side - y)
      } else {
        change.under is none and change.share == 0
      }
    }
  }

  unfold lettering.is_drawn_by(stroke, side * column - x, side * row - y)
}

proof fn lettering_turns(
  lettering: Lettering,
  x: Int,
  y: Int,
  area: Area,
  column: Size,
  row: Size,
  grid: Grid,
  stroke: Stroke,
  block: Block,
) {
  spec source = Source.glyph(lettering, x, y)

  require source.fits(area, grid.width, grid.height), area.touches(column, row), stroke.is_valid()
  require lettering.is_drawn_by(stroke, side * column - x, side * row - y),
    source.starts_from(block, area, column, row, grid)

  claim every sketch: Sketch {
    if source.sketches(area, column, row, grid, sketch) {
      stroke.within(area.mask_in(column, row)).turns(block, sketch)
    }
  } by {
    dots_of_tile(grid, column, row)
    lettering_changes(lettering, x, y, area, column, row, stroke, area.mask_in(column, row))
  }
}

proof fn layer_turns(
  layer: Layer,
  x: Int,
  y: Int,
  area: Area,
  column: Size,
  row: Size,
  grid: Grid,
  block: Block,
) {
  spec source = Source.see_through(layer, x, y)

  require source.fits(area, grid.width, grid.height), area.touches(column, row)
  require source.starts_from(block, area, column, row, grid)

  claim every sketch: Sketch {
    if source.sketches(area, column, row, grid, sketch) {
      layer.turns(side * column - x, side * row - y, area.mask_in(column, row), block, sketch)
    }
  } by {
    dots_of_tile(grid, column, row)
  }
}

proof fn tint_paints(
  color: u32,
  opacity: u8,
  area: Area,
  column: Size,
  row: Size,
  grid: Grid,
  part: Mask,
  before: Block,
  after: Block,
) {
  spec source = Source.tint(color, opacity)

  require source.fits(area, grid.width, grid.height),
    source.starts_from(before, area, column, row, grid)
  require every i in 0..64 {
    has(part, i) == area.has(side * column + i % side, side * row + i / side)
  }

  require after.is_tinted(before, part, color, opacity)

  claim every sketch: Sketch {
    if source.sketches(area, column, row, grid, sketch) { sketch.is_painted_in(after) }
  } by {
    prove every channel in 0..3 {
      every i in 0..64 {
        dot = before.dot(channel, i)
        not sketch.has(i)
          or sketch.at(channel, i)
            == if has(part, i) { dot.after(source.change(channel, 0, 0)) } else { dot }
      }
    }

    prove every channel in 0..3 {
      every i in 0..64 {
        if sketch.has(i) { after.dot(channel, i).bears(sketch.at(channel, i)) }
      }
    }

    prove every channel in 0..3 {
      every i in 0..64 {
        if not has(after.exact, i) {
          dot = sketch.at(channel, i)
          sketch.has(i)
            and not dot.is_exact
            and dot.grain == after.wear.grains[channel]
            and dot.slack
              == if has(part, i) {
                faded(before.wear.error_at(i), opacity)
              } else {
                before.wear.slack_at(i)
              }
        }
      }
    }

    prove sketch.accounts_for(after)
  }
}

// A copy by x and y within an area, as it bears on one tile.
spec data Move { area: Area, column: Size, row: Size, x: Int, y: Int }

spec fn Move.draws(self, i: Int) -> Bool {
  @area.has(side * @column + i % side, side * @row + i / side)
}

spec fn Move.from_x(self, i: Int) -> Int { side * @column + i % side - @x }
spec fn Move.from_y(self, i: Int) -> Int { side * @row + i / side - @y }

// Whether a pixel's source is in a tile that comes before this one.
spec fn Move.is_done(self, i: Int, row: Int, column: Int) -> Bool {
  @from_y(i) / side < row or @from_y(i) / side == row and @from_x(i) / side < column
}

spec fn Move.dot(self, grid: Grid, channel: Int, i: Int) -> Dot {
  opaque

  require 0 <= channel < 3, 0 <= i < 64

  if @draws(i) {
    grid.dot(channel, @from_x(i), @from_y(i))
  } else {
    grid.tile_dot(@column, @row, channel, i)
  }
}

spec fn Move.is_approximate(self, grid: Grid, i: Int) -> Bool {
  require 0 <= i < 64

  grid.is_visible(@column, @row, i)
    and every channel in 0..3 { not @dot(grid, channel, i).is_exact }
}

spec fn Move.has_copied(self, grid: Grid, block: Block, row: Int, column: Int) -> Bool {
  opaque

  (every i in 0..64 {
    not grid.is_visible(@column, @row, i)
      or if @draws(i) and not @is_done(i, row, column) {
        has(block.exact, i) and not has(block.crisp, i)
      } else {
        every channel in 0..3 { block.dot(channel, i).bears(@dot(grid, channel, i)) }
      }
  }) and @accounts_for(grid, block.wear)
}

spec fn Move.accounts_for(self, grid: Grid, wear: Wear) -> Bool {
  (wear.slack == 0 or any i in 0..64 {
    @is_approximate(grid, i) and wear.slack <= @dot(grid, 0, i).slack
  })
    and every channel in 0..3 {
      wear.grains[channel] == 0 or any i in 0..64 {
        @is_approximate(grid, i) and wear.grains[channel] <= @dot(grid, channel, i).grain
      }
    }
}

spec fn Move.is_valid(self, grid: Grid) -> Bool {
  Source.copy_by(@x, @y).fits(@area, grid.width, grid.height) and @area.touches(@column, @row)
}

// Whether `from` is where the tile's part of the area comes from.
spec fn Move.takes(self, from: Area) -> Bool {
  from.left == max(@area.left, side * @column) - @x
    and from.right == min(@area.right, side * @column + side) - @x
    and from.top == max(@area.top, side * @row) - @y
    and from.bottom == min(@area.bottom, side * @row + side) - @y
}

proof fn copy_begins(move: Move, grid: Grid, before: Block, after: Block) {
  require move.is_valid(grid),
    Source.copy_by(move.x, move.y).starts_from(before, move.area, move.column, move.row, grid)
  require after.has_marked(before, move.area.mask_in(move.column, move.row), 0),
    after.pixels == before.pixels

  spec (left, top) =
    (max(move.area.left, side * move.column) - move.x, max(move.area.top, side * move.row) - move.y)
  claim move.has_copied(grid, after, top / side, left / side)

  is_empty_or_has_first(~after.exact)

  prove every channel in 0..3 {
    every i in 0..64 {
      move.draws(i)
        or not grid.is_visible(move.column, move.row, i)
        or move.dot(grid, channel, i) == before.dot(channel, i)
    }
  }

  prove every i in 0..64 {
    has(after.exact, i) or not move.draws(i) and move.is_approximate(grid, i)
  }

  prove move.accounts_for(grid, after.wear)
}

proof fn piece_is_taken(move: Move, from: Area, column: Size, row: Size, offset: Int, i: Int) {
  require move.takes(from), 0 <= i < 64
  require offset
    == side * (move.y + side * (row - move.row)) + move.x + side * (column - move.column)

  spec j = (i - offset) & 63
  claim from.has(side * column + j % side, side * row + j / side)
    == (move.draws(i) and move.from_x(i) / side == column and move.from_y(i) / side == row)
  claim not from.has(side * column + j % side, side * row + j / side)
    or j == side * (move.from_y(i) & 7) + (move.from_x(i) & 7)
}

proof fn piece_is_copied(
  move: Move,
  grid: Grid,
  before: Block,
  after: Block,
  other: Block,
  from: Area,
  column: Size,
  row: Size,
  offset: Int,
) {
  require move.is_valid(grid),
    move.takes(from),
    from.touches(column, row),
    move.has_copied(grid, before, row, column)
  require offset
    == side * (move.y + side * (row - move.row)) + move.x + side * (column - move.column)
  require grid.tile_at(column, row).shows(grid.stored(column, row).spilled, other),
    other.wear == grid.tile_at(column, row).recorded_wear()

  spec taken = from.mask_in(column, row)

  require after.has_records_of(before, other, taken, offset)
  require every channel in 0..3 {
    every i in 0..64 {
      after.pixels[channel][i]
        == if has(taken, (i - offset) & 63) {
          other.pixels[channel][(i - offset) & 63]
        } else {
          before.pixels[channel][i]
        }
    }
  }

  claim move.has_copied(grid, after, row, column + 1)

  prove every i in 0..64 {
    has(taken, (i - offset) & 63)
      == (move.draws(i) and move.is_done(i, row, column + 1) and not move.is_done(i, row, column))
  }

  prove every channel in 0..3 {
    every i in 0..64 {
      if has(taken, (i - offset) & 63) {
        move.dot(grid, channel, i) == other.dot(channel, (i - offset) & 63)
      }
    }
  } by {
    piece_is_taken(move, from, column, row, offset, i)
  }

  prove every channel in 0..3 {
    every i in 0..64 {
      if has(taken, (i - offset) & 63) {
        after.dot(channel, i).bears(other.dot(channel, (i - offset) & 63))
      } else {
        after.dot(channel, i).bears(before.dot(channel, i))
      }
    }
  }

  prove every i in 0..64 {
    not has(taken, (i - offset) & 63)
      or has(other.exact, (i - offset) & 63)
      or move.is_approximate(grid, i)
  }

  prove move.accounts_for(grid, after.wear)
}

proof fn row_is_copied(move: Move, grid: Grid, block: Block, from: Area, row: Size) {
  require move.takes(from), move.has_copied(grid, block, row, from.tiles().right)
  claim move.has_copied(grid, block, row + 1, from.tiles().left)
}

proof fn copy_ends(move: Move, grid: Grid, block: Block, from: Area) {
  require move.takes(from), move.has_copied(grid, block, from.tiles().bottom, from.tiles().left)
  claim every sketch: Sketch {
    if Source.copy_by(move.x, move.y).sketches(move.area, move.column, move.row, grid, sketch) {
      sketch.is_painted_in(block)
    }
  } by {
    prove every channel in 0..3 {
      every i in 0..64 {
        not sketch.has(i) or sketch.at(channel, i) == move.dot(grid, channel, i)
      }
    }
  }
}
