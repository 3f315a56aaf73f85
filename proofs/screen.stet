// That a write which has followed its plan has done what it would to a full-color buffer.

part of write

// Whether a buffer is what a source makes of another.
pub spec fn is_drawing(after: Screen, before: Screen, area: Area, source: Source) -> Bool {
  opaque

  after.width == before.width and after.height == before.height and every channel in 0..3 {
    every y in 0..before.height {
      every x in 0..before.width {
        after.at(channel, x, y)
          == if not area.has(x, y) {
            before.at(channel, x, y)
          } else if source is :copy_by(across, down) {
            before.at(channel, x - across, y - down)
          } else {
            source.change(channel, x, y).on(before.at(channel, x, y))
          }
      }
    }
  }
}

proof fn pixel_follows_the_plan(write: Write, grid: Grid, channel: Int, x: Int, y: Int) {
  require write.has_finished(grid), 0 <= channel < 3, 0 <= x < grid.width, 0 <= y < grid.height

  spec (column, row) = (x / side, y / side)
  spec (dot, wanted) =
    (grid.dot(channel, x, y), write.source.dot(write.area, write.before, channel, x, y))
  claim dot == wanted or dot.covers(wanted)
  claim not write.sketch(column, row).has_few_colors() or dot.shown.value == wanted.shown.value

  spec (i, sketch, stored) =
    (side * (y & 7) + (x & 7), write.sketch(column, row), grid.stored(column, row))
  prove side * column + i % side == x and side * row + i / side == y and grid.has_tile(column, row)
  if write.draws(column, row) {
    // A tile that's drawn keeps its sketch.
    unfold sketch.is_kept_by(stored.tile, stored.spilled, write.error_limit)
  } else if write.area.has(x, y) and write.source is :see_through(layer, left, top) {
    prove layer.share(x - left, y - top) == 0
  }
}

proof fn write_keeps_the_truth(write: Write, grid: Grid, before: Screen, after: Screen) {
  require write.has_finished(grid), write.before.stands_for(before)
  require is_drawing(after, before, write.area, write.source)
  claim grid.stands_for(after)

  prove every channel in 0..3 {
    every y in 0..grid.height {
      every x in 0..grid.width { grid.dot(channel, x, y).allows(after.at(channel, x, y)) }
    }
  } by {
    spec wanted = write.source.dot(write.area, write.before, channel, x, y)
    change_keeps_the_truth(
      write.before.dot(channel, x, y),
      write.source.change(channel, x, y),
      before.at(channel, x, y),
    )

    prove wanted.allows(after.at(channel, x, y))
    pixel_follows_the_plan(write, grid, channel, x, y)
  }
}

proof fn wanted_pixel(write: Write, wanted: Screen, channel: Int, x: Int, y: Int) {
  require write.source.fits(write.area, write.before.width, write.before.height)
  require is_drawing(wanted, write.before.screen(), write.area, write.source), 0 <= channel < 3
  claim wanted.width == write.before.width and wanted.height == write.before.height
  claim not wanted.has(x, y)
    or wanted.at(channel, x, y) == write.source.dot(write.area, write.before, channel, x, y).shown
}

proof fn few_colors_are_sketched(write: Write, wanted: Screen, column: Size, row: Size) {
  require write.source.fits(write.area, write.before.width, write.before.height)
  require is_drawing(wanted, write.before.screen(), write.area, write.source)

  spec sketch = write.sketch(column, row)
  claim not wanted.has_few_colors(column, row) or sketch.has_few_colors()

  prove every i in 0..64 {
    (x, y) = (side * column + i % side, side * row + i / side)
    not sketch.has(i) or wanted.has(x, y) and sketch.color(i) == wanted.color(x, y)
  } by {
    spec (x, y) = (side * column + i % side, side * row + i / side)
    wanted_pixel(write, wanted, 0, x, y)
    wanted_pixel(write, wanted, 1, x, y)
    wanted_pixel(write, wanted, 2, x, y)
  }
}

proof fn write_keeps_few_colors(write: Write, grid: Grid, wanted: Screen) {
  require write.has_finished(grid),
    is_drawing(wanted, write.before.screen(), write.area, write.source)
  claim grid.shows_few_colors_of(wanted)

  prove every channel in 0..3 {
    every y in 0..grid.height {
      every x in 0..grid.width {
        if wanted.has_few_colors(x / side, y / side) {
          grid.dot(channel, x, y).shown.value == wanted.at(channel, x, y).value
        }
      }
    }
  } by {
    few_colors_are_sketched(write, wanted, x / side, y / side)
    wanted_pixel(write, wanted, channel, x, y)
    pixel_follows_the_plan(write, grid, channel, x, y)
  }
}

// Whether some tile that's drawn would have more than 16 colors.
pub spec fn Write.draws_many_colors(self, wanted: Screen) -> Bool {
  any row in 0..@before.rows {
    any column in 0..@before.columns {
      @draws(column, row) and not wanted.has_few_colors(column, row)
    }
  }
}

proof fn refusal_has_many_colors(write: Write, wanted: Screen) {
  require write.source.fits(write.area, write.before.width, write.before.height)
  require is_drawing(wanted, write.before.screen(), write.area, write.source), write.needs_a_slot()
  claim write.draws_many_colors(wanted)
  claim wanted.has_many_colors_in(
    write.area.left, write.area.top, write.area.right, write.area.bottom,
  )

  prove every row in 0..write.before.rows {
    every column in 0..write.before.columns {
      if write.area.touches(column, row) and wanted.has_few_colors(column, row) {
        not write.needs_slot(column, row)
      }
    }
  } by {
    few_colors_are_sketched(write, wanted, column, row)
    few_colors_fit(write.sketch(column, row), write.error_limit)
  }
}
