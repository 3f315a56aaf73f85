// That the bands of a grid don't overlap.

part of grid

proof fn bands_are_apart(columns: Int, upper: Int, lower: Int) {
  require 0 <= columns
  claim if upper < lower {
    tile_bytes * columns * upper + tile_bytes * columns <= tile_bytes * columns * lower
  }

  claim if lower < upper {
    tile_bytes * columns * lower + tile_bytes * columns <= tile_bytes * columns * upper
  }
}

proof fn same_band(after: Grid, before: Grid, column: Size, row: Size) {
  require after.has_shape_of(before), after.has_tile(column, row)
  require every i in after.start(row) + margin_before
      ..after.start(row) + span(after.columns) - margin_after {
    after.bytes[i] == before.bytes[i]
  }

  claim after.tile_at(column, row) == before.tile_at(column, row)

  band.margins_hold_no_tile(after.band(row), before.band(row), column)
}

// Writing inside one band leaves the others alone.
proof fn only_inside_changed(after: Grid, before: Grid, changed: Size) {
  require after.has_shape_of(before), changed < after.rows
  require every i in 0..after.bytes.size {
    after.start(changed) + margin_before
        <= i
        < after.start(changed) + span(after.columns) - margin_after
      or after.bytes[i] == before.bytes[i]
  }

  claim after.has_tiles_of(before, changed, 0, after.columns)

  prove every row in 0..after.rows {
    every column in 0..after.columns {
      if row != changed { after.tile_at(column, row) == before.tile_at(column, row) }
    }
  } by {
    if row != changed { same_band(after, before, column, row) }
  }
}

proof fn only_band_changed(after: Grid, before: Grid, row: Size, left: Int, right: Int) {
  require after.has_shape_of(before), row < after.rows
  require every i in 0..after.bytes.size {
    after.start(row) <= i < after.start(row) + span(after.columns)
      or after.bytes[i] == before.bytes[i]
  }

  require after.band(row).is_same_outside(before.band(row), left, right)
  claim after.has_tiles_of(before, row, left, right)
  claim every column in 0..after.columns {
    after.band(row).tile(column) == after.tile_at(column, row)
  }

  only_inside_changed(after, before, row)
}

spec fn Grid.can_copy(self, run: Run, across: Int, down: Int) -> Bool {
  run.row < @rows
    and run.right <= @columns
    and 0 <= run.row - down < @rows
    and 0 <= run.left - across
    and run.right - across <= @columns
}

// Whether a run has its source's forms, bases, spares and first `words` words, and nothing else has
// changed.
spec fn Grid.is_copied(self, before: Grid, run: Run, across: Int, down: Int, words: Int) -> Bool {
  opaque

  if not (@has_shape_of(before) and @can_copy(run, across, down)) { return false }

  (start, now) = (@start(run.row), @band(run.row))
  (source, target) = (before.band(run.row - down), before.band(run.row))
  (every i in 0..@bytes.size {
    start + margin_before <= i < start + span(@columns) - margin_after
      or @bytes[i] == before.bytes[i]
  })
    and (every column in 0..@columns {
      if run.left <= column < run.right {
        now.form(column) == source.form(column - across)
          and now.base(column) == source.base(column - across)
          and now.spare(column) == source.spare(column - across)
      } else {
        now.form(column) == target.form(column)
          and now.base(column) == target.base(column)
          and now.spare(column) == target.spare(column)
      }
    })
    and every word in 0..tile_words {
      every column in 0..@columns {
        now.word(word, column)
          == if run.left <= column < run.right and word < words {
            source.word(word, column - across)
          } else {
            target.word(word, column)
          }
      }
    }
}

proof fn copied_heads(after: Grid, before: Grid, run: Run, across: Int, down: Int) {
  require after.has_shape_of(before), after.can_copy(run, across, down)

  spec (columns, to) = (after.columns, after.start(run.row))
  spec moved = after.start(run.row - down) - to

  require every i in 0..after.bytes.size {
    after.bytes[i]
      == if form_at(columns, run.left) <= i - to < form_at(columns, run.right) {
        before.bytes[i + moved - 2 * across]
      } else if base_at(columns, run.left) <= i - to < base_at(columns, run.right)
          or spare_at(columns, run.left) <= i - to < spare_at(columns, run.right) {
            before.bytes[i + moved - 4 * across]
          } else {
            before.bytes[i]
          }
  }

  claim after.is_copied(before, run, across, down, 0)
}

// A word that's still to be copied is as it was, whether or not its band is the one that's written.
proof fn source_word_is_kept(
  last: Grid,
  before: Grid,
  run: Run,
  across: Int,
  down: Int,
  word: band.Word,
  column: Size,
) {
  require last.has_shape_of(before), last.can_copy(run, across, down), column < last.columns
  require last.is_copied(before, run, across, down, word)

  spec row = run.row - down
  claim last.band(row).word(word, column) == before.band(row).word(word, column)

  unfold last.is_copied(before, run, across, down, word)
  if down == 0 {
    prove last.band(run.row).word(word, column) == before.band(run.row).word(word, column)
  } else {
    // Bands share only their margins.
    bands_are_apart(last.columns, row, run.row)

    // And those hold no word.
    band.margins_hold_no_word(last.band(row), before.band(row), word, column)
  }
}

proof fn copied_word(
  after: Grid,
  last: Grid,
  before: Grid,
  run: Run,
  across: Int,
  down: Int,
  word: band.Word,
) {
  require after.has_shape_of(last), last.has_shape_of(before), after.can_copy(run, across, down)
  require last.is_copied(before, run, across, down, word)

  spec (columns, to) = (after.columns, after.start(run.row))
  spec moved = after.start(run.row - down) - to

  require every i in 0..after.bytes.size {
    after.bytes[i]
      == if word_at(columns, word, run.left) <= i - to < word_at(columns, word, run.right) {
        last.bytes[i + moved - 8 * across]
      } else {
        last.bytes[i]
      }
  }

  claim after.is_copied(before, run, across, down, word + 1)

  bands_are_apart(after.columns, run.row - down, run.row)
  prove every column in run.left..run.right {
    last.band(run.row - down).word(word, column - across)
      == before.band(run.row - down).word(word, column - across)
  } by {
    source_word_is_kept(last, before, run, across, down, word, column - across)
  }

  prove every column in run.left..run.right {
    after.band(run.row).word(word, column) == last.band(run.row - down).word(word, column - across)
  }

  prove every number in 0..tile_words {
    every column in 0..after.columns {
      number == word and run.left <= column < run.right
        or after.band(run.row).word(number, column) == last.band(run.row).word(number, column)
    }
  }

  prove after.band(run.row).has_heads_of(last.band(run.row))
}

proof fn copied_tiles(after: Grid, before: Grid, run: Run, across: Int, down: Int, words: Int) {
  require after.has_shape_of(before), after.can_copy(run, across, down)
  require after.is_copied(before, run, across, down, words)
  require words == tile_words or every column in run.left..run.right {
    before.tile_at(column - across, run.row - down).kind() == form.solid
  }

  claim after.has_tiles_of(before, run.row, run.left, run.right)
  claim every column in run.left..run.right {
    after.tile_at(column, run.row).is_like(before.tile_at(column - across, run.row - down))
  }

  band.only_changed(after.band(run.row), before.band(run.row), run.left, run.right)
  only_band_changed(after, before, run.row, run.left, run.right)
  prove every column in run.left..run.right {
    after.tile_at(column, run.row).is_like(before.tile_at(column - across, run.row - down))
  } by {
    if words == tile_words {
      band.same_tile(after.band(run.row), column, before.band(run.row - down), column - across)
    }
  }
}
