// That a tile is made of its own words, and of nothing else in its band.

part of band

pub spec fn Band.has_fields_of(self, column: Size, other: Band, other_column: Size) -> Bool {
  require column < @columns, other_column < other.columns

  @form(column) == other.form(other_column)
    and @base(column) == other.base(other_column)
    and @spare(column) == other.spare(other_column)
    and every word in 0..tile_words { @word(word, column) == other.word(word, other_column) }
}

proof fn same_words(a: [u8; 32], b: [u8; 32]) {
  require every k in 0..4 { a.load_le64(8 * k) == b.load_le64(8 * k) }
  claim a == b
}

proof fn same_body(a: Tile, b: Tile) {
  require every word in 0..12 { a.word(word) == b.word(word) }
  claim a.body == b.body

  prove every channel in 0..3 { a.body[channel] == b.body[channel] } by {
    same_words(a.body[channel], b.body[channel])
  }
}

pub proof fn holds_one_tile(band: Band, column: Size, tile: Tile) {
  require column < band.columns, band.holds(column, tile)
  claim band.tile(column) == tile

  same_body(band.tile(column), tile)
}

pub proof fn same_tile(a: Band, column: Size, b: Band, other_column: Size) {
  require column < a.columns, other_column < b.columns, a.has_fields_of(column, b, other_column)
  claim a.tile(column) == b.tile(other_column)

  holds_one_tile(a, column, b.tile(other_column))
}

pub proof fn only_changed(after: Band, before: Band, left: Int, right: Int) {
  require after.columns == before.columns, after.has_margins_of(before)
  require every column in 0..after.columns {
    left <= column < right or after.has_fields_of(column, before, column)
  }

  claim after.is_same_outside(before, left, right)

  prove every column in 0..after.columns {
    if not (left <= column < right) { after.tile(column) == before.tile(column) }
  } by {
    same_tile(after, column, before, column)
  }
}

// A band's margins belong to its neighbors.
pub proof fn margins_hold_no_tile(a: Band, b: Band, column: Size) {
  require a.columns == b.columns, column < a.columns
  require every i in margin_before..a.bytes.size - margin_after { a.bytes[i] == b.bytes[i] }
  claim a.tile(column) == b.tile(column)

  same_tile(a, column, b, column)
}

pub proof fn margins_hold_no_word(a: Band, b: Band, word: Word, column: Size) {
  require a.columns == b.columns, column < a.columns
  require every i in margin_before..a.bytes.size - margin_after { a.bytes[i] == b.bytes[i] }
  claim a.word(word, column) == b.word(word, column)
}

pub spec fn Band.has_words_of(self, other: Band) -> Bool {
  @columns == other.columns and every word in 0..tile_words {
    every column in 0..@columns { @word(word, column) == other.word(word, column) }
  }
}

// Whether all but the tiles' words is the same.
pub spec fn Band.has_heads_of(self, other: Band) -> Bool {
  @columns == other.columns and @has_margins_of(other) and every column in 0..@columns {
    @form(column) == other.form(column)
      and @base(column) == other.base(column)
      and @spare(column) == other.spare(column)
  }
}

// Whether the first `count` words of a tile have been stored, and nothing else has changed.
spec fn Band.has_body_of(self, tile: Tile, stored: Int, count: Int, before: Band) -> Bool {
  @has_heads_of(before) and every word in 0..tile_words {
    every column in 0..@columns {
      is_stored = column == stored and word < min(count, 12)
      @word(word, column) == if is_stored { tile.word(word) } else { before.word(word, column) }
    }
  }
}

pub proof fn only_lanes_changed(after: Band, before: Band, first: Int, lanes: Lanes) {
  require after.columns == before.columns
  require every column in 0..after.columns {
    is_in(lanes, first, column) or after.has_fields_of(column, before, column)
  }

  claim every column in 0..after.columns {
    if not is_in(lanes, first, column) { after.tile(column) == before.tile(column) }
  } by {
    same_tile(after, column, before, column)
  }
}
