// How a row of tiles is laid out in memory.
//
// A display reads one row of pixels from many tiles. So a tile's bytes aren't kept together. Its
// body, marks and extra are cut into 14 words, and the band has all its tiles' first words, then
// all their second words, and so on, and then their spares, their bases and their forms. One vector
// can then load the same word from a strip of 8 tiles.

part proofs/band

import ./form { Form, kind_bits }
import ./pixels { Plane, Words }
import ./strip { Lanes, has_lane }
import ./tile { Tile }

pub const marks_word = 12
pub const extra_word = 13
pub const tile_words = 14
pub const tile_bytes = 8 * tile_words + 4 + 4 + 2

pub type Word = Int where 0 <= it < tile_words

// A strip may start one tile before a band, or end up to seven past it, and what it loads there is
// ignored. So a band is given this many bytes of whatever is before and after it.
pub const margin_before = 8
pub const margin_after = 64

// The bytes of a band with its margins.
pub inline fn span(columns: Size) -> Int { margin_before + tile_bytes * columns + margin_after }

pub inline fn word_at(columns: Size, word: Word, column: Int) -> Int {
  margin_before + 8 * (word * columns + column)
}

pub inline fn spare_at(columns: Size, column: Int) -> Int {
  margin_before + 8 * tile_words * columns + 4 * column
}

pub inline fn base_at(columns: Size, column: Int) -> Int {
  margin_before + (8 * tile_words + 4) * columns + 4 * column
}

pub inline fn form_at(columns: Size, column: Int) -> Int {
  margin_before + (8 * tile_words + 8) * columns + 2 * column
}

pub data Band { bytes: [u8], columns: Size } where bytes.size == span(columns)

pub inline fn Band.form(self, column: Size) -> Form {
  require column < @columns

  @bytes.load_le16(form_at(@columns, column))
}

pub inline fn Band.base(self, column: Size) -> u32 {
  require column < @columns

  @bytes.load_le32(base_at(@columns, column))
}

pub inline fn Band.spare(self, column: Size) -> u32 {
  require column < @columns

  @bytes.load_le32(spare_at(@columns, column))
}

pub inline fn Band.is_overflow(self, column: Size) -> Bool {
  require column < @columns

  @form(column) & kind_bits == form.overflow
}

// All the flags that any tile in a run has.
pub inline fn Band.kinds(self, left: Size, right: Size) -> Form {
  require right <= @columns
  claim every column in left..right { @form(column) & kind_bits & ~result == 0 }

  var flags: Form = 0
  for column in left..right { flags |= @form(column) }

  flags & kind_bits
}

pub simd fn Band.count_overflow(self, left: Size, right: Size) -> Size {
  require left <= right <= @columns
  claim result == @pooled(left, right)

  if @kinds(left, right) & form.apart_flag == 0 { return 0 }

  var count = 0
  for column in left..right { count += Int(@is_overflow(column)) }

  count
}

pub spec fn Band.pooled(self, left: Size, right: Size) -> Int {
  require left <= right <= @columns
  decreases right
  claim result == 0 or any column in left..right { @is_overflow(column) }

  if left == right { 0 } else { @pooled(left, right - 1) + Int(@is_overflow(right - 1)) }
}

pub inline fn Band.word(self, word: Word, column: Size) -> u64 {
  require column < @columns

  @bytes.load_le64(word_at(@columns, word, column))
}

// The words that a solid tile doesn't use are whatever was there before.
pub inline fn Band.tile(self, column: Size) -> Tile {
  require column < @columns
  claim never panics
  claim @holds(column, result)

  var body = [[u8(0); 32]; 3]
  for channel in 0..3 {
    for k in 0..4 {
      body[channel].store_le64(8 * k, @word(4 * channel + k, column))
    }
  }

  Tile {
    body,
    marks: @word(marks_word, column),
    extra: @word(extra_word, column),
    spare: @spare(column),
    base: @base(column),
    form: @form(column),
  }
}

// One word from each of 8 tiles.
pub inline fn Band.words(self, word: Word, column: Int) -> Plane {
  require -1 <= column < @columns
  claim every k in 0..8 {
    not (0 <= column + k < @columns) or result.load_le64(8 * k) == @word(word, column + k)
  }

  at = word_at(@columns, word, column)
  var plane = [u8(0); 64]
  for i in 0..64 { plane[i] = @bytes[at + i] }
  plane
}

pub inline fn store(edit bytes: [u8], columns: Size, column: Size, tile: Tile) {
  require bytes.size == span(columns), column < columns
  spec before = Band { bytes: old bytes, columns }
  claim Band { bytes, columns }.tile(column).is_like(tile)
  claim Band { bytes, columns }.is_same_outside(before, column, column + 1)

  bytes.store_le16(form_at(columns, column), tile.form)
  bytes.store_le32(base_at(columns, column), tile.base)
  bytes.store_le32(spare_at(columns, column), tile.spare)
  spec begun = Band { bytes, columns }
  prove begun.has_words_of(before)
  if tile.kind() == form.solid { return }

  for channel in 0..3 {
    invariant Band { bytes, columns }.has_body_of(tile, column, 4 * channel, begun)

    for k in 0..4 {
      invariant Band { bytes, columns }.has_body_of(tile, column, 4 * channel + k, begun)

      store_word(edit bytes, columns, 4 * channel + k, column, tile.body[channel].load_le64(8 * k))
    }
  }

  store_word(edit bytes, columns, marks_word, column, tile.marks)
  store_word(edit bytes, columns, extra_word, column, tile.extra)
  proof holds_one_tile(Band { bytes, columns }, column, tile)
  proof only_changed(Band { bytes, columns }, before, column, column + 1)
}

inline fn store_word(edit bytes: [u8], columns: Size, word: Word, column: Size, value: u64) {
  proved require bytes.size == span(columns), column < columns
  spec before = Band { bytes: old bytes, columns }
  claim Band { bytes, columns }.has_heads_of(before)
  claim every number in 0..tile_words {
    every other in 0..columns {
      Band { bytes, columns }.word(number, other)
        == if number == word and other == column { value } else { before.word(number, other) }
    }
  }

  bytes.store_le64(word_at(columns, word, column), value)
}

pub inline fn mark_waiting(edit bytes: [u8], columns: Size, column: Size) {
  require bytes.size == span(columns), column < columns
  spec before = Band { bytes: old bytes, columns }
  claim Band { bytes, columns }.tile(column) == before.tile(column).waiting()
  claim Band { bytes, columns }.is_same_outside(before, column, column + 1)

  at = form_at(columns, column)
  bytes.store_le16(at, bytes.load_le16(at) | form.waiting_flag)
  proof holds_one_tile(Band { bytes, columns }, column, before.tile(column).waiting())
  proof only_changed(Band { bytes, columns }, before, column, column + 1)
}

// Makes a run of tiles solid.
pub inline fn fill(edit bytes: [u8], columns: Size, left: Size, right: Size, color: u32) {
  require bytes.size == span(columns), left <= right <= columns
  spec before = Band { bytes: old bytes, columns }
  claim every column in left..right {
    Band { bytes, columns }.tile(column).is_like(Tile.solid(color))
  }

  claim Band { bytes, columns }.is_same_outside(before, left, right)

  edit bases = bytes[base_at(columns, left)..base_at(columns, right)]
  for k in 0..bases.size / 4 {
    invariant every done in 0..k { bases.load_le32(4 * done) == color }

    bases.store_le32(4 * k, color)
  }

  edit forms = bytes[form_at(columns, left)..form_at(columns, right)]
  for k in 0..forms.size / 2 {
    invariant every done in 0..k { forms.load_le16(2 * done) == form.solid }

    forms.store_le16(2 * k, form.solid)
  }

  proof only_changed(Band { bytes, columns }, before, left, right)
}

// This and `store_heads` store fields of some of a strip's tiles. They store the whole strip, and
// put back what the other lanes had, even if that's past the band's end.
internal inline fn store_words(
  edit bytes: [u8],
  columns: Size,
  word: Word,
  first: Size,
  words: Words,
  lanes: Lanes,
) {
  spec before = Band { bytes: old bytes, columns }
  proved require bytes.size == span(columns), first < columns, fits(lanes, first, columns)
  claim Band { bytes, columns }.has_heads_of(before)
  claim every number in 0..tile_words {
    every column in 0..columns {
      is_stored = number == word and is_in(lanes, first, column)
      Band { bytes, columns }.word(number, column)
        == if is_stored { words[column - first] } else { before.word(number, column) }
    }
  }

  merge_words(edit bytes, word_at(columns, word, first), words, lanes)
}

inline fn merge_words(edit bytes: [u8], at: Size, words: Words, lanes: Lanes) {
  require at + 64 <= bytes.size
  claim every k in 0..8 {
    not has_lane(lanes, k) or bytes.load_le64(at + 8 * k) == words[k]
  }

  claim every i in 0..bytes.size {
    at <= i and is_in(lanes, 0, (i - at) / 8) or bytes[i] == (old bytes)[i]
  }

  var merged = [u64(0); 8]
  for k in 0..8 { merged[k] = bytes.load_le64(at + 8 * k) }
  for k in 0..8 {
    merged[k] = if has_lane(lanes, k) { words[k] } else { merged[k] }
  }

  for k in 0..8 { bytes.store_le64(at + 8 * k, merged[k]) }
}

internal inline fn store_heads(
  edit bytes: [u8],
  columns: Size,
  first: Size,
  spares: Words,
  bases: Words,
  forms: Words,
  lanes: Lanes,
) {
  spec before = Band { bytes: old bytes, columns }
  proved require bytes.size == span(columns), first < columns, fits(lanes, first, columns)
  claim Band { bytes, columns }.has_margins_of(before)
    and Band { bytes, columns }.has_words_of(before)
  claim every column in 0..columns {
    now = Band { bytes, columns }
    if is_in(lanes, first, column) {
      now.spare(column) == u32.wrap(spares[column - first])
        and now.base(column) == u32.wrap(bases[column - first])
        and now.form(column) == u16.wrap(forms[column - first])
    } else {
      now.spare(column) == before.spare(column)
        and now.base(column) == before.base(column)
        and now.form(column) == before.form(column)
    }
  }

  merge_halves(edit bytes[spare_at(columns, first)..spare_at(columns, first) + 32], spares, lanes)
  merge_halves(edit bytes[base_at(columns, first)..base_at(columns, first) + 32], bases, lanes)
  merge_forms(edit bytes[form_at(columns, first)..form_at(columns, first) + 16], forms, lanes)
}

inline fn merge_halves(edit bytes: [u8], halves: Words, lanes: Lanes) {
  proved require bytes.size == 32
  claim every k in 0..8 {
    not has_lane(lanes, k) or bytes.load_le32(4 * k) == u32.wrap(halves[k])
  }

  claim every i in 0..32 { has_lane(lanes, i / 4) or bytes[i] == (old bytes)[i] }

  for k in 0..8 {
    bytes.store_le32(
      4 * k,
      if has_lane(lanes, k) { u32.wrap(halves[k]) } else { bytes.load_le32(4 * k) },
    )
  }
}

inline fn merge_forms(edit bytes: [u8], forms: Words, lanes: Lanes) {
  proved require bytes.size == 16
  claim every k in 0..8 {
    not has_lane(lanes, k) or bytes.load_le16(2 * k) == u16.wrap(forms[k])
  }

  claim every i in 0..16 { has_lane(lanes, i / 2) or bytes[i] == (old bytes)[i] }

  for k in 0..8 {
    bytes.store_le16(
      2 * k,
      if has_lane(lanes, k) { u16.wrap(forms[k]) } else { bytes.load_le16(2 * k) },
    )
  }
}

// Whether a column is one of these lanes of the strip that starts at `first`.
pub spec fn is_in(lanes: Lanes, first: Int, column: Int) -> Bool {
  first <= column < first + 8 and has_lane(lanes, column - first)
}

// Whether all the lanes come before the column `end`.
pub spec fn fits(lanes: Lanes, first: Int, end: Int) -> Bool {
  every k in 0..8 { not has_lane(lanes, k) or first + k < end }
}

// Whether the tile's fields are in their places.
pub spec fn Band.holds(self, column: Size, tile: Tile) -> Bool {
  require column < @columns

  tile.form == @form(column)
    and tile.base == @base(column)
    and tile.spare == @spare(column)
    and tile.marks == @word(marks_word, column)
    and tile.extra == @word(extra_word, column)
    and every word in 0..12 { tile.word(word) == @word(word, column) }
}

// Whether the margins, and the tiles that aren't from `left` up to `right`, are as they were.
pub spec fn Band.is_same_outside(self, before: Band, left: Int, right: Int) -> Bool {
  @columns == before.columns and @has_margins_of(before) and every column in 0..@columns {
    left <= column < right or @tile(column) == before.tile(column)
  }
}

pub spec fn Band.has_margins_of(self, other: Band) -> Bool {
  @bytes.size == other.bytes.size and every i in 0..@bytes.size {
    margin_before <= i < @bytes.size - margin_after or @bytes[i] == other.bytes[i]
  }
}
