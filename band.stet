// How a row of tiles is laid out in memory.
//
// A display reads one row of pixels from many tiles. So a tile's bytes aren't kept together. Its
// body, marks and extra are cut into 14 words, and the band has all its tiles' first words, then
// all their second words, and so on, and then their bases and their forms. One vector can then load
// the same word from a strip of 8 tiles.

import ./form { Form, kind_bits }
import ./pixels { Plane }
import ./tile { Tile }

pub const marks_word = 12
pub const extra_word = 13
pub const tile_words = 14
pub const tile_bytes = 8 * tile_words + 4 + 2

pub type Word = Int where 0 <= it < tile_words

// A strip may start one tile before a band, or end up to seven past it, and what it loads there is
// ignored. So a band is given this many bytes of whatever is before and after it.
pub const margin_before = 8
pub const margin_after = 64

// The bytes of a band with its margins.
pub inline fn span(columns: Size) -> Int { margin_before + tile_bytes * columns + margin_after }

pub inline fn word_at(columns: Size, word: Word, column: Int) -> Int {
  margin_before + 8 * (word * columns + column)
}

pub inline fn base_at(columns: Size, column: Int) -> Int {
  margin_before + 8 * tile_words * columns + 4 * column
}

pub inline fn form_at(columns: Size, column: Int) -> Int {
  margin_before + (8 * tile_words + 4) * columns + 2 * column
}

pub data Band { bytes: [u8], columns: Size } where bytes.size == span(columns)

pub inline fn Band.form(self, column: Size) -> Form {
  require column < @columns

  @bytes.load_le16(form_at(@columns, column))
}

pub inline fn Band.is_overflow(self, column: Size) -> Bool {
  require column < @columns

  @form(column) & kind_bits == form.overflow
}

// All the flags that any tile in a run has.
pub inline fn Band.kinds(self, left: Size, right: Size) -> Form {
  require right <= @columns

  var flags: Form = 0
  for column in left..right { flags |= @form(column) }
  flags & kind_bits
}

pub simd fn Band.count_overflow(self, left: Size, right: Size) -> Size {
  require left <= right <= @columns

  if @kinds(left, right) & form.apart_flag == 0 { return 0 }

  var count = 0
  for column in left..right { count += Int(@is_overflow(column)) }
  count
}

pub inline fn Band.word(self, word: Word, column: Size) -> u64 {
  require column < @columns

  @bytes.load_le64(word_at(@columns, word, column))
}

// The words that a solid tile doesn't use are whatever was there before.
pub inline fn Band.tile(self, column: Size) -> Tile {
  require column < @columns

  var body = [[u8(0); 32]; 3]
  for channel in 0..3 {
    for k in 0..4 {
      body[channel].store_le64(8 * k, @word(4 * channel + k, column))
    }
  }

  Tile {
    body,
    marks: @word(marks_word, column),
    extra: @word(extra_word, column),
    base: @bytes.load_le32(base_at(@columns, column)),
    form: @form(column),
  }
}

// One word from each of 8 tiles.
pub inline fn Band.words(self, word: Word, column: Int) -> Plane {
  require -1 <= column < @columns

  at = word_at(@columns, word, column)
  var plane = [u8(0); 64]
  for i in 0..64 { plane[i] = @bytes[at + i] }
  plane
}

pub inline fn store(edit bytes: [u8], columns: Size, column: Size, tile: Tile) {
  require bytes.size == span(columns), column < columns

  bytes.store_le16(form_at(columns, column), tile.form)
  bytes.store_le32(base_at(columns, column), tile.base)
  if tile.kind() == form.solid { return }

  for channel in 0..3 {
    for k in 0..4 {
      bytes.store_le64(
        word_at(columns, 4 * channel + k, column),
        tile.body[channel].load_le64(8 * k),
      )
    }
  }

  bytes.store_le64(word_at(columns, marks_word, column), tile.marks)
  bytes.store_le64(word_at(columns, extra_word, column), tile.extra)
}
