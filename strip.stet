// Decodes 8 tiles that are side by side, a row of 64 pixels at a time. Each tile is one word of a
// vector, so the tiles' kinds only choose values, and cause no branches.

import ./band { Band, base_at, exact_word, extra_word, form_at, marks_word }
import ./form { Form, kind_bits }
import ./gradient { table_inks }
import ./pixels { Line, Pixels, Plane, Words, all_pixels, plane_of, side, words_of }

pub const strip_tiles = 8

// A strip's pixels, as 8 rows of 64.
pub type Rows = [Pixels; side]

// One of a strip's tiles, and a set of them.
pub type Lane = Int where 0 <= it < strip_tiles
pub type Lanes = u8

pub inline fn has_lane(lanes: Lanes, lane: Lane) -> Bool { (lanes >> lane) & 1 == 1 }

pub inline fn first_lanes(count: Size) -> Lanes {
  require count <= strip_tiles

  u8((1 << count) - 1)
}

pub inline fn lanes_where(is_in: fn(Lane) -> Bool) -> Lanes {
  var lanes: u64 = 0
  for k in 0..8 {
    lanes |= if is_in(k) { u64(1) << k } else { 0 }
  }

  u8.wrap(lanes)
}

// The strip's first tile is in this column of the band. Tiles that are off the band decode to junk.
pub data Strip { band: Band, column: Int } where -1 <= column < band.columns

// All the flags that any of the tiles has.
pub inline fn Strip.kinds(self) -> Form {
  at = form_at(@band.columns, @column)
  four = @band.bytes.load_le64(at) | @band.bytes.load_le64(at + 8)
  two = four | (four >> 32)
  u16.wrap(two | (two >> 16)) & kind_bits
}

pub inline fn Strip.forms(self) -> Words {
  at = form_at(@band.columns, @column)
  var forms = [u64(0); 8]
  for k in 0..8 { forms[k] = @band.bytes.load_le16(at + 2 * k) }
  forms
}

pub inline fn Strip.bases(self) -> Words {
  at = base_at(@band.columns, @column)
  var bases = [u64(0); 8]
  for k in 0..8 { bases[k] = @band.bytes.load_le32(at + 4 * k) }
  bases
}

pub inline fn Strip.words(self, word: band.Word) -> Plane { @band.words(word, @column) }

// This and the next few are junk for an irregular tile, unless they say otherwise.
pub inline fn Strip.crisp(self) -> Words {
  var crisp = words_of(@words(marks_word))
  forms = @forms()
  for k in 0..8 {
    crisp[k] = if forms[k] & kind_bits == form.solid { all_pixels } else { crisp[k] }
  }

  crisp
}

// How many colors the crisp pixels have. For an irregular tile, it's more than any form holds.
pub inline fn Strip.crisp_colors(self) -> Words {
  (forms, bases) = (@forms(), @bases())
  var counts = [u64(0); 8]
  for k in 0..8 {
    counts[k] = if form.is_irregular(forms[k]) {
      64
    } else if forms[k] & form.palette_flag != 0 {
      (bases[k] >> 8) & 255
    } else if forms[k] & kind_bits == form.solid {
      1
    } else {
      form.crisp_inks(forms[k])
    }
  }

  counts
}

pub inline fn Strip.slack(self) -> Words {
  var slack = @bases()
  for k in 0..8 { slack[k] >>= 24 }
  slack
}

// From the lowest byte, a tile's three grains, its error and its slack.
pub inline fn Strip.wear(self) -> Words {
  (forms, bases, slack) = (@forms(), @bases(), @slack())
  var wear = [u64(0); 8]
  for k in 0..8 {
    (blue, green, red) = (form.grain(forms[k], 0), form.grain(forms[k], 1), form.grain(forms[k], 2))
    rounded = slack[k] +% ((u64(1) << max(blue, max(green, red))) >> 1)
    error = (if forms[k] & form.palette_flag != 0 { bases[k] } else { rounded }) & 255
    wear[k] = blue | (green << 8) | (red << 16) | (error << 24) | (slack[k] <<% 32)
  }

  wear
}

// The pixels that aren't known to be exact. A tile with no wear has none.
pub inline fn Strip.approximate(self, wear: Words) -> Words {
  (forms, exact, inks) = (@forms(), words_of(@words(exact_word)), words_of(@words(marks_word)))
  var approximate = [u64(0); 8]
  for k in 0..8 {
    known = if forms[k] & form.palette_flag != 0 { exact[k] } else { inks[k] }
    approximate[k] = if wear[k] != 0 { ~known } else { 0 }
  }

  approximate
}

// The pixels of a tile that has to be decoded apart are junk.
pub inline fn Strip.row(self, y: Line, kinds: Form) -> Pixels {
  (forms, bases) = (@forms(), plane_of(@bases()))
  var pixels = [[u8(0); 64]; 3]
  for channel in 0..3 {
    for i in 0..64 { pixels[channel][i] = bases[i / 8 * 8 + channel] }
  }

  if kinds & (form.ramps_flag | form.inks_flag) != 0 {
    var levels = [[u64(0); 8]; 3]
    for channel in 0..3 {
      levels[channel] = @nibbles(channel, y, where_flagged(forms, form.ramps_flag | form.inks_flag))
      var words = [u64(0); 8]
      for k in 0..8 {
        words[k] = levels[channel][k] <<% form.grain(forms[k], channel)
      }

      steps = plane_of(words)
      for i in 0..64 { pixels[channel][i] = pixels[channel][i] +% steps[i] }
    }

    if kinds & form.inks_flag != 0 { @paint_inks(edit pixels, y, forms, levels) }
  }

  if kinds & form.palette_flag != 0 { @paint_palettes(edit pixels, y, forms) }
  pixels
}

// All ones for the tiles that have any of the flags, and zeros for the rest.
inline fn where_flagged(forms: Words, flags: Form) -> Words {
  var words = [u64(0); 8]
  for k in 0..8 {
    words[k] = if forms[k] & flags != 0 { ~u64(0) } else { 0 }
  }

  words
}

// A row of one channel's nibbles, for the chosen tiles.
inline fn Strip.nibbles(self, channel: Int, y: Line, chosen: Words) -> Words {
  require 0 <= channel < 3

  var words = words_of(@words(4 * channel + y % 4))
  for k in 0..8 {
    words[k] = (words[k] >> (y & 4)) & chosen[k] & 0x0f0f_0f0f_0f0f_0f0f
  }

  words
}

inline fn Strip.paint_inks(self, edit pixels: Pixels, y: Line, forms: Words, levels: [Words; 3]) {
  var marks = words_of(@words(marks_word)), blue = [u64(0); 8]
  for k in 0..8 {
    marks[k] = if forms[k] & form.inks_flag != 0 { marks[k] >> (8 * y) } else { 0 }
    blue[k] = levels[0][k] | (levels[1][k] <<% 4)
  }

  (rows, blues, numbers) = (plane_of(marks), plane_of(blue), plane_of(levels[2]))
  tables = @words(extra_word)
  (greens, reds) = (look_up(tables, numbers, 0), look_up(tables, numbers, table_inks))
  for i in 0..64 {
    is_ink = rows[i / 8 * 8] & (u8(1) << (i % 8)) != 0
    pixels[0][i] = if is_ink { blues[i] } else { pixels[0][i] }
    pixels[1][i] = if is_ink { greens[i] } else { pixels[1][i] }
    pixels[2][i] = if is_ink { reds[i] } else { pixels[2][i] }
  }
}

inline fn Strip.paint_palettes(self, edit pixels: Pixels, y: Line, forms: Words) {
  indexes = plane_of(@nibbles(2, y, [~u64(0); 8]))
  var places = [u8(0); 64]
  for i in 0..64 { places[i] = indexes[i] & 7 }

  for channel in 0..3 {
    var values = look_up(@words(2 * channel), places, 0)
    upper = look_up(@words(2 * channel + 1), places, 0)
    for i in 0..64 {
      values[i] = if indexes[i] & 8 != 0 { upper[i] } else { values[i] }
    }

    var words = words_of(pixels[channel])
    found = words_of(values)
    for k in 0..8 {
      words[k] = if forms[k] & form.palette_flag != 0 { found[k] } else { words[k] }
    }

    pixels[channel] = plane_of(words)
  }
}

// Each pixel takes a byte from its own tile's word. A place past the word's end gives junk. The
// index is written so that it plainly stays within 16 bytes, which makes this one instruction.
inline fn look_up(tables: Plane, places: Plane, first: u8) -> Plane {
  var found = [u8(0); 64]
  for i in 0..64 {
    found[i] = tables[(i & 48) + Int((places[i] +% (u8(i & 8) +% first)) & 15)]
  }

  found
}
