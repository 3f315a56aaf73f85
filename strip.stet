// Decodes 8 tiles that are side by side, a row of 64 pixels at a time. Each tile is one word of a
// vector, so the tiles' kinds only choose values, and cause no branches.

import ./band { Band, base_at, extra_word, form_at, marks_word }
import ./form { Form, kind_bits }
import ./gradient { table_inks }
import ./pixels {
  Colors, Line, Pixels, Plane, Words, all_pixels, byte_of, plane_of, shifted, side, words_of,
}
import ./tile { Tile, exact_word }

pub const strip_tiles = 8

// A strip's pixels, as 8 rows of 64.
pub type Rows = [Pixels; side]

// One of a strip's tiles, and a set of them.
pub type Lane = Int where 0 <= it < strip_tiles
pub type Lanes = u8

pub inline fn has_lane(lanes: Lanes, lane: Lane) -> Bool { (lanes >> lane) & 1 == 1 }

pub proof fn fewer_lanes(lanes: Lanes, fewer: Lanes) {
  require fewer & ~lanes == 0
  claim every k in 0..8 { not has_lane(fewer, k) or has_lane(lanes, k) }
}

pub inline fn first_lanes(count: Size) -> Lanes {
  require count <= strip_tiles
  claim every k in 0..8 { has_lane(result, k) == (k < count) }

  u8((1 << count) - 1)
}

pub inline fn lanes_where(is_in: fn(Lane) -> Bool) -> Lanes {
  claim every k in 0..8 { has_lane(result, k) == is_in(k) }

  var lanes: u64 = 0
  for k in 0..8 {
    lanes |= if is_in(k) { u64(1) << k } else { 0 }
  }

  u8.wrap(lanes)
}

// The strip's first tile is in this column of the band. Tiles that are off the band decode to junk.
pub data Strip { band: Band, column: Int } where -1 <= column < band.columns

pub spec fn Strip.has(self, lane: Int) -> Bool { 0 <= @column + lane < @band.columns }

pub spec fn Strip.tile(self, lane: Int) -> Tile {
  if @has(lane) { @band.tile(@column + lane) } else { Tile.solid(0) }
}

// The flags that any of some tiles has. They're kept as four forms, which is how they're loaded.
pub data Kinds { forms: u64 = 0 }

pub inline fn Kinds.has(self, flags: Form) -> Bool {
  @forms & (u64(flags) * 0x0001_0001_0001_0001) != 0
}

pub inline fn Kinds.union(self, other: Kinds) -> Kinds { Kinds { forms: @forms | other.forms } }

pub inline fn Strip.kinds(self) -> Kinds {
  at = form_at(@band.columns, @column)
  Kinds { forms: @band.bytes.load_le64(at) | @band.bytes.load_le64(at + 8) }
}

pub inline fn Strip.forms(self) -> Words {
  claim every k in 0..8 { not @has(k) or result[k] == @tile(k).form }

  at = form_at(@band.columns, @column)
  var forms = [u64(0); 8]
  for k in 0..8 { forms[k] = @band.bytes.load_le16(at + 2 * k) }
  forms
}

pub inline fn Strip.bases(self) -> Words {
  claim every k in 0..8 { not @has(k) or result[k] == @tile(k).base }

  at = base_at(@band.columns, @column)
  var bases = [u64(0); 8]
  for k in 0..8 { bases[k] = @band.bytes.load_le32(at + 4 * k) }
  bases
}

pub inline fn Strip.words(self, word: band.Word) -> Plane { @band.words(word, @column) }

// This and the next few are junk for an irregular tile, unless they say otherwise.
pub inline fn Strip.crisp(self) -> Words {
  var crisp = words_of(@words(marks_word))
  forms = @forms()
  for k in 0..8 {
    crisp[k] = if forms[k] & kind_bits == form.solid { all_pixels } else { crisp[k] }
  }

  crisp
}

// How many colors the crisp pixels have. For an irregular tile, it's more than any form holds.
pub inline fn Strip.crisp_colors(self) -> Words {
  (forms, bases) = (@forms(), @bases())
  var counts = [u64(0); 8]
  for k in 0..8 {
    counts[k] = if form.is_irregular(forms[k]) {
      64
    } else if forms[k] & form.palette_flag != 0 {
      (bases[k] >> 8) & 255
    } else if forms[k] & kind_bits == form.solid {
      1
    } else {
      form.crisp_inks(forms[k])
    }
  }

  counts
}

pub inline fn Strip.slack(self) -> Words {
  claim every k in 0..8 { not @has(k) or result[k] == @tile(k).slack() }

  var slack = @bases()
  for k in 0..8 { slack[k] >>= 24 }
  slack
}

// From the lowest byte, a tile's three grains, its error and its slack.
pub inline fn Strip.wear(self) -> Words {
  claim every k in 0..8 { not @has(k) or byte_of(result[k], 3) <= @tile(k).error() }

  (forms, bases, slack) = (@forms(), @bases(), @slack())
  var wear = [u64(0); 8]
  for k in 0..8 {
    (blue, green, red) = (form.grain(forms[k], 0), form.grain(forms[k], 1), form.grain(forms[k], 2))
    rounded = slack[k] +% ((u64(1) << max(blue, max(green, red))) >> 1)
    error = (if forms[k] & form.palette_flag != 0 { bases[k] } else { rounded }) & 255
    wear[k] = blue | (green << 8) | (red << 16) | (error << 24) | (slack[k] <<% 32)
  }

  wear
}

// The pixels that aren't known to be exact. A tile with no wear has none.
pub inline fn Strip.approximate(self, wear: Words) -> Words {
  (forms, exact, inks) = (@forms(), words_of(@words(exact_word)), words_of(@words(marks_word)))
  var approximate = [u64(0); 8]
  for k in 0..8 {
    known = if forms[k] & form.palette_flag != 0 { exact[k] } else { inks[k] }
    approximate[k] = if wear[k] != 0 { ~known } else { 0 }
  }

  approximate
}

// The pixels of a tile that has to be decoded apart are junk.
pub inline fn Strip.row(self, y: Line, kinds: Kinds) -> Pixels {
  var pixels = @gradient_row(y, kinds)
  if kinds.has(form.palette_flag) { @paint_palettes(edit pixels, y) }
  pixels
}

// The same, as colors.
pub inline fn Strip.colors(self, y: Line, kinds: Kinds) -> Colors {
  var pixels = @gradient_row(y, kinds)

  // Each branch deals its own pixels, or the compiler would merge that with the interleaving, and
  // take half as many instructions again.
  if kinds.has(form.palette_flag) {
    @paint_palettes(edit pixels, y)
    pixels = dealt(pixels)
  } else {
    pixels = dealt(pixels)
  }

  interleaved(pixels)
}

// Any row of a strip whose tiles are all solid.
pub inline fn Strip.solid_colors(self) -> Colors {
  at = base_at(@band.columns, @column)
  var bases = [u32(0); 8], colors = [u32(0); 64]
  for k in 0..8 { bases[k] = @band.bytes.load_le32(at + 4 * k) }
  for i in 0..64 { colors[i] = bases[i / 8] }
  colors
}

// Vectors interleave bytes only within each 16 of them. So this first deals out the pixels in
// fours, like cards, to the places where `interleaved` needs them.
inline fn dealt(pixels: Pixels) -> Pixels {
  var planes = [[u8(0); 64]; 3]
  for channel in 0..3 {
    for k in 0..16 {
      planes[channel].store_le32(4 * k, pixels[channel].load_le32(16 * (k % 4) + 4 * (k / 4)))
    }
  }

  planes
}

inline fn interleaved(planes: Pixels) -> Colors {
  var colors = [u32(0); 64]
  for quarter in 0..4 {
    for i in 0..16 {
      at = i / 4 * 16 + 4 * quarter + i % 4
      colors[16 * quarter + i] =
        u32(planes[0][at]) | (u32(planes[1][at]) << 8) | (u32(planes[2][at]) << 16)
    }
  }

  colors
}

// This is right for solid tiles and gradients.
inline fn Strip.gradient_row(self, y: Line, kinds: Kinds) -> Pixels {
  (forms, bases) = (@forms(), plane_of(@bases()))
  var pixels = [[u8(0); 64]; 3]
  for channel in 0..3 {
    for i in 0..64 { pixels[channel][i] = bases[i / 8 * 8 + channel] }
  }

  gradient_flags = form.ramps_flag | form.inks_flag
  if not kinds.has(gradient_flags) { return pixels }

  var levels = [[u64(0); 8]; 3]
  for channel in 0..3 {
    var words = @nibbles(channel, y)
    for k in 0..8 {
      levels[channel][k] = if forms[k] & gradient_flags != 0 { words[k] } else { 0 }
    }

    for k in 0..8 {
      words[k] = levels[channel][k] <<% form.grain(forms[k], channel)
    }

    steps = plane_of(words)
    for i in 0..64 { pixels[channel][i] = pixels[channel][i] +% steps[i] }
  }

  if kinds.has(form.inks_flag) { @paint_inks(edit pixels, y, levels) }
  pixels
}

// A row of one channel's nibbles.
inline fn Strip.nibbles(self, channel: Int, y: Line) -> Words {
  require 0 <= channel < 3

  var words = words_of(@words(4 * channel + y % 4))
  for k in 0..8 { words[k] = (words[k] >> (y & 4)) & 0x0f0f_0f0f_0f0f_0f0f }
  words
}

inline fn Strip.paint_inks(self, edit pixels: Pixels, y: Line, levels: [Words; 3]) {
  var marks = words_of(@words(marks_word)), blue = [u64(0); 8]
  forms = @forms()
  for k in 0..8 {
    marks[k] = if forms[k] & form.inks_flag != 0 { marks[k] >> (8 * y) } else { 0 }
    blue[k] = levels[0][k] | (levels[1][k] <<% 4)
  }

  (rows, blues) = (plane_of(marks), plane_of(blue))
  places = places_in_word(plane_of(levels[2]))
  greens = @words(extra_word)
  reds = plane_of(shifted(words_of(greens), 8 * table_inks))
  for i in 0..64 {
    is_ink = rows[i / 8 * 8] & (u8(1) << (i % 8)) != 0
    pixels[0][i] = if is_ink { blues[i] } else { pixels[0][i] }
    pixels[1][i] = if is_ink { greens[(i & 48) + Int(places[i] & 15)] } else { pixels[1][i] }
    pixels[2][i] = if is_ink { reds[(i & 48) + Int(places[i] & 15)] } else { pixels[2][i] }
  }
}

inline fn Strip.paint_palettes(self, edit pixels: Pixels, y: Line) {
  (indexes, forms) = (plane_of(@nibbles(2, y)), plane_of(@forms()))
  places = places_in_word(indexes)
  for channel in 0..3 {
    (lower, upper) = (@words(2 * channel), @words(2 * channel + 1))
    for i in 0..64 {
      is_palette = forms[i / 8 * 8] & u8(form.palette_flag) != 0
      at = (i & 48) + Int(places[i] & 15)
      pixels[channel][i] = if is_palette { lower[at] } else { pixels[channel][i] }
      pixels[channel][i] = if is_palette & (indexes[i] & 8 != 0) {
        upper[at]
      } else {
        pixels[channel][i]
      }
    }
  }
}

// For each pixel, where in 16 bytes to find the byte of its own tile's word that has its number. A
// lookup that plainly stays within each 16 bytes is one instruction.
inline fn places_in_word(numbers: Plane) -> Plane {
  var places = [u8(0); 64]
  for i in 0..64 { places[i] = (numbers[i] & 7) +% u8.wrap(i & 8) }
  places
}
