// Decodes 8 tiles that are side by side, a row of 64 pixels at a time. Each tile is one word of a
// vector, so the tiles' kinds only choose values, and cause no branches.

part proofs/strip

import ./band { Band, base_at, extra_word, form_at, marks_word, spare_at }
import ./block { rounded_error }
import ./form { Form, kind_bits }
import ./gradient { grain_of, pitch_of, shifted_up, table_inks }
import ./packed_wear { PackedWear, error_byte, field_count, without_slack }
import ./pixels {
  Colors, Line, Mask, Pixels, Plane, Words, all_pixels, byte_of, channel_of, color_at, has,
  nibble_of, plane_of, shifted, side, words_of,
}
import ./pool { no_slot }
import ./tile { Tile, exact_word, loose_in, slack_shift }

pub const strip_tiles = 8

// A strip's pixels, as 8 rows of 64.
pub type Rows = [Pixels; side]

// One tile's pixels.
pub spec fn lane_of(rows: Rows, lane: Lane) -> Pixels {
  opaque

  claim every channel in 0..3 {
    every i in 0..64 {
      result[channel][i] == rows[i / side][channel][side * lane + i % side]
    }
  }

  [plane_in(rows, lane, 0), plane_in(rows, lane, 1), plane_in(rows, lane, 2)]
}

spec fn plane_in(rows: Rows, lane: Lane, channel: Int) -> Plane {
  opaque

  require 0 <= channel < 3
  claim every i in 0..64 { result[i] == rows[i / side][channel][side * lane + i % side] }

  var plane = [u8(0); 64]
  for i in 0..64 {
    invariant every done in 0..i {
      plane[done] == rows[done / side][channel][side * lane + done % side]
    }

    plane[i] = rows[i / side][channel][side * lane + i % side]
  }

  plane
}

// One of a strip's tiles, and a set of them.
pub type Lane = Int where 0 <= it < strip_tiles
pub type Lanes = u8

pub inline fn has_lane(lanes: Lanes, lane: Lane) -> Bool { (lanes >> lane) & 1 == 1 }

pub proof fn fewer_lanes(lanes: Lanes, fewer: Lanes) {
  require fewer & ~lanes == 0
  claim every k in 0..8 { not has_lane(fewer, k) or has_lane(lanes, k) }
}

pub inline fn first_lanes(count: Size) -> Lanes {
  require count <= strip_tiles
  claim every k in 0..8 { has_lane(result, k) == (k < count) }

  u8((1 << count) - 1)
}

pub inline fn lanes_where(is_in: fn(Lane) -> Bool) -> Lanes {
  claim every k in 0..8 { has_lane(result, k) == is_in(k) }

  var lanes: u64 = 0
  for k in 0..8 {
    lanes |= if is_in(k) { u64(1) << k } else { 0 }
  }

  u8.wrap(lanes)
}

// The strip's first tile is in this column of the band. Tiles that are off the band decode to junk.
pub data Strip { band: Band, column: Int } where -1 <= column < band.columns

pub spec fn Strip.has(self, lane: Int) -> Bool { 0 <= @column + lane < @band.columns }

pub spec fn Strip.tile(self, lane: Int) -> Tile {
  if @has(lane) { @band.tile(@column + lane) } else { Tile.solid(0) }
}

pub spec fn Strip.is_regular(self, lane: Int) -> Bool {
  @has(lane) and @tile(lane).is_valid() and not form.is_irregular(@tile(lane).form)
}

// The flags that any of some tiles has. They're kept as four forms, which is how they're loaded.
pub data Kinds { forms: u64 = 0 }

pub inline fn Kinds.has(self, flags: Form) -> Bool {
  @forms & (u64(flags) * 0x0001_0001_0001_0001) != 0
}

pub inline fn Kinds.union(self, other: Kinds) -> Kinds {
  claim result.has(form.apart_flag) == (@has(form.apart_flag) or other.has(form.apart_flag))

  Kinds { forms: @forms | other.forms }
}

// Whether they include each of a form's flags.
pub spec fn Kinds.cover(self, stored_as: Form) -> Bool {
  (stored_as & form.ramps_flag == 0 or @has(form.ramps_flag))
    and (stored_as & form.inks_flag == 0 or @has(form.inks_flag))
    and (stored_as & form.palette_flag == 0 or @has(form.palette_flag))
    and (stored_as & form.apart_flag == 0 or @has(form.apart_flag))
}

// Whether a lane has a tile that `row` decodes, when it's given these kinds.
pub spec fn Strip.decodes(self, lane: Int, kinds: Kinds) -> Bool {
  @has(lane)
    and @tile(lane).is_valid()
    and @tile(lane).form & form.apart_flag == 0
    and kinds.cover(@tile(lane).form)
}

// Whether a lane of some pixels is one row of its tile.
pub spec fn Strip.has_row(self, pixels: Pixels, lane: Lane, y: Line) -> Bool {
  every channel in 0..3 {
    every x in 0..side {
      pixels[channel][side * lane + x] == @tile(lane).value(no_slot, channel, side * y + x)
    }
  }
}

pub inline fn Strip.kinds(self) -> Kinds {
  claim every k in 0..8 { not @has(k) or result.cover(@tile(k).form) } by {
    kinds_cover(self, result, k)
  }

  at = form_at(@band.columns, @column)
  Kinds { forms: @band.bytes.load_le64(at) | @band.bytes.load_le64(at + 8) }
}

pub inline fn Strip.forms(self) -> Words {
  claim every k in 0..8 { not @has(k) or result[k] == @tile(k).form }

  at = form_at(@band.columns, @column)
  var forms = [u64(0); 8]
  for k in 0..8 { forms[k] = @band.bytes.load_le16(at + 2 * k) }
  forms
}

pub inline fn Strip.bases(self) -> Words {
  claim every k in 0..8 { not @has(k) or result[k] == @tile(k).base }

  at = base_at(@band.columns, @column)
  var bases = [u64(0); 8]
  for k in 0..8 { bases[k] = @band.bytes.load_le32(at + 4 * k) }
  bases
}

inline fn Strip.spares(self) -> Words {
  claim every k in 0..8 { not @has(k) or result[k] == @tile(k).spare }

  at = spare_at(@band.columns, @column)
  var spares = [u64(0); 8]
  for k in 0..8 { spares[k] = @band.bytes.load_le32(at + 4 * k) }
  spares
}

pub inline fn Strip.words(self, word: band.Word) -> Plane {
  claim every k in 0..8 {
    if @has(k) {
      words_of(result)[k]
        == if word == marks_word {
          @tile(k).marks
        } else if word == extra_word {
          @tile(k).extra
        } else {
          @tile(k).word(word)
        }
    }
  }

  @band.words(word, @column)
}

// This and the next few are junk for an irregular tile, unless they say otherwise.
pub inline fn Strip.crisp(self) -> Words {
  claim every k in 0..8 {
    not @is_regular(k) or every i in 0..64 { has(result[k], i) == @tile(k).is_crisp(i) }
  }

  var crisp = words_of(@words(marks_word))
  forms = @forms()
  for k in 0..8 {
    crisp[k] = if forms[k] & kind_bits == form.solid { all_pixels } else { crisp[k] }
  }

  crisp
}

// How many colors the crisp pixels have. For an irregular tile, it's more than any form holds.
pub inline fn Strip.crisp_colors(self) -> Words {
  claim every k in 0..8 {
    not @has(k)
      or not @tile(k).is_valid()
      or result[k] == if @is_regular(k) { @tile(k).crisp_colors() } else { 64 }
  }

  (forms, bases) = (@forms(), @bases())
  var counts = [u64(0); 8]
  for k in 0..8 {
    counts[k] = if form.is_irregular(forms[k]) {
      64
    } else if forms[k] & form.palette_flag != 0 {
      (bases[k] >> 8) & 255
    } else if forms[k] & kind_bits == form.solid {
      1
    } else {
      form.crisp_inks(forms[k])
    }
  }

  counts
}

pub inline fn Strip.slack(self) -> Words {
  claim every k in 0..8 { not @has(k) or result[k] == @tile(k).slack() }

  var slack = @bases()
  for k in 0..8 { slack[k] >>= slack_shift }
  slack
}

pub spec fn is_wear_of(word: PackedWear, tile: Tile) -> Bool {
  word >> (8 * field_count) == 0
    and every number in 0..field_count { byte_of(word, number) == wear_byte(tile, number) }
}

// What a byte of a tile's PackedWear should be.
pub spec fn wear_byte(tile: Tile, number: Int) -> Int {
  if 0 <= number < 3 {
    tile.grain(number)
  } else if number == error_byte {
    tile.error()
  } else {
    tile.slack()
  }
}

// The same for a pixel that isn't loose.
pub spec fn tight_byte(tile: Tile, number: Int) -> Int {
  if 0 <= number < 3 {
    tile.grain(number)
  } else if number == error_byte {
    min(tile.error(), (1 << max(tile.grain(0), max(tile.grain(1), tile.grain(2)))) / 2)
  } else {
    0
  }
}

pub spec fn is_approximate(tile: Tile, i: Int) -> Bool {
  opaque

  require 0 <= i < 64

  not tile.is_exact(i)
    and (tile.error() > 0 or tile.slack() > 0 or tile.grain(0) + tile.grain(1) + tile.grain(2) > 0)
}

// Each tile's PackedWear. This is `Tile.wear` for 8 tiles at once.
pub inline fn Strip.wear(self) -> Words {
  claim every k in 0..8 {
    not @has(k) or not @tile(k).is_valid() or is_wear_of(result[k], @tile(k))
  }

  (forms, bases, slack) = (@forms(), @bases(), @slack())
  var wear = [u64(0); 8]
  for k in 0..8 {
    blue = grain_of(form.scale(forms[k], 0))
    green = grain_of(form.scale(forms[k], 1))
    red = grain_of(form.scale(forms[k], 2))
    rounded = rounded_error(slack[k], max(blue, max(green, red)))
    error = (if forms[k] & form.palette_flag != 0 { bases[k] } else { rounded }) & 255
    wear[k] = packed_wear.of(blue, green, red, error, slack[k])
  }

  wear
}

// The wear of the pixels that aren't loose.
internal inline fn Strip.tight_wear(self, wear: Words) -> Words {
  proved require wear == @wear()
  claim every k in 0..8 {
    if @has(k) and @tile(k).is_valid() {
      every number in 0..field_count { byte_of(result[k], number) == tight_byte(@tile(k), number) }
    }
  } by {
    slack_is_dropped(@tile(k), wear[k])
  }

  var tight = wear
  for k in 0..8 { tight[k] = without_slack(wear[k]) }
  tight
}

// The pixels that aren't known to be exact. A tile with no wear has none.
internal inline fn Strip.approximate(self, wear: Words) -> Words {
  proved require wear == @wear()
  claim every k in 0..8 {
    if @is_regular(k) {
      every i in 0..64 { has(result[k], i) == is_approximate(@tile(k), i) }
    }
  } by {
    approximate_pixels(@tile(k), wear[k], result[k])
  }

  (forms, exact, inks) = (@forms(), words_of(@words(exact_word)), words_of(@words(marks_word)))
  var approximate = [u64(0); 8]
  for k in 0..8 {
    known = if forms[k] & form.palette_flag != 0 { exact[k] } else { inks[k] }
    approximate[k] = if wear[k] != 0 { ~known } else { 0 }
  }

  approximate
}

// Which of the tiles' approximate pixels are loose.
pub inline fn Strip.loose(self, approximate: Words) -> Words {
  claim every k in 0..8 {
    if @is_regular(k) { result[k] == approximate[k] & @tile(k).recorded_wear().loose }
  }

  (extras, spares, slack) = (words_of(@words(extra_word)), @spares(), @slack())
  var loose = [u64(0); 8]
  for k in 0..8 {
    loose[k] = loose_among(approximate[k], extras[k], spares[k], slack[k])
  }

  prove every k in 0..8 {
    if @is_regular(k) { loose[k] == approximate[k] & @tile(k).recorded_wear().loose }
  } by {
    loose_is_recorded(@tile(k), approximate[k])
  }

  loose
}

inline fn loose_among(pixels: Mask, extra: u64, spare: u64, slack: u64) -> Mask {
  if slack > 0 { pixels & loose_in(extra, spare) } else { 0 }
}

// The pixels of a tile that has to be decoded apart are junk.
pub inline fn Strip.row(self, y: Line, kinds: Kinds) -> Pixels {
  claim every k in 0..8 { not @decodes(k, kinds) or @has_row(result, k, y) }

  var pixels = @gradient_row(y, kinds)
  if kinds.has(form.palette_flag) { @paint_palettes(edit pixels, y) }
  pixels
}

// The same, as colors.
pub inline fn Strip.colors(self, y: Line, kinds: Kinds) -> Colors {
  claim every k in 0..8 {
    not @decodes(k, kinds) or every x in 0..side {
      result[side * k + x] == @tile(k).color(no_slot, side * y + x)
    }
  }

  var pixels = @gradient_row(y, kinds)
  spec var row = pixels

  // Each branch deals its own pixels, or the compiler would merge that with the interleaving, and
  // take half as many instructions again.
  if kinds.has(form.palette_flag) {
    @paint_palettes(edit pixels, y)
    spec row = pixels
    pixels = dealt(pixels)
  } else {
    pixels = dealt(pixels)
  }

  prove every k in 0..8 { not @decodes(k, kinds) or @has_row(row, k, y) }
  proof dealing_is_undone(row)

  interleaved(pixels)
}

// Any row of a strip whose tiles are all solid.
pub inline fn Strip.solid_colors(self) -> Colors {
  claim every k in 0..8 {
    not @has(k) or every x in 0..side { result[side * k + x] == @tile(k).base }
  }

  at = base_at(@band.columns, @column)
  var bases = [u32(0); 8], colors = [u32(0); 64]
  for k in 0..8 { bases[k] = @band.bytes.load_le32(at + 4 * k) }
  for i in 0..64 { colors[i] = bases[i / 8] }
  colors
}

// Vectors interleave bytes only within each 16 of them. So this first deals out the pixels in
// fours, like cards, to the places where `interleaved` needs them.
inline fn dealt(pixels: Pixels) -> Pixels {
  claim every channel in 0..3 {
    every i in 0..64 { result[channel][i] == pixels[channel][dealt_from(i)] }
  }

  var planes = [[u8(0); 64]; 3]
  for channel in 0..3 {
    for k in 0..16 {
      planes[channel].store_le32(4 * k, pixels[channel].load_le32(16 * (k % 4) + 4 * (k / 4)))
    }
  }

  planes
}

inline fn interleaved(planes: Pixels) -> Colors {
  claim every i in 0..64 { result[i] == color_at(planes, dealt_from(i)) }

  var colors = [u32(0); 64]
  for quarter in 0..4 {
    for i in 0..16 {
      at = i / 4 * 16 + 4 * quarter + i % 4
      colors[16 * quarter + i] =
        u32(planes[0][at]) | (u32(planes[1][at]) << 8) | (u32(planes[2][at]) << 16)
    }
  }

  colors
}

// This is right for solid tiles and gradients.
inline fn Strip.gradient_row(self, y: Line, kinds: Kinds) -> Pixels {
  claim every k in 0..8 {
    not @decodes(k, kinds) or @tile(k).kind() == form.palette or @has_row(result, k, y)
  } by {
    gradient_has_row(self, result, k, y, kinds)
  }

  (forms, bases) = (@forms(), plane_of(@bases()))
  var pixels = [[u8(0); 64]; 3]
  for channel in 0..3 {
    invariant every done in 0..channel { @has_firsts(pixels[done], done) }

    for i in 0..64 { pixels[channel][i] = bases[i / 8 * 8 + channel] }
  }

  gradient_flags = form.ramps_flag | form.inks_flag
  if not kinds.has(gradient_flags) {
    proof only_firsts(self, pixels, y, kinds)
    return pixels
  }

  var levels = [[u64(0); 8]; 3]
  for channel in 0..3 {
    invariant every other in 0..3 {
      if other < channel {
        @has_levels(levels[other], other, y) and @has_ramps(pixels[other], other, y)
      } else {
        @has_firsts(pixels[other], other)
      }
    }

    var words = @nibbles(channel, y)
    for k in 0..8 {
      levels[channel][k] = if forms[k] & gradient_flags != 0 { words[k] } else { 0 }
    }

    prove @has_levels(levels[channel], channel, y)
    for k in 0..8 {
      words[k] = levels[channel][k] <<% pitch_of(form.scale(forms[k], channel))
    }

    steps = plane_of(words)
    spec firsts = pixels[channel]
    for i in 0..64 { pixels[channel][i] = pixels[channel][i] +% steps[i] }
    proof ramps_add_up(self, firsts, levels[channel], words, pixels[channel], channel, y)
  }

  if kinds.has(form.inks_flag) { @paint_inks(edit pixels, y, levels) }
  pixels
}

// A row of one channel's nibbles.
inline fn Strip.nibbles(self, channel: Int, y: Line) -> Words {
  require 0 <= channel < 3
  claim every k in 0..8 {
    if @has(k) {
      every x in 0..side {
        byte_of(result[k], x) == nibble_of(@tile(k).body[channel], side * y + x)
      }
    }
  } by {
    row_of_nibbles(@tile(k), channel, y)
  }

  var words = words_of(@words(4 * channel + y % 4))
  for k in 0..8 { words[k] = (words[k] >> (y & 4)) & 0x0f0f_0f0f_0f0f_0f0f }
  words
}

inline fn Strip.paint_inks(self, edit pixels: Pixels, y: Line, levels: [Words; 3]) {
  proved require every channel in 0..3 { @has_levels(levels[channel], channel, y) }
  claim every channel in 0..3 {
    every k in 0..8 {
      not @has(k) or every x in 0..side {
        pixels[channel][side * k + x]
          == if @is_ink(k, side * y + x) {
            ink_value(@tile(k), channel, side * y + x)
          } else {
            (old pixels)[channel][side * k + x]
          }
      }
    }
  }

  var marks = words_of(@words(marks_word)), blue = [u64(0); 8]
  forms = @forms()
  for k in 0..8 {
    marks[k] = if forms[k] & form.inks_flag != 0 { marks[k] >> (8 * y) } else { 0 }
    blue[k] = levels[0][k] | (levels[1][k] <<% 4)
  }

  (rows, blues) = (plane_of(marks), plane_of(blue))
  places = places_in_word(plane_of(levels[2]))
  greens = @words(extra_word)
  reds = plane_of(shifted(words_of(greens), 8 * table_inks))
  for i in 0..64 {
    invariant every j in 0..64 {
      is_done = j < i and rows[j / 8 * 8] & (u8(1) << (j % 8)) != 0
      at = (j & 48) + Int(places[j] & 15)
      pixels[0][j] == (if is_done { blues[j] } else { (old pixels)[0][j] })
        and pixels[1][j] == (if is_done { greens[at] } else { (old pixels)[1][j] })
        and pixels[2][j] == if is_done { reds[at] } else { (old pixels)[2][j] }
    }

    is_ink = rows[i / 8 * 8] & (u8(1) << (i % 8)) != 0
    pixels[0][i] = if is_ink { blues[i] } else { pixels[0][i] }
    pixels[1][i] = if is_ink { greens[(i & 48) + Int(places[i] & 15)] } else { pixels[1][i] }
    pixels[2][i] = if is_ink { reds[(i & 48) + Int(places[i] & 15)] } else { pixels[2][i] }
  }

  prove every k in 0..8 {
    every x in 0..side {
      if @has(k) {
        i = side * k + x
        at = (i & 48) + Int(places[i] & 15)
        (rows[i / 8 * 8] & (u8(1) << (i % 8)) != 0) == @is_ink(k, side * y + x)
          and (not @is_ink(k, side * y + x)
            or blues[i] == ink_value(@tile(k), 0, side * y + x)
              and greens[at] == ink_value(@tile(k), 1, side * y + x)
              and reds[at] == ink_value(@tile(k), 2, side * y + x))
      }
    }
  } by {
    inks_looked_up(self, levels, marks, blue, k, x, y)
  }
}

inline fn Strip.paint_palettes(self, edit pixels: Pixels, y: Line) {
  claim every channel in 0..3 {
    @has_palettes(pixels[channel], (old pixels)[channel], channel, y)
  }

  (indexes, forms) = (plane_of(@nibbles(2, y)), plane_of(@forms()))
  places = places_in_word(indexes)
  for channel in 0..3 {
    invariant every other in 0..3 {
      if other < channel {
        @has_palettes(pixels[other], (old pixels)[other], other, y)
      } else {
        pixels[other] == (old pixels)[other]
      }
    }

    (lower, upper) = (@words(2 * channel), @words(2 * channel + 1))
    spec before = pixels
    for i in 0..64 {
      invariant every j in 0..64 {
        pixels[channel][j]
          == if j < i and forms[j / 8 * 8] & 4 != 0 {
            looked_up(lower, upper, indexes, j)
          } else {
            before[channel][j]
          }
      }

      is_palette = forms[i / 8 * 8] & u8(form.palette_flag) != 0
      at = (i & 48) + Int(places[i] & 15)
      pixels[channel][i] = if is_palette { lower[at] } else { pixels[channel][i] }
      pixels[channel][i] = if is_palette & (indexes[i] & 8 != 0) {
        upper[at]
      } else {
        pixels[channel][i]
      }
    }

    proof palettes_looked_up(self, pixels[channel], before[channel], channel, y)
  }
}

// For each pixel, where in 16 bytes to find the byte of its own tile's word that has its number. A
// lookup that plainly stays within each 16 bytes is one instruction.
inline fn places_in_word(numbers: Plane) -> Plane {
  claim every i in 0..64 { (i & 48) + Int(result[i] & 15) == i / 8 * 8 + numbers[i] % 8 }

  var places = [u8(0); 64]
  for i in 0..64 { places[i] = (numbers[i] & 7) +% u8.wrap(i & 8) }
  places
}
