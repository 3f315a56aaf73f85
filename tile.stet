// A tile as it's stored, and the choice among its forms.

part meaning, proofs/tile

import masks
import ./block { Block, Wear }
import ./crowded
import ./dot { Dot, Sample }
import ./form { Form, kind_bits }
import ./gradient {
  Gradient, Grains, Ramps, Scale, Scales, grain_of, max_rounding_error, pitch_of, rounded,
  scales_of, table_inks,
}
import ./inks { Inks, Swatch, inks_are_few }
import ./palette { Palette }
import ./pixels {
  Line, Mask, Nibbles, Pixels, all_pixels, byte_of, same_pixels, channel_of, color_at, has,
  color_bits, has_few_colors, nibble_of, pack_nibbles, plane_of, side, tables_of, unpack_nibbles,
  words_of,
}
import ./pool { Pool, Slot, no_slot, slot_words }
import ./stroke { Stroke }

// What the fields hold depends on the kind that's in `form`. A solid tile uses only the last two.
pub data Tile {
  // A gradient's levels. A palette has its blue, green and red tables, the set of exact pixels, an
  // unused word and its indexes. An overflow tile has that set too, its slot in that word, and some
  // of its pixels in the rest.
  body: [Nibbles; 3] = [[0; 32]; 3],
  // A gradient's ink pixels, and otherwise the crisp ones.
  marks: Mask = 0,
  // A gradient's table of inks. If the tile has any slack, the last two inks' bytes and `spare`
  // hold the set of loose pixels.
  extra: u64 = 0,
  spare: u32 = 0,
  // A solid tile's color, or the first color of a gradient's ramps. Other tiles have their error,
  // and a palette then counts its inks and its shades. The top byte is the slack.
  base: u32,
  form: Form,
}

// Where the slack is in `base`.
pub const slack_shift = 24

// The rows of the loose pixels that are kept in `extra`, each in its own place.
const loose_in_extra: Mask = 0xffff_0000_ffff_0000

// The other four rows.
pub inline fn spare_for(loose: Mask) -> u32 {
  u32.wrap((loose & 0xffff) | ((loose >> 16) & 0xffff_0000))
}

pub inline fn loose_in(extra: u64, spare: u64) -> Mask {
  (extra & loose_in_extra) | (spare & 0xffff) | ((spare & 0xffff_0000) << 16)
}

// How many inks a gradient's table has room for.
inline fn table_room(wear: Wear) -> Size { table_inks - 2 * Int(wear.slack > 0) }

pub inline fn Tile.solid(color: u32) -> Tile { Tile { base: color, form: form.solid } }

// Returns none if only an overflow slot can hold the block within the limit.
pub inline fn Tile.compress(block: Block, error_limit: u8) -> Tile? {
  claim if result is some(tile) {
    tile.is_valid()
      and tile.kind() != form.overflow
      and tile.form & form.waiting_flag == 0
      and tile.error() <= max(error_limit, block.wear.error)
  }

  claim if result is some(tile) { tile.packs(no_slot, block) }
  claim (result is none) == block.needs_slot(error_limit)
  claim if has_few_colors(block.pixels) {
    result is some(tile) and (tile.kind() == form.solid or tile.kind() == form.palette)
  }

  var inks = try Inks.of_crisp(block.pixels, block.crisp)
  if block.crisp == all_pixels and inks.count == 1 {
    proof solid_has_pixels(block, inks)
    return Tile.solid(block.first_color())
  }

  if Palette.of(block.pixels, block.crisp, inks) is some(palette) {
    proof palette_shows(palette, block)
    return Tile.holding(palette, block.crisp, block.exact, block.wear)
  }

  crisp_inks = inks.count
  inks.pixels = block.crisp
  if not crowded.has_room_for(crisp_inks, block.crisp.count_ones()) { return none }

  proof inks_have_room(inks, block)
  ramps = block.ramps()
  if block.wear.error_after_rounding(ramps.grains()) > error_limit { return none }
  if ramps.is_rounded() { inks.add_patches(block.pixels, block.exact) }

  if inks.count > table_room(block.wear) { return Tile.crowded(block) }

  kind = if inks.count > crisp_inks {
    form.patched
  } else if inks.count > 0 {
    form.inked
  } else {
    form.inkless
  }

  gradient = Gradient.of(block.pixels, inks, ramps)
  stored_as = form.of(kind, ramps.scales, crisp_inks - Int(kind == form.inked))
  proof gradient_rounds(block, inks, crisp_inks, ramps, kind, gradient)
  Tile.rounded(stored_as, gradient, ramps, block.wear)
}

// No pixel can be out by more than 255. So at that limit, however worn a block is, it needs a slot
// only if it has too many colors for a palette, and too many exact ones for a gradient.
pub proof fn error_needs_no_slot_at_255(block: Block) {
  claim if has_few_colors(block.pixels) or has_ink_room(block.pixels, block.crisp) {
    not block.needs_slot(255)
  }

  prove every swatch: Swatch {
    if swatch.has_all(block.pixels, block.crisp) and swatch.suits(block.crisp) {
      not block.needs_slot(255)
    }
  } by {
    few_inks_need_no_slot(block, swatch, 255)
  }
}

// This works out the inks and the ramps again, since passing them would keep them out of registers.
simd fn Tile.crowded(block: Block) -> Tile {
  claim result.is_valid() and result.kind() == form.crowded and result.form & form.waiting_flag == 0
  claim result.rounds(block)
    and result.error() == block.wear.error_after_rounding(block.ramps().grains())

  var inks = Inks.of_crisp(block.pixels, block.crisp) else panic("the caller found room for them")
  crisp_inks = inks.count
  inks.pixels = block.crisp
  ramps = block.ramps()
  if ramps.is_rounded() { inks.add_patches(block.pixels, block.exact) }
  gradient = crowded.pack(block.pixels, inks, crisp_inks, ramps)
  proof crowded_rounds(block, inks, crisp_inks, ramps, gradient)
  Tile.rounded(form.of(form.crowded, ramps.scales), gradient, ramps, block.wear)
}

// The words of a tile's body that aren't for pixels, in a palette or an overflow tile.
pub const exact_word = 6
pub const slot_word = 7

// Puts the block in a slot that the caller has taken for it.
internal inline fn Tile.overflow(block: Block, slot: Size, edit pool: Pool) -> Tile {
  proved require not pool.is_free(slot)
  proved require slot < pool.size()
  claim result.shows(pool.contents(slot), block) and result.form & form.waiting_flag == 0
  claim result.is_valid() and result.error() == block.wear.error
  claim result.slot_number() == slot
  claim pool.has_only_filled(old pool, slot)

  empty = Palette { tables: [0; 64], indexes: [0; 64], shades: 0, inks: 0 }
  var tile = Tile.holding(empty, block.crisp, block.exact, block.wear)
  tile.form |= form.overflow
  tile.set_word(slot_word, u64(slot))

  spec begun = tile
  for channel in 0..3 {
    invariant tile.has_rows_of(pool.contents(slot), block, side * channel, begun)
      and pool.has_only_filled(old pool, slot)

    for y in 0..side {
      invariant tile.has_rows_of(pool.contents(slot), block, side * channel + y, begun)
        and pool.has_only_filled(old pool, slot)

      (number, word) = (side * channel + y, block.pixels[channel].load_le64(side * y))
      if number < slot_words {
        pool.store(slot, number, word)
      } else {
        tile.set_word(kept_in(number), word)
      }
    }
  }

  proof overflow_shows(tile, pool.contents(slot), block, begun)
  tile
}

// An overflow tile's rows are numbered through its three planes. Its slot has the first of them,
// and this is the word of its body that has one of the others.
inline fn kept_in(number: Int) -> BodyWord {
  require slot_words <= number < 3 * side

  number - slot_words + if number - slot_words < exact_word { 0 } else { 2 }
}

// A row of one of an overflow tile's planes. `body` loads one of its words.
pub inline fn overflow_row(channel: Int, y: Line, spilled: Slot, body: fn(BodyWord) -> u64) -> u64 {
  require 0 <= channel < 3

  number = side * channel + y
  if number < slot_words { spilled[number] } else { body(kept_in(number)) }
}

pub type BodyWord = Int where 0 <= it < 12

pub inline fn Tile.word(self, word: BodyWord) -> u64 { @body[word / 4].load_le64(8 * (word % 4)) }

inline fn Tile.set_word(edit self, word: BodyWord, value: u64) {
  claim self == Tile { ..old self, body: @body }
  claim every other in 0..12 {
    @word(other) == if other == word { value } else { (old self).word(other) }
  }

  @body[word / 4].store_le64(8 * (word % 4), value)
}

inline fn Tile.holding(palette: Palette, crisp: Mask, exact: Mask, wear: Wear) -> Tile {
  claim result.form == form.of(form.palette, scales_of(wear.grains))
    and result.marks == crisp
    and result.word(exact_word) == exact
  claim loose_in(result.extra, result.spare) == wear.loose and result.slack() == wear.slack
  claim if every i in 0..64 { palette.indexes[i] < 16 } { result.holds(palette) }
  claim result.error() == wear.error
  claim result.kind() == form.palette

  var words = words_of(palette.tables), body = [pack_nibbles(palette.indexes); 3]
  for k in 0..8 {
    words[k] = if k == exact_word { exact } else { words[k] }
  }

  for half in 0..2 {
    for k in 0..4 { body[half].store_le64(8 * k, words[4 * half + k]) }
  }

  Tile {
    body,
    marks: crisp,
    extra: wear.loose,
    spare: spare_for(wear.loose),
    base: u32(wear.error)
      | (u32(palette.inks) << 8)
      | (u32(palette.shades) << 16)
      | (u32(wear.slack) << slack_shift),
    form: form.of(form.palette, scales_of(wear.grains)),
  }
}

inline fn Tile.rounded(stored_as: Form, gradient: Gradient, ramps: Ramps, wear: Wear) -> Tile {
  Tile {
    body: gradient.levels,
    marks: gradient.inks,
    extra: if wear.slack > 0 {
      (gradient.table & ~loose_in_extra) | (wear.loose & loose_in_extra)
    } else {
      gradient.table
    },
    spare: spare_for(wear.loose),
    base: ramps.first_color() | (u32(wear.slack) << slack_shift),
    form: stored_as,
  }
}

pub inline fn Tile.kind(self) -> Form { @form & kind_bits }

// Whether they're the same, apart from the words that a solid tile doesn't use.
pub spec fn Tile.is_like(self, other: Tile) -> Bool {
  @form == other.form and @base == other.base and (@kind() == form.solid or self == other)
}

pub spec fn Tile.waiting(self) -> Tile {
  claim result.form & form.waiting_flag != 0 and result.slot_number() == @slot_number()

  Tile { ..self, form: @form | form.waiting_flag }
}

// The overflow slot that the tile holds.
pub inline fn Tile.slot(self) -> Size? {
  if @kind() == form.overflow { Int(@word(slot_word)) } else { none }
}

// The same for claims, with -1 for none.
pub spec fn Tile.slot_number(self) -> Int {
  if @kind() == form.overflow { @word(slot_word) } else { -1 }
}

pub inline fn Tile.wear(self) -> Wear {
  claim result == @recorded_wear()

  if @kind() == form.solid { return Wear {} }

  slack = u8(@base >> slack_shift)
  wear = Wear {
    grains: @ramps().grains(),
    slack,
    loose: if slack > 0 { loose_in(@extra, @spare) } else { 0 },
  }

  is_rounded = @form & form.palette_flag == 0
  Wear {
    ..wear,
    error: if is_rounded { wear.error_after_rounding(wear.grains) } else { u8.wrap(@base) },
  }
}

inline fn Tile.scales(self) -> Scales {
  [u8(form.scale(@form, 0)), u8(form.scale(@form, 1)), u8(form.scale(@form, 2))]
}

inline fn Tile.ramps(self) -> Ramps {
  claim @kind() == form.solid or result == @recorded_ramps()

  Ramps {
    first: [channel_of(@base, 0), channel_of(@base, 1), channel_of(@base, 2)],
    scales: @scales(),
  }
}

inline fn Tile.gradient(self) -> Gradient {
  Gradient { levels: @body, inks: @marks, table: @extra }
}

inline fn Tile.palette(self) -> Palette {
  claim never panics
  claim @holds(result)

  var tables = [u8(0); 64]
  for half in 0..2 {
    for i in 0..32 { tables[32 * half + i] = @body[half][i] }
  }

  Palette {
    tables,
    indexes: unpack_nibbles(@body[2]),
    inks: u8.wrap(@base >> 8),
    shades: u8.wrap(@base >> 16),
  }
}

// Whether the tile is solid, and the stroke wouldn't change it.
pub inline fn Tile.hides(self, stroke: Stroke) -> Bool {
  (@form == form.solid)
    & (stroke.shaded == 0)
    & ((stroke.solid == 0) | (stroke.color == @base))
    & ((stroke.background == 0) | (stroke.under == @base))
}

// Draws on an exact tile by adding to its palette, which is much quicker than unpacking it and
// searching for its colors again. Returns none if it isn't exact, or there may not be room.
internal inline fn Tile.painted(self, stroke: Stroke) -> Tile? {
  proved require @is_valid(), stroke.is_valid()
  claim if result is some(tile) {
    @form & ~form.palette == 0
      and tile.form == form.palette
      and tile.is_valid()
      and tile.error() == 0
  }

  claim if result is some(tile) { tile.is_painting_of(self, stroke) }

  // A palette with no grains has no wear.
  if @form & ~form.palette != 0 { return none }

  is_solid = @form == form.solid
  var palette = @palette()
  plain = tables_of(@base)
  for i in 0..64 {
    invariant every j in 0..64 {
      is_done = is_solid and j < i
      palette.tables[j] == (if is_done { plain[j] } else { @palette().tables[j] })
        and palette.indexes[j] == if is_done { 15 } else { @palette().indexes[j] }
    }

    palette.tables[i] = if is_solid { plain[i] } else { palette.tables[i] }
    palette.indexes[i] |= if is_solid { 15 } else { 0 }
  }

  palette.shades = if is_solid { 0 } else { palette.shades }
  palette.inks = if is_solid { 1 } else { palette.inks }
  proof starts_as_it_shows(self, palette)
  needed = stroke.shaded.count_ones() + Int(stroke.solid != 0) + Int(stroke.background != 0)
  if needed > palette.room() { return none }

  if stroke.background != 0 { palette.fill(stroke.background, stroke.under) }
  palette.fill(stroke.solid, stroke.color)
  if stroke.shaded != 0 { palette.blend(stroke.shaded, stroke.coverage, stroke.color) }

  crisp = if is_solid { all_pixels } else { @marks | stroke.background }

  prove every channel in 0..3 {
    every i in 0..64 {
      palette.value(channel, i) == stroke.value(channel, i, @value(no_slot, channel, i))
    }
  }

  proof palette_shows(palette, Block {
    pixels: palette.pixels(),
    crisp: (crisp & ~stroke.shaded) | stroke.solid,
  })

  Tile.holding(palette, (crisp & ~stroke.shaded) | stroke.solid, all_pixels, Wear {})
}

// The crisp pixels of a patched or crowded gradient, whose crisp inks have the lowest numbers.
pub inline fn Tile.crisp_ink_pixels(self) -> Mask {
  claim if @kind() == form.patched or @kind() == form.crowded {
    every i in 0..64 { has(result, i) == @is_crisp(i) }
  }

  is_crowded = @kind() == form.crowded
  count = if is_crowded { crowded.crisp_inks(@gradient()) } else { u8(form.crisp_inks(@form)) }
  numbers = unpack_nibbles(@body[2])
  @marks & masks.bitmask_x64(i => numbers[i] < count)
}

pub inline fn Tile.unpack(self, pool: Pool, edit block: Block) {
  claim if @is_valid() { @shows(pool.contents(@slot_number()), block) }
  claim block.wear == @recorded_wear()

  kind = @kind()
  block.wear = @wear()
  if kind == form.solid {
    for channel in 0..3 { block.pixels[channel] = [channel_of(@base, channel); 64] }
    (block.crisp, block.exact) = (all_pixels, all_pixels)
    return
  }

  if kind & form.apart_flag != 0 {
    @unpack_apart(pool, edit block.pixels)
  } else if kind == form.palette {
    block.pixels = @palette().pixels()
  } else {
    block.pixels = @gradient().pixels(@ramps())
  }

  block.crisp = if kind & form.patched == form.patched { @crisp_ink_pixels() } else { @marks }
  block.exact = if kind & form.palette_flag != 0 {
    @word(exact_word)
  } else if block.wear.error == 0 {
    all_pixels
  } else {
    @marks
  }
}

inline fn Tile.unpack_apart(self, pool: Pool, edit pixels: Pixels) {
  claim if @is_valid() and @kind() & form.apart_flag != 0 {
    @has_pixels(pool.contents(@slot_number()), pixels)
  }

  slot = @slot() else return crowded.unpack(@gradient(), @ramps(), edit pixels)
  spilled = pool.words(slot)
  for channel in 0..3 {
    invariant every done in 0..channel {
      every i in 0..64 { pixels[done][i] == @value(pool.contents(slot), done, i) }
    }

    var rows = [u64(0); 8]
    for y in 0..side {
      invariant every done in 0..y {
        rows[done] == @overflow_word(pool.contents(slot), side * channel + done)
      }

      rows[y] = overflow_row(channel, y, spilled, word => @word(word))
    }

    pixels[channel] = plane_of(rows)
    prove every i in 0..64 {
      pixels[channel][i] == @value(pool.contents(slot), channel, i)
    } by {
      prove pixels[channel][8 * (i / 8) + i % 8] == byte_of(rows[i / 8], i % 8)
    }
  }
}

internal inline fn Tile.read_crowded_row(self, y: Line, edit out: [u32]) {
  require out.size == side
  proved require @is_valid(), @form & form.apart_flag != 0, @kind() != form.overflow
  claim every x in 0..side { out[x] == @color(no_slot, side * y + x) }

  crowded.read_row(@gradient(), @ramps(), y, edit out)
}
