// What a tile's fields mean, in plain arithmetic. The claims about packing, unpacking and reading
// tiles are all in these terms.

part of tile

pub spec fn Tile.scale(self, channel: Int) -> Scale {
  require 0 <= channel < 3

  u8((@form >> (7 + 3 * channel)) & 7)
}

pub spec fn Tile.grain(self, channel: Int) -> Int {
  require 0 <= channel < 3
  claim 0 <= result <= 4

  Int(grain_of(@scale(channel)))
}

pub spec fn Tile.pitch(self, channel: Int) -> Int {
  require 0 <= channel < 3

  Int(pitch_of(@scale(channel)))
}

pub spec fn Tile.slack(self) -> Int { @base >> 24 }

// The error that's recorded for the tile.
pub spec fn Tile.error(self) -> Int {
  claim 0 <= result <= 255

  if @form & form.palette_flag != 0 { return @base & 255 }
  min(@slack() + (1 << max(@grain(0), max(@grain(1), @grain(2)))) / 2, 255)
}

// Whether the tile's body and its counts are a palette's.
spec fn Tile.holds(self, palette: Palette) -> Bool {
  palette.inks == u8.wrap(@base >> 8)
    and palette.shades == u8.wrap(@base >> 16)
    and (every k in 0..48 { palette.tables[k] == @body[k / 32][k % 32] })
    and every i in 0..64 { palette.indexes[i] == nibble_of(@body[2], i) }
}

pub spec fn Tile.recorded_wear(self) -> Wear {
  opaque

  claim result == result.trimmed()

  if @kind() == form.solid { return Wear {} }
  Wear {
    error: u8(@error()),
    grains: [u8(@grain(0)), u8(@grain(1)), u8(@grain(2))],
    slack: u8(@slack()),
    loose: if @slack() > 0 { loose_in(@extra, @spare) } else { 0 },
  }
}

pub spec fn Tile.recorded_ramps(self) -> Ramps {
  Ramps {
    first: [channel_of(@base, 0), channel_of(@base, 1), channel_of(@base, 2)],
    scales: [@scale(0), @scale(1), @scale(2)],
  }
}

// What the tile shows in one channel of a pixel. `spilled` is what's in its slot, if it has one.
pub spec fn Tile.value(self, spilled: Slot, channel: Int, i: Int) -> u8 {
  opaque

  require 0 <= channel < 3, 0 <= i < 64

  kind = @kind()
  if kind == form.solid { return channel_of(@base, channel) }
  if kind == form.palette { return @palette().value(channel, i) }
  if kind == form.overflow {
    return byte_of(@overflow_word(spilled, side * channel + i / side), i % side)
  }

  if kind == form.crowded {
    return u8.wrap(crowded.value(@gradient(), @recorded_ramps(), channel, i))
  }

  @gradient().value(@recorded_ramps(), channel, i)
}

pub spec fn Tile.color(self, spilled: Slot, i: Int) -> Int {
  require 0 <= i < 64

  @value(spilled, 0, i) + 256 * @value(spilled, 1, i) + 65536 * @value(spilled, 2, i)
}

spec fn Tile.overflow_word(self, spilled: Slot, number: Int) -> u64 {
  require 0 <= number < 3 * side

  if number < slot_words { spilled[number] } else { @word(kept_in(number)) }
}

pub spec fn Tile.is_crisp(self, i: Int) -> Bool {
  opaque

  require 0 <= i < 64

  number = nibble_of(@body[2], i)
  if @kind() == form.solid { return true }
  if @kind() == form.patched { return has(@marks, i) and number < form.crisp_inks(@form) }
  if @kind() == form.crowded {
    return has(@marks, i) and number < crowded.crisp_inks(@gradient())
  }

  has(@marks, i)
}

pub spec fn Tile.is_exact(self, i: Int) -> Bool {
  opaque

  require 0 <= i < 64

  if @form & form.palette_flag != 0 { return has(@word(exact_word), i) }
  @kind() == form.solid or @error() == 0 or has(@marks, i)
}

pub spec fn Tile.dot(self, spilled: Slot, channel: Int, i: Int) -> Dot {
  opaque

  require 0 <= channel < 3, 0 <= i < 64
  claim result.shown.value == @value(spilled, channel, i) and result.error <= @recorded_wear().error

  shown = Sample { value: @value(spilled, channel, i), is_crisp: @is_crisp(i) }
  Dot.of(shown, @is_exact(i), @recorded_wear(), channel, i)
}

pub spec fn Tile.has_pixels(self, spilled: Slot, pixels: Pixels) -> Bool {
  every channel in 0..3 {
    every i in 0..64 { @value(spilled, channel, i) == pixels[channel][i] }
  }
}

// Whether the tile has just this block's pixels, and all that's known about them.
pub spec fn Tile.shows(self, spilled: Slot, block: Block) -> Bool {
  @has_pixels(spilled, block.pixels)
    and @recorded_wear() == block.wear.trimmed()
    and every i in 0..64 {
      @is_crisp(i) == has(block.crisp, i) and @is_exact(i) == has(block.exact, i)
    }
}

// Whether the tile is a gradient that keeps its marked pixels exactly, and rounds each other value
// to its scale.
pub spec fn Tile.rounds(self, block: Block) -> Bool {
  wear = @recorded_wear()
  @kind() != form.solid
    and @form & form.palette_flag == 0
    and wear == Wear { ..block.wear.trimmed(), grains: wear.grains, error: wear.error }
    and wear.error == block.wear.error_after_rounding(wear.grains)
    and (every channel in 0..3 {
      wear.grains[channel] >= block.wear.grains[channel] and every i in 0..64 {
        @value(no_slot, channel, i)
          == rounded(block.pixels, @marks, @recorded_ramps().scales, channel, i)
      }
    })
    and every i in 0..64 {
      @is_crisp(i) == has(block.crisp, i)
        and @is_exact(i) == (has(@marks, i) or wear.error == 0)
        and if has(@marks, i) {
          has(block.crisp, i) or has(block.exact, i)
        } else {
          not has(block.crisp, i)
        }
    }
}

// A gradient keeps the blue of an ink in each of its pixels.
spec fn Tile.has_one_blue_per_ink(self) -> Bool {
  every i in 0..64 {
    every j in 0..64 {
      not (has(@marks, i) and has(@marks, j) and nibble_of(@body[2], i) == nibble_of(@body[2], j))
        or nibble_of(@body[0], i) == nibble_of(@body[0], j)
          and nibble_of(@body[1], i) == nibble_of(@body[1], j)
    }
  }
}

// The most colors that a regular tile's crisp pixels can have.
pub spec fn Tile.crisp_colors(self) -> Int {
  if @kind() == form.solid {
    1
  } else if @kind() == form.palette {
    (@base >> 8) & 255
  } else {
    form.crisp_inks(@form)
  }
}

// What holds of every tile in a grid.
pub spec fn Tile.is_valid(self) -> Bool {
  opaque

  kind = @kind()
  if kind == form.solid {
    return @form & ~form.waiting_flag == 0 and @base <= color_bits
  }

  if kind == form.palette { return @palette().is_valid(@marks) }
  if kind == form.inkless { return @marks == 0 }
  if kind == form.crowded { return crowded.is_valid(@gradient(), @recorded_ramps()) }
  if kind == form.overflow { return true }

  inks = if kind == form.inked { Int(form.crisp_inks(@form)) } else { table_inks }
  (kind == form.inked or kind == form.patched)
    and (kind != form.inked or @has_one_blue_per_ink())
    and every i in 0..64 { not has(@marks, i) or nibble_of(@body[2], i) < inks }
}

pub spec fn Tile.is_within(self, error_limit: u8) -> Bool {
  opaque

  claim not result or @is_valid() and @recorded_wear().error <= @error() <= error_limit
  claim not result or @kind() != form.solid or @base <= color_bits

  @is_valid() and @error() <= error_limit
}

// Whether the tile is the block in one of its forms.
pub spec fn Tile.packs(self, spilled: Slot, block: Block) -> Bool {
  if @kind() == form.solid {
    @has_pixels(spilled, block.pixels) and block.crisp == all_pixels
  } else if @form & form.palette_flag != 0 {
    @shows(spilled, block)
  } else {
    spilled == no_slot
      and @rounds(block)
      and (block.crisp == 0 or has_ink_room(block.pixels, block.crisp))
  }
}

// Whether a gradient has room for the colors of these pixels.
pub spec fn has_ink_room(pixels: Pixels, crisp: Mask) -> Bool {
  opaque

  any swatch: Swatch { swatch.has_all(pixels, crisp) and swatch.suits(crisp) }
}

// Whether the tile's crisp pixels would find room again, if it were unpacked and padded. The
// surface ends `width` and `height` pixels from its corner.
pub spec fn Tile.is_roomy(self, width: Int, height: Int) -> Bool {
  @kind() == form.solid
    or @form & form.palette_flag != 0
    or @has_ink_room(min(width, side), min(height, side))
}

pub spec fn Tile.has_ink_room(self, width: Int, height: Int) -> Bool {
  opaque

  any crisp: Mask {
    any swatch: Swatch { @has_inks(width, height, crisp, swatch) }
  }
}

// Whether these are its crisp pixels once it's padded, and a swatch that a gradient has room for.
pub spec fn Tile.has_inks(self, width: Int, height: Int, crisp: Mask, swatch: Swatch) -> Bool {
  swatch.suits(crisp) and every i in 0..64 {
    if i % side < width and i / side < height {
      has(crisp, i) == @is_crisp(i) and (not has(crisp, i) or swatch.colors.has(@color(no_slot, i)))
    } else {
      has(crisp, i) == @is_crisp(0)
    }
  }
}

// Whether there are too many colors for a palette, and too many inks or too much error for a
// gradient.
pub spec fn needs_slot(
  pixels: Pixels,
  crisp: Mask,
  grains: Grains,
  slack: u8,
  error_limit: u8,
) -> Bool {
  inks = Inks.of_crisp(pixels, crisp) else return true
  if crisp == all_pixels and inks.count == 1 or Palette.of(pixels, crisp, inks) is not none {
    return false
  }

  not crowded.has_room_for(inks.count, crisp.count_ones())
    or Wear { slack }.error_after_rounding(Ramps.spanning(pixels, crisp, grains).grains())
      > error_limit
}

// Whether the tile is exact, and shows what a stroke makes of another that has no slot.
pub spec fn Tile.is_painting_of(self, before: Tile, stroke: Stroke) -> Bool {
  @recorded_wear() == Wear {} and every i in 0..64 {
    @is_exact(i)
      and @is_crisp(i) == stroke.is_crisp(i, before.is_crisp(i))
      and every channel in 0..3 {
        @value(no_slot, channel, i) == stroke.value(channel, i, before.value(no_slot, channel, i))
      }
  }
}
