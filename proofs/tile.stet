// That each of a tile's forms means the block that it was made from.

part of tile

proof fn solid_has_pixels(block: Block, inks: Inks) {
  require inks.are_true_to(block.pixels), inks.count == 1, all_pixels & ~inks.pixels == 0
  claim Tile.solid(block.first_color()).has_pixels(no_slot, block.pixels)
  claim Tile.solid(block.first_color()).is_valid()

  prove every channel in 0..3 {
    channel_of(block.first_color(), channel) == block.pixels[channel][0]
  }
}

proof fn same_palette(tile: Tile, palette: Palette, crisp: Mask) {
  require tile.holds(palette), palette.is_valid(crisp)
  claim tile.palette().is_valid(crisp)
  claim every channel in 0..3 {
    every i in 0..64 {
      tile.palette().value(channel, i) == palette.value(channel, i)
    }
  }
}

proof fn palette_shows(palette: Palette, block: Block) {
  require palette.shows(block.pixels), palette.is_valid(block.crisp)

  spec tile = Tile.holding(palette, block.crisp, block.exact, block.wear)
  claim tile.is_valid() and tile.shows(no_slot, block)

  same_palette(tile, palette, block.crisp)
  form_has_scales(tile, form.palette, scales_of(block.wear.grains), 0)
}

proof fn form_has_scales(tile: Tile, kind: Form, scales: Scales, count: Size) {
  require kind <= kind_bits, count <= 3, tile.form == form.of(kind, scales, count)
  claim tile.kind() == kind and tile.form & form.waiting_flag == 0
  claim form.crisp_inks(tile.form) == count + Int(kind == form.inked)
  claim tile.scale(0) == scales[0] and tile.scale(1) == scales[1] and tile.scale(2) == scales[2]
}

// Whether the inks are those of the crisp pixels, which come first, and of some exact ones.
spec fn are_inks_of(inks: Inks, crisp_inks: Int, block: Block) -> Bool {
  crisp_inks <= inks.count and every i in 0..64 {
    if has(block.crisp, i) {
      has(inks.pixels, i) and inks.numbers[i] < crisp_inks
    } else {
      not has(inks.pixels, i) or has(block.exact, i) and crisp_inks <= inks.numbers[i] < inks.count
    }
  }
}

proof fn inks_have_room(inks: Inks, block: Block) {
  require inks.are_true_to(block.pixels), inks.pixels == block.crisp
  require crowded.has_room_for(inks.count, block.crisp.count_ones())
  claim has_ink_room(block.pixels, block.crisp)

  spec swatch = Swatch {
    colors: range_list(0, inks.count).map(k => color_at(block.pixels, inks.places[k & 15] % 64)),
  }

  prove every i in 0..64 {
    not has(block.crisp, i) or swatch.colors[inks.numbers[i]] == color_at(block.pixels, i)
  }

  prove swatch.has_all(block.pixels, block.crisp) and swatch.suits(block.crisp)
}

pub proof fn packing_leaves_room(tile: Tile, spilled: Slot, block: Block, width: Int, height: Int) {
  require tile.packs(spilled, block)
  require every i in 0..64 {
    i % side < width and i / side < height or has(block.crisp, i) == has(block.crisp, 0)
  }

  claim tile.is_roomy(width, height)

  if tile.kind() == form.solid or tile.form & form.palette_flag != 0 { return }

  spec (across, down) = (min(width, side), min(height, side))
  prove every i in 0..64 {
    has(block.crisp, i) == tile.is_crisp(i)
      and (not has(block.crisp, i) or tile.color(no_slot, i) == color_at(block.pixels, i))
  }

  prove block.crisp != 0 or tile.has_inks(across, down, 0, Swatch { colors: [] })
  prove every swatch: Swatch {
    if swatch.has_all(block.pixels, block.crisp) and swatch.suits(block.crisp) {
      tile.has_inks(across, down, block.crisp, swatch)
    }
  }
}

proof fn rounded_records(gradient: Gradient, ramps: Ramps, wear: Wear, kind: Form, count: Size) {
  require 0 < kind <= kind_bits, kind & form.palette_flag == 0, count <= 3

  spec tile = Tile.rounded(form.of(kind, ramps.scales, count), gradient, ramps, wear)
  claim tile.kind() == kind and tile.form & (form.waiting_flag | form.palette_flag) == 0
  claim tile.error() == wear.error_after_rounding(ramps.grains())
  claim tile.recorded_wear() == Wear {
    ..wear.trimmed(),
    grains: ramps.grains(),
    error: wear.error_after_rounding(ramps.grains()),
  }

  claim tile.recorded_ramps() == ramps
  claim every k in 0..8 {
    byte_of(tile.extra, k) == byte_of(gradient.table, k) or wear.slack > 0 and k % 4 >= 2
  }

  form_has_scales(tile, kind, ramps.scales, count)
  prove tile.slack() == wear.slack
}

proof fn gradient_rounds(
  block: Block,
  inks: Inks,
  crisp_inks: Size,
  ramps: Ramps,
  kind: Form,
  gradient: Gradient,
) {
  require every channel in 0..3 { ramps.grains()[channel] >= block.wear.grains[channel] }
  require are_inks_of(inks, crisp_inks, block), inks.count <= table_room(block.wear)
  require kind
    == if inks.count > crisp_inks {
      form.patched
    } else if inks.count > 0 {
      form.inked
    } else {
      form.inkless
    }

  require inks.are_true_to(block.pixels)
  require gradient.inks == inks.pixels
  require every i in 0..64 {
    not has(inks.pixels, i) or nibble_of(gradient.levels[2], i) == inks.numbers[i]
  }

  require every channel in 0..3 {
    every i in 0..64 {
      gradient.value(ramps, channel, i)
        == rounded(block.pixels, inks.pixels, ramps.scales, channel, i)
    }
  }

  spec count = crisp_inks - Int(kind == form.inked)
  spec tile = Tile.rounded(form.of(kind, ramps.scales, count), gradient, ramps, block.wear)
  claim tile.is_valid() and tile.rounds(block)
  claim tile.kind() == kind and tile.form & form.waiting_flag == 0
  claim tile.error() == block.wear.error_after_rounding(ramps.grains())

  rounded_records(gradient, ramps, block.wear, kind, count)
  form_has_scales(tile, kind, ramps.scales, count)
  prove every channel in 0..3 {
    every i in 0..64 {
      tile.value(no_slot, channel, i) == gradient.value(ramps, channel, i)
    }
  }

  prove every i in 0..64 {
    not has(tile.marks, i)
      or nibble_of(tile.body[0], i) + 16 * nibble_of(tile.body[1], i)
        == block.pixels[0][inks.places[inks.numbers[i]]]
  } by {
    prove gradient.value(ramps, 0, i) == rounded(block.pixels, inks.pixels, ramps.scales, 0, i)
  }

  prove tile.has_one_blue_per_ink()
}

proof fn crowded_rounds(
  block: Block,
  inks: Inks,
  crisp_inks: Size,
  ramps: Ramps,
  gradient: Gradient,
) {
  require every channel in 0..3 { ramps.grains()[channel] >= block.wear.grains[channel] }
  require are_inks_of(inks, crisp_inks, block), crisp_inks <= 16
  require gradient.inks == inks.pixels, gradient.table >> 32 == crisp_inks
  require every i in 0..64 {
    not has(inks.pixels, i) or nibble_of(gradient.levels[2], i) == inks.numbers[i]
  }

  require every channel in 0..3 {
    every i in 0..64 {
      crowded.value(gradient, ramps, channel, i)
        == rounded(block.pixels, inks.pixels, ramps.scales, channel, i)
    }
  }

  spec tile = Tile.rounded(form.of(form.crowded, ramps.scales), gradient, ramps, block.wear)
  claim tile.is_valid() and tile.rounds(block)
  claim tile.kind() == form.crowded and tile.form & form.waiting_flag == 0
  claim tile.error() == block.wear.error_after_rounding(ramps.grains())

  rounded_records(gradient, ramps, block.wear, form.crowded, 0)
  form_has_scales(tile, form.crowded, ramps.scales, 0)
  prove byte_of(tile.extra, 4) == crisp_inks
  prove every channel in 0..3 {
    every i in 0..64 {
      crowded.value(tile.gradient(), ramps, channel, i)
        == crowded.value(gradient, ramps, channel, i)
    }
  }

  prove every channel in 0..3 {
    every i in 0..64 {
      tile.value(no_slot, channel, i) == crowded.value(gradient, ramps, channel, i)
    }
  }

  prove every i in 0..64 { tile.is_crisp(i) == has(block.crisp, i) }
  prove every i in 0..64 {
    tile.is_exact(i) == (has(tile.marks, i) or tile.error() == 0)
  }

  unfold tile.is_valid()
}

// Whether an overflow tile has a block's first `count` rows, and the rest of what it began with.
spec fn Tile.has_rows_of(self, spilled: Slot, block: Block, count: Int, begun: Tile) -> Bool {
  self == Tile { ..begun, body: @body }
    and @word(exact_word) == begun.word(exact_word)
    and @word(slot_word) == begun.word(slot_word)
    and every number in 0..min(count, 3 * side) {
      @overflow_word(spilled, number) == words_of(block.pixels[number / side])[number % side]
    }
}

proof fn overflow_shows(tile: Tile, spilled: Slot, block: Block, begun: Tile) {
  require tile.has_rows_of(spilled, block, 3 * side, begun)
  require begun.form == form.of(form.overflow, scales_of(block.wear.grains)),
    begun.marks == block.crisp,
    begun.word(exact_word) == block.exact
  require loose_in(begun.extra, begun.spare) == block.wear.loose,
    begun.slack() == block.wear.slack,
    begun.base & 255 == block.wear.error
  claim tile.is_valid() and tile.shows(spilled, block)
  claim tile.kind() == form.overflow
    and tile.form & form.waiting_flag == 0
    and tile.error() == block.wear.error

  form_has_scales(tile, form.overflow, scales_of(block.wear.grains), 0)
  prove every channel in 0..3 {
    every i in 0..64 { tile.value(spilled, channel, i) == block.pixels[channel][i] }
  }
}

// Neither the waiting flag nor a solid tile's unused words mean anything.
pub proof fn like_means_the_same(tile: Tile, other: Tile, spilled: Slot) {
  require tile.is_like(other) or tile == other.waiting()
  claim tile.is_valid() == other.is_valid() and tile.error() == other.error()
  claim tile.recorded_wear() == other.recorded_wear() and tile.slot_number() == other.slot_number()
  claim every channel in 0..3 {
    every i in 0..64 {
      tile.value(spilled, channel, i) == other.value(spilled, channel, i)
    }
  }

  claim every i in 0..64 {
    tile.is_crisp(i) == other.is_crisp(i) and tile.is_exact(i) == other.is_exact(i)
  }

  prove tile.kind() == other.kind() and form.crisp_inks(tile.form) == form.crisp_inks(other.form)
  prove tile.scale(0) == other.scale(0),
    tile.scale(1) == other.scale(1),
    tile.scale(2) == other.scale(2)
}

pub proof fn solid_is_within(tile: Tile, error_limit: u8) {
  about tile.is_within(error_limit)
  claim if tile.form == form.solid and tile.base <= color_bits { tile.is_within(error_limit) }
}

pub proof fn like_is_within(tile: Tile, other: Tile, error_limit: u8) {
  about tile.is_like(other), tile.is_within(error_limit)

  require tile.is_like(other) or tile == other.waiting()

  claim tile.is_within(error_limit) == other.is_within(error_limit)

  like_means_the_same(tile, other, no_slot)
}

proof fn starts_as_it_shows(tile: Tile, palette: Palette) {
  require tile.is_valid(), tile.form & ~form.palette == 0
  require if tile.form == form.solid {
    palette.shades == 0 and palette.inks == 1 and every i in 0..64 {
      palette.tables[i] == tables_of(tile.base)[i] and palette.indexes[i] == 15
    }
  } else {
    tile.holds(palette)
  }

  claim palette.is_valid(if tile.form == form.solid { all_pixels } else { tile.marks })
  claim every channel in 0..3 {
    every i in 0..64 { palette.value(channel, i) == tile.value(no_slot, channel, i) }
  }

  claim every i in 0..64 {
    tile.is_crisp(i) == (tile.form == form.solid or has(tile.marks, i))
  }

  if tile.form == form.palette {
    // A tile's fields hold only one palette.
    prove tile.holds(tile.palette())
  } else {
    prove every channel in 0..3 {
      palette.tables[16 * channel + 15] == channel_of(tile.base, channel)
    }

    prove every channel in 0..3 {
      every i in 0..64 {
        tile.value(no_slot, channel, i) == channel_of(tile.base, channel)
      }
    }

    prove every channel in 0..3 {
      every i in 0..64 {
        palette.value(channel, i) == palette.tables[16 * channel + 15]
      }
    }
  }
}

pub proof fn like_has_the_same_dots(tile: Tile, other: Tile, spilled: Slot) {
  require tile.is_like(other) or tile == other.waiting()
  claim every channel in 0..3 {
    every i in 0..64 {
      tile.dot(spilled, channel, i) == other.dot(spilled, channel, i)
    }
  } by {
    like_means_the_same(tile, other, spilled)
  }
}

pub proof fn like_packs_the_same(tile: Tile, other: Tile, block: Block) {
  require tile.is_like(other), other.packs(no_slot, block)
  claim tile.packs(no_slot, block)
}

pub proof fn solid_has_dots(tile: Tile, spilled: Slot) {
  require tile.kind() == form.solid
  claim every channel in 0..3 {
    every i in 0..64 {
      tile.dot(spilled, channel, i)
        == Dot { shown: Sample { value: channel_of(tile.base, channel), is_crisp: true } }
    }
  }
}

// The last pixel up to this one that has an ink, or else the first.
spec fn Tile.place_of_ink(self, number: Int, last: Int) -> Int {
  opaque

  require 0 <= last < 64
  claim 0 <= result < 64
  claim has(@marks, result) and nibble_of(@body[2], result) == number
    or every i in 0..last + 1 { not has(@marks, i) or nibble_of(@body[2], i) != number }

  if last == 0 or has(@marks, last) and nibble_of(@body[2], last) == number {
    last
  } else {
    @place_of_ink(number, last - 1)
  }
}

spec fn Tile.ink_color(self, number: Int) -> Int {
  opaque

  if @kind() != form.palette { return @color(no_slot, @place_of_ink(number, 63)) }
  (tables, entry) = (@palette().tables, (15 - number) & 15)
  tables[entry] + 256 * tables[16 + entry] + 65536 * tables[32 + entry]
}

pub spec fn Tile.ink_colors(self) -> [Int] {
  opaque

  claim result.size == @crisp_colors()
    and every number in 0..result.size { result[number] == @ink_color(number) }

  range_list(0, @crisp_colors()).map(number => @ink_color(number))
}

pub proof fn crisp_pixel_has_an_ink(tile: Tile, i: Int) {
  require 0 <= i < 64, tile.is_valid(), not form.is_irregular(tile.form), tile.is_crisp(i)
  claim tile.ink_colors().has(tile.color(no_slot, i))

  spec index = Int(nibble_of(tile.body[2], i))
  spec number = if tile.kind() == form.solid {
    0
  } else if tile.kind() == form.palette {
    15 - index
  } else {
    index
  }

  prove 0 <= number < tile.crisp_colors()
  spec j = tile.place_of_ink(number, 63)
  if tile.kind() != form.palette {
    prove every channel in 0..3 {
      tile.value(no_slot, channel, i) == tile.value(no_slot, channel, j)
    }
  }
}

pub proof fn few_colors_need_no_slot(block: Block, error_limit: u8) {
  require has_few_colors(block.pixels)
  claim not block.needs_slot(error_limit)
}

// This is the reckoning that a rehearsal makes without decoding a tile.
pub proof fn few_inks_need_no_slot(block: Block, swatch: Swatch, error_limit: u8) {
  spec pixels = block.crisp.count_ones()

  require swatch.has_all(block.pixels, block.crisp),
    swatch.colors.size <= 16,
    3 * min(swatch.colors.size, pixels) <= pixels + 2
  require pixels == 64 or min(block.wear.slack + max_rounding_error, 255) <= error_limit

  claim not block.needs_slot(error_limit)

  if Inks.of_crisp(block.pixels, block.crisp) is some(inks) {
    inks_are_few(inks, block.pixels, block.crisp, swatch)
  }

  prove pixels != 64 or block.crisp == all_pixels by bits
}

// One of the 16 colors that a solid tile or a palette can show.
pub spec fn Tile.table_color(self, k: Int) -> Int {
  if @kind() == form.solid { return @color(no_slot, 0) }
  tables = @palette().tables
  tables[k & 15] + 256 * tables[16 + (k & 15)] + 65536 * tables[32 + (k & 15)]
}

pub proof fn palette_has_colors(tile: Tile) {
  require tile.kind() == form.solid or tile.kind() == form.palette
  claim every i in 0..64 {
    tile.color(no_slot, i) == tile.table_color(nibble_of(tile.body[2], i))
  }
}
