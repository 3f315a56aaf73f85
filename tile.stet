// A tile as it's stored, and the choice among its forms.

import ./block { Block, Wear }
import ./gradient { Gradient, Ramps, has_room_for }
import ./inks { Groups, Inks }
import ./palette { Palette }
import ./pixels { Line, Unaligned, all_pixels, planes_of, side }
import ./pool { Pool }

// The size of a Tile, which a test measures.
pub const tile_bytes = 119

type Form = palette(Palette, Marks) | gradient(Gradient) | overflow(slot: Unaligned, Marks)

// A block's two sets of pixels. A gradient needs none, since its inks say the same.
type Marks { crisp: Unaligned, exact: Unaligned }

fn Marks.of(block: Block) -> Marks {
  Marks { crisp: block.crisp.le_bytes(), exact: block.exact.le_bytes() }
}

pub type Tile {
  form: Form,
  pub readonly wear: Wear,
  // Set only during a write, on a tile that can't be redrawn until another gives up its slot.
  pub is_waiting: Bool = false,
}

// Returns none if only an overflow slot can hold the block within the limit.
pub simd fn Tile.compress(block: Block, error_limit: u8) -> Tile? {
  claim if result is some(tile) { tile.wear.error <= max(error_limit, block.wear.error) }
  tested claim if result is some(tile) and tile.form is :palette(palette, _) {
    palette.pixels() == block.pixels
  }

  var inks = Inks {}, groups = Groups {}
  if not inks.add_crisp(block.pixels, block.crisp, edit groups) { return none }

  if Palette.of(block.pixels, groups) is some(palette) {
    return Tile { form: :palette(palette, Marks.of(block)), wear: block.wear }
  }

  if not has_room_for(inks.count, block.crisp.count_ones()) { return none }

  ramps = Ramps.spanning(block.pixels, block.crisp, finest: block.wear.grains)
  error = block.wear.error_after_rounding(ramps.grains)
  if error > error_limit { return none }

  wear = Wear { ..block.wear, error: u8(error), grains: ramps.grains }
  Tile { form: :gradient(Gradient.of(block.pixels, inks, block.exact, ramps)), wear }
}

pub fn Tile.solid(color: u32) -> Tile {
  marks = Marks { crisp: all_pixels.le_bytes(), exact: all_pixels.le_bytes() }
  Tile { form: :palette(Palette.solid(color), marks), wear: Wear {} }
}

// Puts the block in a slot that the caller has taken for it.
pub fn Tile.overflow(block: Block, slot: Size, edit pool: Pool) -> Tile {
  pool.store(slot, block.pixels)
  Tile { form: :overflow(u64(slot).le_bytes(), Marks.of(block)), wear: block.wear }
}

// The overflow slot that the tile holds.
pub fn Tile.slot(self) -> Size? {
  if @form is :overflow(slot, _) { Int(slot.load_le64(0)) } else { none }
}

pub inline fn Tile.read_row(self, y: Line, pool: Pool, edit out: [u32]) {
  require out.size == side

  match @form {
    :palette(palette, _) => palette.read_row(y, edit out)
    :gradient(gradient) => gradient.read_row(y, @wear.grains, edit out)
    :overflow(slot, _) => pool.read_row(Int(slot.load_le64(0)), y, edit out)
  }
}

pub simd fn Tile.unpack(self, pool: Pool, edit block: Block) {
  claim block.wear == @wear

  var colors = [u32(0); 64]
  for y in 0..side { @read_row(y, pool, edit colors[side * y..side * y + side]) }
  block.pixels = planes_of(colors)
  block.wear = @wear
  match @form {
    :palette(_, marks) | :overflow(_, marks) => {
      block.crisp = marks.crisp.load_le64(0)
      block.exact = marks.exact.load_le64(0)
    }
    :gradient(gradient) => {
      block.crisp = gradient.crisp_pixels()
      block.exact = if @wear.error == 0 { all_pixels } else { gradient.ink_pixels() }
    }
  }
}
