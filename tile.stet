// A tile as it's stored, and the choice among its forms.

import ./block { Block, Wear }
import ./gradient { Gradient, Ramps }
import ./palette { Palette }
import ./pixels { Line, all_pixels, side }
import ./pool { Pool }

// The size of a Tile, which a test measures.
pub const tile_bytes = 116

// A u64 as its little-endian bytes. A real one would be aligned, and would add padding to each
// tile.
type Unaligned = [u8; 8]

type Form =
  | palette(Palette, exact: Unaligned)
  | gradient(Gradient)
  | overflow(slot: Unaligned, exact: Unaligned)

pub type Tile {
  form: Form,
  crisp: Unaligned,
  pub readonly wear: Wear,
  // Set only during a write, on a tile that can't be redrawn until another gives up its slot.
  pub is_waiting: Bool = false,
}

// Returns none if only an overflow slot can hold the block within the limit.
pub fn Tile.compress(block: Block, error_limit: u8) -> Tile? {
  crisp = block.crisp.le_bytes()
  if Palette.of(block.pixels) is some(palette) {
    return Tile { form: :palette(palette, block.exact.le_bytes()), crisp, wear: block.wear }
  }

  ramps = Ramps.spanning(block.pixels, block.crisp, finest: block.wear.grains)
  error = block.wear.error_after_rounding(ramps.grains)
  if error > error_limit { return none }

  gradient = try Gradient.of(block.pixels, block.crisp, ramps)
  wear = Wear { error: u8(error), grains: ramps.grains, slack: block.wear.slack }
  Tile { form: :gradient(gradient), crisp, wear }
}

pub fn Tile.solid(color: u32) -> Tile {
  Tile.compress(Block { pixels: [color; 64] }, 0) else panic("one color fits a palette")
}

// Puts the block in a slot that the caller has taken for it.
pub fn Tile.overflow(block: Block, slot: Size, edit pool: Pool) -> Tile {
  pool.store(slot, block.pixels)
  form: Form = :overflow(u64(slot).le_bytes(), block.exact.le_bytes())
  Tile { form, crisp: block.crisp.le_bytes(), wear: block.wear }
}

// The overflow slot that the tile holds.
pub fn Tile.slot(self) -> Size? {
  if @form is :overflow(slot, _) { Int(slot.load_le64(0)) } else { none }
}

pub inline fn Tile.read_row(self, y: Line, pool: Pool, edit out: [u32]) {
  require out.size == side

  match @form {
    :palette(palette, _) => palette.read_row(y, edit out)
    :gradient(gradient) => gradient.read_row(y, @crisp.load_le64(0), @wear.grains, edit out)
    :overflow(slot, _) => pool.read_row(Int(slot.load_le64(0)), y, edit out)
  }
}

pub simd fn Tile.unpack(self, pool: Pool, edit block: Block) {
  for y in 0..side {
    @read_row(y, pool, edit block.pixels[side * y..side * y + side])
  }

  block.crisp = @crisp.load_le64(0)
  block.wear = @wear
  block.exact = match @form {
    :palette(_, exact) | :overflow(_, exact) => exact.load_le64(0)
    :gradient(_) => if @wear.error == 0 { all_pixels } else { block.crisp }
  }
}
