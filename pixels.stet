// The pixels of one tile, and sets of them.

import masks

// A tile is a square of this many pixels on each side.
pub const side = 8

// A position along one side of a tile.
pub type Line = Int where 0 <= it < side

// A tile's colors as 0xRRGGBB, row by row from the top left.
pub type Pixels = [u32; 64]

// A set of a tile's pixels. Bit i stands for item i of its Pixels, so each byte is a row.
pub type Mask = u64

// A u64 as its little-endian bytes. A real one would be aligned, and would add padding to each
// tile.
pub type Unaligned = [u8; 8]

pub const all_pixels: Mask = 0xffff_ffff_ffff_ffff

// The bits of a u32 that hold a color.
pub const color_bits: u32 = 0xff_ffff

// Where a point of the surface is among its tile's pixels.
pub inline fn position(x: Size, y: Size) -> Size { side * (y % side) + x % side }

pub inline fn pixels_of_color(pixels: Pixels, color: u32) -> Mask {
  masks.bitmask_x64(i => pixels[i] == color)
}

// Packs 64 numbers below 16 into 32 bytes, so that each row is one little-endian u32.
pub inline fn pack_nibbles(numbers: [u8; 64]) -> [u8; 32] {
  var packed = [u8(0); 32]
  for i in 0..32 { packed[i] = numbers[2 * i] | (numbers[2 * i + 1] <<% 4) }
  packed
}
