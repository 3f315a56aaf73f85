// The overflow pool, whose slots each hold one tile's pixels as they are.

import ./pixels { Line, Pixels, side }

// A slot in use has 64 blue values, then 64 green and 64 red. A free one begins with the number of
// the next free one.
pub const slot_bytes = 3 * 64

pub type Pool { slots: List<[u8; slot_bytes]>, first_free: Size, pub readonly free: Size }

pub fn Pool.new(size: Size) -> Pool {
  var slots = List.filled(size, [u8(0); slot_bytes])
  for number in 0..size { slots[number].store_le64(0, u64(number + 1)) }
  Pool { slots, first_free: 0, free: size }
}

pub fn Pool.size(self) -> Size { @slots.size }

pub fn Pool.used(self) -> Size { @slots.size - @free }

pub fn Pool.take_slot(edit self) -> Size? {
  if @free == 0 { return none }

  slot = @first_free
  @first_free = Int(@slots[slot].load_le64(0))
  @free -= 1
  slot
}

pub fn Pool.release(edit self, slot: Size) {
  @slots[slot].store_le64(0, u64(@first_free))
  @first_free = slot
  @free += 1
}

pub fn Pool.store(edit self, slot: Size, pixels: Pixels) {
  for channel, plane in pixels {
    @slots[slot][64 * channel..64 * channel + 64].copy_from(plane)
  }
}

pub inline fn Pool.read_row(self, slot: Size, y: Line, edit out: [u32]) {
  require out.size == side

  bytes = @slots[slot][side * y..]
  for x in 0..side {
    out[x] = u32(bytes[x]) | (u32(bytes[64 + x]) << 8) | (u32(bytes[128 + x]) << 16)
  }
}
