// The overflow pool. A slot holds what a tile has no room for of its pixels, as they are.

// A tile's three planes have 24 rows of a word each, and it keeps the other 10 itself.
pub const slot_words = 14
pub const slot_bytes = 8 * slot_words

// A free slot begins with the number of the next free one.
pub type Slot = [u64; slot_words]

pub type Pool { slots: List<Slot>, first_free: Size, pub readonly free: Size }

pub fn Pool.new(size: Size) -> Pool {
  var slots = List.filled(size, [u64(0); slot_words])
  for number in 0..size { slots[number][0] = u64(number + 1) }
  Pool { slots, first_free: 0, free: size }
}

pub fn Pool.size(self) -> Size { @slots.size }

pub fn Pool.used(self) -> Size { @slots.size - @free }

pub fn Pool.take_slot(edit self) -> Size? {
  if @free == 0 { return none }

  slot = @first_free
  @first_free = Int(@slots[slot][0])
  @free -= 1
  slot
}

pub fn Pool.release(edit self, slot: Size) {
  @slots[slot][0] = u64(@first_free)
  @first_free = slot
  @free += 1
}

pub inline fn Pool.words(self, slot: Size) -> edit Slot { @slots[slot] }
