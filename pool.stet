// The overflow pool. A slot holds what a tile has no room for of its pixels, as they are.

part proofs/pool

// A tile's three planes have 24 rows of a word each, and it keeps the other 10 itself.
pub const slot_words = 14
pub const slot_bytes = 8 * slot_words

// A free slot begins with the number of the next free one.
pub type Slot = [u64; slot_words]

// What claims take to be in the slot of a tile that has none.
pub const no_slot: Slot = [0; slot_words]

pub type Pool { slots: List<Slot>, first_free: Size, pub readonly free: Size }
  // The list of free slots is as long as `free` says, and has none twice.
  claim is_free_list(@slots, @first_free, @free)

pub fn Pool.new(size: Size) -> Pool {
  claim result.size() == size and every slot in 0..size { result.is_free(slot) }

  var slots = List.filled(size, [u64(0); slot_words])
  for number in 0..size { slots[number][0] = u64(number + 1) }

  proof linked_in_order(slots, 0)
  Pool { slots, first_free: 0, free: size }
}

pub fn Pool.size(self) -> Size { @slots.size }

pub fn Pool.used(self) -> Size { @slots.size - @free }

pub fn Pool.take_slot(edit self) -> Size? {
  claim @slots == old @slots
  claim if result is some(slot) {
    slot < @size()
      and (old self).is_free(slot)
      and @free == old @free - 1
      and every other in 0..@size() {
        @is_free(other) == ((old self).is_free(other) and other != slot)
      }
  } else {
    @free == 0 and identical(self, old self)
  }

  if @free == 0 { return none }

  slot = @first_free
  @first_free = Int(@slots[slot][0])
  @free -= 1
  slot
}

internal fn Pool.release(edit self, slot: Size) {
  proved require not @is_free(slot)
  claim @has_slots_of(old self, slot) and @free == old @free + 1
  claim every other in 0..@size() {
    @is_free(other) == ((old self).is_free(other) or other == slot)
  }

  @slots[slot][0] = u64(@first_free)
  proof chain_ignores(old @slots, @slots, slot, @first_free, @free)
  @first_free = slot
  @free += 1
}

pub inline fn Pool.words(self, slot: Size) -> read Slot { @slots[slot] }

internal inline fn Pool.store(edit self, slot: Size, number: Size, word: u64) {
  proved require not @is_free(slot)
  claim @has_only_filled(old self, slot)
  claim every k in 0..slot_words {
    @contents(slot)[k] == if k == number { word } else { (old self).contents(slot)[k] }
  }

  @slots[slot][number] = word
  proof chain_ignores(old @slots, @slots, slot, @first_free, @free)
}

// Whether nothing has changed but what's in one slot.
pub spec fn Pool.has_only_filled(self, before: Pool, slot: Int) -> Bool {
  @has_slots_of(before, slot)
    and @free == before.free
    and every other in 0..@size() { @is_free(other) == before.is_free(other) }
}

pub spec fn Pool.is_free(self, slot: Int) -> Bool { is_in_chain(@slots, @first_free, @free, slot) }

pub spec fn Pool.contents(self, slot: Int) -> Slot {
  if 0 <= slot < @slots.size { @slots[slot] } else { no_slot }
}

pub spec fn Pool.has_slots_of(self, before: Pool, changed: Int) -> Bool {
  @slots.size == before.slots.size
    and every slot in 0..@slots.size { slot == changed or @slots[slot] == before.slots[slot] }
}

pub proof fn free_is_the_count(pool: Pool) {
  claim pool.free == range_list(0, pool.size()).count(slot => pool.is_free(slot))

  chain_count(pool.slots, pool.first_free, pool.free)
}
