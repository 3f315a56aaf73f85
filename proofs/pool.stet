// The chain of free slots.

part of pool

// Whether a slot is among the first `count` that the links from `first` lead to.
spec fn is_in_chain(slots: [Slot], first: Int, count: Int, slot: Int) -> Bool {
  opaque

  decreases max(count, 0)

  count > 0
    and 0 <= first < slots.size
    and (slot == first or is_in_chain(slots, slots[first][0], count - 1, slot))
}

spec fn is_free_list(slots: [Slot], first: Int, count: Int) -> Bool {
  opaque

  decreases max(count, 0)

  count <= 0
    or 0 <= first < slots.size
      and not is_in_chain(slots, slots[first][0], count - 1, first)
      and is_free_list(slots, slots[first][0], count - 1)
}

proof fn linked_in_order(slots: [Slot], first: Int) {
  require 0 <= first <= slots.size, every slot in 0..slots.size { slots[slot][0] == slot + 1 }
  decreases slots.size - first
  claim is_free_list(slots, first, slots.size - first)
  claim every slot in 0..slots.size {
    is_in_chain(slots, first, slots.size - first, slot) == (first <= slot)
  }

  if first < slots.size { linked_in_order(slots, first + 1) }
}

// What's in a slot that isn't in the chain makes no difference to it.
proof fn chain_ignores(before: [Slot], after: [Slot], changed: Int, first: Int, count: Int) {
  require after.size == before.size, not is_in_chain(before, first, count, changed)
  require every slot in 0..after.size { slot == changed or after[slot] == before[slot] }
  decreases max(count, 0)
  claim is_free_list(after, first, count) == is_free_list(before, first, count)
  claim every slot in 0..after.size {
    is_in_chain(after, first, count, slot) == is_in_chain(before, first, count, slot)
  }

  if count > 0 and 0 <= first < before.size {
    chain_ignores(before, after, changed, before[first][0], count - 1)
  }
}

proof fn chain_count(slots: [Slot], first: Int, count: Int) {
  require count >= 0, is_free_list(slots, first, count)
  decreases count
  claim count == range_list(0, slots.size).count(slot => is_in_chain(slots, first, count, slot))

  if count > 0 {
    chain_count(slots, slots[first][0], count - 1)
    count_differs_at(
      range_list(0, slots.size),
      first,
      slot => is_in_chain(slots, first, count, slot),
      slot => is_in_chain(slots, slots[first][0], count - 1, slot),
    )
  }
}
