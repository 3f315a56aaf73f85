// That each way of replacing tiles keeps the pool sound, and leaves the other tiles' slots alone.

part of grid

pub proof fn slot_is_held(grid: Grid, column: Int, row: Int) {
  require grid.has_sound_pool()

  spec slot = grid.slot_at(column, row)
  claim if grid.has_tile(column, row) and slot >= 0 {
    slot < grid.pool.size() and not grid.pool.is_free(slot) and grid.is_only_holder(column, row)
  }
}

// Whether the pool has been given the slots of some tiles in one row, and is otherwise as it was.
spec fn Grid.has_taken_back(self, before: Grid, row: Int, left: Int, right: Int) -> Bool {
  @pool.size() == before.pool.size() and every slot in 0..@pool.size() {
    was_theirs = any column in left..right {
      before.has_tile(column, row) and before.slot_at(column, row) == slot
    }

    @pool.is_free(slot) == (before.pool.is_free(slot) or was_theirs)
      and (was_theirs or @pool.contents(slot) == before.pool.contents(slot))
  }
}

proof fn slots_given_back(after: Grid, before: Grid, changed: Int, left: Int, right: Int) {
  require before.has_sound_pool(), after.has_tiles_of(before, changed, left, right)
  require after.has_taken_back(before, changed, left, right)
  require every column in left..right { after.slot_at(column, changed) < 0 }
  claim after.has_sound_pool() and after.is_same_beside(before, changed, left, right)
}

pub proof fn no_slot_moved(after: Grid, before: Grid, changed: Int, left: Int, right: Int) {
  require before.has_sound_pool(), after.has_tiles_of(before, changed, left, right)
  require identical(after.pool, before.pool)
  require every column in 0..after.columns {
    after.slot_at(column, changed) == before.slot_at(column, changed)
  }

  claim after.has_sound_pool() and after.is_same_beside(before, changed, left, right)

  unfold before.has_sound_pool()
}

// The tile kept its slot, or had none and took a free one.
proof fn slot_taken(after: Grid, before: Grid, column: Int, row: Int, slot: Int) {
  require before.has_sound_pool(), before.has_tile(column, row)
  require after.has_tiles_of(before, row, column, column + 1), after.slot_at(column, row) == slot
  require 0 <= slot < before.pool.size(), after.pool.has_slots_of(before.pool, slot)
  require before.slot_at(column, row) == slot
    or before.slot_at(column, row) < 0 and before.pool.is_free(slot)
  require every other in 0..after.pool.size() {
    after.pool.is_free(other) == (before.pool.is_free(other) and other != slot)
  }

  claim after.has_sound_pool() and after.is_same_beside(before, row, column, column + 1)
}

proof fn used_is_the_count(grid: Grid) {
  require grid.has_sound_pool()
  claim grid.pool.size() - grid.pool.free
    == range_list(0, grid.pool.size()).count(slot => grid.is_held(slot))

  pool.free_is_the_count(grid.pool)
}

// Whether a slot belongs to a tile that comes before this one.
spec fn Grid.is_held_before(self, slot: Int, end: Int, end_row: Int) -> Bool {
  any row in 0..@rows {
    any column in 0..@columns {
      @slot_at(column, row) == slot and (row < end_row or row == end_row and column < end)
    }
  }
}

spec fn Grid.held_before(self, end: Int, end_row: Int) -> Int {
  range_list(0, @pool.size()).count(slot => @is_held_before(slot, end, end_row))
}

proof fn row_holds_slots(grid: Grid, end: Int, row: Int) {
  require grid.has_sound_pool(), 0 <= end <= grid.columns, 0 <= row < grid.rows
  decreases end
  claim grid.held_before(end, row)
    == grid.held_before(0, row) + tally_row(end, row, (column, at) => grid.slot_at(column, at) >= 0)

  if end > 0 {
    row_holds_slots(grid, end - 1, row)
    spec (slots, taken) = (range_list(0, grid.pool.size()), grid.slot_at(end - 1, row))
    prove every slot in 0..grid.pool.size() {
      grid.is_held_before(slot, end, row)
        == (grid.is_held_before(slot, end - 1, row) or slot == taken)
    }

    if taken >= 0 {
      count_differs_at(
        slots,
        taken,
        slot => grid.is_held_before(slot, end, row),
        slot => grid.is_held_before(slot, end - 1, row),
      )
    }
  }
}

proof fn rows_hold_slots(grid: Grid, rows: Int) {
  require grid.has_sound_pool(), 0 <= rows <= grid.rows
  decreases rows
  claim grid.held_before(0, rows)
    == tally(grid.columns, rows, (column, row) => grid.slot_at(column, row) >= 0)

  if rows > 0 {
    rows_hold_slots(grid, rows - 1)
    row_holds_slots(grid, grid.columns, rows - 1)
  }
}

pub proof fn used_counts_tiles(grid: Grid) {
  require grid.has_sound_pool()
  claim grid.pool.size() - grid.pool.free == grid.pooled()

  used_is_the_count(grid)
  rows_hold_slots(grid, grid.rows)
  count_same(
    range_list(0, grid.pool.size()),
    slot => grid.is_held(slot),
    slot => grid.is_held_before(slot, 0, grid.rows),
  )
}
