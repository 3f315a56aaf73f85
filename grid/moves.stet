// Copying a run of tiles without unpacking them, for a move by whole tiles.

part of grid

// Replaces a run of tiles with those that are `across` and `down` tiles before them, just as
// they're stored. Returns false, and does nothing, if either run may have a tile in the pool.
internal simd fn Grid.try_copy_tiles(edit self, run: Run, across: Int, down: Int) -> Bool {
  require run.right <= @columns
  proved require @has_sound_pool()
  claim @has_sound_pool() and @is_same_beside(old self, run.row, run.left, run.right)
  claim if result {
    every column in run.left..run.right {
      @tile_at(column, run.row).is_like((old self).tile_at(column - across, run.row - down))
        and @tile_at(column, run.row).kind() != form.overflow
    }
  } else {
    identical(self, old self)
  }

  Run { row, left, right } = run
  kinds = @band(row - down).kinds(left - across, right - across)
  if (kinds | @band(row).kinds(left, right)) & form.apart_flag != 0 { return false }

  prove every column in left..right {
    @tile_at(column, row).kind() != form.overflow
      and @tile_at(column - across, row - down).kind() != form.overflow
  }

  (from, to, count) = (@start(row - down), @start(row), right - left)
  @bytes.copy_items(
    from + form_at(@columns, left - across),
    to + form_at(@columns, left),
    2 * count,
  )
  @bytes.copy_items(
    from + base_at(@columns, left - across),
    to + base_at(@columns, left),
    4 * count,
  )
  @bytes.copy_items(
    from + spare_at(@columns, left - across),
    to + spare_at(@columns, left),
    4 * count,
  )
  proof copied_heads(self, old self, run, across, down)
  if kinds == form.solid {
    proof copied_tiles(self, old self, run, across, down, 0)
    proof no_slot_moved(self, old self, row, left, right)
    return true
  }

  for word in 0..tile_words {
    spec before = self
    source = from + word_at(@columns, word, left - across)
    @bytes.copy_items(source, to + word_at(@columns, word, left), 8 * count)
    proof copied_word(self, before, old self, run, across, down, word)
  }

  proof copied_tiles(self, old self, run, across, down, tile_words)
  proof no_slot_moved(self, old self, row, left, right)
  true
}
