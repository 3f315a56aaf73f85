// What a change of the error limit needs: how low it can go, and the slots that a higher one frees.

part of grid

// The largest error that any tile records.
pub fn Grid.worst_error(self) -> u8 {
  claim @is_worst_before(result, 0, @rows)

  // A surface with no width may have any number of rows.
  if @columns == 0 { return 0 }

  var worst: u8 = 0
  for row in 0..@rows {
    for column in 0..@columns {
      invariant @is_worst_before(worst, column, row)

      worst = max(worst, @tile(column, row).wear().error)
    }
  }

  worst
}

// It draws on no pixel. So repainting a tile with it only unpacks the tile and stores it again,
// which picks its form and frees its slot by the same code as a write does.
const blank_stroke = Stroke { solid: 0, color: 0 }

// Packs each tile in the pool again, so that those that fit within the limit give their slots back.
internal fn Grid.repack_pool(edit self, error_limit: u8) {
  proved require @has_sound_pool(), @is_within(error_limit), @is_settled()
  proved require @has_only_visible_tiles()
  claim @has_repacked(old self, 0, @rows, error_limit)
  claim if (old @pool).used() == 0 { identical(self, old self) }
  claim @is_settled() by { repacking_settles(self, old self, error_limit) }
  claim every truth: Screen {
    if (old self).stands_for(truth) { @stands_for(truth) }
  } by {
    repacking_keeps_the_truth(self, old self, error_limit, truth)
  }

  proof unused_pool_has_no_tiles(self)
  if @pool.used() == 0 { return }

  for row in 0..@rows {
    for column in 0..@columns {
      invariant @has_repacked(old self, column, row, error_limit)

      if @band(row).is_overflow(column) {
        proof blank_stroke_is_sketched(self, old self, column, row)
        @repaint(column, row, blank_stroke, error_limit)
      }
    }
  }
}
