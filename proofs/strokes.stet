// That each way of drawing one tile keeps its sketch.

part of grid

proof fn packed_block_is_drawn(
  after: Grid,
  before: Grid,
  column: Int,
  row: Int,
  block: Block,
  sketch: Sketch,
  error_limit: u8,
) {
  spec (tile, spilled) = (after.tile_at(column, row), after.stored(column, row).spilled)

  require sketch.is_valid(), sketch.is_drawn_in(block)
  require after.is_waiting(before, column, row)
      and before.pool.free == 0
      and block.needs_slot(error_limit)
    or tile.packs(spilled, block)
      and tile.form & form.waiting_flag == 0
      and (tile.kind() != form.overflow or block.needs_slot(error_limit))
      and (not has_few_colors(block.pixels)
        or tile.kind() == form.solid
        or tile.kind() == form.palette)

  claim after.has_drawn(before, column, row, sketch, error_limit)

  if tile.form & form.waiting_flag == 0 {
    packing_keeps_the_sketch(sketch, block, tile, spilled, error_limit)
  }
}

proof fn hidden_stroke_is_drawn(
  grid: Grid,
  column: Int,
  row: Int,
  stroke: Stroke,
  error_limit: u8,
) {
  spec tile = grid.tile_at(column, row)

  require tile.hides(stroke)

  claim every sketch: Sketch {
    if sketch.is_valid() and grid.is_stroked(column, row, stroke, sketch) {
      grid.keeps(column, row, sketch, error_limit)
    }
  }
}

proof fn painted_stroke_is_drawn(
  after: Grid,
  before: Grid,
  column: Int,
  row: Int,
  stroke: Stroke,
  error_limit: u8,
) {
  spec (tile, old_tile) = (after.tile_at(column, row), before.tile_at(column, row))

  require tile.form == form.palette,
    old_tile.form & ~form.palette == 0,
    tile.is_painting_of(old_tile, stroke)

  claim every sketch: Sketch {
    if sketch.is_valid() and before.is_stroked(column, row, stroke, sketch) {
      after.keeps(column, row, sketch, error_limit)
    }
  } by {
    prove old_tile.slot_number() < 0 and tile.slot_number() < 0
    prove every channel in 0..3 {
      every i in 0..64 {
        if sketch.has(i) { tile.dot(no_slot, channel, i).bears(sketch.at(channel, i)) }
      }
    } by {
      painting_bears(tile, old_tile, stroke, channel, i)
    }

    bearing_keeps_the_sketch(sketch, tile, error_limit)
  }
}

proof fn painting_bears(tile: Tile, before: Tile, stroke: Stroke, channel: Int, i: Int) {
  require 0 <= channel < 3, 0 <= i < 64, before.form & ~form.palette == 0, stroke.is_valid()
  require tile.is_painting_of(before, stroke), before.dot(no_slot, channel, i).is_valid()
  claim tile.dot(no_slot, channel, i)
    .bears(before.dot(no_slot, channel, i).after(stroke.change(channel, i)))

  prove before.grain(0) == 0, before.grain(1) == 0, before.grain(2) == 0

  unfold before.recorded_wear()
}

proof fn solid_is_settled(grid: Grid) {
  require every row in 0..grid.rows {
    every column in 0..grid.columns { grid.tile_at(column, row).form == form.solid }
  }

  claim grid.is_settled()
}
