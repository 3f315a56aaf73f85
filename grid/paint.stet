// Drawing on what one tile already shows.

part of grid

// The pixels of a tile that are off the surface.
pub inline fn Grid.hidden(self, column: Size, row: Size) -> Mask {
  claim not @is_visible(column, row, 0)
    or every i in 0..64 { has(result, i) != @is_visible(column, row, i) }

  if column < @width / side and row < @height / side { return 0 }
  ~Area { left: 0, top: 0, right: @width, bottom: @height }.mask_in(column, row)
}

// Sets `block` to what a tile would show if `paint` drew on it. If that replaces every pixel, the
// tile isn't read.
pub inline fn Grid.preview(
  self,
  column: Size,
  row: Size,
  is_replaced: Bool,
  edit block: Block,
  paint: fn(edit Block),
) {
  hidden = @hidden(column, row)
  @begin(column, row, is_replaced, hidden, edit block)
  paint(edit block)
  block.pad(hidden)
}

inline fn Grid.begin(
  self,
  column: Size,
  row: Size,
  is_replaced: Bool,
  hidden: Mask,
  edit block: Block,
) {
  claim block.wear == if is_replaced { Wear {} } else { @tile_at(column, row).recorded_wear() }
  claim is_replaced or @has_tile(column, row)
  claim every i in 0..64 { not has(hidden, i) or has(block.exact, i) }
  claim is_replaced or not @tile_at(column, row).is_valid() or every channel in 0..3 {
    every i in 0..64 {
      has(hidden, i) or block.dot(channel, i) == @tile_dot(column, row, channel, i)
    }
  }

  if is_replaced { block.wear = Wear {} } else { @tile(column, row).unpack(@pool, edit block) }

  // Pixels that nobody can see mustn't keep the tile's error from being forgotten.
  block.exact |= hidden
}

internal inline fn Grid.paint(edit self, column: Size, row: Size, stroke: Stroke, error_limit: u8) {
  proved require @has_sound_pool(), @is_within(error_limit), stroke.is_valid()
  claim every sketch: Sketch {
    if sketch.is_valid() and (old self).is_stroked(column, row, stroke, sketch) {
      @has_drawn(old self, column, row, sketch, error_limit)
    }
  }

  claim @has_waiting == old @has_waiting or @is_waiting(old self, column, row)
  claim @tile_at(column, row).is_within(error_limit)
  claim @has_sound_pool() and @is_same_beside(old self, row, column, column + 1)

  tile = @tile(column, row)
  if tile.hides(stroke) {
    proof hidden_stroke_is_drawn(self, column, row, stroke, error_limit)
    return
  }

  if @hidden(column, row) == 0 and tile.painted(stroke) is some(painted) {
    @set(column, row, painted)

    // Neither tile is in the pool.
    prove (old self).slot_at(column, row) == -1 and @slot_at(column, row) == -1
    proof no_slot_moved(self, old self, row, column, column + 1)
    proof painted_stroke_is_drawn(self, old self, column, row, stroke, error_limit)
  } else {
    @repaint(column, row, stroke, error_limit)
  }
}

simd fn Grid.repaint(edit self, column: Size, row: Size, stroke: Stroke, error_limit: u8) {
  proved require @has_sound_pool()
  proved require @is_within(error_limit)
  claim every sketch: Sketch {
    if sketch.is_valid() and (old self).is_stroked(column, row, stroke, sketch) {
      @has_drawn(old self, column, row, sketch, error_limit)
    }
  }

  claim @has_waiting == old @has_waiting or @is_waiting(old self, column, row)
  claim if (old self).is_within(error_limit) { @tile_at(column, row).is_within(error_limit) }
  claim @has_sound_pool() and @is_same_beside(old self, row, column, column + 1)

  var block = Block {}
  @preview(column, row, false, edit block, (edit drawn) => stroke.paint(edit drawn))
  @put(column, row, block, error_limit)
}
