// That each call asks the write for just what it should do to a full-color buffer.

part of halfscreen

proof fn fill_is_drawing(grid: Grid, bounds: Rect, color: u32, area: Area) {
  require area.is_clipped(bounds.x, bounds.y, bounds.width, bounds.height, grid.width, grid.height)
  claim every screen: Screen {
    if grid.is_size_of(screen) {
      is_drawing(screen.filled(bounds, color), screen, area, :solid(color & color_bits))
    }
  } by {
    top_byte_is_no_channel(color)
  }
}

proof fn picture_is_drawing(grid: Grid, x: Int, y: Int, image: Picture, area: Area) {
  require area.is_clipped(x, y, image.width, image.height, grid.width, grid.height)
  claim every screen: Screen {
    if grid.is_size_of(screen) {
      is_drawing(screen.with_picture(x, y, image), screen, area, :picture(image, x, y))
    }
  }
}

proof fn copy_is_drawing(grid: Grid, bounds: Rect, x: Int, y: Int, area: Area, source: Source) {
  require source.is_move(x - bounds.x, y - bounds.y)
  require every column: Int {
    every row: Int {
      (from_x, from_y) = (column - x + bounds.x, row - y + bounds.y)
      area.has(column, row)
        == (bounds.has(from_x, from_y)
          and grid.has_point(from_x, from_y)
          and grid.has_point(column, row))
    }
  }

  claim every screen: Screen {
    if grid.is_size_of(screen) {
      is_drawing(screen.with_copy(bounds, x, y), screen, area, source)
    }
  }
}

proof fn glyph_is_drawing(
  grid: Grid,
  x: Int,
  y: Int,
  color: u32,
  background: u32?,
  area: Area,
  lettering: Lettering,
) {
  spec (shape, source) = (lettering.glyph, Source.glyph(lettering, x, y))

  require area.is_clipped(x, y, shape.width, shape.height, grid.width, grid.height)
  require lettering.color == color & color_bits
  require lettering.background == background.map(under => under & color_bits)

  claim every screen: Screen {
    if grid.is_size_of(screen) {
      is_drawing(screen.with_glyph(x, y, shape, color, background), screen, area, source)
    }
  } by {
    top_byte_is_no_channel(color)
    top_byte_is_no_channel(background else 0)
  }
}

proof fn layer_is_drawing(grid: Grid, x: Int, y: Int, layer: Layer, area: Area) {
  require area.is_clipped(x, y, layer.image.width, layer.image.height, grid.width, grid.height)
  claim every screen: Screen {
    if grid.is_size_of(screen) {
      is_drawing(
        screen.with_see_through(x, y, layer.image, layer.opacity),
        screen,
        area,
        :see_through(layer, x, y),
      )
    }
  }
}

proof fn drawn_tiles_are_marked(screen: Screen, x: Int, y: Int, layer: Layer, area: Area) {
  require area.is_clipped(x, y, layer.image.width, layer.image.height, screen.width, screen.height)
  claim every row: Int {
    every column: Int {
      Source.see_through(layer, x, y).is_clear_in(area, column, row)
        or screen.is_marked(column, row, x, y, layer.image, layer.opacity)
    }
  }
}

proof fn tint_is_drawing(
  grid: Grid,
  bounds: Rect,
  color: u32,
  opacity: u8,
  area: Area,
  source: Source,
) {
  require area.is_clipped(bounds.x, bounds.y, bounds.width, bounds.height, grid.width, grid.height)
  require identical(
    source,
    if opacity == 255 { :solid(color & color_bits) } else { :tint(color & color_bits, opacity) },
  )
  claim every screen: Screen {
    if grid.is_size_of(screen) {
      is_drawing(screen.tinted(bounds, color, opacity), screen, area, source)
    }
  } by {
    top_byte_is_no_channel(color)
  }
}

proof fn top_byte_is_no_channel(color: u32) {
  claim every channel in 0..3 {
    channel_of(color & color_bits, channel) == channel_of(color, channel)
  }
}

proof fn new_grid_is_blank(grid: Grid, color: u32) {
  require every row in 0..grid.rows {
    every column in 0..grid.columns {
      grid.tile_at(column, row).is_like(Tile.solid(color & color_bits))
    }
  }

  spec blank = Screen.blank(grid.width, grid.height, color)
  claim grid.stands_for(blank)

  top_byte_is_no_channel(color)
  prove every channel in 0..3 {
    every y in 0..grid.height {
      every x in 0..grid.width { grid.dot(channel, x, y).allows(blank.at(channel, x, y)) }
    }
  } by {
    solid_has_dots(grid.tile_at(x / side, y / side), no_slot)
  }
}

// A surface whose limit is set before anything is drawn is the one that's made with that limit.
fn new_limit_is_as_made(width: Size, height: Size, options: Options, limit: u8) -> ProofOnly<Bool> {
  claim succeeds and result

  var surface = Surface(width, height, options)
  prove surface.overflow_used() == 0
  prove surface.grid.is_within(0)
  surface.set_error_limit(limit)
  made = Surface(width, height, Options { ..options, error_limit: limit })
  proof_only(identical(surface, made))
}
