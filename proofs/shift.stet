// That each lane of a batch has the pixels that it's copied from, and their records.

part of shift

// Where a new tile's pixel comes from: which strip, which lane, and which pixel of that tile.
spec fn Origin.is_lower(self, i: Int) -> Bool { @y + i / side >= side }
spec fn Origin.is_right(self, i: Int) -> Bool { @x + i % side >= side }
spec fn Origin.lane(self, k: Int, i: Int) -> Int { k + Int(@is_right(i)) }
spec fn Origin.place(self, i: Int) -> Int { side * ((@y + i / side) & 7) + ((@x + i % side) & 7) }

spec fn Origin.strip(self, upper: Strip, lower: Strip, i: Int) -> Strip {
  if @is_lower(i) { lower } else { upper }
}

spec fn Origin.source(self, upper: Strip, lower: Strip, k: Int, i: Int) -> Tile {
  @strip(upper, lower, i).tile(@lane(k, i))
}

spec fn Origin.pick(self, upper: Words, lower: Words, k: Int, i: Int) -> u64 {
  if @is_lower(i) { lower[@lane(k, i) & 7] } else { upper[@lane(k, i) & 7] }
}

spec fn Origin.is_regular(self, upper: Strip, lower: Strip, k: Int) -> Bool {
  every i in 0..64 { @strip(upper, lower, i).is_regular(@lane(k, i)) }
}

// Whether one row of the new tiles has the values that it comes from, where a strip decodes those.
spec fn Origin.has_row(self, row: Pixels, upper: Strip, lower: Strip, y: Line) -> Bool {
  opaque

  every k in 0..@tiles_per_strip() {
    every channel in 0..3 {
      every x in 0..side {
        i = side * y + x
        not @strip(upper, lower, i).is_regular(@lane(k, i))
          or row[channel][side * k + x]
            == @source(upper, lower, k, i).value(no_slot, channel, @place(i))
      }
    }
  }
}

proof fn row_is_moved(
  origin: Origin,
  upper: Strip,
  lower: Strip,
  y: Line,
  row: Pixels,
  moved: Pixels,
) {
  spec tiles = if origin.y + y >= side { lower } else { upper }

  require every k in 0..8 {
    not tiles.is_regular(k) or tiles.has_row(row, k, (origin.y + y) % side)
  }

  require every channel in 0..3 { moved[channel] == origin.moved_across(row[channel]) }

  claim origin.has_row(moved, upper, lower, y)
}

spec fn is_plane_of(plane: Plane, rows: Rows, lane: Lane, channel: Int) -> Bool {
  require 0 <= channel < 3

  every y in 0..side {
    every x in 0..side { plane[side * y + x] == rows[y][channel][side * lane + x] }
  }
}

// Whether a value is the highest of one byte of the wear that a lane's approximate pixels come
// with.
spec fn Origin.is_worst(
  self,
  value: u8,
  number: Int,
  k: Int,
  wear_above: Words,
  wear_below: Words,
  above: Words,
  below: Words,
) -> Bool {
  opaque

  require 0 <= number < 8

  (every i in 0..64 {
    not has(@pick(above, below, k, i), @place(i))
      or value >= byte_of(@pick(wear_above, wear_below, k, i), number)
  })
    and (value == 0 or any i in 0..64 {
      has(@pick(above, below, k, i), @place(i))
        and value == byte_of(@pick(wear_above, wear_below, k, i), number)
    })
}

// The pixels that are taken from one of the four old tiles.
spec fn Origin.piece(self, is_lower: Bool, is_right: Bool) -> Mask {
  (if is_lower { ~@upper_rows() } else { @upper_rows() })
    & if is_right { ~@left_columns() } else { @left_columns() }
}

proof fn piece_has_pixels(origin: Origin, is_lower: Bool, is_right: Bool, set: Mask) {
  claim (set & origin.piece(is_lower, is_right) != 0) == any i in 0..64 {
    origin.is_lower(i) == is_lower and origin.is_right(i) == is_right and has(set, origin.place(i))
  }

  spec taken = set & origin.piece(is_lower, is_right)
  prove every j in 0..64 {
    has(taken, j)
      == (has(set, j) and (j / side < origin.y) == is_lower and (j % side < origin.x) == is_right)
  }

  if taken != 0 {
    spec j = taken.trailing_zeros()
    spec i = side * ((j / side - origin.y) & 7) + ((j % side - origin.x) & 7)
    prove origin.place(i) == j and origin.is_lower(i) == is_lower and origin.is_right(i) == is_right
  }
}

spec fn Origin.worn_piece(
  self,
  is_lower: Bool,
  is_right: Bool,
  number: Int,
  wear: PackedWear,
  set: Mask,
) -> u8 {
  require 0 <= number < 8

  if set & @piece(is_lower, is_right) != 0 { byte_of(wear, number) } else { 0 }
}

proof fn worst_of_pieces(
  origin: Origin,
  value: u8,
  number: Int,
  k: Int,
  wear_above: Words,
  wear_below: Words,
  above: Words,
  below: Words,
) {
  require 0 <= number < 8, 0 <= k < origin.tiles_per_strip()

  spec right = k + Int(origin.x != 0)

  require value == max(
    max(
      origin.worn_piece(false, false, number, wear_above[k], above[k]),
      origin.worn_piece(true, false, number, wear_below[k], below[k]),
    ),
    max(
      origin.worn_piece(false, true, number, wear_above[right], above[right]),
      origin.worn_piece(true, true, number, wear_below[right], below[right]),
    ),
  )

  claim origin.is_worst(value, number, k, wear_above, wear_below, above, below)

  piece_has_pixels(origin, false, false, above[k])
  piece_has_pixels(origin, true, false, below[k])
  piece_has_pixels(origin, false, true, above[right])
  piece_has_pixels(origin, true, true, below[right])
  prove every i in 0..64 {
    origin.lane(k, i) & 7 == if origin.is_right(i) { right } else { k }
  }
}

// Whether a lane's records are those of the pixels that it comes from.
spec fn Batch.has_records(self, origin: Origin, upper: Strip, lower: Strip, k: Lane) -> Bool {
  are_records(@crisp[k], @exact[k], @worn.wear[k], @worn.loose[k], origin, upper, lower, k)
}

spec fn are_records(
  crisp: Mask,
  exact: Mask,
  wear: PackedWear,
  loose: Mask,
  origin: Origin,
  upper: Strip,
  lower: Strip,
  k: Lane,
) -> Bool {
  opaque

  (every i in 0..64 {
    (tile, place) = (origin.source(upper, lower, k, i), origin.place(i))
    has(crisp, i) == tile.is_crisp(place)
      and has(exact, i) != is_approximate(tile, place)
      and has(loose, i) == (not has(exact, i) and has(tile.recorded_wear().loose, place))
      and (has(exact, i) or every number in 0..field_count {
        byte_of(wear, number) >= own_byte(tile, has(loose, i), number)
      })
  })
    and every number in 0..field_count {
      byte_of(wear, number) == 0 or any i in 0..64 {
        not has(exact, i)
          and byte_of(wear, number)
            <= own_byte(origin.source(upper, lower, k, i), has(loose, i), number)
      }
    }
}

// One byte of the wear that an approximate pixel takes with it.
spec fn own_byte(tile: Tile, is_loose: Bool, number: Int) -> Int {
  if is_loose { wear_byte(tile, number) } else { tight_byte(tile, number) }
}

proof fn records_are_moved(batch: Batch, origin: Origin, upper: Strip, lower: Strip, k: Lane) {
  spec (above, below) = (upper.approximate(upper.wear()), lower.approximate(lower.wear()))
  spec (loose_above, loose_below) = (upper.loose(above), lower.loose(below))
  spec (tight_above, tight_below) = (upper.tight_wear(upper.wear()), lower.tight_wear(lower.wear()))
  spec tight = origin.worst(tight_above, tight_below, above, below)[k]
  spec worn = origin.worst(upper.wear(), lower.wear(), loose_above, loose_below)[k]
  spec (exact, loose, wear) = (batch.exact[k], batch.worn.loose[k], batch.worn.wear[k])

  require k < origin.tiles_per_strip(), origin.is_regular(upper, lower, k)
  require batch.crisp[k] == origin.moved(upper.crisp(), lower.crisp())[k],
    exact == ~origin.moved(above, below)[k]
  require every number in 0..field_count {
    byte_of(wear, number) == max(byte_of(tight, number), byte_of(worn, number))
  }

  require loose == origin.moved(loose_above, loose_below)[k]

  claim batch.has_records(origin, upper, lower, k)

  prove every i in 0..64 {
    has(batch.crisp[k], i) == origin.source(upper, lower, k, i).is_crisp(origin.place(i))
  }

  prove every i in 0..64 {
    has(exact, i) != has(origin.pick(above, below, k, i), origin.place(i))
  }

  prove every i in 0..64 {
    has(exact, i) != is_approximate(origin.source(upper, lower, k, i), origin.place(i))
  }

  prove every i in 0..64 {
    has(loose, i) == has(origin.pick(loose_above, loose_below, k, i), origin.place(i))
  }

  prove every i in 0..64 {
    origin.pick(loose_above, loose_below, k, i)
      == origin.pick(above, below, k, i) & origin.source(upper, lower, k, i).recorded_wear().loose
  }

  prove every i in 0..64 {
    has(loose, i)
      == (not has(exact, i)
        and has(origin.source(upper, lower, k, i).recorded_wear().loose, origin.place(i)))
  }

  prove every i in 0..64 {
    every number in 0..field_count {
      byte_of(origin.pick(upper.wear(), lower.wear(), k, i), number)
        == wear_byte(origin.source(upper, lower, k, i), number)
    }
  }

  prove every i in 0..64 {
    every number in 0..field_count {
      byte_of(origin.pick(tight_above, tight_below, k, i), number)
        == tight_byte(origin.source(upper, lower, k, i), number)
    }
  }

  prove every number in 0..field_count {
    worst = byte_of(wear, number)
    (every i in 0..64 {
      has(exact, i) or worst >= own_byte(origin.source(upper, lower, k, i), has(loose, i), number)
    })
      and (worst == 0 or any i in 0..64 {
        not has(exact, i)
          and worst <= own_byte(origin.source(upper, lower, k, i), has(loose, i), number)
      })
  } by {
    prove origin.is_worst(byte_of(tight, number), number, k, tight_above, tight_below, above, below)
    prove origin.is_worst(
      byte_of(worn, number),
      number,
      k,
      upper.wear(),
      lower.wear(),
      loose_above,
      loose_below,
    )
  }

  unfold are_records(batch.crisp[k], exact, wear, loose, origin, upper, lower, k)
}

proof fn source_is_in_grid(grid: Grid, origin: Origin, count: Size, k: Lane, i: Int) {
  require origin.has_sources(grid, count), grid.has_valid_tiles(), k < count, 0 <= i < 64

  spec (upper, lower) = (origin.upper(grid), origin.lower(grid))
  spec tile = origin.source(upper, lower, k, i)
  spec (x, y) =
    (side * (origin.column + k) + origin.x + i % side, side * origin.row + origin.y + i / side)
  claim origin.strip(upper, lower, i).has(origin.lane(k, i)) and tile.is_valid()
  claim form.is_irregular(tile.form) or every channel in 0..3 {
    grid.dot(channel, x, y) == tile.dot(no_slot, channel, origin.place(i))
  }
}

// A valid tile's dot, in the terms that a strip has.
proof fn dot_has_wear(tile: Tile, channel: Int, i: Int) {
  require 0 <= channel < 3, 0 <= i < 64, tile.is_valid(), tile.dot(no_slot, channel, i).is_valid()

  spec dot = tile.dot(no_slot, channel, i)
  claim dot.shown.is_crisp == tile.is_crisp(i) and dot.is_exact != is_approximate(tile, i)
  claim dot.is_exact
    or dot.error == own_byte(tile, has(tile.recorded_wear().loose, i), error_byte)
      and dot.slack == own_byte(tile, has(tile.recorded_wear().loose, i), slack_byte)
      and dot.grain == tile.grain(channel)
      and dot.coarsest == max(tile.grain(0), max(tile.grain(1), tile.grain(2)))
}

proof fn lane_has_sketch(
  batch: Batch,
  grid: Grid,
  origin: Origin,
  count: Size,
  k: Lane,
  sketch: Sketch,
) {
  require origin.has_sources(grid, count),
    grid.has_valid_tiles(),
    k < count,
    origin.sketches(grid, k, sketch),
    sketch.is_valid()

  spec (upper, lower) = (origin.upper(grid), origin.lower(grid))

  require every i in 0..64 {
    tile = origin.source(upper, lower, k, i)
    not origin.strip(upper, lower, i).has(origin.lane(k, i))
      or batch.contents[k] == irregular
      or not form.is_irregular(tile.form)
        and (batch.contents[k] >= mixed
          or tile.kind() == form.solid and tile.base == batch.contents[k])
  }

  require batch.is_all_solid
    or every y in 0..side { origin.has_row(batch.rows[y], upper, lower, y) }
  require batch.is_all_solid
    or not origin.is_regular(upper, lower, k)
    or batch.has_records(origin, upper, lower, k)

  claim batch.has_sketch(k, sketch)

  if not batch.is_irregular(k) {
    prove every i in 0..64 {
      origin.strip(upper, lower, i).is_regular(origin.lane(k, i)) and every channel in 0..3 {
        sketch.at(channel, i)
          == origin.source(upper, lower, k, i).dot(no_slot, channel, origin.place(i))
      }
    } by {
      source_is_in_grid(grid, origin, count, k, i)
    }

    if batch.contents[k] < mixed {
      prove every channel in 0..3 {
        every i in 0..64 {
          sketch.at(channel, i) == Dot {
            shown: Sample {
              value: channel_of(u32.wrap(batch.contents[k]), channel),
              is_crisp: true,
            },
          }
        }
      } by {
        solid_has_dots(origin.source(upper, lower, k, i), no_slot)
      }
    }

    if not batch.is_all_solid { block_has_sketch(batch, origin, upper, lower, k, sketch) }
  }
}

proof fn block_has_sketch(
  batch: Batch,
  origin: Origin,
  upper: Strip,
  lower: Strip,
  k: Lane,
  sketch: Sketch,
) {
  require k < origin.tiles_per_strip(),
    origin.is_regular(upper, lower, k),
    batch.has_records(origin, upper, lower, k)
  require every y in 0..side { origin.has_row(batch.rows[y], upper, lower, y) }
  require sketch.width >= side, sketch.height >= side, sketch.is_valid()
  require every channel in 0..3 {
    every i in 0..64 {
      sketch.at(channel, i)
        == origin.source(upper, lower, k, i).dot(no_slot, channel, origin.place(i))
    }
  }

  claim sketch.is_drawn_in(batch.block(k))

  spec block = batch.block(k)
  spec wear = batch.worn.wear[k]
  prove every i in 0..64 {
    sketch.has(i) and origin.source(upper, lower, k, i).is_valid()
  }

  prove every channel in 0..3 {
    every i in 0..64 {
      block.pixels[channel][i] == sketch.at(channel, i).shown.value
    }
  } by {
    prove origin.has_row(batch.rows[i / side], upper, lower, i / side)
  }

  unfold are_records(
    batch.crisp[k],
    batch.exact[k],
    wear,
    batch.worn.loose[k],
    origin,
    upper,
    lower,
    k,
  )
  prove every channel in 0..3 { block.wear.grains[channel] == min(byte_of(wear, channel), 4) }

  prove every channel in 0..3 {
    every i in 0..64 { block.dot(channel, i).bears(sketch.at(channel, i)) }
  } by {
    spec tile = origin.source(upper, lower, k, i)
    dot_has_wear(tile, channel, origin.place(i))
  }

  prove every channel in 0..3 {
    every i in 0..64 {
      tile = origin.source(upper, lower, k, i)
      has(block.exact, i)
        or not sketch.at(channel, i).is_exact
          and sketch.at(channel, i).slack == own_byte(tile, has(block.wear.loose, i), slack_byte)
          and sketch.at(channel, i).grain == wear_byte(tile, channel)
    }
  } by {
    dot_has_wear(origin.source(upper, lower, k, i), channel, origin.place(i))
  }

  prove sketch.accounts_for(block)
}
