// That a new tile of a scroll needs no slot, if the old tiles' records say so.

part of shift

spec fn total(words: Words) -> Int {
  Int(words[0]) + words[1] + words[2] + words[3] + words[4] + words[5] + words[6] + words[7]
}

spec fn total_of_first(words: Words, count: Int) -> Int {
  decreases max(count, 0)

  if count <= 0 { 0 } else { total_of_first(words, count - 1) + words[(count - 1) & 7] }
}

proof fn first_risks_add_up(
  first: Origin,
  grid: Grid,
  done: Size,
  lanes: Int,
  more: Words,
  error_limit: u8,
) {
  require first.column + done <= grid.columns

  spec origin = Origin { ..first, column: first.column + done }

  require 0 <= lanes <= 8,
    every k in 0..lanes { more[k] != 0 or not origin.is_at_risk(grid, k, error_limit) }
  decreases lanes

  claim first.risks(grid, done + lanes, error_limit)
    <= first.risks(grid, done, error_limit) + total_of_first(more, lanes)

  if lanes > 0 {
    first_risks_add_up(first, grid, done, lanes - 1, more, error_limit)
  }
}

proof fn risks_add_up(
  first: Origin,
  grid: Grid,
  done: Size,
  lanes: Int,
  more: Words,
  error_limit: u8,
) {
  require first.column + done <= grid.columns

  spec origin = Origin { ..first, column: first.column + done }

  require 0 <= lanes <= 8,
    every k in 0..lanes { more[k] != 0 or not origin.is_at_risk(grid, k, error_limit) }

  claim first.risks(grid, done + lanes, error_limit)
    <= first.risks(grid, done, error_limit) + total(more)

  first_risks_add_up(first, grid, done, lanes, more, error_limit)
  prove total_of_first(more, lanes) <= total(more) by { unfold total_of_first(more, lanes) 9 }
}

// The crisp colors of the old tiles that a new one is made from.
spec fn Origin.swatch(self, upper: Strip, lower: Strip, k: Int) -> Swatch {
  Swatch {
    colors: @column_colors(upper, lower, k)
      + if @x != 0 { @column_colors(upper, lower, k + 1) } else { [] },
  }
}

spec fn Origin.column_colors(self, upper: Strip, lower: Strip, k: Int) -> [Int] {
  upper.tile(k).ink_colors() + if @y != 0 { lower.tile(k).ink_colors() } else { [] }
}

proof fn inks_are_counted(origin: Origin, grid: Grid, count: Size, k: Lane) {
  require grid.has_valid_tiles(), origin.has_sources(grid, count), k < count

  spec (upper, lower) = (origin.upper(grid), origin.lower(grid))
  spec inks = origin.added(upper.crisp_colors(), lower.crisp_colors())[k]

  require inks <= max_inks

  claim origin.is_regular(upper, lower, k) and origin.swatch(upper, lower, k).colors.size == inks

  spec right = k + Int(origin.x != 0)
  prove is_sound(upper, k), is_sound(upper, right), is_sound(lower, k), is_sound(lower, right)
}

proof fn slack_is_bounded(origin: Origin, grid: Grid, count: Size, k: Lane) {
  require origin.has_sources(grid, count), k < count

  spec (upper, lower) = (origin.upper(grid), origin.lower(grid))
  spec slack = origin.highest(upper.slack(), lower.slack())[k]
  claim slack <= 255 and every i in 0..64 { origin.source(upper, lower, k, i).slack() <= slack }

  spec right = k + Int(origin.x != 0)
  prove upper.has(k), upper.has(right), lower.has(k), lower.has(right)
  one_byte(upper.slack()[k])
  one_byte(upper.slack()[right])
  one_byte(lower.slack()[k])
  one_byte(lower.slack()[right])
  one_byte(slack)
}

proof fn one_byte(word: u64) {
  claim (word <= 255) == every number in 1..8 { byte_of(word, number) == 0 } by bits
  claim word > 255 or byte_of(word, 0) == word
}

proof fn lane_is_safe(origin: Origin, grid: Grid, count: Size, k: Lane, error_limit: u8) {
  require grid.has_valid_tiles(), origin.has_sources(grid, count), k < count

  spec (upper, lower) = (origin.upper(grid), origin.lower(grid))
  spec crisp = origin.moved(upper.crisp(), lower.crisp())[k]

  require is_safe(
    origin.added(upper.crisp_colors(), lower.crisp_colors())[k],
    crisp,
    origin.highest(upper.slack(), lower.slack())[k],
    error_limit,
  )

  claim not origin.is_at_risk(grid, k, error_limit)

  inks_are_counted(origin, grid, count, k)
  slack_is_bounded(origin, grid, count, k)
  spec swatch = origin.swatch(upper, lower, k)
  prove every sketch: Sketch {
    if origin.sketches(grid, k, sketch) { not sketch.needs_slot(error_limit) }
  } by {
    prove every i in 0..64 {
      sketch.at(0, i).shown.is_crisp == has(crisp, i)
        and (not has(crisp, i) or swatch.colors.has(sketch.color(i)))
        and sketch.at(0, i).slack <= origin.source(upper, lower, k, i).slack()
    } by {
      pixel_is_counted(origin, grid, count, k, sketch, i)
    }

    few_inks_fit(sketch, crisp, swatch, error_limit)
  }
}

proof fn pixel_is_counted(
  origin: Origin,
  grid: Grid,
  count: Size,
  k: Lane,
  sketch: Sketch,
  i: Int,
) {
  require grid.has_valid_tiles(),
    origin.has_sources(grid, count),
    k < count,
    0 <= i < 64,
    origin.sketches(grid, k, sketch)

  spec (upper, lower) = (origin.upper(grid), origin.lower(grid))
  spec (crisp, tile) =
    (origin.moved(upper.crisp(), lower.crisp())[k], origin.source(upper, lower, k, i))

  require origin.is_regular(upper, lower, k)

  claim sketch.at(0, i).shown.is_crisp == has(crisp, i) and sketch.at(0, i).slack <= tile.slack()
  claim not has(crisp, i) or origin.swatch(upper, lower, k).colors.has(sketch.color(i))

  source_is_in_grid(grid, origin, count, k, i)
  prove origin.strip(upper, lower, i).is_regular(origin.lane(k, i))
    and origin.lane(k, i) & 7 == origin.lane(k, i)
  prove every channel in 0..3 {
    sketch.at(channel, i) == tile.dot(no_slot, channel, origin.place(i))
  }

  prove has(crisp, i) == tile.is_crisp(origin.place(i))
  unfold tile.dot(no_slot, 0, origin.place(i))
  if has(crisp, i) { crisp_pixel_has_an_ink(tile, origin.place(i)) }
}
