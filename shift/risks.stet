// The rehearsal's estimate of how many slots a copy by part of a tile will need. It's found from
// what's recorded about the old tiles, without decoding them.

part of shift

// Whether one of the new tiles may need a slot.
pub spec fn Origin.is_at_risk(self, grid: Grid, lane: Int, error_limit: u8) -> Bool {
  opaque

  any sketch: Sketch {
    @sketches(grid, lane, sketch) and sketch.needs_slot(error_limit)
  }
}

pub spec fn Origin.risks(self, grid: Grid, count: Int, error_limit: u8) -> Int {
  decreases max(count, 0)

  if count <= 0 {
    0
  } else {
    @risks(grid, count - 1, error_limit) + Int(@is_at_risk(grid, count - 1, error_limit))
  }
}

// At least as many as the new tiles in a run that will need overflow slots.
internal simd fn estimate_slots(grid: Grid, first: Origin, count: Size, error_limit: u8) -> Size {
  proved require grid.has_valid_tiles(),
    first.column + count + Int(first.x != 0) <= grid.columns,
    first.row + Int(first.y != 0) < grid.rows
  claim result >= first.risks(grid, count, error_limit)

  step = first.tiles_per_strip()
  var risks = [u64(0); 8], done: Size = 0
  while done < count {
    decreases count - done
    invariant every k in 0..8 { risks[k] <= done }
    invariant total(risks) >= first.risks(grid, min(done, count), error_limit)

    lanes = min(step, count - done)
    more = Origin { ..first, column: first.column + done }.lanes_at_risk(grid, lanes, error_limit)
    proof risks_add_up(first, grid, done, lanes, more, error_limit)
    for k in 0..8 { risks[k] = risks[k] +% more[k] }
    done += step
  }

  Int(risks.sum())
}

// Has a 1 for each of the first `count` new tiles, unless it's sure to need no slot.
inline fn Origin.lanes_at_risk(self, grid: Grid, count: Size, error_limit: u8) -> Words {
  proved require grid.has_valid_tiles(), @has_sources(grid, count)
  claim every k in 0..8 { result[k] <= 1 }
  claim every k in 0..count {
    if result[k] == 0 { not @is_at_risk(grid, k, error_limit) }
  } by {
    lane_is_safe(self, grid, count, k, error_limit)
  }

  (upper, lower) = (@upper(grid), @lower(grid))
  crisp = @moved(upper.crisp(), lower.crisp())
  slack = @highest(upper.slack(), lower.slack())
  inks = @added(upper.crisp_colors(), lower.crisp_colors())
  var risks = [u64(0); 8]
  for k in 0..8 {
    risks[k] = if is_safe(inks[k], crisp[k], slack[k], error_limit) {
      0
    } else if u64(k) < u64(count) {
      1
    } else {
      0
    }
  }

  risks
}

// Whether a tile is sure to fit a gradient, if it has at most this many inks and this much slack.
inline fn is_safe(inks: u64, crisp: Mask, slack: u64, error_limit: u8) -> Bool {
  pixels = u64(crisp.count_ones())
  has_room = (inks <= max_inks) & (3 *% min(inks, pixels) <= pixels +% 2)

  // A tile whose pixels are all crisp isn't rounded.
  is_close = (pixels == 64) | (slack < too_much_slack(error_limit))
  has_room & is_close
}

// For each new tile, the highest of each byte among the old tiles that it's made from.
inline fn Origin.highest(self, upper: Words, lower: Words) -> Words {
  claim every k in 0..@tiles_per_strip() {
    every number in 0..8 {
      right = k + Int(@x != 0)
      byte_of(result[k], number) == max(
        max(byte_of(upper[k], number), byte_of(lower[k], number)),
        max(byte_of(upper[right], number), byte_of(lower[right], number)),
      )
    }
  }

  both = higher_bytes(upper, lower)
  higher_bytes(both, @right(both))
}

// For each new tile, the sum over the old tiles that it's made from.
inline fn Origin.added(self, upper: Words, lower: Words) -> Words {
  claim every k in 0..@tiles_per_strip() {
    left = upper[k] +% if @y != 0 { lower[k] } else { 0 }
    result[k]
      == left
        +% if @x != 0 {
          upper[k + 1] +% if @y != 0 { lower[k + 1] } else { 0 }
        } else {
          0
        }
  }

  var sums = upper
  for k in 0..8 {
    sums[k] = sums[k] +% if @y != 0 { lower[k] } else { 0 }
  }

  right = @right(sums)
  for k in 0..8 {
    sums[k] = sums[k] +% if @x != 0 { right[k] } else { 0 }
  }

  sums
}
