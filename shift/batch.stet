// Makes a strip of new tiles, with their records, from the two strips of old ones.

part of shift

// The new tiles that a pair of strips makes. This is large, so one is reused for a whole run.
pub type Batch {
  pub readonly rows: Rows = [[[0; 64]; 3]; side],
  // The same pixels, tile by tile.
  pixels: [Pixels; strip_tiles] = [[[0; 64]; 3]; strip_tiles],
  crisp: Words = [0; 8],
  exact: Words = [0; 8],
  pub readonly worn: Worn = Worn {},
  pub readonly is_all_solid: Bool = false,
  // A solid color, `mixed` or `irregular`.
  pub readonly contents: Words = [0; 8],
}

pub fn Batch.new() -> Batch { Batch {} }

const mixed: u64 = 1 << 32
const irregular: u64 = 1 << 33

// Reads the old tiles for the first `count` new ones.
pub inline fn Batch.load(edit self, grid: Grid, origin: Origin, count: Size) {
  claim every k in 0..count {
    every sketch: Sketch {
      if origin.has_sources(grid, count)
          and grid.has_valid_tiles()
          and origin.sketches(grid, k, sketch)
          and sketch.is_valid() {
        @has_sketch(k, sketch)
      }
    }
  } by {
    lane_has_sketch(self, grid, origin, count, k, sketch)
  }

  claim every limit: u8 {
    if origin.has_sources(grid, count) and grid.is_within(limit) {
      every k in 0..count {
        (@is_all_solid or @worn.is_valid(k) and byte_of(@worn.wear[k], error_byte) <= limit)
          and (@contents[k] >= mixed or @contents[k] <= color_bits)
      }
    }
  }

  claim every k in 0..count { not @is_all_solid or @contents[k] < mixed }

  (upper, lower) = (origin.upper(grid), origin.lower(grid))
  @sort_out(origin, upper, lower)
  prove every limit: u8 {
    every k in 0..8 {
      not grid.is_within(limit)
        or not upper.has(k)
        or upper.tile(k).is_within(limit) and lower.tile(k).is_within(limit)
    }
  }

  @is_all_solid = first_lanes(count) & lanes_where(k => @contents[k] >= mixed) == 0
  if @is_all_solid { return }

  @load_records(origin, upper, lower)
  @load_rows(origin, upper, lower)
}

// Whether a lane is irregular, or else has the sketch as a solid color or as a block.
pub spec fn Batch.has_sketch(self, lane: Lane, sketch: Sketch) -> Bool {
  if @is_irregular(lane) { return true }

  (@is_all_solid or sketch.is_drawn_in(@block(lane)))
    and (@contents[lane] >= mixed or every channel in 0..3 {
      every i in 0..64 {
        sketch.at(channel, i) == Dot {
          shown: Sample { value: channel_of(u32.wrap(@contents[lane]), channel), is_crisp: true },
        }
      }
    })
}

pub spec fn Batch.block(self, lane: Lane) -> Block {
  Block {
    pixels: lane_of(@rows, lane),
    crisp: @crisp[lane],
    exact: @exact[lane],
    wear: @worn.at(lane),
  }
}

pub spec fn Batch.is_split(self) -> Bool {
  every k in 0..8 { @pixels[k] == lane_of(@rows, k) }
}

inline fn Batch.load_rows(edit self, origin: Origin, upper: Strip, lower: Strip) {
  claim every y in 0..side { origin.has_row(@rows[y], upper, lower, y) }

  for half in 0..2 {
    invariant every y in 0..side {
      Int(origin.y + y >= side) >= half or origin.has_row(@rows[y], upper, lower, y)
    }

    tiles = if half == 0 { upper } else { lower }
    kinds = tiles.kinds()
    (start, end) = if half == 0 { (origin.y, side) } else { (0, origin.y) }
    for y in start..end {
      invariant every done in 0..side {
        origin.y + done >= side * half + y or origin.has_row(@rows[done], upper, lower, done)
      }

      row = tiles.row(y, kinds)
      edit moved = @rows[(y - origin.y) & 7]
      for channel in 0..3 { moved[channel] = origin.moved_across(row[channel]) }
      proof row_is_moved(origin, upper, lower, (y - origin.y) & 7, row, moved)
    }
  }
}

// The new tiles that have only approximate pixels, if they can be stored out of turn. That isn't so
// if any tile is irregular, since its old tiles will be read again.
pub inline fn Batch.rounded_lanes(self, count: Size) -> Lanes {
  claim every k in 0..8 { not has_lane(result, k) or @block(k).exact == 0 }
  claim result == 0 or every k in 0..min(count, 8) { not @is_irregular(k) }
  claim every k in 0..8 { not has_lane(result, k) or k < count and not @is_all_solid }

  lanes = first_lanes(count)
  if @is_all_solid or lanes & lanes_where(k => @contents[k] == irregular) != 0 { return 0 }
  lanes & lanes_where(k => @exact[k] == 0)
}

pub inline fn Batch.split_into_tiles(edit self) {
  claim @is_all_solid or @is_split()
  claim every k in 0..8 { @block(k) == (old self).block(k) }

  if @is_all_solid { return }

  for channel in 0..3 {
    invariant every done in 0..channel {
      every k in 0..8 { is_plane_of(@pixels[k][done], @rows, k, done) }
    }

    var words = [[u64(0); 8]; 8]
    for y in 0..8 { words[y] = words_of(@rows[y][channel]) }
    words = transposed(words)
    prove every k in 0..8 {
      every y in 0..side { words[k][y] == words_of(@rows[y][channel])[k] }
    }

    for k in 0..8 { @pixels[k][channel] = plane_of(words[k]) }
  }
}

inline fn Batch.sort_out(edit self, origin: Origin, upper: Strip, lower: Strip) {
  claim every k in 0..origin.tiles_per_strip() {
    @contents[k] >= mixed
      or not upper.has(k)
      or upper.tile(k).kind() == form.solid and @contents[k] == upper.tile(k).base
  }

  claim every k in 0..origin.tiles_per_strip() {
    every i in 0..64 {
      tile = origin.source(upper, lower, k, i)
      not origin.strip(upper, lower, i).has(origin.lane(k, i))
        or @contents[k] == irregular
        or not form.is_irregular(tile.form)
          and (@contents[k] >= mixed or tile.kind() == form.solid and tile.base == @contents[k])
    }
  }

  (above, below) = (contents_of(upper), contents_of(lower))
  var both = [u64(0); 8]
  for k in 0..8 { both[k] = joined(above[k], below[k]) }
  right = origin.right(both)
  for k in 0..8 { @contents[k] = joined(both[k], right[k]) }
}

inline fn contents_of(strip: Strip) -> Words {
  claim every k in 0..8 {
    not strip.has(k)
      or result[k]
        == if form.is_irregular(strip.tile(k).form) {
          irregular
        } else if strip.tile(k).kind() != form.solid {
          mixed
        } else {
          u64(strip.tile(k).base)
        }
  }

  var contents = strip.bases()
  forms = strip.forms()
  for k in 0..8 {
    contents[k] = if form.is_irregular(forms[k]) {
      irregular
    } else if forms[k] & form.kind_bits != form.solid {
      mixed
    } else {
      contents[k]
    }
  }

  contents
}

inline fn joined(first: u64, second: u64) -> u64 {
  if first == second { first } else { max(max(first, second), mixed) }
}

inline fn Batch.load_records(edit self, origin: Origin, upper: Strip, lower: Strip) {
  claim every k in 0..origin.tiles_per_strip() {
    not origin.is_regular(upper, lower, k) or @has_records(origin, upper, lower, k)
  }

  claim every k in 0..origin.tiles_per_strip() {
    right = k + Int(origin.x != 0)
    not (is_sound(upper, k)
        and is_sound(upper, right)
        and is_sound(lower, k)
        and is_sound(lower, right))
      or @worn.is_valid(k)
        and byte_of(@worn.wear[k], error_byte) <= max(
          max(upper.tile(k).error(), lower.tile(k).error()),
          max(upper.tile(right).error(), lower.tile(right).error()),
        )
  }

  @crisp = origin.moved(upper.crisp(), lower.crisp())

  (wear_above, wear_below) = (upper.wear(), lower.wear())
  (above, below) = (upper.approximate(wear_above), lower.approximate(wear_below))
  approximate = origin.moved(above, below)
  for k in 0..8 { @exact[k] = ~approximate[k] }

  (loose_above, loose_below) = (upper.loose(above), lower.loose(below))
  @worn.loose = origin.moved(loose_above, loose_below)
  @worn.wear = higher_bytes(
    origin.worst(upper.tight_wear(wear_above), lower.tight_wear(wear_below), above, below),
    origin.worst(wear_above, wear_below, loose_above, loose_below),
  )

  prove every k in 0..origin.tiles_per_strip() {
    if origin.is_regular(upper, lower, k) { @has_records(origin, upper, lower, k) }
  } by {
    records_are_moved(self, origin, upper, lower, k)
  }
}

// Turns 8 rows of 8 tiles into 8 tiles of 8 rows.
inline fn transposed(rows: [Words; 8]) -> [Words; 8] {
  claim every y in 0..8 {
    every k in 0..8 { result[k][y] == rows[y][k] }
  }

  swapped(swapped(swapped(rows, 1), 2), 4)
}

inline fn swapped(rows: [Words; 8], run: Int) -> [Words; 8] {
  require run is 1 | 2 | 4
  claim every y in 0..8 {
    every k in 0..8 {
      result[y][k] == if y & run == k & run { rows[y][k] } else { rows[y ^ run][k ^ run] }
    }
  }

  var out = [[u64(0); 8]; 8]
  for y in 0..8 {
    for k in 0..8 {
      out[y][k] = if y & run == k & run { rows[y][k] } else { rows[y ^ run][k ^ run] }
    }
  }

  out
}

// Whether a new tile comes partly from one that strips don't decode.
pub inline fn Batch.is_irregular(self, lane: Lane) -> Bool { @contents[lane] == irregular }

pub inline fn Batch.solid_color(self, lane: Lane) -> u32? { u32.of(@contents[lane]) }

// For a new tile that's neither irregular nor solid, once the batch has been split.
pub inline fn Batch.unpack(self, lane: Lane, edit block: Block) {
  claim block.wear.error == byte_of(@worn.wear[lane], error_byte)
  claim not @is_split() or block == @block(lane)

  block.pixels = @pixels[lane]
  (block.crisp, block.exact) = (@crisp[lane], @exact[lane])
  block.wear = @worn.unpack(lane)
}
