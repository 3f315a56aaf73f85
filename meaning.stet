// What a tile's fields mean, in plain arithmetic. The claims about packing, unpacking and reading
// tiles are all in these terms.

part of tile

pub spec fn Tile.grain(self, channel: Int) -> Int {
  require 0 <= channel < 3

  (@form >> (7 + 3 * channel)) & 7
}

pub spec fn Tile.slack(self) -> Int { @base >> 24 }

// The error that's recorded for the tile.
pub spec fn Tile.error(self) -> Int {
  if @form & form.palette_flag != 0 { return @base & 255 }
  @slack() + (1 << max(@grain(0), max(@grain(1), @grain(2)))) / 2
}

// Whether the tile's body and its counts are a palette's.
spec fn Tile.holds(self, palette: Palette) -> Bool {
  palette.inks == u8.wrap(@base >> 8)
    and palette.shades == u8.wrap(@base >> 16)
    and (every k in 0..48 { palette.tables[k] == @body[k / 32][k % 32] })
    and every i in 0..64 { palette.indexes[i] == nibble_of(@body[2], i) }
}

// The limits only make this total. A valid tile is within them.
pub spec fn Tile.recorded_wear(self) -> Wear {
  opaque

  if @kind() == form.solid { return Wear {} }
  Wear {
    error: u8(min(@error(), 255)),
    grains: [u8(min(@grain(0), 4)), u8(min(@grain(1), 4)), u8(min(@grain(2), 4))],
    slack: u8(@slack()),
    slack_zones: if @slack() > 0 { @extra & all_zones } else { 0 },
  }
}

// What holds of every tile in a grid.
pub spec fn Tile.is_valid(self) -> Bool {
  opaque

  @kind() != form.solid or @form & ~form.waiting_flag == 0 and @base <= color_bits
}

pub spec fn Tile.is_within(self, error_limit: u8) -> Bool {
  opaque

  claim not result or @is_valid() and @recorded_wear().error <= @error() <= error_limit
  claim not result or @kind() != form.solid or @base <= color_bits

  @is_valid() and @error() <= error_limit
}

pub proof fn solid_is_within(tile: Tile, error_limit: u8) {
  about tile.is_within(error_limit)
  claim if tile.form == form.solid and tile.base <= color_bits { tile.is_within(error_limit) }
}

pub proof fn like_is_within(tile: Tile, other: Tile, error_limit: u8) {
  about tile.is_like(other), tile.is_within(error_limit)

  require tile.is_like(other) or tile == other.waiting()

  claim tile.is_within(error_limit) == other.is_within(error_limit)
}
