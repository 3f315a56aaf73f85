// A surface's tiles and its pool, and reading pixels from them.

import ./pixels { Line, Mask, side }
import ./pool { Pool }
import ./rect { Area }
import ./tile { Tile }

// The tiles go row by row. Those on the right and bottom edges may hang off the surface.
pub data Grid { width: Size, height: Size, columns: Size, tiles: List<Tile>, pool: Pool }
  where width <= side * columns

pub fn Grid.new(width: Size, height: Size, color: u32, overflow_tiles: Size) -> Grid {
  tiles = List.filled(tile_count(width, height), Tile.solid(color))
  Grid { width, height, columns: width.ceil_div(side), tiles, pool: Pool(overflow_tiles) }
}

pub fn tile_count(width: Size, height: Size) -> Size {
  width.ceil_div(side) * height.ceil_div(side)
}

pub inline fn Grid.index(self, column: Size, row: Size) -> Size { row * @columns + column }

// The pixels of a tile that are on the surface.
pub inline fn Grid.visible(self, column: Size, row: Size) -> Mask {
  Area { left: 0, top: 0, right: @width, bottom: @height }.part_in(column, row).mask()
}

// Fills `out` with the pixels that start at (x, y).
pub simd fn Grid.read_row(self, x: Size, y: Size, edit out: [u32]) {
  require y < @height, x + out.size <= @width

  line: Line = y % side
  var index = @index(x / side, y / side), at = 0
  if x % side != 0 {
    at = min(side - x % side, out.size)
    @read_part(index, line, x % side, edit out[..at])
    index += 1
  }

  whole = (out.size - at) / side
  for tile in @tiles[index..index + whole] {
    tile.read_row(line, @pool, edit out[at..at + side])
    at += side
  }

  if at < out.size { @read_part(index + whole, line, 0, edit out[at..]) }
}

fn Grid.read_part(self, index: Size, y: Line, x: Line, edit out: [u32]) {
  var row = [u32(0); side]
  @tiles[index].read_row(y, @pool, edit row)
  out.copy_from(row[x..x + out.size])
}

// Whether each tile with no pixel between these edges is stored just as it was before.
pub spec fn Grid.is_same_outside(
  self,
  before: Grid,
  left: Int,
  top: Int,
  right: Int,
  bottom: Int,
) -> Bool {
  @columns == before.columns and @tiles.size == before.tiles.size and every i in 0..@tiles.size {
    identical(@tiles[i], before.tiles[i]) or touches(i, @columns, left, top, right, bottom)
  }
}

pub spec fn touches(
  index: Int,
  columns: Int,
  left: Int,
  top: Int,
  right: Int,
  bottom: Int,
) -> Bool {
  columns > 0
    and left < right
    and top < bottom
    and left < side * (index % columns) + side
    and side * (index % columns) < right
    and top < side * (index / columns) + side
    and side * (index / columns) < bottom
}

pub spec fn Grid.is_within(self, error_limit: u8) -> Bool {
  every tile in @tiles { tile.wear.error <= error_limit }
}
