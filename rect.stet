// Rectangles, and the tiles that they touch.

import ./pixels { Mask, all_pixels, has, side }

// x and y are the top left pixel. A rectangle may lie partly or wholly off the surface.
pub data Rect { x: Int, y: Int, width: Size, height: Size }

pub spec fn Rect.has(self, x: Int, y: Int) -> Bool {
  @x <= x < @x + @width and @y <= y < @y + @height
}

// Whether a tile has a pixel between these edges.
pub spec fn touches(column: Int, row: Int, left: Int, top: Int, right: Int, bottom: Int) -> Bool {
  left < right
    and top < bottom
    and left < side * column + side
    and side * column < right
    and top < side * row + side
    and side * row < bottom
}

// Returns the part that's on a surface of this size, or none if there's no such part.
pub fn clip(rect: Rect, width: Size, height: Size) -> Area? {
  claim if result is some(area) {
    area.is_clipped(rect.x, rect.y, rect.width, rect.height, width, height)
  } else {
    max(rect.x, 0) >= min(rect.x + rect.width, width)
      or max(rect.y, 0) >= min(rect.y + rect.height, height)
  }

  if rect.x >= width or rect.y >= height { return none }

  left = max(rect.x, 0)
  top = max(rect.y, 0)
  right = min(rect.x + rect.width, width)
  bottom = min(rect.y + rect.height, height)
  if left < right and top < bottom { Area { left, top, right, bottom } } else { none }
}

// Some of a surface's pixels. `right` and `bottom` are just past them.
pub data Area { left: Size, top: Size, right: Size, bottom: Size } where left < right, top < bottom

pub spec fn Area.has(self, x: Int, y: Int) -> Bool { @left <= x < @right and @top <= y < @bottom }

// Whether this is the part of a rectangle that's on a surface.
pub spec fn Area.is_clipped(
  self,
  x: Int,
  y: Int,
  width: Int,
  height: Int,
  right: Int,
  bottom: Int,
) -> Bool {
  @left == max(x, 0)
    and @top == max(y, 0)
    and @right == min(x + width, right)
    and @bottom == min(y + height, bottom)
}

pub spec fn Area.touches(self, column: Int, row: Int) -> Bool {
  @left < side * column + side
    and side * column < @right
    and @top < side * row + side
    and side * row < @bottom
}

pub spec fn Area.is_inside(self, x: Int, y: Int, width: Int, height: Int) -> Bool {
  x <= @left and @right <= x + width and y <= @top and @bottom <= y + height
}

// Whether the area touches each tile in a run.
pub spec fn Area.reaches(self, run: Run) -> Bool {
  tiles = @tiles()
  tiles.left <= run.left and run.right <= tiles.right and tiles.top <= run.row < tiles.bottom
}

// Whether the area covers all of each tile in a run.
pub spec fn Area.covers(self, run: Run) -> Bool {
  @left <= side * run.left
    and side * run.right <= @right
    and @top <= side * run.row
    and side * run.row + side <= @bottom
}

pub fn Area.covers_tile(self, column: Int, row: Int) -> Bool {
  @left.ceil_div(side) <= column < @right / side and @top.ceil_div(side) <= row < @bottom / side
}

pub fn Area.moved(self, x: Int, y: Int) -> Area {
  Area { left: @left + x, top: @top + y, right: @right + x, bottom: @bottom + y }
}

// The columns and rows of the tiles that the area touches.
pub fn Area.tiles(self) -> Area {
  Area {
    left: @left / side,
    top: @top / side,
    right: (@right + side - 1) / side,
    bottom: (@bottom + side - 1) / side,
  }
}

// The tiles of a row that the area covers completely.
pub fn Area.covered_in(self, row: Size) -> Run? {
  left = @left.ceil_div(side)
  if @covers_tile(left, row) { Run { row, left, right: @right / side } } else { none }
}

pub fn Area.height(self) -> Size { @bottom - @top }
pub fn Area.size(self) -> Int { (@right - @left) * (@bottom - @top) }

// The part of the area that's in one tile, which it has to touch.
pub inline fn Area.part_in(self, column: Size, row: Size) -> Area {
  Area {
    left: max(@left, side * column),
    top: max(@top, side * row),
    right: min(@right, side * column + side),
    bottom: min(@bottom, side * row + side),
  }
}

// The pixels of a tile that are in the area, which has to touch it.
pub inline fn Area.mask_in(self, column: Size, row: Size) -> Mask {
  claim not @touches(column, row) or every i in 0..64 {
    has(result, i) == @has(side * column + i % side, side * row + i / side)
  }

  (before, after) = (max(@left - side * column, 0), max(side * column + side - @right, 0))
  (above, below) = (max(@top - side * row, 0), max(side * row + side - @bottom, 0))
  proof trimmed_square(before, after, above, below)
  one_row = (u8(0xff) <<% before) & (u8(0xff) >> after)
  (u64(one_row) * 0x0101_0101_0101_0101)
    & (all_pixels <<% (side * above))
    & (all_pixels >> (side * below))
}

// Some tiles that are side by side. `right` is the column just past them.
pub data Run { row: Size, left: Size, right: Size } where left <= right

pub fn Run.size(self) -> Size { @right - @left }

// One row of an area of tiles.
pub fn Area.run(self, row: Size) -> Run { Run { row, left: @left, right: @right } }

proof fn trimmed_square(before: Int, after: Int, above: Int, below: Int) {
  claim if 0 <= before < side and 0 <= after < side and 0 <= above < side and 0 <= below < side {
    one_row = (u8(0xff) <<% before) & (u8(0xff) >> after)
    square = (u64(one_row) * 0x0101_0101_0101_0101)
      & (all_pixels <<% (side * above))
      & (all_pixels >> (side * below))
    every i in 0..64 {
      has(square, i) == (before <= i % side < side - after and above <= i / side < side - below)
    }
  } by bits
}
