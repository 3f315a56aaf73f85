// Making a surface, and the memory that it takes. The other tests are in tests/.

import bytes
import ./block { Block }
import ./pixels { colors_of }
import ./tests/helpers/plain_surface { PlainPixel, PlainTile, PlainWear }
import ./tests/helpers/samples { rect_at }

test "a new surface is its background color, up to its edges" {
  surface = Surface(19, 10, Options { background: 0xff12_3456 })
  for (x, size) in [(0, 19), (3, 2), (3, 16), (8, 8), (16, 3), (19, 0)] {
    var row = List.filled(size, u32(0))
    surface.read_row(9, edit row, x)
    expect row == List.filled(size, u32(0x12_3456))
  }

  expect surface.pixel(18, 9) == 0x12_3456 and surface.error_at(18, 9) == 0
  for (x, y) in [(-1, 0), (0, -1), (19, 0), (0, 10)] {
    expect surface.pixel(x, y) is none and surface.error_at(x, y) is none
  }
}

test "a surface with no pixels can be drawn on, however long it is" {
  (width, height) = each((0, 0), (0, 1 << 56), (1 << 56, 0))
  var surface = Surface(width, height)
  surface.fill(rect_at(0, 0, 9, 9), 1)
  surface.copy_rect(rect_at(0, 0, 9, 9), 1, 1)
  var row: List<u32> = []
  if height > 0 { surface.read_row(height - 1, edit row) }
  expect surface.memory_bytes() == 0 and surface.pixel(0, 0) is none
}

test "a screen takes at most half of 4 bytes a pixel" {
  for (width, height) in [(640, 480), (800, 600), (1024, 768), (1366, 768), (1440, 900)] {
    surface = Surface(width, height)
    expect surface.memory_bytes() <= 2 * width * height
    expect surface.overflow_capacity() >= width * height / 64 / 23

    // The allocator rounds each of the two lists up to a whole page.
    expect 0 <= (try bytes.memory_size(surface)) - surface.memory_bytes() < 2 * 4096 + 256
  }
}

test "the default pool is smaller, or left out, where it would take a surface past half" {
  (width, height, slots, memory) = each(
    (800, 600, 351, 954_312),
    (1024, 768, 576, 1_563_648),
    (1366, 768, 753, 2_087_088),
    (100, 96, 1, 19_144),
    (9, 9, 0, 488),
  )

  surface = Surface(width, height)
  expect surface.overflow_capacity() == slots and surface.memory_bytes() == memory
}

// All that's known about a tile, including what only later writes would show. It's for
// tests/plain.tests, and is here because it reads a private field.
pub fn plain_tile(surface: Surface, column: Size, row: Size) -> PlainTile {
  tile = surface.grid.tile(column, row)
  var block = Block {}
  tile.unpack(surface.grid.pool, edit block)
  colors = colors_of(block.pixels)
  var pixels = [PlainPixel { color: 0, is_crisp: false, is_exact: false }; 64]
  for i in 0..64 {
    pixels[i] = PlainPixel {
      color: colors[i],
      is_crisp: (block.crisp >> i) & 1 == 1,
      is_exact: (block.exact >> i) & 1 == 1,
    }
  }

  [blue, green, red] = block.wear.grains
  wear = PlainWear {
    error: block.wear.error,
    grains: [blue, green, red],
    slack: block.wear.slack,
    loose: block.wear.loose,
  }

  PlainTile { pixels, wear, is_overflow: tile.slot() is not none }
}
