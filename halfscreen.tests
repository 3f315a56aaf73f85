import bytes

test "a new surface is its background color, up to its edges" {
  surface = Surface(19, 10, Options { background: 0xff12_3456 })
  for (x, size) in [(0, 19), (3, 2), (3, 16), (8, 8), (16, 3), (19, 0)] {
    var row = List.filled(size, u32(0))
    surface.read_row(9, edit row, x)
    expect row == List.filled(size, u32(0x12_3456))
  }

  expect surface.pixel(18, 9) == 0x12_3456 and surface.error_at(18, 9) == 0
  for (x, y) in [(-1, 0), (0, -1), (19, 0), (0, 10)] {
    expect surface.pixel(x, y) is none and surface.error_at(x, y) is none
  }
}

test "a screen takes at most half of 4 bytes a pixel" {
  for (width, height) in [(640, 480), (800, 600), (1024, 768), (1366, 768), (1440, 900)] {
    surface = Surface(width, height)
    expect surface.memory_bytes() <= 2 * width * height
    expect surface.overflow_capacity() >= width * height / 64 / 20

    // The allocator rounds each of the two lists up to a whole page.
    expect 0 <= (try bytes.memory_size(surface)) - surface.memory_bytes() < 2 * 4096 + 256
  }
}
