import bytes

test "a tile has the size that a surface reports" {
  // Memory is measured in whole pages, which these counts fill.
  fewer = try bytes.memory_size(Grid(512, 512, 0, 0))
  expect bytes.memory_size(Grid(512, 1024, 0, 0)) == fewer + 4096 * tile_bytes
}
