import ./pixels { colors_of }

fn Tile.block(self, pool: Pool = Pool(0)) -> Block {
  var block = Block {}
  @unpack(pool, edit block)
  block
}

fn Block.color(self, i: Int) -> u32 { colors_of(@pixels)[i] }

// Changes some pixels, and nothing that's recorded about them.
fn Block.set(edit self, from: Size, to: Size, color: u32) {
  for channel in 0..3 { @pixels[channel][from..to].fill(color.le_bytes()[channel]) }
}

// 64 grays, which are `step` apart.
fn grays(step: u32) -> Block {
  var block = Block { crisp: 0 }
  for i in 0..64 { block.set(i, i + 1, u32(i) * step * 0x01_0101) }
  block
}

test "a tile is approximated only if that's within the limit" {
  for (step, error) in [(1, 2), (2, 4), (4, 8)] {
    expect Tile.compress(grays(u32(step)), u8(error))?.wear().error == u8(error)
    expect Tile.compress(grays(u32(step)), u8(error - 1)) is none
  }
}

test "a fill over part of a gradient is exact, and leaves the rest as it was" {
  var block = (try Tile.compress(grays(1), 8)).block()
  block.fill(0x0101_0101_0101_0101, 0xff_00ff)
  expect (try Tile.compress(block, 8)).block() == block
}

test "a tile's error is forgotten when its last approximate pixel is covered" {
  var block = (try Tile.compress(grays(4), 8)).block()
  block.fill(all_pixels - 1, 0x12_3456)
  expect block.wear.error == 8
  block.fill(1, 0x65_4321)
  expect block.wear == Wear {}
}

test "an overflow slot holds any block as it is, and can be used again" {
  var pool = Pool(2)
  first = Tile.overflow(grays(3), try pool.take_slot(), edit pool)
  second = Tile.overflow(grays(4), try pool.take_slot(), edit pool)
  expect pool.take_slot() is none
  expect first.block(pool) == grays(3)

  pool.release(try first.slot())
  third = Tile.overflow(grays(1), try pool.take_slot(), edit pool)
  expect second.block(pool) == grays(4) and third.block(pool) == grays(1)
}

test "a flat patch is kept exact while there's room, but doesn't have to be" {
  var block = grays(4)
  block.set(0, 16, 0xff_ffff)
  block.set(16, 32, 0x00_0001)
  block = (try Tile.compress(block, 8)).block()
  expect block.color(0) == 0xff_ffff and block.color(16) == 1 and block.crisp == 0

  // One pixel of each is left, and that isn't enough to pay for two inks.
  for i in 0..32 {
    if i % 16 != 0 { block.set(i, i + 1, u32(i) * 0x08_0408) }
  }

  block = (try Tile.compress(block, 8)).block()
  expect block.color(0) == 0xf8_f8f8 and block.wear.error == 8
}

test "pixels that were rounded to one color aren't mistaken for an exact patch" {
  var block = (try Tile.compress(grays(4), 8)).block()
  for i in 0..16 { block.set(i, i + 1, u32(i) * 0x10_0000) }
  expect (try Tile.compress(block, 8)).block().exact == 0
}

test "a gradient tells crisp pixels from patches, and patches from rounded pixels of their color" {
  var block = (try Tile.compress(grays(4), 8)).block()
  block.set(0, 4, block.color(63))
  block.mark_exact(0x0f, crisp: 0)
  block.fill(0xf0, 0x12_3456)
  for i in 8..32 { block.set(i, i + 1, u32(i) * 0x08_0000) }
  block = (try Tile.compress(block, 8)).block()
  expect block.crisp == 0xf0 and block.exact == 0xff
}
