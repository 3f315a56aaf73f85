// Makes each of the package's calls, meets each of its failures, and prints what comes of them.

import halfscreen {
  BadLayout, Glyph, LimitTooLow, Options, OverflowFull, Picture, Rect, Surface, tile_side,
}

fn report(step: Str, screen: Surface) {
  var row = List.filled(screen.width(), u32(0)), checksum: u32 = 0
  for y in 0..screen.height() {
    screen.read_row(y, edit row)
    for color in row { checksum = checksum *% 31 +% color }
  }

  color = screen.pixel(11, 11) else panic("it's on the surface")
  error = screen.error_at(11, 11) else panic("it's on the surface")
  Console.print(
    "{step}: checksum {checksum}, color {color}, error {error} of {screen.error_limit}, "
      + "{screen.overflow_used()} of {screen.overflow_capacity()} slots, "
      + "{screen.memory_bytes()} bytes"
  )
}

fn main() {
  (width, height) = (20 * tile_side + 3, 5 * tile_side + 1)
  everything = Rect { x: 0, y: 0, width, height }
  var screen = Surface.new(width, height, Options { background: 0x20_4060, overflow_tiles: 4 })
  report("new", screen)

  noise = List.filled_by(width * height, i => u32(i * i) *% 0x9e37_79b1)
  photo = Picture.new(noise, width, height)
  screen.draw_picture(0, 0, photo)
  report("picture", screen)

  screen.fill(Rect { x: 40, y: 3, width: 70, height: 30 }, 0xff_ffff)
  report("fill", screen)

  screen.draw_glyph(45, 9, Glyph.bitmap([0xf8, 0x20, 0x20, 0x20, 0x20], 5, 5), 0, 0xff_ff00)
  for _ in 0..3 {
    screen.draw_glyph(10, 11, Glyph.smooth([255, 128], 2, 1), 0xff_0000)
  }

  report("glyphs", screen)

  screen.draw_see_through(90, 5, Picture.new(noise, 40, 20, width), 200)
  report("see-through picture", screen)

  screen.tint(everything, 0x33_66ff, 128)
  report("tint", screen)

  screen.draw_picture(0, 0, photo)
  screen.copy_rect(everything, 5, 3)
  screen.copy_rect(everything, -2 * tile_side, -tile_side)
  report("copies", screen)

  screen.set_error_limit(0) catch LimitTooLow(low) { Console.print("{low}") }
  screen.set_error_limit(8)
  screen.tint(everything, 0, 4) catch OverflowFull(full) { Console.print("{full}") }
  _ = Picture.new(noise, width, height + 1) catch BadLayout(bad) { Console.print("{bad}") }
  report("refusals", screen)

  screen.set_error_limit(255)
  for _ in 0..20 { screen.tint(everything, 0, 4) }
  report("fade", screen)
}
