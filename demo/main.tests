test "the desktop has exact text on a wallpaper that's close to the original" {
  screen = draw_desktop()
  expect screen.memory_bytes() <= 2 * width * height

  // These are the top left corners of a T on the grass, and of the E that scrolled to the top.
  expect screen.pixel(45, 363) == 0xff_f0_c0
  expect screen.pixel(53, 117) == ink and screen.pixel(54, 118) == paper

  for y in 0..height by 7 {
    shown = (try screen.pixel(500, y)).le_bytes()
    for channel, value in wallpaper_color(500, y).le_bytes() {
      expect (Int(shown[channel]) - value).abs() <= 8
    }
  }
}
