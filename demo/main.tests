test "the desktop has exact text on a wallpaper that's close to the original" {
  screen = draw_desktop()
  expect screen.memory_bytes() <= 2 * width * height

  // These are the top left corners of a T on the grass, and of the E that scrolled to the top.
  expect screen.pixel(45, 363) == 0xff_f0_c0
  expect screen.pixel(53, 117) == ink and screen.pixel(54, 118) == paper

  for y in 0..height by 7 {
    shown = (try screen.pixel(500, y)).le_bytes()
    for channel, value in wallpaper_color(500, y).le_bytes() {
      expect (Int(shown[channel]) - value).abs() <= 8
    }
  }
}

test "the selected line is exact under its tint, and the icon has clear corners" {
  screen = draw_desktop()

  // These are the top left corner of the line's E, and the paper inside it.
  expect screen.pixel(53, 141) == 0x26_39_71 and screen.pixel(54, 142) == 0xbc_ca_f6

  for (x, y, color) in [(381, 101, wallpaper_color(381, 101)), (401, 121, icon_pixel(20, 20))] {
    shown = (try screen.pixel(x, y)).le_bytes()
    for channel in 0..3 {
      expect (Int(shown[channel]) - color.le_bytes()[channel]).abs() <= 8
    }
  }
}
