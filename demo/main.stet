// Draws a small desktop, and streams it to standard output as a PPM picture. Neither the wallpaper
// nor the finished screen is ever held uncompressed.

import halfscreen { Glyph, Picture, Rect, Surface, tile_side }
import ./font

const width = 640
const height = 400
const paper: u32 = 0xfa_f8_f2
const ink: u32 = 0x20_24_30
const line_height = 12
const icon_side = 40
const highlight: u32 = 0x33_66_ff

// A sunset over some hills.
fn wallpaper_color(x: Int, y: Int) -> u32 {
  (across, down) = (F64(x), F64(y))
  ridge = 290.0 + 22.0 * (across / 70.0).sin() + 9.0 * (across / 23.0 + 1.0).sin()
  glow = 1.0 / (1.0 + ((across - 500.0).powi(2) + (down - 235.0).powi(2)) / 2500.0)
  grass = F64((x * x * 31 + y * y * 17 + x * y) % 23)
  (red, green, blue) = if down < ridge {
    (
      30.0 + 0.7 * down + 200.0 * glow,
      50.0 + 0.25 * down + 170.0 * glow,
      130.0 - 0.2 * down + 90.0 * glow,
    )
  } else {
    (20.0 + grass + 120.0 * glow, 75.0 + grass - 0.3 * (down - ridge), 45.0 + 0.5 * grass)
  }

  u32(
    65536 * red.to_int_clamped(0, 255)
      + 256 * green.to_int_clamped(0, 255)
      + blue.to_int_clamped(0, 255)
  )
}

// Drawing in bands that are a tile high packs each tile only once.
fn draw_wallpaper(edit screen: Surface) {
  var band = List.filled(width * tile_side, u32(0))
  for top in 0..height by tile_side {
    for i in 0..band.size { band[i] = wallpaper_color(i % width, top + i / width) }
    screen.draw_picture(0, top, Picture(band, width, tile_side))
  }
}

fn draw_text(edit screen: Surface, x: Int, y: Int, text: Str, color: u32) {
  for i, letter in text.bytes {
    bits = font.bitmap(letter)
    screen.draw_glyph(
      x + i * (font.width + 1),
      y,
      Glyph.bitmap(bits, font.width, font.height),
      color,
    )
  }
}

fn draw_heading(edit screen: Surface, x: Int, y: Int, text: Str, color: u32) {
  for i, letter in text.bytes {
    coverage = font.large(letter)
    glyph = Glyph.smooth(coverage, font.large_width, font.large_height)
    screen.draw_glyph(x + i * (font.large_width + 2), y, glyph, color)
  }
}

// A shaded ball with a soft edge, and clear corners.
fn icon_pixel(x: Int, y: Int) -> u32 {
  (across, down) = (F64(x) - 19.5, F64(y) - 19.5)
  opacity = (100.0 * (19.5 - (across * across + down * down).sqrt())).to_int_clamped(0, 255)
  light = 220 - 3 * (x + y) / 2
  u32((opacity << 24) + 65536 * (light - 80) + 256 * light + light - 40)
}

// The second icon is being dragged onto the window, so it's fainter.
fn draw_icons(edit screen: Surface) {
  pixels = List.filled_by(icon_side * icon_side, i => icon_pixel(i % icon_side, i / icon_side))
  icon = Picture(pixels, icon_side, icon_side)
  screen.draw_see_through(381, 101, icon)
  screen.draw_see_through(317, 99, icon, opacity: 140)
}

// Scrolls the page up by a line, and writes on its last line.
fn print_line(edit screen: Surface, page: Rect, text: Str) {
  kept = Rect { ..page, y: page.y + line_height, height: page.height - line_height }
  screen.copy_rect(kept, page.x, page.y)
  last = Rect { ..page, y: page.y + kept.height, height: line_height }
  screen.fill(last, paper)
  draw_text(edit screen, last.x, last.y, text, ink)
}

fn draw_desktop() -> Surface {
  var screen = Surface(width, height)
  draw_wallpaper(edit screen)
  draw_heading(edit screen, 45, 37, "HALF THE MEMORY", 0xff_ff_ff)
  draw_text(edit screen, 45, 363, "TEXT OVER A PICTURE IS EXACT TOO", 0xff_f0_c0)

  // A shadow, and then the window.
  screen.tint(Rect { x: 50, y: 96, width: 302, height: 141 }, 0, 90)
  screen.fill(Rect { x: 44, y: 90, width: 302, height: 141 }, ink)
  screen.fill(Rect { x: 45, y: 91, width: 300, height: 17 }, 0x3a_6e_a5)
  screen.fill(Rect { x: 45, y: 109, width: 300, height: 121 }, paper)
  draw_text(edit screen, 53, 96, "WORKSHOP LOG", 0xff_ff_ff)
  page = Rect { x: 53, y: 117, width: 284, height: 9 * line_height }
  for machine in ["OAK", "ELM", "FIR", "YEW"] {
    for job in ["DISK WIPED", "MEMORY CHECKED", "READY FOR A NEW HOME"] {
      print_line(edit screen, page, "{machine}   {job}")
    }
  }

  // This selects the third line.
  screen.tint(Rect { x: 50, y: 139, width: 160, height: 11 }, highlight, 80)
  draw_icons(edit screen)
  screen
}

fn main() {
  screen = draw_desktop()
  Log.line("{screen.memory_bytes()} bytes, in place of {4 * width * height}")
  Log.line("{screen.overflow_used()} of {screen.overflow_capacity()} overflow tiles are in use")

  Stdout.write("P6\n{width} {height}\n255\n")
  var row = List.filled(width, u32(0)), bytes = List<u8>()
  for y in 0..height {
    screen.read_row(y, edit row)
    bytes.clear()
    for color in row { bytes.extend(color.be_bytes()[1..]) }
    Stdout.write(bytes)
  }
}
