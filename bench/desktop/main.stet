// Times a busy desktop. Its argument is the number of rounds.
//
// A round draws a photograph with labels, opens three windows, and runs 100 frames. These take
// turns to scroll a terminal, scroll a document, repaint a page, play a video and drag a window,
// and each then reads every row.
//
// The checksums go to standard output and the times to standard error, so that the outputs of two
// builds can be compared.

import halfscreen { Glyph, Picture, Rect, Surface, tile_side }
import io
import random
import ./artwork { Letter, letter_height }

const width = 1366
const height = 768
const video_width = 480
const video_height = 270
const title_height = 23
const line_height = 17

const console: u32 = 0x10_1418
const paper: u32 = 0xfa_f8_f2
const white: u32 = 0xff_ffff
const ink: u32 = 0x20_24_30

type Work = wallpaper | windows | terminal | document | page | video | drag | display

type Desktop {
  screen: Surface,
  rng: random.Rng,
  letters: List<Letter>,
  bitmaps: List<List<u8>>,
  photograph: List<u32>,
  // Twice a frame's height, so that each frame can start at another row.
  film: List<u32>,
  icons: List<List<u32>>,
}

fn Desktop.new() -> Desktop {
  var rng = random.new(1)
  letters = artwork.smooth_font(edit rng)
  bitmaps = artwork.bitmap_font(edit rng)
  photograph = artwork.photograph(width, height, edit rng)
  film = artwork.photograph(video_width, 2 * video_height, edit rng)
  icons = List.filled_by(20, _ => artwork.icon(white, edit rng))
  Desktop { screen: Surface(width, height), rng, letters, bitmaps, photograph, film, icons }
}

// Writes anti-aliased letters side by side, with a call for each.
fn Desktop.write(edit self, left: Int, y: Int, count: Size, color: u32) {
  for i in 0..count {
    letter = @letters[@rng.below(@letters.size)]
    glyph = Glyph.smooth(letter.coverage, letter.width, letter_height)
    @screen.draw_glyph(left + 7 * i, y, glyph, color)
  }
}

fn Desktop.show_photograph(edit self, part: Rect) {
  pixels = @photograph[part.y * width + part.x..]
  @screen.draw_picture(part.x, part.y, Picture(pixels, part.width, part.height, stride: width))
}

fn Desktop.draw_wallpaper(edit self) {
  for y in 0..height by tile_side { @show_photograph(Rect { x: 0, y, width, height: tile_side }) }
  for i in 0..40 { @write(21 + i % 8 * 170, 59 + i / 8 * 150, 12, white) }
}

// The part of a window that's inside its frame.
fn inside(window: Rect) -> Rect {
  Rect {
    x: window.x + 1,
    y: window.y + title_height,
    width: window.width - 2,
    height: window.height - title_height - 1,
  }
}

fn Desktop.open(edit self, window: Rect, background: u32) {
  @screen.fill(window, 0x3a_6e_a5)
  @write(window.x + 9, window.y + 6, 24, white)
  @screen.fill(inside(window), background)
}

// Moves an area up, and returns the y of the rows that this leaves at the bottom.
fn Desktop.scroll(edit self, area: Rect, rows: Size) -> Int {
  @screen.copy_rect(Rect { ..area, y: area.y + rows, height: area.height - rows }, area.x, area.y)
  area.y + area.height - rows
}

fn Desktop.scroll_terminal(edit self, area: Rect) {
  y = @scroll(area, 16)
  for i in 0..80 {
    glyph = Glyph.bitmap(@bitmaps[@rng.below(@bitmaps.size)], 8, 16)
    @screen.draw_glyph(area.x + 8 * i, y, glyph, 0xc8_d0_c8, background: console)
  }
}

fn Desktop.scroll_document(edit self, area: Rect) {
  y = @scroll(area, line_height)
  @screen.fill(Rect { ..area, y, height: line_height }, paper)
  @write(area.x + 3, y + 3, 100, ink)
}

fn Desktop.repaint_page(edit self, area: Rect) {
  @screen.fill(area, white)
  for _ in 0..200 {
    box = Rect {
      x: area.x + @rng.below(area.width - 48),
      y: area.y + @rng.below(area.height - 16),
      width: 4 + @rng.below(44),
      height: 1 + @rng.below(15),
    }

    @screen.fill(box, 0xc0_c0c0 | u32(@rng.below(1 << 24)))
  }

  for line in 0..25 {
    @write(area.x + 3, area.y + 41 + line * line_height, 100, ink)
  }

  for i, icon in @icons {
    @screen.draw_picture(area.x + 5 + 35 * i, area.y + 4, Picture(icon, 32, 32))
  }
}

fn Desktop.play_video(edit self, area: Rect) {
  pixels = @film[@rng.below(video_height) * video_width..]
  @screen.draw_picture(area.x + 110, area.y + 150, Picture(pixels, video_width, video_height))
}

// Moves a window to the right and up, and redraws the photograph where it was.
fn Desktop.drag(edit self, edit window: Rect) {
  (right, up) = (1 + @rng.below(6), 1 + @rng.below(4))
  @screen.copy_rect(window, window.x + right, window.y - up)
  @show_photograph(Rect { ..window, width: right })
  @show_photograph(Rect { ..window, y: window.y + window.height - up, height: up })
  window.x += right
  window.y -= up
}

// Reads every row, as a display would, and returns a checksum of one pixel from each.
fn display(screen: Surface, edit row: [u32], frame: Size) -> u64 {
  var checksum: u64 = 0
  for y in 0..height {
    screen.read_row(y, edit row)
    checksum = checksum *% 31 +% u64(row[(7 * y + 13 * frame) % width])
  }

  checksum
}

fn timed<E>(edit times: [Duration], work: Work, action: fn() fails E) fails E {
  start = Clock.monotonic()
  action()
  times[Int(work)] += Clock.monotonic() - start
}

fn Desktop.run_round(edit self, edit times: [Duration]) -> u64 {
  terminal = Rect { x: 27, y: 19, width: 690, height: 504 }
  document = Rect { x: 635, y: 45, width: 710, height: 500 }
  var browser = Rect { x: 301, y: 259, width: 710, height: 498 }
  var row = List.filled(width, u32(0)), checksum: u64 = 0

  timed(edit times, :wallpaper, () => @draw_wallpaper())
  timed(edit times, :windows, () => {
    @open(terminal, console)
    @open(document, paper)
    @open(browser, white)
  })

  for frame in 0..100 {
    match frame % 5 {
      0 => timed(edit times, :terminal, () => @scroll_terminal(inside(terminal)))
      1 => timed(edit times, :document, () => @scroll_document(inside(document)))
      2 => timed(edit times, :page, () => @repaint_page(inside(browser)))
      3 => timed(edit times, :video, () => @play_video(inside(browser)))
      else => timed(edit times, :drag, () => @drag(edit browser))
    }

    timed(edit times, :display, () => { checksum = checksum +% display(@screen, edit row, frame) })
  }

  checksum
}

fn main() {
  rounds = if Env.args() is [count] { count.to_int() else panic("expected a number") } else { 50 }
  var desktop = Desktop(), times = List.filled(Work.all.size, 0s), checksum: u64 = 0
  for _ in 0..rounds { checksum = checksum *% 31 +% desktop.run_round(edit times) }

  Console.print("checksum {checksum.hex(16)}, {desktop.screen.overflow_used()} tiles in overflow")
  var total = 0.0
  for work in Work.all {
    ms = 1000.0 * times[Int(work)].float_seconds() / F64(rounds)
    io.print_error("{work.name.pad_end(10)}{ms.to_fixed(2).pad_start(8)} ms")
    total += ms
  }

  io.print_error(
    "a round   {total.to_fixed(2).pad_start(8)} ms, in {desktop.screen.memory_bytes()} bytes"
  )
}
