// Made-up fonts and pictures, with about the detail of real ones.

import random

pub const letter_height = 10

// An anti-aliased letter.
pub data Letter { width: Size, coverage: List<u8> }

// Each letter is two or three pen strokes, with the full range of shades at their edges.
pub fn smooth_font(edit rng: random.Rng) -> List<Letter> {
  List.filled_by(96, _ => {
    width = 6 + rng.below(3)
    var coverage = List.filled(width * letter_height, u8(0))
    for _ in 0..2 + rng.below(2) { add_stroke(edit coverage, width, edit rng) }
    Letter { width, coverage }
  })
}

fn add_stroke(edit coverage: [u8], width: Size, edit rng: random.Rng) {
  (across, down) = (F64(width - 2), F64(letter_height - 2))
  (x, y) = (0.5 + across * rng.float(), 0.5 + down * rng.float())
  (run, rise) = (0.5 + across * rng.float() - x, 0.5 + down * rng.float() - y)
  for i in 0..coverage.size {
    (right, below) = (F64(i % width) - x, F64(i / width) - y)
    along = ((right * run + below * rise) / (run * run + rise * rise)).clamp(0.0, 1.0)
    distance = ((right - along * run).powi(2) + (below - along * rise).powi(2)).sqrt()
    coverage[i] = max(coverage[i], u8((255.0 * (1.25 - distance)).to_int_clamped(0, 255)))
  }
}

// Letters of 8 by 16, with a byte for each row.
pub fn bitmap_font(edit rng: random.Rng) -> List<List<u8>> {
  List.filled_by(96, _ => {
    List.filled_by(16, row => if 3 <= row < 13 { u8(rng.below(256)) & 0x7e } else { 0 })
  })
}

// Broad waves of color, with noise on top.
pub fn photograph(width: Size, height: Size, edit rng: random.Rng) -> List<u32> {
  phase = rng.below(1600)
  List.filled_by(width * height, i => {
    noise = rng.next()
    var color = 0
    for channel in 0..3 {
      wave = (i % width * (2 + channel) + i / width * (5 - channel) + phase) % 1600
      color |= (8 + (wave - 800).abs() / 4 + Int((noise >> (16 * channel)) & 0xffff) % 40)
        << (8 * channel)
    }

    u32(color)
  })
}

// A shaded disk of 32 by 32 on a flat background.
pub fn icon(background: u32, edit rng: random.Rng) -> List<u32> {
  tint = rng.below(1 << 24) & 0x7f_7f7f
  List.filled_by(32 * 32, i => {
    (x, y) = (i % 32 - 16, i / 32 - 16)
    if x * x + y * y > 225 { background } else { u32(tint + (2 * (x + y) + 64) * 0x01_0101) }
  })
}
