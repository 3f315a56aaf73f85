// A small font of capital letters.

pub const width = 5
pub const height = 7

// Each letter is its rows from the top, with a row in the low five bits.
const letters: List<[u8; height]> = [
  [14, 17, 17, 31, 17, 17, 17],
  [30, 17, 17, 30, 17, 17, 30],
  [14, 17, 16, 16, 16, 17, 14],
  [30, 17, 17, 17, 17, 17, 30],
  [31, 16, 16, 30, 16, 16, 31],
  [31, 16, 16, 30, 16, 16, 16],
  [14, 17, 16, 23, 17, 17, 15],
  [17, 17, 17, 31, 17, 17, 17],
  [14, 4, 4, 4, 4, 4, 14],
  [7, 2, 2, 2, 2, 18, 12],
  [17, 18, 20, 24, 20, 18, 17],
  [16, 16, 16, 16, 16, 16, 31],
  [17, 27, 21, 21, 17, 17, 17],
  [17, 25, 21, 19, 17, 17, 17],
  [14, 17, 17, 17, 17, 17, 14],
  [30, 17, 17, 30, 16, 16, 16],
  [14, 17, 17, 17, 21, 18, 13],
  [30, 17, 17, 30, 20, 18, 17],
  [15, 16, 16, 14, 1, 1, 30],
  [31, 4, 4, 4, 4, 4, 4],
  [17, 17, 17, 17, 17, 17, 14],
  [17, 17, 17, 17, 17, 10, 4],
  [17, 17, 17, 21, 21, 27, 17],
  [17, 17, 10, 4, 10, 17, 17],
  [17, 17, 10, 4, 4, 4, 4],
  [31, 1, 2, 4, 8, 16, 31],
]

// A byte for each row, with the leftmost pixel in its top bit. Anything but A to Z is blank.
pub fn bitmap(letter: u8) -> List<u8> {
  if letter is not 'A'..='Z' { return List.filled(height, u8(0)) }

  letters[letter - 'A'].map(row => row << 3)
}

pub const large_width = 14
pub const large_height = 19

// The letter at 2 2/3 times its size, as the coverage of each pixel.
pub fn large(letter: u8) -> List<u8> {
  rows = bitmap(letter)
  List.filled_by(large_width * large_height, i => {
    var covered = 0
    for sample in 0..9 {
      x = (3 * (i % large_width) + sample % 3) / 8
      y = (3 * (i / large_width) + sample / 3) / 8
      if y < height { covered += (rows[y] >> (7 - x)) & 1 }
    }

    u8(255 * covered / 9)
  })
}
