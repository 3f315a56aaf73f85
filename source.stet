// What a write draws, and how it's painted on one tile.

import ./block { Block }
import ./pixels { Mask }

pub type Source = solid(u32)

// Whether a tile that the source covers is sure to need no overflow slot.
pub fn Source.always_compresses(self) -> Bool {
  match self {
    :solid(_) => true
  }
}

pub simd fn Source.paint(self, edit block: Block, drawn: Mask) {
  match self {
    :solid(color) => block.fill(drawn, color)
  }
}
