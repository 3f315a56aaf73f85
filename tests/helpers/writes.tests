// A call as data, so that a test can make it on a surface and on a model.

import halfscreen { Glyph, Picture, Rect, Surface }
import ./samples { rect_at }

pub data Letter { coverage: List<u8>, is_smooth: Bool, color: u32, background: u32? }

pub type Drawing =
  | fill(u32)
  | picture(List<u32>)
  | glyph(Letter)
  | copy_of(x: Int, y: Int)
  | see_through(List<u32>, opacity: u8)
  | tint(u32, opacity: u8)

pub data Write { bounds: Rect, drawing: Drawing }

pub type Step = write(Write) | limit(u8)

pub fn write_at(x: Int, y: Int, width: Size, height: Size, drawing: Drawing) -> Write {
  Write { bounds: rect_at(x, y, width, height), drawing }
}

pub fn draw(edit surface: Surface, write: Write) {
  Rect { x, y, width, height } = write.bounds
  match write.drawing {
    :fill(color) => surface.fill(write.bounds, color)
    :picture(colors) => surface.draw_picture(x, y, Picture(colors, width, height))
    :copy_of(left, top) => surface.copy_rect(Rect { x: left, y: top, width, height }, x, y)
    :see_through(colors, opacity) => {
      surface.draw_see_through(x, y, Picture(colors, width, height), opacity)
    }
    :tint(color, opacity) => surface.tint(write.bounds, color, opacity)
    :glyph(Letter { coverage, is_smooth: true, color, background }) => {
      surface.draw_glyph(x, y, Glyph.smooth(coverage, width, height), color, background)
    }
    :glyph(Letter { coverage, is_smooth: false, color, background }) => {
      stride = (width + 7) / 8
      var bits = List.filled(stride * height, u8(0))
      for i, value in coverage {
        if value == 255 {
          bits[i / width * stride + i % width / 8] |= u8(128) >> (i % width % 8)
        }
      }

      surface.draw_glyph(x, y, Glyph.bitmap(bits, width, height), color, background)
    }
  }
}
