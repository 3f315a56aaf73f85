# halfscreen
A writable screen that stays compressed, for computers with too little memory for a full-color buffer. It takes 2 bytes a pixel in place of 4, and never grows. Fills and solid text are exact, photographs are close, and drawing again and again doesn't wear down the pixels nearby.

Add it to a program with `stet add PATH/TO/THIS/FOLDER local/halfscreen`.

```stet
import local/halfscreen { Glyph, Picture, Rect, Surface }

fn main() {
  var screen = Surface(1024, 768)
  screen.fill(Rect { x: 10, y: 10, width: 300, height: 200 }, 0xff_ffff)

  icon = List.filled_by(32 * 32, i => u32(i * 0x40_01))
  screen.draw_picture(20, 20, Picture(icon, 32, 32))

  letter_t: List<u8> = [0xf8, 0x20, 0x20, 0x20, 0x20]
  screen.draw_glyph(60, 20, Glyph.bitmap(letter_t, 5, 5), 0x00_0000)

  var row = List.filled(screen.width(), u32(0))
  for y in 0..screen.height() {
    screen.read_row(y, edit row)  // Send each row to the display.
  }

  Console.print("{screen.memory_bytes()} bytes")
}
```

demo/ draws a small desktop, and writes it as a picture: `stet build demo/main.stet -o tmp/demo && tmp/demo > tmp/desktop.ppm`.

## Calls
Colors are 0xRRGGBB, and a top byte is ignored. Drawing is clipped to the surface.

| Call | What it does |
|-|-|
| `Surface(width, height, options)` | Allocates everything. `Options` has `background`, `error_limit` (16 by default) and `overflow_tiles`. |
| `fill(rect, color)` | Fills a rectangle. |
| `draw_picture(x, y, picture)` | Copies a `Picture(pixels, width, height, stride)` from your memory. |
| `copy_rect(rect, x, y)` | Copies within the surface, as for scrolling. The two places may overlap. |
| `draw_glyph(x, y, glyph, color, background)` | Draws a `Glyph.bitmap` or an anti-aliased `Glyph.smooth`. The background is optional. |
| `read_row(y, edit out, x)`, `pixel(x, y)` | Decodes pixels. |
| `error_at(x, y)` | Returns the most that any red, green or blue value in that tile can be from the truth. |
| `memory_bytes()`, `overflow_used()`, `overflow_capacity()` | Report on memory. |

A write that needs more overflow space than is free fails with `OverflowFull`, and changes nothing. To get space back, cover the troublesome tiles with a fill or a picture.

## How it's stored
Each tile of 8 by 8 pixels takes 119 bytes, and uses the first of these forms that it fits.

| Form | What it holds |
|-|-|
| Palette | Up to 16 colors, exactly. |
| Gradient | A ramp of 16 levels for each of red, green and blue, fitted to the tile. Fills, solid text and flat patches keep their exact colors beside the ramps. |
| Overflow | The pixels as they are, in a pool that by default has room for about one tile in 22. The slot is given back by the first write after which the tile fits another form. |

A gradient rounds a value by at most 8 out of 255, and by 0 to 2 where a picture is smooth. Rounding it again doesn't add to that. Error only accumulates when a smooth glyph is blended onto pixels that are already approximate, by up to 8 each time.

So with the default limit, a photograph fits, and so does a layer of smooth text on it. The pool is for smooth glyphs that pile up, and for tiles with too many exact colors. Plotting a photograph with one-pixel fills would soon use it up, so use `draw_picture`, ideally in bands of 8 rows.

## Speed
bench/ times a 1920 by 1080 screen. These are the best times on one core of a recent Xeon with AVX2, so expect an old computer to take several times as long.

| Work | Time |
|-|-|
| Read every row | 0.5 ms for text, 1 ms for a photograph, 4 ms for text all over one |
| Fill the screen | 0.5 ms |
| Draw a photograph | 4 ms |
| Draw an 8 by 16 glyph | 0.5 µs for a bitmap, 2 µs if it's smooth or on a photograph |
| Scroll the screen | 0.7 ms by a multiple of 8 pixels, 7 ms otherwise |

## What's proved
- Drawing, `read_row`, `pixel` and `error_at` never allocate memory.
- A write that fails changes nothing.
- A write leaves the 119 bytes of every tile outside its bounds as they were. That it also leaves their overflow slots alone is only tested.
- The error that's recorded for a tile never passes the limit. That the real error is within the recorded one is only tested.
- A palette's rows decode to the pixels that it was made from. That every tile of 16 colors or fewer gets a palette is only tested.
- Rounding moves a value by at most 8, and rounding it again on a ramp that's no finer gives what rounding it once there would. That a gradient stores the rounded values is only tested.

## What's only tested
tests/model.tests makes random writes to a surface and to a plain full-color buffer, with many limits and pool sizes. Besides the points above, it checks that each call draws the right pixels, that fills and solid text stay exact, that a write is refused only if the pool lacks room, and that tiles with few colors give their slots back.

Indexes and arithmetic that aren't proved safe are checked at run time. Asking `read_row` for pixels that are off the surface panics.
