# halfscreen
This package is a screen buffer for computers that have too little memory for a full-color one. It stays compressed while you draw on it, so it takes 2 bytes a pixel in place of 4, and it never grows. Fills and solid text are exact, photographs are close, and no amount of drawing wears a pixel down past a limit that you set.

**It needs a 64-bit processor, which on x86 must have SSE4.2 and POPCNT.** That goes for any native program that Stet builds, and rules out a Pentium 4, a Core 2 and the early Atoms. On Linux, look for `lm`, `sse4_2` and `popcnt` among the flags in /proc/cpuinfo.

## Drawing and showing a screen
Add the package to a program with `stet add PATH/TO/THIS/FOLDER local/halfscreen`. Make a `Surface` and draw on it. To show it, read each row and send that to the display.

```stet
import local/halfscreen { Glyph, Picture, Rect, Surface }

fn main() {
  var screen = Surface(1024, 768)
  screen.fill(Rect { x: 0, y: 0, width: 300, height: 200 }, 0xff_ffff)

  icon = List.filled_by(5 * 5, i => u32(i * 0x08_0402))
  screen.draw_picture(1, 1, Picture(icon, 5, 5))

  letter_t: List<u8> = [0xf8, 0x20, 0x20, 0x20, 0x20]
  screen.draw_glyph(8, 1, Glyph.bitmap(letter_t, 5, 5), 0x00_0000)

  var row = List.filled(screen.width(), u32(0))
  for y in 0..screen.height() {
    screen.read_row(y, edit row)

    // In place of a display, this prints the top left corner.
    if y < 7 {
      marks = row[..14].map(color => if color == 0xff_ffff { "." } else { "#" })
      Console.print(marks.join(""))
    }
  }

  Console.print("{screen.memory_bytes()} bytes")
}
```

It prints this.

```text
..............
.#####..#####.
.#####....#...
.#####....#...
.#####....#...
.#####....#...
..............
1563648 bytes
```

A larger example draws a small desktop, and writes it as a picture: `stet build demo/main.stet -o tmp/demo && tmp/demo > tmp/desktop.ppm`.

### The calls
Colors are 0xRRGGBB, and only `draw_see_through` reads the top byte. Drawing is clipped to the surface.

| Call | What it does |
|-|-|
| `Surface(width, height, options)` | Allocates all the memory. `Options` has `background`, `error_limit` and `overflow_tiles`. |
| `fill(rect, color)` | Fills a rectangle. |
| `draw_picture(x, y, picture)` | Copies a `Picture(pixels, width, height, stride)` from your memory. |
| `draw_see_through(x, y, picture, opacity)` | Lays on a picture of 0xAARRGGBB pixels that aren't premultiplied. AA goes from 0 (clear) to 255, and the optional `opacity` scales it. |
| `tint(rect, color, opacity)` | Lays one color over a rectangle, as for a selection or to dim the screen. |
| `copy_rect(rect, x, y)` | Copies within the surface, as for scrolling. The two places may overlap. |
| `draw_glyph(x, y, glyph, color, background)` | Draws a `Glyph.bitmap` or an anti-aliased `Glyph.smooth`. The background is optional. |
| `read_row(y, edit out, x)`, `pixel(x, y)` | Read pixels. `read_row` panics if they're off the surface. |
| `error_at(x, y)` | Returns the error of the tile at that point. |
| `set_error_limit(limit)`, `error_limit` | Set and report the error limit, from 0 to 255. |
| `memory_bytes()`, `overflow_used()`, `overflow_capacity()` | Report on memory. |

### Error and the pool
The surface is kept in *tiles* of 8 by 8 pixels. A tile of 16 colors or fewer is exact, and any other is rounded. A pixel's *true color* is the one that a full-color buffer would hold, and a tile's *error* is the most that a red, green or blue value in it can be from that. Rounding takes the error to at most 8, and each *blend* on a rounded pixel can add up to 8 more. A blend is a smooth glyph, a see-through picture or a tint.

A tile that would pass the *error limit*, which is 24 by default, takes a slot in the *overflow pool*, where it isn't rounded. By default the pool holds about one tile in 22. If a write needs more slots than are free, it fails with `OverflowFull` and changes nothing. To get slots back, cover those tiles with a fill or a picture, or raise the limit. [Limits](#limits) has the cases to watch for.

DESIGN.md says how tiles are stored, and bench/README.md how long each call takes.

## What's proved
These hold for a surface of any size, with any limit and pool, after any series of calls that return. They cover reading a picture or a glyph from your data.

- No pixel is further from its true color than `error_at` says, and that never passes the limit. One rounding moves a value by at most 8.
- A pixel that a fill, solid text or a background drew is exact until it's drawn over, wherever it's copied. Tints and clear pixels don't count as drawing over it.
- If a write leaves a tile with 16 colors or fewer, it rounds none of that tile's pixels. Those that were rounded earlier don't get their true colors back.
- A write changes no tile that it doesn't touch, though it may round the other pixels of one that it does. A tile for which a see-through picture or a tint has only clear pixels stays as it is, and never causes a refusal.
- A write is drawn in full, or else it fails and changes nothing. It fails only if a tile that it touches would show more than 16 colors, and the pool is too small for the tiles that need slots. For `copy_rect`, that means too small at any point during the copy.
- A tile that a write draws is left in the pool only if it needs a slot. No two tiles share a slot, none is lost, and `overflow_used` counts them.
- A tint sends no tile that it wholly covers to the pool, if its opacity is at least 128 and the limit at least 24, or if the limit is 255. So such a tint of the whole screen is never refused.
- At a limit of 255, a tile needs a slot only if it has more than 16 colors, and too many of them are exact, as [Text](#text) describes.
- The pool has the size that you ask for, and the default one never takes `memory_bytes` past 2 bytes a pixel. Drawing, reading pixels and changing the limit never allocate memory.
- A new limit is refused just if some tile's recorded error is above it, and then nothing changes. Otherwise the true colors and the sizes stay the same. Only a higher limit changes any tile, and then only those in the pool, which stay there only if they still need a slot.
- Only `set_error_limit` changes the limit. Calling it on a new surface gives just the surface that would be made with that limit.

Your program's release proves these again only if its own claims rest on them, which takes some minutes the first time. `stet prove deps` proves them all.

## What's only tested
- No call runs forever, and none panics but a `read_row` that's off the surface. Indexes and arithmetic that aren't proved safe are checked at run time.
- A photograph is within 8, and a tint or a see-through picture adds at most 8 to a tile's error. `error_at` gives no more than the tile's recorded error, and comes down when pixels are drawn over or scrolled away.
- However often a picture is scrolled, the parts where it changes gently stay within 2, if they're far from any sharp detail. NOTES.md has the exact rule.
- Apart from the tints and the limit of 255 above, the proofs take the code's word for when a tile of more than 16 colors needs a slot. So it's only tested that a photograph needs no pool at a limit of 16, even under one layer of tints, see-through pictures or smooth text of one color.
- A wholly opaque see-through picture does just what an ordinary one does, and a tile that stays in the pool at a higher limit shows just what it did.
- The numbers in a refusal are right, a picture or a glyph with a bad layout is refused, and the default limit is 24.
- Screens of the usual sizes take at most 2 bytes a pixel, and `memory_bytes` is what's allocated.
- A program that makes every call can be released, and the example above prints what's shown.

The tests make random calls, and compare the surface with a full-color buffer and with a slow, plain version of itself. They also have worked examples of the limits below.

## Limits

### Text
**At a limit of 4 or less, smooth text soon uses up the pool.** On a white screen of 1024 by 768, fewer than ten full lines can fill the default pool, and the page then can't scroll. Use a limit of 8 or more, bitmap glyphs or a larger `overflow_tiles`.

**Several colors of text or fill on a photograph can cost a slot for each tile where they meet,** at any limit. A tile of more than 16 colors has room for one exact color, and for one more for about every 3 pixels that they cover, up to 16. A scroll can bring two colors into one tile, and a tint's edge can double a tile's colors. Keep 8 pixels between the colors, or ask for a larger pool.

**Blends pile up.** On a photograph, a limit of 16 has room for one, and the default for two. A tile's blended pixels all count as its worst one, so draw a line of overlapping letters as one glyph. To move an icon or a selection, first draw again what was under it.

### Pictures
**Plotting a photograph with one-pixel fills soon uses up the pool.** Use `draw_picture`, ideally in bands of 8 rows that line up with the tiles.

**A picture of few colors that replaces a photograph in pieces may be rounded,** by up to 8, since a tile has many colors while it holds some of each. First fill the picture's rectangle with one of its colors. If it has 16 or fewer, each tile that lies wholly inside it is then exact.

### Scrolling and dragging
**Copying a picture by part of a tile can round all of it,** by up to 8, even if it has few colors and started out exact. The rounding starts where a tile comes to have more than 16 colors, as at the picture's edge, and spreads with each move. To keep the tiles inside such a picture exact, move it by multiples of 8 pixels, or draw it again at its new place. A limit of 0 keeps its edges exact too, but takes slots.

**A copy may be refused though it would leave the pool no fuller,** since it needs each slot to be free when it reaches the tile. Copy in shorter moves, or ask for a larger pool.

### Fading
**A very light fade can stall,** since a sharp picture is rounded again after each tint, which undoes any change of less than about 8. Below a limit of 255, it can also be refused. Fade in one of these ways.
- For each frame, draw the picture again and tint it once, with an opacity that rises to 255. That works at the default limit, as slowly as you like.
- Or set the limit to 255, and tint over and over with an opacity of 32 or more, or 64 or more for a color other than black or white. End with a fill, which clears the error.

### Changing the limit
**The limit can't go below the error that a tile already has.** The call fails with `LimitTooLow`, whose `lowest` is the lowest limit that it would take. So to start a paint program at 0, or to lower the limit after a fade, first fill the screen.

**Raising the limit may round the tiles in the pool,** since those that now fit leave it at once. The old limit may then be refused until you draw them again.
