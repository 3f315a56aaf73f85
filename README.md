# halfscreen
A writable screen that stays compressed, for computers with too little memory for a full-color buffer. It takes 2 bytes a pixel in place of 4, and never grows. Fills and solid text are exact, photographs are close, and no amount of drawing wears a pixel down past a limit that you set.

**It needs a 64-bit processor, which on x86 must have SSE4.2 and POPCNT.** That goes for any native program that Stet builds, and rules out a Pentium 4, a Core 2 and the early Atoms. On Linux, look for `lm`, `sse4_2` and `popcnt` among the flags in /proc/cpuinfo.

Add it to a program with `stet add PATH/TO/THIS/FOLDER local/halfscreen`.

```stet
import local/halfscreen { Glyph, Picture, Rect, Surface }

fn main() {
  var screen = Surface(1024, 768)
  screen.fill(Rect { x: 10, y: 10, width: 300, height: 200 }, 0xff_ffff)

  icon = List.filled_by(32 * 32, i => u32(i * 0x40_01))
  screen.draw_picture(20, 20, Picture(icon, 32, 32))

  letter_t: List<u8> = [0xf8, 0x20, 0x20, 0x20, 0x20]
  screen.draw_glyph(60, 20, Glyph.bitmap(letter_t, 5, 5), 0x00_0000)

  screen.tint(Rect { x: 58, y: 18, width: 9, height: 9 }, 0x33_66ff, 80)  // Select the letter.

  var row = List.filled(screen.width(), u32(0))
  for y in 0..screen.height() {
    screen.read_row(y, edit row)  // Send each row to the display.
  }

  Console.print("{screen.memory_bytes()} bytes")
}
```

demo/ draws a small desktop, with soft icons, a shadow and a selected line, and writes it as a picture: `stet build demo/main.stet -o tmp/demo && tmp/demo > tmp/desktop.ppm`.

## Calls
Colors are 0xRRGGBB, and a top byte is ignored, except by `draw_see_through`. Drawing is clipped to the surface.

| Call | What it does |
|-|-|
| `Surface(width, height, options)` | Allocates everything. `Options` has `background`, `error_limit` (24 by default) and `overflow_tiles`. |
| `fill(rect, color)` | Fills a rectangle. |
| `draw_picture(x, y, picture)` | Copies a `Picture(pixels, width, height, stride)` from your memory. |
| `draw_see_through(x, y, picture, opacity)` | Lays on a `Picture` whose pixels are 0xAARRGGBB, and not premultiplied. AA is the pixel's opacity, from 0 (clear) to 255. `opacity` scales them all, and is 255 by default. |
| `tint(rect, color, opacity)` | Lays one color over a rectangle, as for a selection or to dim the screen. |
| `copy_rect(rect, x, y)` | Copies within the surface, as for scrolling. The two places may overlap. |
| `draw_glyph(x, y, glyph, color, background)` | Draws a `Glyph.bitmap` or an anti-aliased `Glyph.smooth`. The background is optional. |
| `read_row(y, edit out, x)`, `pixel(x, y)` | Decodes pixels. |
| `error_at(x, y)` | Returns the most that any red, green or blue value in that tile can be from the truth. |
| `set_error_limit(limit)`, `error_limit` | Sets the error limit, from 0 to 255, and reports it. |
| `memory_bytes()`, `overflow_used()`, `overflow_capacity()` | Report on memory. |

A write that needs more overflow space than is free fails with `OverflowFull`, and changes nothing. To get space back, cover the troublesome tiles with a fill or a picture. Most writes can use the slots that they free, but `copy_rect` needs each slot to be free when it reaches the tile. So a copy may be refused for want of a slot that it would free later, even if it would leave the pool no fuller.

### See-through pictures and tints
Both mix as a smooth glyph does. Each of red, green and blue becomes (opacity × new + (255 − opacity) × old) / 255, rounded to the nearest.
- Opacity 0 draws nothing, and a tile that gets only clear pixels stays just as it was. A picture's pixel of 255 is drawn as an ordinary picture's is, and a tint of 255 is a fill.
- Fills and solid text stay exact under clear pixels, and under any number of tints. A tint whose edge crosses a tile can double its exact colors, and it needs the pool if those are too many. Under a picture's pixel that's partly see-through, they become picture, and may be rounded.
- Either write adds at most 8 to a tile's error, so one layer fits on a photograph at a limit of 16.
- A tint hides its share of the error beneath it. At a limit of 24 or more, one of opacity 128 or more never sends a tile to the pool if it covers all of the tile's visible pixels. So at the default limit, dimming the whole screen by half or more is never refused.
- Lighter tints may pile up, as smooth glyphs do, and so may see-through pictures, and any tint in the tiles that its edge crosses. Below a limit of 255, that can send a tile to the pool. So to move an icon or a selection, first draw again what was under it.

### Fading
**A very light fade can stall.** A sharp picture is rounded again after each tint, which undoes any change of less than about 8. After 200 black tints of opacity 8, a pixel can still be 0xF8F800 where its true color is 0x0F0F00. That's within a limit of 255, so nothing is refused. Fade in one of these ways instead.
- For each frame, draw the picture again and tint it once, with an opacity that rises to 255. That can be as slow as you like, and works at the default limit.
- Or set the limit to 255, and tint the screen over and over with an opacity of 32 or more. To fade to a color other than black or white, use 64 or more. End with a fill, which makes the color exact and clears the error.

### Changing the error limit
`set_error_limit` takes effect at once, and may be called as often as you like. It allocates nothing and draws nothing, so each pixel's true color stays the same, and fills and solid text stay exact.
- **The limit can't go below the error that a tile already has,** since that tile's true colors are no longer known. The call then fails with `LimitTooLow`, whose `lowest` is the lowest limit that it would take, and changes nothing. So to start a paint program at 0, first fill the screen, then set the limit, and then draw. After a fade, fill the screen or draw the next picture before you lower the limit again.
- **Raising it gives slots back.** Each tile in the pool that fits the new limit is rounded and leaves the pool, so what it shows may change, within that limit. Going back to the old limit may then be refused until the tile is drawn again. No other tile changes.
- Lowering it changes no tile, and setting the limit that the surface already has changes nothing.

## How it's stored
DESIGN.md has the forms that a tile can take, and bench/README.md has the time that each call takes.

A gradient rounds a value by at most 8 out of 255, and by 0 to 2 where a picture is gentle. Rounding it again never takes that past 8. Error only goes past 8 when a smooth glyph, a see-through picture or a tint is blended onto pixels that are already approximate, by up to 8 each time. It stops at 255, so at a limit of 255 a tile needs the pool only if it has too many exact colors.

However often a picture is scrolled or dragged, a sharp detail doesn't wear down the gentle parts that are far from it. *Gentle* means that neighboring pixels differ by at most 1 in each of red, green and blue. A pixel that has only ever had gentle picture within 16 pixels of it, across and down, stays within 2 of its true color. `error_at` may still report up to 8 for it, since copies pass a tile's record on to its neighbors, and smooth text that's drawn there counts from that. A picture's other pixels can reach 8 when they're copied by part of a tile.

With a limit of 16 or more, a photograph fits, and so does a layer of smooth text on it, so long as no tile has more than one color of text or fill. That text can be scrolled, or rubbed out and drawn again, as often as you like. The pool is for blends that pile up, and for tiles with too many exact colors. The default of 24 leaves room for a second blend, as where a letter falls on its shadow or overlaps the next. But a tile's blended pixels all count as its worst one, so a tile where several such glyphs meet can still need the pool. To be sure, draw a line of overlapping letters as one glyph. Plotting a photograph with one-pixel fills would soon use up the pool, so use `draw_picture`, ideally in bands of 8 rows that line up with the tiles.

**Several colors of text on a photograph can cost a slot for each tile where they meet,** at any limit, and the write is refused if none is free. The pixels that a glyph covers fully have to stay exact, as a fill's do. A tile of a photograph has room for one such color, and for one more for about every 3 pixels that they cover, up to 16. So thin strokes of two colors can be too many, and so can text beside a fill of another color. Scrolling by part of a tile can bring together colors that were in different tiles. To be sure, keep 8 pixels between the colors, or ask for a larger pool with `overflow_tiles`.

**Dragging or scrolling a picture of few colors can round all of it,** by up to 8, even though it started out exact. That happens when `copy_rect` moves it by part of a tile, and a tile comes to have more than 16 colors, as where the picture's edge meets the background. That tile is rounded, and the next move mixes its rounded colors with the exact ones beside it, which makes too many in those tiles too. So the rounding spreads inward with each move, most readily in a pattern of 9 to 16 colors. To keep such a picture exact, do one of these.
- Move it by whole tiles, which is a multiple of 8 pixels both across and down.
- Draw it again at its new place with `draw_picture`, and don't copy it.
- Use a limit of 0. The tiles that have more than 16 colors then take slots in the pool.

The first two keep each tile that lies wholly inside the picture exact. One that it shares with the background may still be rounded, unless the picture lines up with the tiles.

A picture of few colors that replaces a photograph in pieces may be rounded, by up to 8, since a tile has many colors while it holds some of each. That can happen even in bands of 8 rows, if they don't line up with the tiles. To avoid it, first fill the picture's rectangle with one of its colors. For a picture of 16 colors or fewer, each tile that lies wholly inside it is then exact, however it arrives.

## What's proved
These hold for a surface of any size, with any limit and pool, after any series of calls. A pixel's *true color* is the one that a plain full-color buffer would hold after the same calls. screen.stet says what each call does to such a buffer. A picture, with its opacities, or a glyph is read from your data just as its layout says.

**Pixels**
- No red, green or blue value that `read_row` or `pixel` gives is further from its true value than `error_at` says, and that never passes the limit, however the limit is changed.
- A pixel that a fill, solid text or a background drew is exact until it's drawn over, wherever it's copied and whatever is drawn beside it. Tints and clear pixels don't count as drawing over it.
- If a write leaves a tile with 16 colors or fewer, it rounds none of that tile's pixels. Those that were rounded earlier don't get their true colors back.
- One rounding moves a red, green or blue value by at most 8.

**Other tiles and the pool**
- A write changes no tile that it doesn't touch. In a tile that it does touch, it may round the pixels beside those that it draws.
- A see-through picture changes no tile for which it has only clear pixels, and it's refused only if some other tile would show more than 16 colors. A tint of opacity 0 changes nothing, and is never refused.
- At a limit of 24 or more, a tint of opacity 128 or more sends no tile that it wholly covers to the pool, and one that covers the surface is never refused. At a limit of 255, that goes for a tint of any opacity.
- At a limit of 255, a tile needs a slot only if it has more than 16 colors, and more fill and solid text colors than NOTES.md gives it room for.
- No two tiles share a slot, the free slots are just those that no tile holds, and `overflow_used` is the number of tiles in the pool.
- A write is drawn in full, or else it fails with `OverflowFull` and changes nothing.
- A write is refused only if a tile that it touches would show more than 16 colors, and the pool is too small for the tiles that need slots. For `copy_rect` that means too small at any point during the copy, even if there would be room at the end.
- A tile that a write draws is left in the pool only if it needs a slot.
- The pool has the size that you ask for. The default one never takes `memory_bytes` past 2 bytes a pixel.
- Drawing, `set_error_limit`, `read_row`, `pixel` and `error_at` never allocate memory.

**Changing the limit**
- A new limit is refused just if some tile's recorded error is above it, and then nothing changes. Otherwise the surface has that limit, and no other call changes it.
- The true colors stay the same, and so do the sizes of the surface and the pool.
- A limit that's the same or lower changes no tile. A higher one changes only tiles that were in the pool, and leaves one there only if it needs a slot at the new limit.
- A surface whose limit is set straight after it's made is identical to one that was made with that limit.

### Where the proofs stop
They're about calls that return. It isn't proved that a call never panics, or that it ends. Indexes and arithmetic that aren't proved safe are checked at run time. Asking `read_row` for pixels that are off the surface panics.

Your program's release doesn't prove these claims again, unless its own claims rest on them, which takes some minutes the first time. To prove them all in your project, run `stet prove deps`.

These are only tested:
- **How far below the limit the error stays.** A photograph is within 8, and its gentle parts stay within 2. A tint or a see-through picture adds at most 8 to a tile's error. `error_at` gives no more than the tile's recorded error, and comes down again when pixels are drawn over or scrolled away.
- **When a tile of more than 16 colors needs a slot.** Apart from what's said above of tints and of a limit of 255, the proofs take the code's word for that. So it's only tested that a write uses all the room that the limit and NOTES.md allow, and that a photograph needs no pool, even with one layer of tints, see-through pictures or smooth text of one color on it.
- **The numbers in a refusal,** which are `needed` and `free` in `OverflowFull`, and `lowest` in `LimitTooLow`.
- A wholly opaque see-through picture gives just the pixels, errors, slots and refusals of an ordinary one.
- A tile that stays in the pool at a higher limit shows just what it did.

## What's only tested
halfscreen.tests checks that screens of the usual sizes take at most 2 bytes a pixel, and that `memory_bytes` is what's allocated.

tests/rules.tests makes random writes to a surface and to a plain full-color buffer, with many limits and pool sizes, with limits that change between the writes, and on surfaces that are narrower and wider than a strip. It checks the rules in NOTES.md through the public calls alone, and its buffer shares nothing with screen.stet. That includes what isn't proved: that no call panics, that a picture is within 8, and that one layer of tints, see-through pictures or smooth text of one color fits on it at a limit of 16.

The files in tests/ that are named for a call or a subject have worked examples of it.

tests/wear.tests moves gentle pictures that have sharp details on them, and checks each pixel that has only had gentle picture near it. It also drags a pattern of 16 colors, in each of the ways above.

tests/plain.tests compares the surface with a version that has nothing packed and no shortcuts. After each write or new limit of many generated scenes, the two have to agree on every pixel, every tile's error, the free slots and any refusal.

test/release.sh adds the package to a new project, and releases the example above and a program that makes every call. slow/own_claims.sh, which is run by hand, does the same for a program whose own claims rest on the package's.
