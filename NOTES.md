# Notes

## Open questions about the spec
None.

## Rules that must always hold
1. A surface never uses more memory than it did when it was made, and a screen of a usual size takes at most half as much as a full-color buffer of 4 bytes a pixel.
2. A tile of 8 by 8 pixels with 16 colors or fewer is stored exactly. The count is of what the tile would show after the write. A pixel that was approximated earlier and isn't redrawn can't get its true color back, even if the tile has few colors by then.
3. Drawing changes no tile outside its bounds, and no tile for which a see-through picture or a tint has only clear pixels. Such a tile never causes a refusal.
4. However much is drawn, no pixel is further from its true color than `error_at` says, or than the error limit that the surface has now. Error is the largest difference, in red, green or blue (0 to 255), between a pixel and what a full-color buffer would hold after the same calls. The limit is on that, and not on an average.
5. A call that fails changes nothing. A write fails only for lack of overflow space. A new limit fails, with `LimitTooLow`, just when it's below some tile's `error_at`, even where the pixels happen to be closer.
6. Fills and fully covered glyph pixels stay exact, whatever is drawn beside them, under any number of tints and clear pixels, and at any new limit. A write that can't keep them so needs overflow space, just as one that would pass the limit does.
7. Overflow space comes back as soon as its tile can do without it, whether that's after a write or at a higher limit. A tile that leaves the pool may be rounded, so the old limit may then be refused until it's drawn again.
8. However often a picture is scrolled or dragged, a sharp detail wears down only the pixels near it. A picture is *gentle* where neighboring pixels differ by at most 1 in each of red, green and blue, and none has been tinted or blended with a partly see-through one. A picture's pixel that has only ever had gentle picture within 16 pixels of it, across and down, stays within 2 of its true color, and that takes no overflow space.
9. A see-through picture or a tint adds at most 8 to a tile's reported error.
10. At a limit of 24 or more, a tint of opacity 128 or more never sends a tile to the pool if it covers all of the tile's visible pixels. So at the default limit, dimming the whole screen by half or more is never refused.
11. A tile's error stops at 255, so at that limit a tile needs the pool only if it has too many exact colors.
12. Changing the limit keeps each pixel's true color. A surface whose limit is set before anything is drawn behaves just as one that was made with that limit.
13. A program that adds the package as README.md says can be released, whichever calls it makes, and even if it has claims of its own.

## Other rules
- However often a picture is scrolled by part of a tile, a part where any 8 by 8 pixels span at most 48 values stays within 4. `error_at` may report up to 8 even for a gentle part, since copies pass a tile's record on to its neighbors, and a blend there counts from that.
- A blend makes each of red, green and blue (opacity × new + (255 − opacity) × old) / 255, rounded to the nearest, with no gamma correction. A tint of 255 is a fill, and a see-through picture's pixel of 255 is drawn as an ordinary picture's is.
- A tint hides its share of the error of the pixels that it covers, and only those. So even a strong one can send a tile that its edge crosses to the pool.
- A fill's or solid text's pixel still counts as one after a tint. Under a picture's pixel that's partly see-through, it becomes a picture's, and may be rounded.
- Any write but a copy can use the slots that it frees.
- Tiles on the right and bottom edges are stored whole, so a small surface whose sides aren't multiples of 8 can take more than half, and then gets no pool by default. One that's only just within half gets a smaller pool.
- `copy_rect` leaves a pixel alone if its source is off the surface.
- A tile in the pool isn't rounded, but it keeps the error that it had, less any that a tint hides. A tile's recorded error goes back to 8 or less when none of the pixels that were blended while approximate is left, and to 0 when no approximate pixel is.
- Pixels that were blended while approximate take the error of their tile's worst one with them when they're copied. A tile can stay in the pool after the glyphs that piled up are gone, until the other smooth text in it is too.
- A picture that replaces another a row at a time may come out coarser than it would after a fill, though still within 8.
- A picture's pixels in a palette or the pool are exact for now. A later write to the tile may round them, within the limit.
- A picture or a glyph whose data is too short, or whose stride is less than a row, is refused with `BadLayout`.
