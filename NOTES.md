# Notes

## Open questions about the spec
None.

## Rules that must always hold
1. A surface never uses more memory than it did when it was made, and a screen of a usual size takes at most half as much as a full-color buffer of 4 bytes a pixel.
2. A tile of 8 by 8 pixels with 16 colors or fewer is stored exactly. The count is of what the tile would show after the write. A pixel that was approximated earlier and isn't redrawn can't get its true color back, even if the tile has few colors by then.
3. Drawing changes no tile outside its bounds.
4. However much is drawn, no pixel is further from its true color than `error_at` says, or than the error limit that the surface has now. Error is the largest difference, in red, green or blue (0 to 255), between a pixel and what a full-color buffer would hold after the same calls. The limit is on that, and not on an average.
5. A write that fails changes nothing, and a write fails only for lack of overflow space.
6. Fills and fully covered glyph pixels stay exact, whatever is drawn beside them, and under any number of tints and clear pixels. A write that can't keep them so needs overflow space, just as one that would pass the limit does.
7. Overflow space comes back as soon as its tile can do without it, whether that's after a write or at a higher limit.
8. However often a picture is scrolled or dragged, a sharp detail wears down only the pixels near it. A picture is *smooth* where neighboring pixels differ by at most 1 in each of red, green and blue. A picture's pixel that has only ever had smooth picture within 16 pixels of it, across and down, stays within 2 of its true color, and that takes no overflow space.
9. A tile in which a see-through picture or a tint has only clear pixels stays just as it was, and never causes a refusal.
10. A see-through picture or a tint adds at most 8 to a tile's reported error.
11. At a limit of 24 or more, a tint of opacity 128 or more never sends a tile to the pool if it covers all of the tile's visible pixels. So at the default limit, dimming the whole screen by half or more is never refused.
12. A surface whose limit is set before anything is drawn behaves just as one that was made with that limit.
13. Changing the limit allocates no memory, keeps each pixel's true color, and leaves fills and solid text exact. Setting the limit that the surface already has changes nothing.
14. A program that adds the package as README.md says can be released, whichever calls it makes.
15. At a limit of 255, a tile needs the pool only if it has too many exact colors. No pixel can be out by more than 255, so a tile's error stops there.
16. A limit that's below some tile's error is refused with `LimitTooLow`, and changes nothing, since that tile's true colors are gone. That goes by `error_at`, even where the pixels happen to be closer, and no other limit is refused.
17. Raising the limit may round the tiles in the pool. Those that fit the new limit leave it at once, and their true colors stay the same. The old limit may then be refused until they're drawn again.

## Other rules
- A "picture copy" may be from memory or from the screen.
- A busy picture, even one of few colors that starts out exact, may reach an error of 8 all over if it's scrolled many times by part of a tile, though it never passes 8 or the limit. A part where any 8 by 8 pixels span at most 48 values stays within 4.
- Tiles on the right and bottom edges are stored whole, so a small surface whose sides aren't multiples of 8 can take more than half, and then gets no pool by default. One that's only just within half gets a smaller pool.
- A tile of more than 16 colors has room for one fill or solid text color, and for one more for about every 3 pixels that they cover, up to 16. With more than that, it needs overflow space at any error limit.
- For rule 8, a pixel that's been tinted, or blended with a partly see-through one, no longer counts as smooth picture.
- `copy_rect` leaves a pixel alone if its source is off the surface.
- A tile in the pool isn't rounded, but it keeps the error that it had, less any that a tint hides. A tile's recorded error goes back to 8 or less when none of the pixels that were blended while approximate is left, and to 0 when no approximate pixel is.
- The pixels of a tile that were blended while approximate all count as having the error of the worst of them, and take that with them when they're copied. So a tile can stay in the pool after the glyphs that piled up are gone, until the other smooth text in it is too.
- A picture that replaces another a row at a time may come out coarser than it would after a fill, though still within 8.
- A picture's pixels in a palette or the pool are exact for now. A later write to the tile may round them, within the limit.
- Smooth glyphs, see-through pictures and tints are blended on the stored values, with no gamma correction, and rounded to the nearest.
- A see-through picture's pixel of opacity 255 is drawn as an ordinary picture's is, and a tint of 255 is a fill.
- A tint hides the error only of the pixels that it covers, so even a strong one can send a tile that its edge crosses to the pool.
- A fill's or solid text's pixel still counts as one after a tint, so a tint over part of a tile can leave it with too many exact colors. Under a picture's pixel that's partly see-through, it becomes a picture's, and may be rounded.
- A picture or a glyph whose data is too short, or whose stride is less than a row, is refused with `BadLayout`.
