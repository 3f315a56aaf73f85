# Notes

## Open questions about the spec
- **Half of what?** A full-color buffer is taken to have 4 bytes a pixel, as screens do.
- **How few colors is "few enough"?** 16, in a tile of 8 by 8 pixels. The count is of what the tile would show after the write. A pixel that was approximated earlier and isn't redrawn can't get its true color back, even if the tile has few colors by then.
- **What is error?** The largest difference, in red, green or blue (0 to 255), between a pixel and what a full-color buffer would hold after the same calls. The limit is on that, and not on an average.
- **How crisp is "crisp text"?** Exact. Fills and fully covered glyph pixels are allowed no error at all, so a write that can't keep them exact needs overflow space, just as one that would pass the limit does.
- **Is a "picture copy" from memory or from the screen?** Both are offered.

## Rules that must always hold
1. A surface never uses more memory than it did when it was made.
2. A tile with 16 colors or fewer is stored exactly.
3. Drawing changes no tile outside its bounds.
4. However much is drawn, no pixel is further from its true color than the error limit.
5. A write that fails changes nothing, and a write fails only for lack of overflow space.
6. Fills and solid text stay exact, whatever is drawn beside them.
7. Overflow space comes back as soon as its tile can do without it.
