# Design
This page is for someone who changes the package.

## How a tile is stored
Each tile of 8 by 8 pixels takes 122 bytes, and uses the first of these forms that it fits.

| Form | What it holds |
|-|-|
| Solid | One color. |
| Palette | Up to 16 colors, exactly. |
| Gradient | A ramp of 16 levels for each of red, green and blue, fitted to the tile. Fills, solid text and flat patches keep their exact colors beside the ramps. |
| Overflow | The pixels as they are, with 112 bytes of them in a pool that by default has room for about one tile in 22. The slot is given back by the first write, or rise in the limit, after which the tile fits another form. |

A row of tiles is stored word by word, and not tile by tile, so that one vector decodes a row of pixels from 8 tiles at once. band.stet has the layout.

## Where things are
- halfscreen.stet has the calls. Each hands a `Source` (source.stet) to write.stet, which first asks rehearsal.stet whether the pool has room.
- A tile is drawn on as a `Block` (block.stet), which also keeps the account of its error, its `Wear`. A glyph (stroke.stet) and a see-through picture (layer.stet) are both blended by coat.stet.
- tile.stet chooses a tile's form, from palette.stet, gradient.stet and crowded.stet. grid.stet stores the tiles, and display.stet reads them back.
- For speed, some work is done on a strip of 8 tiles at once. strip.stet decodes one, shift.stet scrolls one and inkless.stet stores one. They keep its wear as packed_wear.stet says.

## Where the claims are
The claims about the calls are in halfscreen.stet. Beneath them, meaning.stet says what a tile's bytes mean, grid/meaning.stet what holds of all the tiles, dot.stet what a tile's record promises about a pixel, sketch.stet what one tile ought to become, and plan.stet what a whole write ought to do. screen.stet says what each call does to a full-color buffer. Those files, tally.stet and proofs/ are only for claims, and add nothing to a build.
