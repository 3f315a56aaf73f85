# Reviews

## 2027-01-09, of a1b5ff9

**No bug found.**

### What was tried
All of it was done from a separate program that added the package as README.md says.
- About 19 million random calls of every kind, against a full-color buffer written for this review. Surfaces were from 1 by 1 to 200 by 28, with any pool, and with limits from 0 to 255 that changed between writes. The input had junk top bytes, padded and huge strides, data with nothing after its last row, empty rectangles, sides of 2^56 and places at both ends of Int.
- After each call, the checks were the error bound, exact fills and text, tiles of few colors, tiles outside the write, and that a refusal changed nothing. They also covered `lowest`, reading part of a row, and that no slot was held longer than needed. Nothing failed or panicked. The AVX-512, AVX2 and development builds gave the same pixels and errors on the runs that they shared.
- 3,000 pictures with specks, each dragged 80 times while the limit changed. Far from the specks, smooth ones stayed within 2, and those that span under 48 values within 4.
- Fades at three limits and seven opacities, the memory of 14 screen sizes, and a screen of 16381 by 8189. Drawing, scrolling and dimming that one, and changing its limit twice, took 0.65 s in all.
- The README's example, the demo and bench/main.stet, which all run.

### For the owner to decide
README.md or NOTES.md allows each of these, but each could hurt a user. The worst is first. *Steep* is the picture of 8 by 8 whose pixel (x, y) has red 36x, green 36y and no blue, repeated where a larger one is needed. The surface is 1024 by 768 with the default limit and pool, unless it says otherwise.

1. **Raising the limit rounds an exact picture for good.** At a limit of 0, draw steep, which takes 1 of 576 slots. Set the limit to 24, and draw nothing. Pixel (0, 0) goes from 0x000000 to 0x080800, and going back to 0 is refused. So a visit to the desktop spoils a paint program's canvas, though nothing needed the slot. The ticket says that the call "draws nothing". This is the second open question in NOTES.md.
2. **One rounded tile anywhere stops the limit from coming down.** Draw steep once, as an icon, and a limit of 0 is refused. Put one smooth glyph on it, and so is 8. So the ticket's paint program or photo viewer can't start in a window on such a desktop, though the ticket says "up or down". This is the first open question in NOTES.md.
3. **A scroll can be refused though it would use no more of the pool.** At a limit of 0, draw steep at 160 by 160 at (0, 400), which takes 400 of 576 slots. Scrolling the whole screen up by 64 works. Scrolling it by 200 is refused, as needing 400 slots with 176 free, though it would end with the same 400 in use.
4. **A slow fade stalls on a sharp picture, and can be refused even at a limit of 255.** On a surface of 8 by 8 with that limit and no pool, draw steep, and tint it black at 8, 200 times. Each call succeeds, but pixel (7, 7) is still 0xF8F800, where its true color is 0x0F0F00. At an opacity of 4 the 40th tint is refused, though no pixel can pass 255. At the default limit, a cross-fade from a screen of steep by `draw_see_through` at 200 is refused at its third step.
5. **A tile of two colors isn't always exact.** Draw steep, and then a black and white checkerboard over it a row at a time. It shows 0x080808 and 0xF8F8F8. SPEC.md says that tiles with few enough colors are exact. README.md says to fill first.
6. **Two dots can be too many for a tile.** With no free slot, draw steep, and fill one pixel red. Filling the next one blue is refused, even at a limit of 255. Points of several colors that are plotted on a photograph use up the pool in this way.
