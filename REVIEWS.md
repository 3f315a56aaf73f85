# Reviews

## 2027-01-09, second review, of 17bfc18

**One bug found.** No wrong pixel, wrong refusal or panic was seen.

### Bug: a program that adds the package and draws can't be released
- **Input.** Make a project with `stet new app tool`, and remove its sample code and tests. In it, run `stet add PATH/TO/THIS/FOLDER local/halfscreen`, as README.md says. Put README.md's example in src/main.stet, and run `stet release`.
- **The right answer** is a released program. SPEC.md asks for "a package that other programs import", and `stet release` is how such a program is shipped.
- **What it did.** Nothing was built, and it ended with the line below. `stet prove` in that project fails on the same three.

  ```
  release: FAILED: 3 claims aren't proved (deps/local.halfscreen/band.stet:175, deps/local.halfscreen/grid.stet:155, deps/local.halfscreen/proofs/pixels.stet:83).
  ```
- A program whose only write is one `fill` fails in the same way. One that only makes a surface and prints `memory_bytes()` is released.
- It still fails with `--fresh --thorough`, after `stet prove deps`, and with this package's proofs/found/ copied into the program's. A run with nothing cached takes about two and a half minutes.
- These all pass, and so don't show it: `stet release` and `stet release demo/main.stet` in this folder, and `stet run`, `stet build` and `stet prove deps` in the program's. The example is also released if the package's sources are copied into its src/ and imported by path. So the fault may be partly the toolchain's.

### What else was tried
It was done from separate programs, and looks where the first review didn't.
- About 7 million random calls on surfaces of up to 1400 pixels a side, against a new full-color buffer, and against a twin whose pool never fills. The pool's size changed no pixel and no error. An opaque see-through picture always matched an ordinary one, and no write but a copy added more than 8 to a tile's error.
- The numbers in `OverflowFull`. For about 60,000 refusals the whole history was replayed, and the write fitted with just `needed` slots free, and not with one fewer.
- The SSE4 code, which old computers will run, and the `--min`, Wasm and JavaScript builds. Each gave the same answers as AVX-512 on the runs that they shared. SSE4 was reached by hiding AVX from a copy of the built program.
- Screens of real smooth text, in five DejaVu faces and sizes from FreeType, drawn and scrolled on white at limits of 8 and 24, and on a photograph at 16 and 24. At 24, each line was also selected with a tint. Nothing was refused.
- A soft pointer that's moved 2,000 times over text. The paper stays exact if what's under it is saved by `copy_rect`, but not if it's saved by `read_row` and drawn back.
- Resident memory, which grew by 4 KB while a surface of 4096 by 4096 filled its pool and was redrawn, scrolled and dimmed.
- Full-screen writes at four limits and two pool sizes. The slowest took 15 ms at 1024 by 768.

### For the owner to decide
These are besides the first review's six, and the worst is first. *Steep* and the surface are as they are there.

1. **Dragging a picture of few colors can round all of it.** Take the picture of 256 by 256 whose pixel (x, y) has red 85 × (x mod 4), green 85 × (y mod 4) and no blue, which is 16 colors. Draw it at (0, 0) on a background of 0x204060, and it's exact. Move it 5 right and 3 down, 40 times, filling what it uncovers with the background. Now all 65,536 pixels are off, by up to 8. The rounding starts in tiles that have a 17th color, and spreads. With nine colors it can too: one copy of steep in such a pattern took it from 60 wrong pixels to 59,775 in 60 moves, while with eight colors it stopped at 423. NOTES.md allows this for "a busy picture". But SPEC.md says that tiles with few enough colors are exact, and dithered wallpapers and pixel art are of this kind.
2. **Many old computers can't run it.** A built program needs a 64-bit processor, and on x86 it needs SSE4.2 and POPCNT. With those hidden from it, it stops at once with "this program needs SSE4.2 and POPCNT". That rules out a Core 2, a Pentium 4 and the early Atoms. It's the toolchain's limit, but README.md says only that "the program picks its instructions when it starts".
3. **At a limit of 4 or less, a few lines of smooth text use up the pool.** On white, at a limit of 0, write full lines of black DejaVu Sans Mono at 14 pixels. Nine lines fit, and glyphs are refused from the tenth on. Scrolling the page up a line is then refused too. A limit of 4 holds no more. So the ticket's paint program has little room for smooth text, even with an empty canvas.
4. **One layer of smooth text on a photograph needs the pool if it has several colors.** With no pool and a limit of 255, draw a photograph. In one tile, draw the smooth glyph [255, 128] in red, and then again in blue beside it. The second is refused. A screen of real text in eight colors took up to 116 of the 576 slots. This follows from the first review's sixth gap, but README.md says that a photograph "needs no pool, even with one layer of smooth text", and its test uses one color.

## 2027-01-09, of a1b5ff9

**No bug found.**

### What was tried
All of it was done from a separate program that added the package as README.md says.
- About 19 million random calls of every kind, against a full-color buffer written for this review. Surfaces were from 1 by 1 to 200 by 28, with any pool, and with limits from 0 to 255 that changed between writes. The input had junk top bytes, padded and huge strides, data with nothing after its last row, empty rectangles, sides of 2^56 and places at both ends of Int.
- After each call, the checks were the error bound, exact fills and text, tiles of few colors, tiles outside the write, and that a refusal changed nothing. They also covered `lowest`, reading part of a row, and that no slot was held longer than needed. Nothing failed or panicked. The AVX-512, AVX2 and development builds gave the same pixels and errors on the runs that they shared.
- 3,000 pictures with specks, each dragged 80 times while the limit changed. Far from the specks, smooth ones stayed within 2, and those that span under 48 values within 4.
- Fades at three limits and seven opacities, the memory of 14 screen sizes, and a screen of 16381 by 8189. Drawing, scrolling and dimming that one, and changing its limit twice, took 0.65 s in all.
- The README's example, the demo and bench/main.stet, which all run.

### For the owner to decide
README.md or NOTES.md allows each of these, but each could hurt a user. The worst is first. *Steep* is the picture of 8 by 8 whose pixel (x, y) has red 36x, green 36y and no blue, repeated where a larger one is needed. The surface is 1024 by 768 with the default limit and pool, unless it says otherwise.

1. **Raising the limit rounds an exact picture for good.** At a limit of 0, draw steep, which takes 1 of 576 slots. Set the limit to 24, and draw nothing. Pixel (0, 0) goes from 0x000000 to 0x080800, and going back to 0 is refused. So a visit to the desktop spoils a paint program's canvas, though nothing needed the slot. The ticket says that the call "draws nothing". This is the second open question in NOTES.md.
2. **One rounded tile anywhere stops the limit from coming down.** Draw steep once, as an icon, and a limit of 0 is refused. Put one smooth glyph on it, and so is 8. So the ticket's paint program or photo viewer can't start in a window on such a desktop, though the ticket says "up or down". This is the first open question in NOTES.md.
3. **A scroll can be refused though it would use no more of the pool.** At a limit of 0, draw steep at 160 by 160 at (0, 400), which takes 400 of 576 slots. Scrolling the whole screen up by 64 works. Scrolling it by 200 is refused, as needing 400 slots with 176 free, though it would end with the same 400 in use.
4. **A slow fade stalls on a sharp picture, and can be refused even at a limit of 255.** On a surface of 8 by 8 with that limit and no pool, draw steep, and tint it black at 8, 200 times. Each call succeeds, but pixel (7, 7) is still 0xF8F800, where its true color is 0x0F0F00. At an opacity of 4 the 40th tint is refused, though no pixel can pass 255. At the default limit, a cross-fade from a screen of steep by `draw_see_through` at 200 is refused at its third step.
5. **A tile of two colors isn't always exact.** Draw steep, and then a black and white checkerboard over it a row at a time. It shows 0x080808 and 0xF8F8F8. SPEC.md says that tiles with few enough colors are exact. README.md says to fill first.
6. **Two dots can be too many for a tile.** With no free slot, draw steep, and fill one pixel red. Filling the next one blue is refused, even at a limit of 255. Points of several colors that are plotted on a photograph use up the pool in this way.
