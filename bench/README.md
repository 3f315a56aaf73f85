# Speed
These are the best times on one core of a recent EPYC, so expect an old computer to take several times as long. SSE4.2 is the least that a program needs on x86, and it uses AVX2 or AVX-512 if it finds them when it starts.

bench/main.stet times each call on a 1920 by 1080 screen.

| Work | With AVX-512 | With AVX2 |
|-|-|-|
| Read every row of text, or of a photograph | 0.1 to 0.2 ms | 0.25 to 0.4 ms |
| Read every row, if all the tiles are in the pool | 0.9 ms | 1 ms |
| Read every row, if each tile has 8 flat patches in noise | 2.8 ms | 2.9 ms |
| Fill the screen | 0.01 ms | 0.01 ms |
| Draw a photograph | 0.5 ms | 1 ms |
| Draw an 8 by 16 bitmap glyph | 0.15 µs | 0.17 µs |
| The same, if it's smooth or on a photograph | 0.3 to 0.4 µs | 0.45 µs |
| Scroll text by a multiple of 8 pixels | 0.07 ms | 0.07 ms |
| Scroll text by any other distance | 1 ms | 1.6 ms |

A tint takes no longer than a smooth glyph that blends as many pixels. A see-through picture with soft edges takes up to 1.4 times as long as a smooth glyph of its shape on a photograph, and up to about twice as long on a plain background or text. A wholly opaque one can take four or five times as long as a glyph that's solid all over, which has only one color to store.

On that screen, lowering the error limit takes under 0.1 ms, and raising it takes up to about 2 ms, if all the tiles are in the pool.

bench/desktop/main.stet runs a busy desktop of 1366 by 768, and reads every row after each frame. A round of 100 frames takes 32 ms with AVX-512, 49 ms with AVX2, and 260 ms with only SSE4. To run 100 rounds, use `stet build bench/desktop/main.stet -o tmp/desktop && tmp/desktop 100`.
