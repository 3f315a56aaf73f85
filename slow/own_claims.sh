#!/bin/sh
# A program can be released though its own claims rest on the package's. Its release then has to
# find the package's proofs again, without proofs/found/, which takes some minutes.
#
# Run this from the package's folder, after a change to the proofs.
set -eu

package=$PWD
scratch=$(mktemp -d)
trap 'rm -rf "$scratch"' EXIT

cd "$scratch"
stet new app tool empty
cd app
stet add "$package" local/halfscreen

cat > src/main.stet <<'PROGRAM'
import local/halfscreen { Glyph, Picture, Rect, Surface }

fn draw(edit screen: Surface, call: Int, bounds: Rect, picture: Picture, glyph: Glyph) {
  claim if fails { identical(screen, old screen) }

  match call {
    0 => screen.fill(bounds, 0xff_ffff)
    1 => screen.draw_picture(0, 0, picture)
    2 => screen.draw_see_through(0, 0, picture)
    3 => screen.copy_rect(bounds, 1, 1)
    4 => screen.draw_glyph(0, 0, glyph, 0)
    5 => screen.tint(bounds, 0, 128)
    else => screen.set_error_limit(255)
  }
}

fn corner_is_within_limit(screen: Surface) -> Bool {
  claim result

  (screen.error_at(0, 0) else 0) <= screen.error_limit
}

fn shows_one_corner(screen: Surface) -> Bool {
  require screen.width() > 0, screen.height() > 0
  claim result

  var row = [u32(0)]
  screen.read_row(0, edit row)
  screen.pixel(0, 0) == row[0]
}

fn main() {
  var screen = Surface(64, 64)
  bounds = Rect { x: 0, y: 0, width: 9, height: 9 }
  for call in 0..7 {
    draw(edit screen, call, bounds, Picture([0x8012_3456], 1, 1), Glyph.smooth([128], 1, 1))
  }

  Console.print("{corner_is_within_limit(screen) and shows_one_corner(screen)}")
}
PROGRAM

stet release
test "$(out/main)" = true
