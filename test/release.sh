#!/bin/sh
# A new project that adds this package, as README.md says, can be released.
set -eu

package=$PWD
scratch=$(mktemp -d)
trap 'rm -rf "$scratch"' EXIT

cd "$scratch"
stet new app tool empty
cd app
stet add "$package" local/halfscreen

echo "Releasing README.md's example"
awk '/^```/ { inside = ($0 == "```stet"); next } inside' "$package/README.md" > src/main.stet
stet release
echo "1563648 bytes" > ../expected
out/main > ../printed
diff ../expected ../printed
