#!/bin/sh
# A project that adds this package as README.md says can be released, whichever calls it makes.
set -eu

package=$PWD
every_call=$package/tests/every_call.stet
scratch=$(mktemp -d)
trap 'rm -rf "$scratch"' EXIT

fail() {
  echo "$1"
  exit 1
}

# Releases src/main.stet, which then has to print what's in ../expected.
check_release() {
  stet release
  out/main > ../printed
  diff ../expected ../printed

  # What a release has to prove depends on the program, so it can only be sure to pass for every
  # program if that's none of the package's claims.
  grep -q '^claims: .*not proved here, because they all belong to packages' out/main.report ||
    fail "The release proved claims of the package. Does a pub function have a proved require?"
}

# Prints README.md's block of code in this language.
readme_block() {
  awk -v fence='```'"$1" '/^```/ { inside = ($0 == fence); next } inside' "$package/README.md"
}

calls=$(stet doc halfscreen.stet --quiet | sed -n 's/^pub fn \([A-Za-z_.]*\)(.*/\1/p')
[ -n "$calls" ] || fail "Couldn't list the package's calls."
for call in $calls; do
  grep -qF -e "$call(" -e "screen.${call#Surface.}(" "$every_call" ||
    fail "every_call.stet doesn't call $call."
done

cd "$scratch"
stet new app tool empty
cd app
stet add "$package" local/halfscreen

echo "Releasing a program that makes every call"
sed 's|^import halfscreen|import local/halfscreen|' "$every_call" > src/main.stet
stet run > ../expected
check_release

echo "Releasing README.md's example"
readme_block stet > src/main.stet
readme_block text > ../expected
check_release
