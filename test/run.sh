#!/bin/sh
# Tests the output and exit codes of the built program, $PROGRAM. It runs in an empty folder.
set -eu

# Runs a command, saves what it prints in the files out and err, and checks its exit code.
expect_exit() {
  expected_code=$1
  shift
  code=0
  "$@" > out 2> err || code=$?
  if [ "$code" != "$expected_code" ]; then
    echo "$*: expected exit code $expected_code, but got $code: $(cat err)"
    exit 1
  fi
}

expect_text() {
  grep -qF -- "$2" "$1" || { echo "expected '$2' in $1, but got: $(cat "$1")"; exit 1; }
}

examples=$(dirname "$0")/../examples
draw() { "$PROGRAM" "$examples/harbor-mill.deal" --braille "$examples/english.table" "$@"; }

expect_exit 0 draw --out pages
expect_text out 'hm Harbor Mill'
expect_text out 'Saved 5 pages in pages.'
test "$(echo pages/*)" = \
  "pages/key-1.svg pages/key-2.svg pages/key-3.svg pages/sheet-1.svg pages/sheet-2.svg"

# The same deal gives the same pages, and they replace those for another paper.
expect_exit 0 draw --out again --paper a4
expect_exit 0 draw --out again/
diff -r pages again

# Runs the command in a section of README.md, which has to print the passages that are shown there.
# Each passage is named by its first line.
expect_as_shown() {
  sed -n "/^## $1\$/,/^## /p" "$examples/../README.md" > section
  shift
  expect_exit 0 "$PROGRAM" $(sed -n 's|^    tmp/main ||p' section)
  for start in "$@"; do
    sed -n "/^    $start\$/,/^\$/s/^    //p" section > shown
    test -s shown
    sed -n "/^$start\$/,/^\$/p" out | grep . | diff shown -
  done
}

ln -s "$examples" examples

# Its first section shows the whole of a deal, the commands, and all that the last of them prints.
expect_as_shown 'A first deal'
sed -n 's/^    //p' section > shown
{ cat examples/sale.deal; grep -E '^(stet|tmp/main) ' shown; cat out; } | grep . | diff shown -
test "$(echo pages/*)" = "pages/key-1.svg pages/sheet-1.svg"

expect_as_shown 'Comparing drafts' changes obligations
expect_as_shown 'Renaming a party' changes parties

# These folders have other things in them, even if one is named like a page.
expect_exit 3 draw --out .
expect_text err "isn't a page"
mkdir -p mine/key-1.svg
expect_exit 3 draw --out mine
test -d mine/key-1.svg

expect_exit 2 "$PROGRAM" missing --braille missing --out pages
expect_text err 'no such file or folder'

expect_exit 0 "$PROGRAM" --help
expect_text out usage
