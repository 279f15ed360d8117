#!/bin/sh
# Tests the output and exit codes of the built program, $PROGRAM. It runs in an empty folder.
set -eu

# Runs a command, saves what it prints in the files out and err, and checks its exit code.
expect_exit() {
  expected_code=$1
  shift
  code=0
  "$@" > out 2> err || code=$?
  if [ "$code" != "$expected_code" ]; then
    echo "$*: expected exit code $expected_code, but got $code: $(cat err)"
    exit 1
  fi
}

expect_text() {
  grep -qF -- "$2" "$1" || { echo "expected '$2' in $1, but got: $(cat "$1")"; exit 1; }
}

echo '0,0 4,1 1,3' > wedge

# This is the largest search.
expect_exit 0 "$PROGRAM" wedge pmm red gold teal navy -o swatches
expect_text out 'pmm has 51 schemes with 4 colors.'
[ "$(ls swatches | wc -l)" -eq 51 ]
python3 -c 'import sys, xml.dom.minidom as xml; [xml.parse(f) for f in sys.argv[1:]]' swatches/*

expect_exit 0 "$PROGRAM" wedge p4 red gold teal -o nothing
expect_text out 'No scheme exists for p4 with 3 colors.'
[ ! -e nothing ]

# A traced outline can have very many corners.
awk 'BEGIN {
  for (i = 0; i < 200000; i++) {
    angle = i / 200000 * 6.2832
    print cos(angle) * (3 + sin(5 * angle)) "," sin(angle) * (3 + sin(5 * angle))
  }
}' > flower
expect_exit 0 "$PROGRAM" flower p3 red gold teal -o flowers
expect_text flowers/p3-3-colors-04.svg '</svg>'
expect_text out 'The motif is symmetric'

# An outline is only found to be empty once all of it has been searched.
awk '{ print; seen[NR] = $0 } END { for (i = NR; i > 0; i--) print seen[i] }' flower > retraced
expect_exit 2 "$PROGRAM" retraced p3 red gold teal -o nothing
expect_text err 'encloses nothing'
[ ! -e nothing ]

# The smallest motif on the largest sheet has the most copies.
expect_exit 0 "$PROGRAM" flower p3 red gold teal --print 4 --size 10 --sheet 2000x2000 -o flowers
expect_text flowers/p3-3-colors-04-sheet.svg 'width="2000mm" height="2000mm"'
expect_exit 0 "$PROGRAM" wedge p6m red gold --print 1 --size 10 --roller 100 --sheet 2000x2000 -o prints
[ "$(ls prints | wc -l)" -eq 2 ]
python3 -c 'import sys, xml.etree.ElementTree as xml; [xml.parse(f) for f in sys.argv[1:]]' prints/*

# The same prints on a named paper, which the shell passes as one argument.
expect_exit 0 "$PROGRAM" wedge p6m red gold --print 1 --size 10 --roller 100 --sheet 2000x2000 \
  --paper 'rgb(20 30 70)' -o night
for kind in repeat sheet; do
  sed 's/#fbf6ea/#141e46/' "prints/p6m-2-colors-01-$kind.svg" | cmp - "night/p6m-2-colors-01-$kind.svg"
done

# An old sheet is listed even if it's a link to somewhere that the program may not look.
mkdir linked
ln -s ../prints/p6m-2-colors-01-sheet.svg linked/
expect_exit 0 "$PROGRAM" wedge p6m red gold --print 1 --size 40 -o linked
expect_text out 'from an earlier run'
[ ! -s err ]

# Standard output is a full disk, and then a pipe that nobody reads.
expect_exit 101 sh -c '"$0" "$@" > /dev/full' "$PROGRAM" wedge p1 red gold -o unlisted
expect_text unlisted/p1-2-colors-03.svg '</svg>'
expect_exit 141 python3 -c '
import os, sys
reader, writer = os.pipe()
os.close(reader)
os.dup2(writer, 1)
os.execv(sys.argv[1], sys.argv[1:])
' "$PROGRAM" wedge p1 red gold -o unread
expect_text unread/p1-2-colors-03.svg '</svg>'

# The runtime adds no line of its own about its limits.
expect_exit 3 "$PROGRAM" wedge p1 red gold -o a/../b
[ "$(cat err)" = "trade-places: a/../b: the folder can't be found" ]
[ ! -e a ]
[ ! -e b ]

expect_exit 2 "$PROGRAM" wedge p5 red gold -o swatches
expect_text err 'p4g'

expect_exit 0 "$PROGRAM" --help
expect_text out usage
expect_text out '--paper COLOR'
