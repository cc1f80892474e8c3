#!/bin/sh
# Replaces 5,000 computers, in layouts of each shape. As in power_cut.sh, the time may grow with the
# square of that number, but not with its cube.
set -eu

# Takes the number of buildings, which are linked in a row. Half of the computers die, and then all
# are replaced, the dead first.
play() {
  awk -v buildings="$1" 'BEGIN {
    for (b = 0; b < buildings; b++) {
      line = "building b" b ":"
      for (c = b; c < 5000; c += buildings) line = line " c" c
      print line
      if (b > 0) print "link b" b - 1 " b" b
    }
    for (c = 0; c < 2500; c++) {
      dead = dead " c" c
      rest = rest " c" 2500 + c
    }
    print "write c0 kiln hot\ncrash" dead "\nreplace" dead rest "\nread c0 kiln"
  }' > scenario

  timeout 60 "$PROGRAM" scenario > out || { echo "$*: exit code $? (124 is too slow)"; exit 1; }
  grep -q 'both            found "hot"' out
}

for buildings in 5000 50 1; do play "$buildings"; done
