#!/bin/sh
# Stops 5,000 computers for good, a step at a time, in layouts of each shape. As in power_cut.sh,
# the time may grow with the square of that number, but not with its cube.
set -eu

# Takes the number of buildings, which are linked in a row, and the replacements that it takes to
# stop ghosts. Every computer dies, and then each is replaced on a line of its own.
play() {
  awk -v buildings="$1" 'BEGIN {
    for (b = 0; b < buildings; b++) {
      line = "building b" b ":"
      for (c = b; c < 5000; c += buildings) line = line " c" c
      print line
      if (b > 0) print "link b" b - 1 " b" b
    }
    for (c = 0; c < 5000; c++) everyone = everyone " c" c
    print "write c0 kiln hot\ncrash" everyone
    for (c = 0; c < 5000; c++) print "replace c" c
  }' > scenario

  timeout 60 "$PROGRAM" scenario > out || { echo "$*: exit code $? (124 is too slow)"; exit 1; }
  crash_line=$((2 * $1 + 1))
  tail -n 2 out > closing
  diff closing - <<END
with ghosts: stopped for good at line $((crash_line + $2)), and lost a confirmed write
plain majority: stopped for good at line $((crash_line + 2501)), and lost a confirmed write
END
}

play 5000 2501
play 50 26
play 1 1
