#!/bin/sh
# Crashes and restarts 5,000 computers, in layouts of each shape. The time may grow with the square
# of that number, which comes to a few seconds, but its cube would take minutes.
set -eu

# Takes the number of buildings, which are linked in a row, and the order of the restarts.
play() {
  awk -v buildings="$1" -v order="$2" 'BEGIN {
    for (b = 0; b < buildings; b++) {
      line = "building b" b ":"
      for (c = b; c < 5000; c += buildings) line = line " c" c
      print line
      if (b > 0) print "link b" b - 1 " b" b
    }
    for (c = 0; c < 5000; c++) {
      forward = forward " c" c
      backward = backward " c" 4999 - c
    }
    print "write c0 kiln hot\ncrash" forward
    print "restart" (order == "forward" ? forward : backward) "\nread c0 kiln"
  }' > scenario

  timeout 60 "$PROGRAM" scenario > out || { echo "$*: exit code $? (124 is too slow)"; exit 1; }
  grep -q 'both            found "hot"' out
}

for buildings in 5000 50 2 1; do
  play "$buildings" forward
  play "$buildings" backward
done
