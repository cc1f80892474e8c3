#!/bin/sh
# Crashes and restarts 5,000 computers in one building. The time may grow with the square of that
# number, which comes to a few seconds, but its cube would take minutes.
set -eu

awk 'BEGIN {
  for (c = 0; c < 5000; c++) everyone = everyone " c" c
  print "building b0:" everyone
  print "write c0 kiln hot\ncrash" everyone "\nrestart" everyone "\nread c0 kiln"
}' > scenario

timeout 60 "$PROGRAM" scenario > out || { echo "exit code $?, where 124 means too slow"; exit 1; }
grep -q 'both            found "hot"' out
