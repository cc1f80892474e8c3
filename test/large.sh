#!/bin/sh
# Plays a long scenario on 300 computers, in a ring of 30 buildings. In each pass two thirds of the
# computers die, which only a write with ghosts survives, and then they restart for a read.
set -eu

awk 'BEGIN {
  for (b = 0; b < 30; b++) {
    line = "building b" b ":"
    for (s = 0; s < 10; s++) line = line " c" b "-" s
    print line
    for (s = 0; s < (b < 20 ? 7 : 6); s++) victims = victims " c" b "-" s
  }
  for (b = 0; b < 30; b++) print "link b" b " b" (b + 1) % 30
  for (pass = 0; pass < 50; pass++) {
    print "crash" victims
    for (i = 0; i < 100; i++) print "write c" i % 30 "-9 f" i % 10 " plan " pass "." i
    print "restart" victims
    print "read c0-0 f9"
  }
}' > scenario

"$PROGRAM" scenario > out
test "$(grep -c 'with ghosts     confirmed by 100 copies and 200 ghosts' out)" = 5000
test "$(grep -c 'with ghosts     found "plan [0-9]*\.99"' out)" = 50
grep -q 'with ghosts     found "plan 49.99"' out
grep -q '^writes  *0  *5000  *0  *0$' out
grep -q '^reads  *50  *0  *0  *0$' out

# With the largest write quorum, each of those writes needs every ghost, and marks 100 copies.
awk '{ print } NR == 30 { print "quorums read 1 write 300" }' scenario > chosen
"$PROGRAM" chosen > out
grep -q '^writes  *0  *5000  *0  *0$' out
grep -q '^reads  *50  *0  *0  *0$' out

# A sweep plays the scenario 151 times, so it gets only the layout and the first two passes.
head -n 266 scenario | "$PROGRAM" --sweep > out
test "$(grep -c '^ghosts, read [0-9]* write [0-9]*  *200  *2$' out)" = 150
grep -q '^plain majority  *0  *2$' out
grep -q '^out of  *200  *2$' out
