#!/bin/sh
# Replaces 5,000 computers, in layouts of each shape. Half of them die, and then all are replaced,
# the dead first.
set -eu
. "$(dirname "$0")/large_layout.sh"

for buildings in 5000 50 1; do
  play_in_time "$buildings" <<END
write c0 kiln hot
crash $(computers 0 2499)
replace $(computers 0 4999)
read c0 kiln
END
  grep -q 'both            found "hot"' out
done
