#!/bin/sh
# Crashes and restarts 5,000 computers, in layouts of each shape.
set -eu
. "$(dirname "$0")/large_layout.sh"

# Takes the number of buildings, and the first and the last computer to restart.
play() {
  echo "$1 buildings, restarting from c$2 to c$3"
  play_in_time "$1" <<END
write c0 kiln hot
crash $(computers 0 4999)
restart $(computers "$2" "$3")
read c0 kiln
END
  grep -q 'both            found "hot"' out
}

for buildings in 5000 50 2 1; do
  play "$buildings" 0 4999
  play "$buildings" 4999 0
done
