#!/bin/sh
# Stops 5,000 computers for good, a step at a time, in layouts of each shape.
set -eu
. "$(dirname "$0")/large_layout.sh"

# Takes the number of buildings, and the replacements that it takes to stop ghosts. Every computer
# dies, and then each is replaced on a line of its own.
play() {
  play_in_time "$1" <<END
write c0 kiln hot
crash $(computers 0 4999)
$(printf 'replace %s\n' $(computers 0 4999))
END
  crash_line=$((2 * $1 + 1))
  tail -n 2 out > closing
  diff closing - <<END
with ghosts: stopped for good at line $((crash_line + $2)), and lost a confirmed write
plain majority: stopped for good at line $((crash_line + 2501)), and lost a confirmed write
END
}

play 5000 2501
play 50 26
play 1 1
