# Helpers for the scripts that play 5,000 computers. The time may grow with the square of that
# number, which comes to a few seconds, but its cube would take minutes.

# Prints a layout of c0 to c4999, dealt out among so many buildings, which are linked in a row.
print_layout() {
  awk -v buildings="$1" 'BEGIN {
    for (b = 0; b < buildings; b++) {
      line = "building b" b ":"
      for (c = b; c < 5000; c += buildings) line = line " c" c
      print line
      if (b > 0) print "link b" b - 1 " b" b
    }
  }'
}

# Prints the names of the computers from the first number to the second, upward or downward.
computers() {
  awk -v first="$1" -v last="$2" 'BEGIN {
    step = first < last ? 1 : -1
    for (c = first; c != last; c += step) printf "c%d ", c
    print "c" last
  }'
}

# Plays the steps on standard input, on a layout of so many buildings. The report goes to `out`.
play_in_time() {
  { print_layout "$1"; cat; } > scenario
  timeout 60 "$PROGRAM" scenario > out || {
    echo "$1 buildings: exit code $? (124 is too slow)"
    exit 1
  }
}
