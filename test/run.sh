#!/bin/sh
# Tests the output and exit codes of the built program, $PROGRAM. It runs in an empty folder.
set -eu

# Runs a command, saves what it prints in the files out and err, and checks its exit code.
expect_exit() {
  expected_code=$1
  shift
  code=0
  "$@" > out 2> err || code=$?
  if [ "$code" != "$expected_code" ]; then
    echo "$*: expected exit code $expected_code, but got $code: $(cat err)"
    exit 1
  fi
}

expect_text() {
  grep -qF -- "$2" "$1" || { echo "expected '$2' in $1, but got: $(cat "$1")"; exit 1; }
}

cat > scenario <<'END'
building west: a b c
crash b c
write a kiln 1450 C
END
expect_exit 0 "$PROGRAM" scenario
expect_text out 'with ghosts     confirmed by 1 copy and 2 ghosts'
expect_text out 'plain majority  refused: 1 vote, 2 needed'

mv out from_file
expect_exit 0 "$PROGRAM" < scenario
diff from_file out

expect_exit 0 "$PROGRAM" --sweep scenario
expect_text out 'ghosts, read 1 write 3       1      0'
expect_exit 3 sh -c '"$PROGRAM" --sweep scenario > /dev/full'

echo 'crash z' >> scenario
expect_exit 1 "$PROGRAM" scenario
expect_text err "line 4: there's no computer named z"

expect_exit 2 "$PROGRAM" missing
expect_text err 'no such file or folder'

expect_exit 0 "$PROGRAM" --help
expect_text out usage
expect_text out --sweep
expect_text out 'quorums read R write W'
expect_text out 'replace COMPUTER...'

expect_exit 0 "$PROGRAM" "$(dirname "$0")/../examples/foundry.txt"
expect_text out 'writes             1                 1                 0        1'
expect_text out 'reads              2                 0                 1        1'
