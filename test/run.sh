#!/bin/sh
# Tests the output and exit codes of the built program, $PROGRAM. It runs in an empty folder.
set -eu

# Runs a command, saves what it prints in the files out and err, and checks its exit code.
expect_exit() {
  expected_code=$1
  shift
  code=0
  "$@" > out 2> err || code=$?
  if [ "$code" != "$expected_code" ]; then
    echo "$*: expected exit code $expected_code, but got $code: $(cat err)"
    exit 1
  fi
}

expect_text() {
  grep -qF -- "$2" "$1" || { echo "expected '$2' in $1, but got: $(cat "$1")"; exit 1; }
}

echo 'scan=a' > ours
printf '0 eth0 answer scan=a\n1000 eth0 query scan\n1001 eth0 query scan\n' > log
printf '1000 eth0 canceled scan=a asked 1000 heard 0\n1001 eth0 sent scan=a asked 1001\n' > expected
expect_exit 0 "$PROGRAM" replay ours log
diff expected out
cat log | expect_exit 0 "$PROGRAM" replay ours -
diff expected out

# A missing last line end changes no output, even if its warning can't be written.
printf 'scan=a' > cut
expect_exit 0 "$PROGRAM" replay cut log
diff expected out
expect_text err 'suppressor: cut: line 1: no line end, so the file may be cut off'
expect_exit 0 sh -c '"$PROGRAM" replay cut log 2> /dev/full'
diff expected out

expect_exit 1 "$PROGRAM" replay ours ours
expect_text err 'line 1: expected TIME'

expect_exit 2 "$PROGRAM" replay ours missing
expect_text err 'no such file or folder'

for command in replay summary; do
  expect_exit 3 sh -c '"$PROGRAM" "$1" ours log > /dev/full' sh $command
  expect_text err 'the output is incomplete'
done

expect_exit 0 "$PROGRAM" --help
expect_text out usage
