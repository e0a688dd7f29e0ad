#!/bin/sh
# Tests the output and exit codes of the built program, $PROGRAM. It runs in an empty folder.
set -eu

# Runs a command, saves what it prints in the files out and err, and checks its exit code.
expect_exit() {
  expected_code=$1
  shift
  code=0
  "$@" > out 2> err || code=$?
  if [ "$code" != "$expected_code" ]; then
    echo "$*: expected exit code $expected_code, but got $code: $(cat err)"
    exit 1
  fi
}

expect_text() {
  grep -qF -- "$2" "$1" || { echo "expected '$2' in $1, but got: $(cat "$1")"; exit 1; }
}

printf 'not a session' > junk
expect_exit 1 "$PROGRAM" unpack junk
expect_text err 'rejected 13 bytes at offset 0'

expect_exit 2 "$PROGRAM" unpack missing
expect_text err 'no such file or folder'

# This session has about 100 MB, so it's far larger than any buffer.
expect_exit 0 "$PROGRAM" generate --frames 55000 --out large
expect_exit 0 "$PROGRAM" bench large
expect_text out 'the unpackers agree on every frame'
expect_text out 'frames accepted  55,000'
grep -q '^table .*x faster' out || { echo "the table-driven unpacker isn't faster: $(cat out)"; exit 1; }

# The CSV is what the first version printed, a sample at a time, whatever the number of cores.
for cores in 1 3 8; do
  sum=$(STET_CORES=$cores "$PROGRAM" unpack large | cksum)
  [ "$sum" = "1812935951 658315036" ] || { echo "the CSV on $cores cores has changed: $sum"; exit 1; }
done

expect_exit 2 sh -c '"$PROGRAM" unpack large > /dev/full'
expect_text err 'the disk is full'

: > empty
for session in empty junk; do
  expect_exit 2 sh -c '"$PROGRAM" bench "$0" > /dev/full' "$session"
  expect_text err 'the disk is full'
done

# A rejection that can't be written is lost output too, but it costs none of the rest.
expect_exit 0 "$PROGRAM" generate --frames 10 --out ten
{ cat ten; printf x; } > stray
for command in unpack summary bench; do
  expect_exit 1 "$PROGRAM" "$command" stray
  grep -v '^plain \|^table \| spread ' out > whole_output
  for nowhere in '2> /dev/full' '2>&-'; do
    expect_exit 2 sh -c "\"\$PROGRAM\" $command stray $nowhere"
    grep -v '^plain \|^table \| spread ' out | cmp - whole_output
  done
  expect_exit 0 sh -c '"$PROGRAM" "$0" ten 2> /dev/full' "$command"
done

{ "$PROGRAM" unpack large || echo $? > code; } | head -n 1 > /dev/null
[ "$(cat code)" = 141 ] || { echo "a closed pipe gave exit code $(cat code)"; exit 1; }

# Prints each frame of the session $1, with the file $2 after it.
interleave() {
  offset=0
  while [ "$offset" -lt "$(wc -c < "$1")" ]; do
    size=$(od -An -tu1 -j $((offset + 8)) -N 2 "$1" | awk '{ print 13 + $1 + 256 * $2 }')
    tail -c +$((offset + 1)) "$1" | head -c "$size"
    cat "$2"
    offset=$((offset + size))
  done
}

# The same 100 frames are timed, however many empty ones follow each.
expect_exit 0 "$PROGRAM" generate --frames 100 --out busy
for case in 0:100 100:10,100 10000:1,000,100; do
  for _ in $(seq "${case%:*}"); do printf 'HUB1nY\020K\0\0\0P}'; done > gap
  interleave busy gap > quiet
  expect_exit 0 "$PROGRAM" bench quiet
  expect_text out "frames accepted  ${case#*:}"
  grep -qx 'frames timed     100' out || { echo "the wrong frames were timed: $(cat out)"; exit 1; }
done

# Cutting 100 bytes out of the middle of a frame loses that frame, and the timestamps still rise.
expect_exit 0 "$PROGRAM" generate --frames 500 --out whole
{ head -c 400000 whole; tail -c +400101 whole; } > cut
expect_exit 1 "$PROGRAM" bench cut
expect_text out 'frames accepted  499'
expect_exit 1 "$PROGRAM" unpack cut --plain
mv out plain.csv
expect_exit 1 "$PROGRAM" unpack cut
cmp out plain.csv
awk -F, 'NR > 2 && $1 <= last { print "line " NR " is out of order"; exit 1 } { last = $1 + 0 }' out

# A pipe reads like a file, and a rejection is reported between the rows on either side of it.
cat cut | "$PROGRAM" unpack /dev/stdin > both 2>&1 || [ $? = 1 ]
grep -v rejected both | cmp - plain.csv
line=$(grep -n rejected both | cut -d: -f1)
offset=$(sed -n 's/.* at offset \([0-9]*\):.*/\1/p' both)
head -c "$offset" cut > before
expect_exit 0 "$PROGRAM" unpack before
head -n $((line - 1)) both | cmp - out
