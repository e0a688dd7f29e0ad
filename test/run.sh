#!/bin/sh
# Tests the output and exit codes of the built program, $PROGRAM. It runs in an empty folder.
set -eu
. "$(dirname "$0")/helpers.sh"

printf 'not a session' > junk
expect_exit 1 unpack junk > out 2> err
expect_text err 'rejected 13 bytes at offset 0'

expect_exit 2 unpack missing > out 2> err
expect_text err 'no such file or folder'

generate_large
expect_exit 0 bench large > out
expect_text out 'the unpackers agree on every frame'
expect_text out 'frames accepted  55,000'
grep -q '^table .*x faster' out || fail "the table-driven unpacker isn't faster: $(cat out)"

# The CSV is what the first version printed, a sample at a time, whatever the number of cores.
for cores in 1 3 8; do
  sum=$(STET_CORES=$cores "$PROGRAM" unpack large | cksum)
  [ "$sum" = "1812935951 658315036" ] || fail "the CSV on $cores cores has changed: $sum"
done

expect_exit 2 unpack large > /dev/full 2> err
expect_text err 'the disk is full'

: > empty
for session in empty junk; do
  expect_exit 2 bench "$session" > /dev/full 2> err
  expect_text err 'the disk is full'
done

# A rejection that can't be written is lost output too, but it costs none of the rest.
expect_exit 0 generate --frames 10 --out ten
{ cat ten; printf x; } > stray
without_timings() { grep -v '^plain \|^table \| spread ' out; }
for command in unpack summary bench; do
  expect_exit 1 "$command" stray > out 2> err
  without_timings > whole_output
  expect_exit 2 "$command" stray > out 2> /dev/full
  without_timings | cmp - whole_output
  expect_exit 2 "$command" stray > out 2>&-
  without_timings | cmp - whole_output
  expect_exit 0 "$command" ten > out 2> /dev/full
done

expect_closed_pipe unpack large

# Prints each frame of the session $1, with the file $2 after it.
interleave() {
  offset=0
  while [ "$offset" -lt "$(wc -c < "$1")" ]; do
    size=$(od -An -tu1 -j $((offset + 8)) -N 2 "$1" | awk '{ print 13 + $1 + 256 * $2 }')
    tail -c +$((offset + 1)) "$1" | head -c "$size"
    cat "$2"
    offset=$((offset + size))
  done
}

# The same 100 frames are timed, however many empty ones follow each.
expect_exit 0 generate --frames 100 --out busy
for case in 0:100 100:10,100 10000:1,000,100; do
  for _ in $(seq "${case%:*}"); do printf 'HUB1nY\020K\0\0\0P}'; done > gap
  interleave busy gap > quiet
  expect_exit 0 bench quiet > out
  expect_text out "frames accepted  ${case#*:}"
  grep -qx 'frames timed     100' out || fail "the wrong frames were timed: $(cat out)"
done

# Cutting 100 bytes out of the middle of a frame loses that frame, and the timestamps still rise.
generate_cut 400000
expect_exit 1 bench cut > out 2> err
expect_text out 'frames accepted  499'
expect_exit 1 unpack cut --plain > plain.csv 2> err
expect_exit 1 unpack cut > out 2> err
cmp out plain.csv
awk -F, 'NR > 2 && $1 <= last { print "line " NR " is out of order"; exit 1 } { last = $1 + 0 }' out

# A pipe reads like a file, and a rejection is reported between the rows on either side of it.
cat cut | expect_exit 1 unpack /dev/stdin > both 2>&1
grep -v rejected both | cmp - plain.csv
line=$(grep -n rejected both | cut -d: -f1)
offset=$(sed -n 's/.* at offset \([0-9]*\):.*/\1/p' both)
head -c "$offset" cut > before
expect_exit 0 unpack before > out
head -n $((line - 1)) both | cmp - out
