#!/bin/sh
# Checks the times in seconds of the built program, $PROGRAM, against what awk makes of its times
# in ticks. It runs in an empty folder.
set -eu
. "$(dirname "$0")/helpers.sh"

# Divides each row's first column by $1, to $2 places, by long division. A double holds each of
# these numbers exactly.
in_seconds() {
  awk -F, -v OFS=, -v rate="$1" -v places="$2" '
    NR > 1 && !/rejected/ {
      rest = $1 % rate
      digits = ($1 - rest) / rate
      for (place = 0; place < places; place++) {
        rest *= 10
        digits = 10 * digits + (rest - rest % rate) / rate
        rest %= rate
      }
      if (2 * rest >= rate) digits++
      fraction = digits % 10 ^ places
      $1 = sprintf("%.0f.%0" places "d", (digits - fraction) / 10 ^ places, fraction)
    }
    { print }'
}

# Takes a rate, the places that it should give, and a command on a session that has damage.
expect_seconds() {
  rate=$1 places=$2
  shift 2
  expect_exit 1 "$@" > ticks 2>&1
  in_seconds "$rate" "$places" < ticks > expected
  for cores in 1 3 8; do
    on_cores "$cores" 1 "$@" --hz "$rate" > out 2>&1
    cmp out expected || fail "$* --hz $rate on $cores cores is wrong"
  done
}

generate_cut 400000
for case in 3:6 32768:6 1000000:6 8000000:7 100000000:8; do
  expect_seconds "${case%:*}" "${case#*:}" unpack cut
  awk -F, '/^[0-9]/ { if ($1 + 0 <= last) exit 1; last = $1 + 0 }' out \
    || fail "the times at ${case%:*} Hz don't rise"
done

expect_seconds 32768 6 unpack cut --sensor humidity --from 7000001 --to 25000000
expect_seconds 32768 6 summary cut --every 4000
expect_seconds 48000000 8 summary cut --every 1
expect_seconds 48000000 6 summary cut --every 48

# Only a large session's first column changes, and its last times haven't drifted.
generate_large
sum=$("$PROGRAM" unpack large | cut -d, -f2- | cksum)
[ "$("$PROGRAM" unpack large --hz 32768 | cut -d, -f2- | cksum)" = "$sum" ] \
  || fail "the other columns have changed"

"$PROGRAM" unpack large | tail -n 1001 | in_seconds 32768 6 | tail -n 1000 > expected
"$PROGRAM" unpack large --hz 32768 | tail -n 1000 | cmp - expected
