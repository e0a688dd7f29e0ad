#!/bin/sh
# Checks that no STET_CORES makes the built program, $PROGRAM, crawl. It runs in an empty folder.
set -eu
. "$(dirname "$0")/helpers.sh"

# Prints the hundredths of a second of CPU that a command takes. Unlike the time on the clock, that
# doesn't depend much on how busy the machine is.
cpu_time() {
  STET_CORES=$1 env time -o used -f '%U %S' timeout 60 "$PROGRAM" "$2" large > /dev/null \
    || fail "$2 on $1 cores failed, or took over a minute"
  awk '{ printf "%d", 100 * ($1 + $2) }' used
}

generate_large
for command in unpack summary bench; do
  limit=$((4 * $(cpu_time 1 "$command") + 100))
  for cores in 5 32 128 256; do
    used=$(cpu_time "$cores" "$command")
    [ "$used" -le "$limit" ] || fail "$command on $cores cores took $used, not $limit"
  done
done
