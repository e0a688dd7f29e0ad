#!/bin/sh
# Times $PROGRAM on a session of 1 GB in which one frame in 10,000 is damaged, and checks its CSV
# against that of the first version, which printed one sample at a time.
set -eu

folder=$(mktemp -d)
trap 'rm -r "$folder"' EXIT
session=$folder/session

"$PROGRAM" generate --frames 560000 --out "$session"
for n in $(seq 56); do
  printf 'damaged' | dd of="$session" bs=1 seek=$((n * 17500000)) conv=notrunc 2> /dev/null
done

# Runs a command, which has to report damage, and prints its time and its peak memory.
measure() {
  code=0
  env time -q -f "$*: %e s, %U s of CPU, %M KB" "$PROGRAM" "$@" "$session" 2> "$folder/err" || code=$?
  tail -n 1 "$folder/err" >&2
  [ "$code" -eq 1 ]
}

measure bench
measure unpack > /dev/null
measure unpack --sensor light > /dev/null
measure unpack --hz 32768 > /dev/null
measure summary > /dev/null
measure summary --every 240000 > /dev/null  # A window has about 2,000 samples.
measure summary --every 1 > /dev/null
measure summary --every 1 --hz 32768 > /dev/null

echo 'With STET_CORES=256:' >&2
for command in bench unpack summary; do (export STET_CORES=256; measure "$command" > /dev/null); done

sum=$("$PROGRAM" unpack "$session" 2> /dev/null | cksum)
[ "$sum" = "4140447594 7008264598" ] || { echo "the CSV has changed: $sum"; exit 1; }
