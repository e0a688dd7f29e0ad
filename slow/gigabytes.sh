#!/bin/sh
# Runs a session of 3 GB, in which the time passes 2^36 ticks, through the built program, $PROGRAM.
# It takes about a minute.
set -eu

folder=$(mktemp -d)
trap 'rm -r "$folder"' EXIT

"$PROGRAM" generate --frames 1700000 --out "$folder/session"
"$PROGRAM" bench "$folder/session" > "$folder/report"
cat "$folder/report"
grep -q 'frames accepted  1,700,000' "$folder/report"

# The CSV has a heading, and then a row for each sample that the bench counted.
samples=$(sed -n 's/^samples *//p' "$folder/report" | tr -d ,)
rows=$("$PROGRAM" unpack "$folder/session" | wc -l)
[ "$rows" -eq $((samples + 1)) ]

# A summary's counts add up to the same number.
counted=$("$PROGRAM" summary "$folder/session" --every 1000000 | awk -F, '{ n += $3 } END { print n }')
[ "$counted" -eq "$samples" ]
