#!/bin/sh
# Checks the summaries and choices of the built program, $PROGRAM, against what awk makes of the
# full CSV. It runs in an empty folder.
set -eu
. "$(dirname "$0")/helpers.sh"

# Summarizes rows and rejections in windows of $1 ticks. These values are small and finite, so a
# double holds their sum exactly, in units of 2^-24, and the mean is found by long division.
summarize() {
  awk -F, -v every="$1" '
    function mean(units, count,    divisor, rest, digit, millionths, place) {
      divisor = count * 16777216
      rest = units < 0 ? -units : units
      for (place = 0; place <= 6; place++) {
        digit = (rest - rest % divisor) / divisor
        millionths = 10 * millionths + digit
        rest = rest % divisor * 10
      }
      if (rest >= 5 * divisor) millionths++
      return sprintf("%s%d.%06d", units < 0 && millionths ? "-" : "", millionths / 1e6, millionths % 1e6)
    }
    function flush(    tag, s) {
      for (tag = 1; tag <= 8; tag++) {
        s = names[tag]
        if (count[s]) printf "%.0f,%s,%d,0,%s,%s,%s,%d\n", start, s, count[s], low[s], mean(sum[s], count[s]), high[s], seen[s]
        count[s] = sum[s] = 0
      }
    }
    BEGIN {
      split("accel_x accel_y accel_z pressure light battery temperature humidity", names, " ")
      print "start,sensor,count,nonfinite,min,mean,max,rejections"
    }
    /rejected/ { rejections++; next }
    NR > 1 {
      if ($1 - $1 % every != start) { flush(); start = $1 - $1 % every }
      if (!count[$2]++) low[$2] = high[$2] = $3
      if ($3 + 0 < low[$2] + 0) low[$2] = $3
      if ($3 + 0 > high[$2] + 0) high[$2] = $3

      # Every value here is a multiple of 1/64, though its text may have been rounded.
      sum[$2] += sprintf("%.0f", $3 * 64) * 262144
      seen[$2] = rejections
    }
    END { flush() }'
}

# Two frames are cut, and a stray byte follows the last.
generate_cut 200000 600100
echo >> cut
expect_exit 1 unpack cut > full 2>&1
grep rejected full > rejections
[ "$(wc -l < rejections)" = 3 ] || fail "expected three rejections: $(cat rejections)"

choice='--sensor humidity --sensor accel_x --from 7000001 --to 25000000'
awk -F, 'NR == 1 || /rejected/ || ($2 ~ /humidity|accel_x/ && $1 >= 7000001 && $1 < 25000000)' full > chosen
for cores in 1 3 8; do
  on_cores "$cores" 1 unpack cut $choice > out 2>&1
  cmp out chosen || fail "the chosen rows on $cores cores are wrong"
done

for every in 1 4096 9000000; do
  summarize "$every" < full > of_full
  summarize "$every" < chosen > of_chosen
  for cores in 1 3 8; do
    on_cores "$cores" 1 summary cut --every "$every" > out 2> err
    cmp out of_full && cmp err rejections || fail "--every $every on $cores cores is wrong"
    on_cores "$cores" 1 summary cut --every "$every" $choice > out 2> err
    cmp out of_chosen && cmp err rejections || fail "a choice by $every on $cores cores is wrong"
  done
done

# A pipe reads like a file, and with a row for each sample, rejections come where unpack has them.
cat cut | expect_exit 1 summary /dev/stdin --every 1 > out 2>&1
[ "$(grep -n rejected out | cut -d: -f1)" = "$(grep -n rejected full | cut -d: -f1)" ] \
  || fail "a rejection is out of place"
summarize 1 < full > of_full
grep -v rejected out | cmp - of_full

# A large session's summary is the same on any number of cores, and misses nothing.
generate_large
samples=$(($("$PROGRAM" unpack large | wc -l) - 1))
STET_CORES=1 "$PROGRAM" summary large --every 1000000 > one
STET_CORES=8 "$PROGRAM" summary large --every 1000000 | cmp - one
[ "$(awk -F, '{ n += $3 } END { print n }' one)" = "$samples" ] || fail "the counts don't add up"
[ "$("$PROGRAM" summary large --every 1 | wc -l)" = $((samples + 1)) ] || fail "rows are missing"

expect_exit 2 summary large > /dev/full 2> err
expect_text err 'the disk is full'

expect_closed_pipe summary large --every 1
