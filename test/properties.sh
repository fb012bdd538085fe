#!/bin/sh
# Runs a property table's optimized code at full size, on one core and on several. The benchmark
# fails on any wrong answer, and unless all three ways of asking give the same bits.
set -e

folder=$(mktemp -d)
trap 'rm -r "$folder"' EXIT

stet build bench/properties.stet -o "$folder/bench"
for cores in 1 4; do
  STET_CORES=$cores "$folder/bench" > "$folder/report"
  cat "$folder/report"
  grep -q 'all answers are right' "$folder/report"

  # The lookups are timed before and after the conversion, and this takes the slower.
  for call in look_up_all look_up_into convert_properties convert_plain; do
    milliseconds=$(awk -v call="$call" '$1 == call { print $2 }' "$folder/report" | sort -n | tail -1)
    test "$milliseconds" -lt 10000
  done
done
