#!/bin/sh
# Runs a plain table's optimized code at full size. The benchmark fails on any wrong answer.
set -e

folder=$(mktemp -d)
trap 'rm -r "$folder"' EXIT

stet build bench/plain.stet -o "$folder/bench"
"$folder/bench" 10000000 > "$folder/report"
cat "$folder/report"
grep -q 'all answers agree' "$folder/report"

# The spec asks for seconds.
milliseconds=$(awk '$1 == "locate_all" { print $2 }' "$folder/report")
test "$milliseconds" -lt 10000

# The benchmark refuses what isn't a size. The last three are just past a Size, the largest Int, and
# just past that.
for size in many -1 0 72057594037927937 9223372036854775807 9223372036854775808; do
  code=0
  "$folder/bench" "$size" 2> "$folder/refusal" || code=$?
  cat "$folder/refusal"
  test "$code" -eq 1
  grep -q 'has to be a number of keys' "$folder/refusal"
done
