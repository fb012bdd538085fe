#!/bin/sh
# Runs the optimized code at the spec's full size. The benchmark fails on any wrong answer.
set -e

folder=$(mktemp -d)
trap 'rm -r "$folder"' EXIT

stet build bench/main.stet -o "$folder/bench"
"$folder/bench" 10000000 > "$folder/report"
cat "$folder/report"
grep -q 'all answers agree' "$folder/report"

# The spec asks for seconds.
milliseconds=$(awk '$1 == "locate_all" { print $2 }' "$folder/report")
test "$milliseconds" -lt 10000
