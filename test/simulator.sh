#!/bin/sh
# Runs the simulator's hundred million lookups, which fail on any wrong answer. Unlike `stet test`,
# this has several threads search one table at once.
set -e

folder=$(mktemp -d)
trap 'rm -r "$folder"' EXIT

stet build bench/simulator.stet -o "$folder/simulator"
STET_CORES=4 "$folder/simulator" > "$folder/report"
cat "$folder/report"
grep -q 'all answers are right' "$folder/report"
