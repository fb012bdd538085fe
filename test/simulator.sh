#!/bin/sh
# Runs the simulator's hundred million lookups, which fail on any wrong answer. Unlike `stet test`,
# this has several threads search one table at once.
set -e

folder=$(mktemp -d)
trap 'rm -r "$folder"' EXIT

stet build bench/simulator.stet -o "$folder/simulator"
STET_CORES=4 "$folder/simulator" > "$folder/report"
cat "$folder/report"
grep -q 'all answers are right' "$folder/report"

# On one core, only the overlap of its searches makes a batch faster than lone lookups. It's worth
# about three times, and this asks for one and a half. The calls take turns a thousand times, so a
# slow or busy machine slows them alike.
STET_CORES=1 "$folder/simulator" > "$folder/report"
cat "$folder/report"
nanoseconds_each() {
  awk -v kind="$1" -v millions="$2" '$1 == kind { print int($3 / millions) }' "$folder/report"
}

batched=$(nanoseconds_each large 90)
lone=$(nanoseconds_each single 1)
echo "a lookup takes $batched ns in a large call, and $lone ns alone"
test "$batched" -lt $((lone * 2 / 3))
