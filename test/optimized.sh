#!/bin/sh
# Runs the package's tests as optimized code, where a batch's comparisons are vectorized. The
# benchmarks only give that code ordinary numbers and one size of table.
set -e

stet test --optimized steamsearch.stet
stet test --optimized interpolation.stet
