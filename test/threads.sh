#!/bin/sh
set -e

# The tests run parallel loops on one thread, so this is where real threads are tried. Every answer
# is audited, and has to be the same on any number of them.
work=$(mktemp -d)
trap 'rm -r "$work"' EXIT

for bench in main pension_office national_rate; do
  stet build "bench/$bench.stet" -o "$work/$bench"
  STET_CORES=1 "$work/$bench" 1000003 > "$work/one"
  for cores in 2 3 8; do
    STET_CORES=$cores "$work/$bench" 1000003 > "$work/several"
    cmp "$work/one" "$work/several"
  done
done

"$work/main" 20000000
