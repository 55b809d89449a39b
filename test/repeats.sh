#!/bin/sh
set -e

# A roll of 50 million has to be paid or refused alike on any number of threads.
work=$(mktemp -d)
trap 'rm -r "$work"' EXIT
stet build bench/repeats.stet -o "$work/repeats"
for run in "1 scattered" "3 scattered" "8 scattered" "8 ascending" "8 descending" "8 high_bits"; do
  set -- $run
  STET_CORES=$1 "$work/repeats" 50000000 "$2" > "$work/outcomes"
  grep "^$2" test/repeats.expected | diff - "$work/outcomes"
done
