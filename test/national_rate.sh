#!/bin/sh
set -e

# A national rate for 50 million has to be right, and under 3 GB, on any number of threads.
work=$(mktemp -d)
trap 'rm -r "$work"' EXIT
stet build tests/programs/limited_districts.stet -o "$work/limited_districts"
for cores in 1 3 8; do
  STET_CORES=$cores "$work/limited_districts"
done

# Oddly shaped lists, in districts with tight limits, have to be paid rightly and alike too.
stet build tests/programs/odd.stet -o "$work/odd"
STET_CORES=1 "$work/odd" 100003 national > "$work/one"
STET_CORES=3 "$work/odd" 100003 national > "$work/several"
cmp "$work/one" "$work/several"
