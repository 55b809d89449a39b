#!/bin/sh
set -e

# Oddly shaped lists have to be divided rightly, and alike on one thread and on several.
work=$(mktemp -d)
trap 'rm -r "$work"' EXIT
stet build tests/programs/odd.stet -o "$work/odd"
STET_CORES=1 "$work/odd" 1000003 > "$work/one"
STET_CORES=3 "$work/odd" 1000003 > "$work/several"
cmp "$work/one" "$work/several"
