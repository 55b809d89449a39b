#!/bin/sh
set -e

# Runs the whole national load. The checksums were recorded before there was any packed code, and
# cover every amount, and each list's rate, counts and last winner.
work=$(mktemp -d)
trap 'rm -r "$work"' EXIT
stet build bench/national.stet -o "$work/national"
"$work/national" 50000000 > "$work/checksums"
cmp "$work/checksums" test/national.expected
