#!/bin/sh
set -e

# Runs a pension office's load. The checksums were recorded before there was any packed code, and
# cover every amount, and each list's rate, counts and last winner.
work=$(mktemp -d)
trap 'rm -r "$work"' EXIT
stet build bench/pension_office.stet -o "$work/pension_office"
"$work/pension_office" 50000000 > "$work/checksums"
cmp "$work/checksums" test/pension_office.expected
