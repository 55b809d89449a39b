#!/bin/sh
set -e

# Funds that are near everyone's limits have to be divided among 50 million in under 3 GB. Drawn rolls
# of a tenth of that size get a tenth of the memory. slow/memory.sh draws them at full size.
work=$(mktemp -d)
trap 'rm -r "$work"' EXIT
stet build bench/memory.stet -o "$work/memory"
STET_CORES=4 "$work/memory" 5000000 12
"$work/memory" 50000000 0
