#!/bin/sh
set -e

# Funds that are near everyone's limits have to be divided among 50 million in under 3 GB. Drawn
# rolls are a tenth of that size here, and slow/memory.sh draws them at full size.
work=$(mktemp -d)
trap 'rm -r "$work"' EXIT
stet build tests/programs/memory.stet -o "$work/memory"
STET_CORES=4 "$work/memory" 5000000 12
"$work/memory" 50000000 0
