#!/bin/sh
set -e

# Funds that are near everyone's limits have to be divided among 50 million in under 3 GB.
work=$(mktemp -d)
trap 'rm -r "$work"' EXIT
stet build bench/memory.stet -o "$work/memory"
"$work/memory" 50000000
