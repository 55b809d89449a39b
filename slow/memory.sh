#!/bin/sh
set -e

# Drawn rolls of 50 million have to be divided in under 3 GB. This takes about half an hour.
work=$(mktemp -d)
trap 'rm -r "$work"' EXIT
stet build tests/programs/memory.stet -o "$work/memory"
"$work/memory" 50000000 24 national
