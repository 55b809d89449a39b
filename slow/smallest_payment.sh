#!/bin/sh
set -e

# Drawn rolls of 50 million have to be divided with a smallest payment in under 3 GB. This takes
# about ten minutes.
work=$(mktemp -d)
trap 'rm -r "$work"' EXIT
stet build bench/smallest_payment.stet -o "$work/smallest_payment"
"$work/smallest_payment" crowds 50000000 24
"$work/smallest_payment" odd 50000000 8
