#!/bin/sh
set -e

# A smallest payment for 50 million has to be right, and under 3 GB, on any number of threads.
work=$(mktemp -d)
trap 'rm -r "$work"' EXIT
stet build bench/smallest_payment.stet -o "$work/smallest_payment"
for cores in 1 3 8; do
  STET_CORES=$cores "$work/smallest_payment" two_weights
done

# Oddly shaped lists have to be paid or refused rightly and alike too.
STET_CORES=1 "$work/smallest_payment" odd 30011 200 > "$work/one"
STET_CORES=3 "$work/smallest_payment" odd 30011 200 > "$work/several"
cmp "$work/one" "$work/several"
"$work/smallest_payment" scattered 5000000
