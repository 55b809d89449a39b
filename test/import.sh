#!/bin/sh
set -e

# Releases a program that imports the package. That proves much of the package again, by stricter
# rules than hold in this folder, and without what's saved in proofs/.
package=$PWD
work=$(mktemp -d)
trap 'rm -rf "$work"' EXIT

stet new "$work/office" tool empty
cd "$work/office"
stet add "$package" office/apportion
sed -n '/^```stet/,/^```$/p' "$package/README.md" | grep -v '^```' > src/main.stet
stet release
