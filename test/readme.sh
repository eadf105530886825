#!/bin/sh
# Each example in README.md has to run as it's shown, and print the indented lines that follow it.
set -eu

package=$PWD
program=$(mktemp -d)
trap 'rm -rf "$program"' EXIT
cd "$program"
cp "$package/package.stet" .
stet add "$package" ops/headroom

awk '
  /^```stet$/ { number += 1; is_code = 1; next }
  /^```$/ { is_code = 0; next }
  is_code { print > ("example_" number ".txt"); next }
  /^    / { print substr($0, 5) > ("example_" number ".expected") }
' "$package/README.md"

for example in example_*.txt; do
  cp "$example" main.stet
  stet run main.stet > printed
  diff "${example%.txt}.expected" printed
done
