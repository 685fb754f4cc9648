#!/bin/sh
# Adds the package to a new program, and runs and proves README.md's example there. An importer
# proves the package's `proved require` lines again, which can fail though our own proof passes.
set -eu

package=$PWD
program=$(mktemp -d)
trap 'rm -rf "$program"' EXIT

readme_block() {
  awk -v start='```'"$1" '/^```/ { inside = ($0 == start); next } inside' "$package/README.md"
}

cd "$program"
stet new example tool empty
cd example
stet add "$package" local/quotetrim
readme_block stet > src/main.stet
rm -f src/main.tests

stet run src/main.stet > ../printed.txt
readme_block text | diff - ../printed.txt
stet prove
