#!/bin/sh
# Adds the package to a new program, and runs and proves README.md's examples there. An importer
# proves the package's `proved require` lines again, which can fail though our own proof passes.
set -eu

package=$PWD
program=$(mktemp -d)
trap 'rm -rf "$program"' EXIT

# Prints the block of this language that has this number.
readme_block() {
  awk -v start='```'"$1" -v wanted="$2" \
    '/^```/ { inside = ($0 == start && ++seen == wanted); next } inside' "$package/README.md"
}

cd "$program"
stet new example tool empty
cd example
stet add "$package" local/quotetrim
rm -f src/main.tests

for number in 1 2 3; do
  readme_block stet "$number" > src/main.stet
  stet run src/main.stet > ../printed.txt
  readme_block text "$number" | diff - ../printed.txt
  stet prove
done
