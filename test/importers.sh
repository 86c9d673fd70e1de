#!/bin/sh
# Proves a program that imports the package, as README.md says to. An importer proves part of the
# package again, by stricter rules, so the package's own proofs can pass when that one doesn't.
set -eu

package=$PWD
work=$(mktemp -d)
trap 'rm -rf "$work"' EXIT

# Prints the example in README.md that has this number.
example() {
  awk -v wanted="$1" '/^```/ { inside = /stet/ && ++count == wanted; next } inside' \
    "$package/README.md"
}

stet new "$work/caller" tool
cd "$work/caller"
rm src/* test/*
stet add "$package" local/flowskeleton

example 1 > src/main.stet
stet prove
