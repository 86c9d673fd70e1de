#!/bin/sh
# Proves each example in README.md as a project of its own, which imports the package. An importer
# proves part of the package again, by stricter rules, so the package's own proofs can pass when
# that one doesn't. Given `release`, this releases them instead, and runs them.
set -eu

command=${1:-prove}
package=$PWD
work=$(mktemp -d)
trap 'rm -rf "$work"' EXIT

# Prints the example in README.md that has this number.
example() {
  awk -v wanted="$1" '/^```/ { inside = /stet/ && ++count == wanted; next } inside' \
    "$package/README.md"
}

# Prints the output that README.md shows right after that example, if it shows any.
output_of() {
  awk -v wanted="$1" '
    /^```/ { inside = count == wanted && last == "```"; count += /stet/; last = $0; next }
    { last = "" }
    inside' "$package/README.md"
}

stet new "$work/caller" tool
cd "$work/caller"
rm src/* test/*
stet add "$package" local/flowskeleton

examples=$(grep -c '^```stet' "$package/README.md")
for number in $(seq "$examples"); do
  for must in "" "must only panic explicitly"; do
    echo "example $number, with '$must'"
    { echo "$must"; example "$number"; } > src/main.stet
    stet "$command"
    if [ "$command" = release ]; then
      out/main > "$work/printed"
      output_of "$number" > "$work/shown"
      if [ -s "$work/shown" ]; then diff "$work/shown" "$work/printed"; fi
    fi
  done
done
