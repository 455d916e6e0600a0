#!/bin/sh
# Builds the README's examples as a user would, and checks that the project needn't prove any of this
# package's claims. It would if a function with a `proved require` were `pub` and not `internal`.
set -e

package=$PWD
project=$(mktemp -d)
trap 'rm -rf "$project"' EXIT
cd "$project"
stet new . tool empty
stet add "$package" acme/windows

# Prints the README's Nth block in a language: fenced LANGUAGE N
fenced() {
  awk -v fence="\`\`\`$1" -v wanted="$2" '
    /^```/ { inside = $0 == fence && ++seen == wanted; next }
    inside
  ' "$package/README.md"
}

for example in 1 2; do
  fenced stet $example > src/main.stet
  fenced text $example > expected.txt

  stet run src/main.stet > printed.txt
  diff expected.txt printed.txt

  stet prove > proved.txt 2>&1 || { cat proved.txt; exit 1; }
  if grep '^Proved' proved.txt; then exit 1; fi
done
