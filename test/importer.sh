#!/bin/sh
# Builds the README's example as a user would, and checks that its project needn't prove any of this
# package's claims. It would if a function with a `proved require` were `pub` and not `internal`.
set -e

package=$PWD
project=$(mktemp -d)
trap 'rm -rf "$project"' EXIT
cd "$project"
stet new . tool empty
stet add "$package" acme/windows

fenced() { sed -n "/^\`\`\`$1\$/,/^\`\`\`\$/p" "$package/README.md" | sed '1d;$d'; }
fenced stet > src/main.stet
fenced text > expected.txt

stet run src/main.stet > printed.txt
diff expected.txt printed.txt

stet prove > proved.txt 2>&1 || { cat proved.txt; exit 1; }
if grep '^Proved' proved.txt; then exit 1; fi
