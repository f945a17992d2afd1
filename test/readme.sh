#!/bin/sh
# Runs README.md's example in a new project, and compares what it prints with what README.md shows.
set -eu

package=$(pwd)
out=$(mktemp -d)
trap 'rm -rf "$out"' EXIT

block() { sed -n "/^\`\`\`$1\$/,/^\`\`\`\$/p" "$package/README.md" | sed '1d;$d'; }

stet new "$out/app" tool empty
cd "$out/app"
stet add "$package" local/fieldmerge
block stet > src/main.stet
stet run src/main.stet > printed.txt
block text | diff - printed.txt
