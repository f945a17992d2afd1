#!/bin/sh
# Runs the deepest requests natively and under node, which has far less stack. Neither may stop, and
# both have to print the same.
set -eu

if ! command -v node > /dev/null; then
  echo "node isn't installed" > "$SKIP_FILE"
  exit 0
fi

out=$(mktemp -d)
trap 'rm -rf "$out"' EXIT
stet build tests/deep/main.stet -o "$out/native"
stet build tests/deep/main.stet --js "$out/js"

"$out/native" > "$out/native.txt"

# Node has 984 KB of stack, and a caller needs some of that. Optimized code would take less than a
# program's first request does.
node --stack-size=850 --no-opt "$out/js/main.js" > "$out/node.txt"
diff "$out/native.txt" "$out/node.txt"

# This takes a few seconds, or many minutes if its time grows with the square of a schema's size.
stet build tests/loading/main.stet --js "$out/loading"
timeout 60 node "$out/loading/main.js"
