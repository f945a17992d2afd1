#!/bin/sh
# Times hostile requests on large schemas, in an optimized build.
set -eu

out=$(mktemp -d)
trap 'rm -rf "$out"' EXIT
stet build tests/stalls/main.stet -o "$out/stalls"
"$out/stalls"
