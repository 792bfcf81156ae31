#!/bin/sh
# Runs README.md's `sh` blocks, and compares what they print with its `text` blocks. It runs in the
# package's folder, and makes a quick build unless its argument is "release".
set -eu

mode=${1:-build}
dist=dist/readme-$mode
mkdir -p "$dist"

blocks() {
  awk -v fence='```'"$1" '/^```/ { is_inside = $0 == fence; next } is_inside' README.md
}

blocks c >"$dist/example.c"
blocks sh | sed "s|dist/|$dist/|g; s|^stet release \(.*\)|stet $mode \1 >\&2|" >"$dist/examples.sh"
sh -e "$dist/examples.sh" >"$dist/printed.txt"
[ -s "$dist/printed.txt" ]
blocks text | diff - "$dist/printed.txt"
