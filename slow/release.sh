#!/bin/sh
# Makes the release for C, and runs README.md's first example on it. A release proves the claims
# again for C's callbacks, so it can fail where `stet prove` passes. Run it in the package's folder.
set -eu

stet release lettering.stet --lib c -o dist/release
cc -O2 -iquote dist/release hosts/c/letter.c hosts/c/tool.c dist/release/lettering_rt.c \
  dist/release/liblettering.a -pthread -lm -o dist/released

dist/released oval 240 300 dist/released.svg 今日=きょう は/ 本当=ほんとう に/ いい/ 天気=てんき ですね。 \
  >dist/released.txt
sed -n 's/^    \(size [0-9]*:\)/\1/p' README.md | diff - dist/released.txt
