#!/bin/sh
# Makes the release for C, and runs README.md's examples on it. A release proves the claims again
# for C's callbacks, so it can fail where `stet prove` passes. Run it in the package's folder.
set -eu

sh test/readme.sh release
