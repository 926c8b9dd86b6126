#!/bin/sh
# A release refuses some code that `stet prove` and `stet test` pass, so this makes one. The tests
# are left to `stet test`, and slow/online.py follows the rest of README.md's steps.
out="$PWD/out/"
cd "$(dirname "$0")/.." || exit
exec stet release --no-tests --target x86_64-linux-gnu -o "$out"
