#!/bin/sh
# Runs the Ask tests that need a real browser's date field. They're skipped if Chromium doesn't start.
cd "$(dirname "$0")/.." || exit
. test/own_profile.sh
exec stet test src/mistyped_days.tests --only Ask --browser --skip-without-chromium
