#!/bin/sh
# Mistypes the day in each way and in every form, in Chromium. It takes about a minute and a half.
cd "$(dirname "$0")/.." || exit
exec stet test src/mistyped_days.tests --thorough --browser
