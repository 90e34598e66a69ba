#!/bin/sh
# Ranks 31 of the largest days, which takes about fifteen minutes. Run it in an empty folder, with
# the built program's path in PROGRAM and a free port in PORT.
set -e
DAYS=31 exec "$(dirname "$0")/../test/largest_day.py"
