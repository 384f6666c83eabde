#!/bin/sh
# Statements from a year of weekly groups. It's run as slow/largest.sh says.
set -e
WEEKS=52 STREAKS="10 20 40" exec "$(dirname "$0")/../test/history.py"
