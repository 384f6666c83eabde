#!/bin/sh
# The largest statement: 31 days at the daily quota, with hourly offers in Jakarta's 44 districts.
# It's asked for again once equally busy pay periods reach 15 days past each end.
# It needs PROGRAM, a free PORT and an empty database, as in
#   DATA=$(mktemp -d) PROGRAM=tmp/main PORT=8099 kit/bin/with-database slow/largest.sh
set -e
FULL_DAYS=31 DISTRICTS=44 exec "$(dirname "$0")/../test/month.py"
