#!/bin/sh
# Boards in a diamond, and watches the page for a whole autumn, which takes several minutes. It checks
# that the ending shows in time, and that the next autumn starts afresh. It saves pictures of the last
# leaves and the tidy yard.
set -eu
cd "$(dirname "$0")/.."
report=$(stet eval site/src/page_tests/autumns.tests --for 30m 'watch_whole_autumn()')
echo "$report"
echo "$report" | grep -q '^watch_whole_autumn() => ok'
