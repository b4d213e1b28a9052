#!/bin/sh
# Flocks of seven generations of twelve pairs, as they're drawn. It takes about a minute, so run it
# by hand after changing how the sums are done: stet build && PROGRAM=tmp/main slow/interbred.sh
set -eu
. "$(dirname "$0")/../test/flock.sh"

failed=0
for seed in 1 2 3 4 5 6 7 8; do expect_ranking $seed 7 12 || failed=1; done
exit $failed
