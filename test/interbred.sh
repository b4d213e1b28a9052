#!/bin/sh
# Two flocks of about 350 birds, whose sums take far more work in some orders than in others.
set -eu
. "$(dirname "$0")/flock.sh"

expect_ranking 7 7 13
expect_ranking 3 7 12
