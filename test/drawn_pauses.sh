#!/bin/sh
# Checks that no call gives back much memory, however snapshots and levels are mixed.
. tests/pauses/common.sh
stet build tests/pauses/drawn.stet -o tmp/drawn

for seed in 1 2 3 4 5 6; do check tmp/drawn $seed; done
exit $status
