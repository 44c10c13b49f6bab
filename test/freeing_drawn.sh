#!/bin/sh
# Checks that no call gives back much memory, however snapshots and levels are mixed.
. tests/freeing/common.sh
stet build tests/freeing/drawn.stet -o tmp/freeing_drawn

for seed in 1 2 3 4 5 6; do check tmp/freeing_drawn $seed; done
exit $status
