#!/bin/sh
# Checks that no call gives back much of a closed snapshot or a cleared level.
. tests/pauses/common.sh
stet build tests/pauses/main.stet -o tmp/pauses

check tmp/pauses abandon 1 3000000 90
check tmp/pauses finish 1 3000000 90
check tmp/pauses abandon 3 500000 990
check tmp/pauses clear 3 3000000 90
check tmp/pauses clear 3 10000000 5
check tmp/pauses clear_under_snapshot 3 3000000 90
check tmp/pauses refill 5 3000000 90

# The allocator's batches grow with the heap, so these take 2 GB and 3 GB.
check tmp/pauses refill 2 2000000 990
check tmp/pauses abandon 1 1500000 990
exit $status
