#!/bin/sh
# Checks that no call gives back much of a closed snapshot or a cleared level.
. tests/freeing/common.sh
stet build tests/freeing/main.stet -o tmp/freeing

check tmp/freeing abandon 1 3000000 90
check tmp/freeing finish 1 3000000 90
check tmp/freeing abandon 3 500000 990
check tmp/freeing clear 3 3000000 90
check tmp/freeing clear 3 10000000 5
check tmp/freeing clear_under_snapshot 3 3000000 90
check tmp/freeing refill 5 3000000 90

# The allocator's batches grow with the heap, so these take 2 GB and 3 GB.
check tmp/freeing refill 2 2000000 990
check tmp/freeing abandon 1 1500000 990
exit $status
