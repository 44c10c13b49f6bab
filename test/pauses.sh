#!/bin/sh
# Checks that no call gives back much of a closed snapshot or a cleared level. Each game has a
# process of its own, since what the allocator does depends on what it has seen before.
set -eu

if [ ! -r /proc/self/statm ] || [ "$(getconf PAGESIZE)" != 4096 ]; then
  echo "this reads the resident size from /proc, in pages of 4 KB" > "$SKIP_FILE"
  exit 0
fi

stet build test/pauses/main.stet -o tmp/pauses

status=0
play() { tmp/pauses "$@" || { echo "failed: $*"; status=1; }; }

play abandon 1 3000000 90
play finish 1 3000000 90
play abandon 3 500000 990
play clear 3 3000000 90
play clear 3 10000000 5
play clear_under_snapshot 3 3000000 90
play refill 5 3000000 90
exit $status
