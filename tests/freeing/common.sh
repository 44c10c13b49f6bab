# Each game has a process of its own, since what the allocator does depends on what it has seen.
set -eu

if [ ! -r /proc/self/statm ] || [ "$(getconf PAGESIZE)" != 4096 ]; then
  echo "this reads the resident size from /proc, in pages of 4 KB" > "$SKIP_FILE"
  exit 0
fi

status=0
check() { "$@" || { echo "failed: $*"; status=1; }; }
