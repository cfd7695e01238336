#!/bin/sh
# Keeps many indexes in an optimized build, whose peak memory has to be within 15% of what they report.
set -e

if [ "$(uname)" != Linux ]; then
  echo "it reads its peak memory from Linux's /proc" > "$SKIP_FILE"
  exit 0
fi

stet build bench/memory.stet -o tmp/memory
status=0

# Takes the number of indexes, their stretches and behaviors, and the longest stretch.
keep() {
  printf '%s: ' "$*"
  tmp/memory "$@" || status=1
}

for stretches in 300000 600000 1200000; do keep 200 $stretches 8 79; done
exit $status
