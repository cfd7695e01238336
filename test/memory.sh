#!/bin/sh
# Keeps many indexes in an optimized build, whose peak memory has to be within 15% of what they report.
set -e

if [ "$(uname)" != Linux ]; then
  echo "it reads its peak memory from Linux's /proc" > "$SKIP_FILE"
  exit 0
fi

stet build bench/memory.stet -o tmp/memory
status=0

# Takes how the indexes are built, how many, their stretches and behaviors, and the longest stretch.
keep() {
  printf '%s: ' "$*"
  tmp/memory "$@" || status=1
}

for stretches in 300000 600000 1200000; do keep in_turn 200 $stretches 8 79; done

# A list's spare room depends on where it is between two doublings.
for stretches in 320000 400000 480000 560000; do keep in_turn 100 $stretches 8 79; done

# A list that's nearly full when it's finished can leave a hole in the heap.
for stretches in 521699 1048228; do keep in_turn 100 $stretches 14 79; done

# Each way of storing bouts, at about a megabyte an index.
for way in in_turn cleaned side_by_side; do
  keep $way 100 700000 2 79
  keep $way 100 260000 14 79
  keep $way 100 250000 8 5999
  keep $way 100 140000 8 1000000000000
  keep $way 100 220000 15 79
  keep $way 100 180000 100 79
  keep $way 100 320000 300 79
done

# Builders' spare room counts too, if they're all open at once.
keep side_by_side 200 600000 8 79
keep side_by_side 100 600000 8 1000000000000
exit $status
