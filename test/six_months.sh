#!/bin/sh
# Indexes six months of video in an optimized build, which checks its answers for every bout.
set -e

stet build bench/main.stet -o tmp/bench
tmp/bench 180 > tmp/bench.txt
cat tmp/bench.txt
grep -q '^466,560,000 frames' tmp/bench.txt
grep -q '^all answers were right' tmp/bench.txt

# The index has to stay under four bytes a bout.
grep -q 'bytes, [0-3]\.[0-9]* a bout$' tmp/bench.txt
