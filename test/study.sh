#!/bin/sh
# Runs the study of four mice in optimized builds, with and without AVX-512. The checksum of all its
# answers is the one that the package gave before it was tuned, when it was all Elias-Fano vectors.
set -e

for flags in "" --no-avx512; do
  stet build study/main.stet $flags -o tmp/study
  tmp/study 90 > tmp/study.txt
  cat tmp/study.txt
  grep -q '^all .* f6014f64ddc77d9c$' tmp/study.txt
  grep -q 'bytes, 3\.[0-6][0-9] a bout$' tmp/study.txt
done
