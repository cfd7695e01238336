#!/bin/sh
# Runs README.md's examples of cleaning and trials. Each has to print what its comments say.
set -e

mkdir -p tmp/readme
for example in 2 3 4 5; do
  awk -v n=$example '/^```/ { fences++; next } fences == 2 * n - 1' README.md |
    sed 's|lab/bouts|bouts|' > tmp/readme/main.stet
  sed -n 's|.*Console.print(.*  // ||p' tmp/readme/main.stet > tmp/readme/expected.txt
  test -s tmp/readme/expected.txt
  stet run tmp/readme/main.stet > tmp/readme/printed.txt
  diff tmp/readme/expected.txt tmp/readme/printed.txt
done
