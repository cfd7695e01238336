#!/bin/sh
# Runs README.md's second example, on cleaning. It has to print what its comments say.
set -e

mkdir -p tmp/readme
awk '/^```/ { fences++; next } fences == 3' README.md | sed 's|lab/bouts|bouts|' > tmp/readme/main.stet
sed -n 's|.*Console.print(.*)  // ||p' tmp/readme/main.stet > tmp/readme/expected.txt
test -s tmp/readme/expected.txt
stet run tmp/readme/main.stet > tmp/readme/printed.txt
diff tmp/readme/expected.txt tmp/readme/printed.txt
