#!/bin/sh
# Runs every example in README.md. Each has to print what its comments say.
set -e

sh demo/readme_examples.sh tmp/readme
for example in tmp/readme/example_*.stet; do
  echo "$example"
  sed 's|lab/bouts|bouts|' "$example" > tmp/readme/main.stet
  sed -n 's|.*Console.print(.*  // ||p' "$example" > tmp/readme/expected.txt
  test -s tmp/readme/expected.txt
  stet run tmp/readme/main.stet > tmp/readme/printed.txt
  diff tmp/readme/expected.txt tmp/readme/printed.txt
done
