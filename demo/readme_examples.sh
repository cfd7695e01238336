#!/bin/sh
# Writes each of README.md's Stet examples to the given folder, as example_1.stet and so on. It
# fails if there are none. Run it from the project's top.
set -e

folder=${1:?name a folder for the examples}
mkdir -p "$folder"
rm -f "$folder"/example_*.stet
awk -v folder="$folder" '
  /^```stet/ { count++; file = folder "/example_" count ".stet"; next }
  /^```/ { file = "" }
  file { print > file }
  END { exit count == 0 }
' README.md
