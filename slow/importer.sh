#!/bin/sh
# Releases programs that import this package. Such a release proves many of the package's claims
# again, without the proofs in proofs/found, so one that only just passes here can stop it. Run this
# from the project's top after changing a proof.
set -e

package=$PWD
folder=$(mktemp -d)
trap 'rm -rf "$folder"' EXIT
sh demo/readme_examples.sh "$folder/readme"
cd "$folder"
stet new app tool empty
cd app
stet add "$package" lab/bouts
rm -f src/main.tests
cp "$package/study/mice.stet" src/

release() {
  sed 's|^import bouts|import lab/bouts|' > src/main.stet
  stet release
}

release < "$package/study/main.stet"
rm src/mice.stet
for program in demo/main bench/main bench/unusual; do release < "$package/$program.stet"; done
for example in "$folder"/readme/example_*.stet; do release < "$example"; done
