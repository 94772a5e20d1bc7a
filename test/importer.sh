#!/bin/sh
# Proves and runs the README's examples in a project of its own. An importer can be left with
# proofs to make that the package's own proof doesn't show.
set -e

package=$PWD
folder=$(mktemp -d)
trap 'rm -rf "$folder"' EXIT

stet new "$folder/user" tool empty
cd "$folder/user"
rm -f src/*.tests
stet add "$package" local/densolve

# Takes the example's number, and a line that it has to print.
run_example() {
  awk -v wanted="$1" '/^```/ { on = /stet/ && ++seen == wanted; next } on' "$package/README.md" \
    > src/main.stet
  stet prove
  stet run src/main.stet > output.txt
  grep -qx "$2" output.txt
}

run_example 1 'x = 1.000000, 2.000000, 3.000000'
run_example 2 'factors in single precision, 1 correction'
run_example 3 'slope = 2.396, give or take 0.113'
