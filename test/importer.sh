#!/bin/sh
# Proves and runs the README's example in a project of its own. An importer can be left with proofs
# to make that the package's own proof doesn't show.
set -e

package=$PWD
folder=$(mktemp -d)
trap 'rm -rf "$folder"' EXIT

stet new "$folder/user" tool empty
cd "$folder/user"
rm -f src/*.tests
stet add "$package" local/densolve
sed -n '/^```stet$/,/^```$/p' "$package/README.md" | sed '/^```/d' > src/main.stet
stet prove
stet run src/main.stet > output.txt
grep -qx 'x = 1.000000, 2.000000, 3.000000' output.txt
