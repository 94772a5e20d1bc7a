#!/bin/sh
# Proves and runs the README's examples in a project of its own. An importer can be left with
# proofs to make that the package's own proof doesn't show.
set -e

package=$PWD
folder=$(mktemp -d)
trap 'rm -rf "$folder"' EXIT

stet new "$folder/user" tool empty
cd "$folder/user"
rm -f src/*.tests
stet add "$package" local/densolve

# Takes the language that follows a block's opening fence, and the block's number among those.
block() {
  awk -v fence='```'"$1" -v wanted="$2" \
    '/^```/ { on = $0 == fence && ++seen == wanted; next } on' "$package/README.md"
}

# Each example has to print just what the README shows after it.
examples=$(grep -c '^```stet$' "$package/README.md")
for number in $(seq "$examples"); do
  block stet "$number" > src/main.stet
  stet prove
  stet run src/main.stet > output.txt
  block text "$number" | diff - output.txt
done
