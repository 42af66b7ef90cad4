#!/bin/sh
# Runs each example in README.md as a user would, and expects it to print what its comments say.
set -e
package=$PWD
folder=$(mktemp -d)
trap 'rm -rf "$folder"' EXIT
stet new "$folder/reader" tool empty
cd "$folder/reader"
stet add "$package" logic/unknowns
for number in $(seq "$(grep -c '^```stet' "$package/README.md")"); do
  awk -v wanted="$number" '/^```/ { inside = /stet/ && ++seen == wanted; next } inside' \
    "$package/README.md" > src/main.stet
  sed -n 's|.*Console.print.*  // ||p' src/main.stet > "$folder/expected"
  stet run > "$folder/printed"
  diff "$folder/expected" "$folder/printed"
done
