#!/bin/sh
# Adds the package to a new program that's as strict as it can be, and proves it as a release would.
# Stet checks an added package differently, so a program in this project wouldn't show as much.
set -e
package=$PWD
folder=$(mktemp -d)
trap 'rm -rf "$folder"' EXIT
stet new "$folder/strict" tool empty
cd "$folder/strict"
stet add "$package" logic/unknowns
cat > src/main.stet <<'END'
must terminate

import logic/unknowns { Condition, compare, translate }

fn main() -> u8 {
  filter: Condition<Text> = :negate(compare(["age"], "age < 18"))
  translation = translate(filter, :gives_unknown, :gives_false)
  if translation.required_fields == ["age"] { 0 } else { 1 }
}
END
stet prove --thorough
