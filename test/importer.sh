#!/bin/sh
# Adds the package to a new program that's as strict as it can be, and releases that.
# Stet checks an added package differently, so a program in this project wouldn't show as much.
set -e
package=$PWD
folder=$(mktemp -d)
trap 'rm -rf "$folder"' EXIT
stet new "$folder/strict" tool empty
cd "$folder/strict"
stet add "$package" logic/unknowns
cat > src/main.stet <<'END'
must not panic
must terminate

import logic/unknowns { Condition, Plan, compare, split, translate }

data Below { limit: F64 }

Below is Shown {
  fn text(self) -> Text { "age < {@limit}" }
}

trait Final { is_final(self) -> Bool }

// This would be refused if Plan were an alias.
Plan<Test: Owned> is Final {
  fn is_final(self) -> Bool { @kept is :constant(true) }
}

// This calls every public function, so add each new one.
fn main() -> u8 {
  filter: Condition<Below> = :negate(compare(["age"], Below { limit: 18.0 }))
  condition = translate(filter, :gives_unknown, :gives_false, ["id"]).condition
  truth = condition.evaluate(:gives_false, _ => true, found => 36.0 < found.test.limit)
  plan = split(filter, :gives_unknown, :gives_false, found => found.test.limit > 99.0).condition
  if "{plan.sent}" != "age is present" or "{plan.kept}" != "not (age < 18)" { return 1 }
  if plan.is_final() { return 1 }
  loose = split(filter, :gives_unknown, :gives_false, _ => true, cannot_check: ["age"]).condition
  if "{loose.sent}" != "not (age < 18)" or "{loose.kept}" != "not (age < 18)" { return 1 }
  if truth == :yes and "{condition}" == "age is present and not (age < 18)" { 0 } else { 1 }
}
END
stet release
out/main
