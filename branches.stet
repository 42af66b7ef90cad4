// Derives when each branch of a condition is true, or when it's false.

import ./conditions { Comparison, Condition }

// Something that either holds for a record or doesn't. It has no negations above its comparisons,
// so there's no longer any need to tell unknown from false.
pub type Branch<Test: Owned> { pub readonly shape: Shape<Test> }

pub type Shape<Test: Owned> =
  | constant(Bool)
  | compare(comparison: Comparison<Test>, wanted: Bool)
  | presence(field: Text, wanted: Bool)
  | group(Join, List<Branch<Test>>)

// A group has its deciding value as soon as one of its parts does.
pub table Join | deciding: Bool {
  all_of       | false
  any_of       | true
}

// Returns the branch that holds just when the condition has the wanted value. If the condition is
// unknown, neither of its two branches holds.
pub fn derive<Test: Owned + Copy>(
  condition: Condition<Test>,
  wanted: Bool,
  always_present: Set<Text>,
) -> Branch<Test> {
  match condition {
    :constant(value) => constant(value == wanted)
    :compare(comparison) => Branch { shape: :compare(comparison, wanted) }
    :present(field) => presence(field, wanted, always_present)
    :missing(field) => presence(field, not wanted, always_present)
    :negate(inner) => derive(inner, not wanted, always_present)
    :all_of(parts) => {
      derived = parts.map(part => derive(part, wanted, always_present))
      group(if wanted { :all_of } else { :any_of }, derived)
    }
    :any_of(parts) => {
      derived = parts.map(part => derive(part, wanted, always_present))
      group(if wanted { :any_of } else { :all_of }, derived)
    }
  }
}

fn constant<Test: Owned>(value: Bool) -> Branch<Test> { Branch { shape: :constant(value) } }

fn presence<Test: Owned>(field: Str, wanted: Bool, always_present: Set<Text>) -> Branch<Test> {
  if always_present.has(field) { return constant(wanted) }
  Branch { shape: :presence(field, wanted) }
}

// Constants are folded away, so that no group holds one.
fn group<Test: Owned>(join: Join, take parts: List<Branch<Test>>) -> Branch<Test> {
  if parts.any(part => part.is_constant(join.deciding)) { return constant(join.deciding) }
  parts.retain(part => not part.is_constant(not join.deciding))
  if parts.size <= 1 { return parts.pop() else constant(not join.deciding) }
  Branch { shape: :group(join, parts) }
}

fn Branch.is_constant(self, value: Bool) -> Bool { @shape is :constant(held) and held == value }
