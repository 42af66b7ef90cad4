// Derives when each branch of a condition is true, or when it's false.

import ./conditions { Comparison, Condition, Convention }

// Something that either holds for a record or doesn't. It has no negations above its comparisons,
// so there's no longer any need to tell unknown from false.
pub type Branch<Test: Owned> {
  pub readonly shape: Shape<Test>,
  if_unknown: Outcomes,
  if_false: Outcomes,
}

// The fields whose absence decides a branch by itself, each with whether the branch then holds.
pub type Outcomes = Map<Text, Bool>

pub type Shape<Test: Owned> =
  | constant(Bool)
  | compare(comparison: Comparison<Test>, wanted: Bool)
  | presence(field: Text, wanted: Bool)
  | group(Join, List<Branch<Test>>)

// A group has its deciding value as soon as one of its parts does.
pub table Join | deciding: Bool {
  all_of       | false
  any_of       | true
}

// Returns the branch that holds just when the condition has the wanted value. If the condition is
// unknown, neither of its two branches holds.
pub fn derive<Test: Owned + Copy>(
  condition: Condition<Test>,
  wanted: Bool,
  source: Convention,
  always_present: Set<Text>,
) -> Branch<Test> {
  match condition {
    :constant(value) => constant(value == wanted)
    :compare(comparison) => branch_of(:compare(comparison, wanted))
    :compare_with_null => constant(holds_without_value(wanted, source))
    :present(field) => presence(field, wanted, always_present)
    :missing(field) => presence(field, not wanted, always_present)
    :negate(inner) => derive(inner, not wanted, source, always_present)
    :all_of(parts) => {
      derived = parts.map(part => derive(part, wanted, source, always_present))
      group(if wanted { :all_of } else { :any_of }, derived)
    }
    :any_of(parts) => {
      derived = parts.map(part => derive(part, wanted, source, always_present))
      group(if wanted { :any_of } else { :all_of }, derived)
    }
  }
}

// A comparison with a missing value is never true, and only one convention calls it false.
fn holds_without_value(wanted: Bool, convention: Convention) -> Bool {
  not wanted and convention == :gives_false
}

fn constant<Test: Owned>(value: Bool) -> Branch<Test> { branch_of(:constant(value)) }

fn presence<Test: Owned>(field: Str, wanted: Bool, always_present: Set<Text>) -> Branch<Test> {
  if always_present.has(field) { return constant(wanted) }
  branch_of(:presence(field, wanted))
}

// Constants are folded away, since one that stayed in a group would hide the group's outcomes.
fn group<Test: Owned>(join: Join, take parts: List<Branch<Test>>) -> Branch<Test> {
  if parts.any(part => part.is_constant(join.deciding)) { return constant(join.deciding) }
  parts.retain(part => not part.is_constant(not join.deciding))
  if parts.size <= 1 { return parts.pop() else constant(not join.deciding) }
  branch_of(:group(join, parts))
}

fn Branch.is_constant(self, value: Bool) -> Bool { @shape is :constant(held) and held == value }

fn branch_of<Test: Owned>(take shape: Shape<Test>) -> Branch<Test> {
  if_unknown = shape.find_outcomes(:gives_unknown)
  if_false = shape.find_outcomes(:gives_false)
  Branch { shape, if_unknown, if_false }
}

pub fn Branch.outcomes(self, convention: Convention) -> read Outcomes {
  match convention {
    :gives_unknown => @if_unknown
    :gives_false => @if_false
  }
}

fn Shape.find_outcomes(self, convention: Convention) -> Outcomes {
  match self {
    :constant(_) => Outcomes()
    :compare(comparison, wanted) => {
      outcome = holds_without_value(wanted, convention)
      Map.of(comparison.fields, field => (field, outcome))
    }
    :presence(field, wanted) => Map.of_pairs([(field, not wanted)])
    :group(join, parts) => group_outcomes(join, parts, convention)
  }
}

// A missing field decides a group if it gives one part the deciding value, or all of them the
// other.
fn group_outcomes<Test: Owned>(
  join: Join,
  parts: [Branch<Test>],
  convention: Convention,
) -> Outcomes {
  var found = Outcomes()
  for at, part in parts {
    for field, outcome in part.outcomes(convention) {
      // What all the parts share, the first one has, so the others needn't search for it again.
      if outcome == join.deciding or (at == 0 and all_give(parts, convention, field, outcome)) {
        found[field] = outcome
      }
    }
  }

  found
}

fn all_give<Test: Owned>(
  parts: [Branch<Test>],
  convention: Convention,
  field: Str,
  outcome: Bool,
) -> Bool {
  parts.all(part => part.outcomes(convention).get(field) == outcome)
}
