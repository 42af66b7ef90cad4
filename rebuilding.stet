// Rebuilds a branch as a condition for the target, and adds the presence checks.

import ./branches { Branch, Join }
import ./conditions { Condition, Convention }

// Returns a condition that the target selects just when the branch holds at the source.
pub fn rebuild<Test: Owned + Copy>(
  branch: Branch<Test>,
  source: Convention,
  target: Convention,
  always_present: Set<Text>,
) -> Condition<Test> {
  match branch.shape {
    :constant(value) => :constant(value)
    :presence(field, wanted) => presence_check(field, wanted)
    :compare(comparison, true) => :compare(comparison)
    :compare(comparison, false) => {
      negated: Condition<Test> = :negate(:compare(comparison))
      if source == target { return negated }
      needs_fields = source == :gives_unknown
      checks = comparison.fields
        .filter(field => not always_present.has(field))
        .map(field => presence_check<Test>(field, needs_fields))

      joined(if needs_fields { :all_of } else { :any_of }, checks + [negated])
    }
    :group(join, parts) => {
      joined(join, parts.map(part => rebuild(part, source, target, always_present)))
    }
  }
}

fn presence_check<Test: Owned>(field: Str, wanted: Bool) -> Condition<Test> {
  if wanted { :present(field) } else { :missing(field) }
}

// Makes a group without needless nesting, as `a and b and c` is made from `a` and `b and c`.
fn joined<Test: Owned>(join: Join, take parts: List<Condition<Test>>) -> Condition<Test> {
  if parts.size == 1 { return parts.remove(0) }
  var flat = List<Condition<Test>>()
  for part in take parts { flat.append(members(join, part)) }
  match join {
    :all_of => :all_of(flat)
    :any_of => :any_of(flat)
  }
}

fn members<Test: Owned>(join: Join, take part: Condition<Test>) -> List<Condition<Test>> {
  match take part {
    :all_of(inner) if join == :all_of => inner
    :any_of(inner) if join == :any_of => inner
    other => [other]
  }
}
