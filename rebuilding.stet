// Rebuilds a branch as a condition for the target, and adds the presence checks.

import ./branches { Branch, Join, Shape }
import ./conditions { Condition, Convention }

// Returns a condition that the target selects just when the branch holds at the source, for any
// record that has all the `settled` fields.
//
// A field is settled at the outermost branch that its absence decides. That branch gets a check for
// it, unless the target would reach the same outcome without one. Either way, nothing inside the
// branch has to check the field again. `settled` is left as it was found.
pub fn rebuild<Test: Owned + Copy>(
  branch: Branch<Test>,
  source: Convention,
  target: Convention,
  edit settled: Set<Text>,
) -> Condition<Test> {
  deciding = branch.outcomes(source).keys().filter(field => not settled.has(field))
  settled.extend(deciding)
  inner = rebuild_shape(branch.shape, source, target, edit settled)
  for field in deciding { settled.swap_remove(field) }

  differing = deciding.filter(
    field => branch.outcomes(source).get(field) != branch.outcomes(target).get(field)
  )
  accepting = differing.filter(field => branch.outcomes(source).get(field) == true)
  rejecting = differing.filter(field => branch.outcomes(source).get(field) == false)
  with_checks(:all_of, rejecting, with_checks(:any_of, accepting, inner))
}

fn rebuild_shape<Test: Owned + Copy>(
  shape: Shape<Test>,
  source: Convention,
  target: Convention,
  edit settled: Set<Text>,
) -> Condition<Test> {
  match shape {
    :constant(value) => :constant(value)
    :compare(comparison, true) => :compare(comparison)
    :compare(comparison, false) => :negate(:compare(comparison))
    :presence(field, wanted) => presence_check(field, wanted)
    :group(join, parts) => {
      var rebuilt = List<Condition<Test>>()
      for part in parts { rebuilt.push(rebuild(part, source, target, edit settled)) }
      joined(join, rebuilt)
    }
  }
}

// Makes `a is present and inner`, or `a is missing or inner`. The checks come first, for a target
// that stops at the first part that decides.
fn with_checks<Test: Owned>(
  join: Join,
  fields: [Text],
  take inner: Condition<Test>,
) -> Condition<Test> {
  if fields.is_empty() { return inner }
  var parts = fields.map(field => presence_check<Test>(field, not join.deciding))
  parts.push(inner)
  joined(join, parts)
}

fn presence_check<Test: Owned>(field: Str, wanted: Bool) -> Condition<Test> {
  if wanted { :present(field) } else { :missing(field) }
}

// Makes a group without needless nesting, as `a and b and c` is made from `a` and `b and c`.
fn joined<Test: Owned>(join: Join, take parts: List<Condition<Test>>) -> Condition<Test> {
  var flat = List<Condition<Test>>()
  for part in take parts { flat.append(members(join, part)) }
  match join {
    :all_of => :all_of(flat)
    :any_of => :any_of(flat)
  }
}

fn members<Test: Owned>(join: Join, take part: Condition<Test>) -> List<Condition<Test>> {
  match take part {
    :all_of(inner) if join == :all_of => inner
    :any_of(inner) if join == :any_of => inner
    other => [other]
  }
}
