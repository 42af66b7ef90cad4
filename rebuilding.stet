// Rebuilds a branch as a condition for the target, and adds the presence checks.

import ./branches { Branch, Join, Shape }
import ./conditions { Condition, Convention }
import ./joining { joined }
import ./meaning { Record, checks, selects }

// Returns a condition that the target selects just when the branch holds at the source, for any
// record that has all the `settled` fields.
//
// A field is settled at the outermost branch that its absence decides. That branch gets a check for
// it, unless the target would reach the same outcome without one. Either way, nothing inside the
// branch has to check the field again. `settled` is left as it was found.
pub fn rebuild<Test: Owned + Copy>(
  branch: Branch<Test>,
  source: Convention,
  target: Convention,
  edit settled: Set<Text>,
) -> Condition<Test> {
  claim every record: Record<Test> {
    is_faithful(result, branch.shape, source, target, old settled, record)
  }

  claim every field in old settled {
    if checks(result, field) { branch.shape.checks(field) }
  }

  claim every field: Text { settled.has(field) == (old settled).has(field) }

  deciding = branch.outcomes(source).keys().filter(field => not settled.has(field))
  settled.extend(deciding)
  inner = rebuild_shape(branch.shape, source, target, edit settled)
  for at, field in deciding {
    invariant every other: Text {
      settled.has(other)
        == ((old settled).has(other) or (deciding.has(other) and not deciding[..at].has(other)))
    }

    settled.swap_remove(field)
  }

  differing = deciding.filter(
    field => branch.outcomes(source).get(field) != branch.outcomes(target).get(field)
  )
  accepting = differing.filter(field => branch.outcomes(source).get(field) == true)
  rejecting = differing.filter(field => branch.outcomes(source).get(field) == false)
  with_checks(:all_of, rejecting, with_checks(:any_of, accepting, inner))
}

fn rebuild_shape<Test: Owned + Copy>(
  shape: Shape<Test>,
  source: Convention,
  target: Convention,
  edit settled: Set<Text>,
) -> Condition<Test> {
  proved require if shape is :compare(comparison, _) {
    every field in comparison.fields { settled.has(field) }
  }

  claim every record: Record<Test> {
    is_faithful(result, shape, source, target, old settled, record)
  }

  claim every field in old settled {
    if checks(result, field) { shape.checks(field) }
  }

  claim every field: Text { settled.has(field) == (old settled).has(field) }

  match shape {
    :constant(value) => :constant(value)
    :compare(comparison, true) => :compare(comparison)
    :compare(comparison, false) => :negate(:compare(comparison))
    :presence(field, wanted) => presence_check(field, wanted)
    :group(join, parts) => {
      var rebuilt = List<Condition<Test>>()
      for at, part in parts {
        invariant rebuilt.size == at
        invariant every field: Text { settled.has(field) == (old settled).has(field) }
        invariant every done in 0..at {
          every record: Record<Test> {
            is_faithful(rebuilt[done], parts[done].shape, source, target, old settled, record)
          }
        }

        invariant every done in 0..at {
          every field in old settled {
            if checks(rebuilt[done], field) { parts[done].shape.checks(field) }
          }
        }

        rebuilt.push(rebuild(part, source, target, edit settled))
      }

      prove every part in parts { part.shape.is_monotonic() } by {
        branches.false_selects_more(part.shape)
      }

      joined(join, rebuilt)
    }
  }
}

// Makes `a is present and inner`, or `a is missing or inner`. The checks come first, for a target
// that stops at the first part that decides.
fn with_checks<Test: Owned>(
  join: Join,
  fields: [Text],
  take inner: Condition<Test>,
) -> Condition<Test> {
  claim every convention: Convention {
    every record: Record<Test> {
      selects(result, convention, record) == match join {
        :all_of => record.has_all(fields) and selects(old inner, convention, record)
        :any_of => not record.has_all(fields) or selects(old inner, convention, record)
      }
    }
  }

  claim every field: Text {
    if checks(result, field) { fields.has(field) or checks(old inner, field) }
  }

  if fields.is_empty() { return inner }
  var parts = fields.map(field => presence_check<Test>(field, not join.deciding))
  parts.push(inner)
  joined(join, parts)
}

fn presence_check<Test: Owned>(field: Str, wanted: Bool) -> Condition<Test> {
  if wanted { :present(field) } else { :missing(field) }
}

// A rebuilt branch gives the source's answer. If a settled field is missing, it may instead give
// the answer that the target would have given with no checks at all.
pub spec fn is_faithful<Test: Owned>(
  rebuilt: Condition<Test>,
  shape: Shape<Test>,
  source: Convention,
  target: Convention,
  settled: Set<Text>,
  record: Record<Test>,
) -> Bool {
  selected = selects(rebuilt, target, record)
  selected == shape.holds(source, record)
    or (not record.has_set(settled) and selected == shape.holds(target, record))
}
