// Rebuilds a branch as a condition for the target, and adds the presence checks.

part proofs/rebuilding

import ./branches { Branch, Join, Shape }
import ./conditions { Condition, Convention }
import ./joining { acts_as_group, acts_as_group_without, flattened, is_alike, joined }
import ./meaning {
  Record, can_select, check_count, checks, comparisons, deciders, needs_checks, selects,
}
import ./settling { Descent, Visit, is_settled, parts_of, settles }

// Returns a condition that the target selects just when the branch holds at the source, for any
// record that has the fields that are always present.
//
// A field is settled at the outermost branch that its absence decides. That branch gets a check for
// it, unless the target would reach the same outcome without one. Either way, nothing inside the
// branch has to check the field again.
pub fn rebuild<Test: Owned + Copy>(
  root: Branch<Test>,
  source: Convention,
  target: Convention,
  always_present: [Text],
) -> Condition<Test> {
  claim terminates
  claim is_rebuilt(result, root.shape, source, target, always_present)
  claim every field: Text {
    if source == target and checks(result, field) { root.shape.checks(field) }
  }

  var descent = Descent<Test, Condition<Test>>.new(root, source, always_present, :deciding)
  loop {
    decreases descent.steps_left()
    invariant descent.is_sound(
      root,
      source,
      always_present,
      (branch, around, rebuilt) => is_rebuilt(rebuilt, branch.shape, source, target, around),
      :deciding,
    )

    if descent.enter_part() { continue }
    parts = descent.take_values()
    rebuilt = finish(descent.current, parts, source, target)
    if descent.leave(rebuilt) is some(whole) {
      spec nested = whole
      flat = flattened(whole)
      proof alike_is_rebuilt(flat, nested, root.shape, source, target, always_present)
      prove every field: Text {
        if source == target and checks(flat, field) { root.shape.checks(field) }
      } by {
        meaning.checks_are_counted(flat, field)
        branches.counted_are_checks(root.shape, field)
      }

      return flat
    }
  }
}

// What this and its helpers need is in their claims. A `proved require` that reads a ProofOnly
// value would keep an importer that says `must terminate` from being released.
fn finish<Test: Owned + Copy>(
  visit: Visit<Test, Condition<Test>>,
  take parts: List<Condition<Test>>,
  source: Convention,
  target: Convention,
) -> Condition<Test> {
  claim if visit.settles_fields(source, :deciding)
      and are_rebuilt(old parts, parts_of(visit.branch.shape), source, target, visit.inside()) {
    is_rebuilt(result, visit.branch.shape, source, target, visit.around)
  }

  inside: ProofOnly<List<Text>> = proof_only(visit.inside())
  inner = rebuild_shape(visit.branch, parts, source, target, inside)
  add_checks(inner, visit.branch, visit.accepting, visit.rejecting, source, target, visit.around)
}

fn rebuild_shape<Test: Owned + Copy>(
  branch: Branch<Test>,
  take rebuilt: List<Condition<Test>>,
  _source: Convention,
  _target: Convention,
  _settled: ProofOnly<List<Text>>,
) -> Condition<Test> {
  claim if are_rebuilt(old rebuilt, parts_of(branch.shape), _source, _target, _settled)
      and is_settled(branch, _source, _settled) {
    is_rebuilt(result, branch.shape, _source, _target, _settled)
  }

  match branch.shape {
    :constant(value) => :constant(value)
    :compare(comparison, true) => :compare(comparison)
    :compare(comparison, false) => :negate(:compare(comparison))
    :presence(field, wanted, _) => presence_check(field, wanted)
    :group(join, parts) => {
      group = joined(join, rebuilt)

      proof if are_rebuilt(old rebuilt, parts, _source, _target, _settled)
          and is_settled(branch, _source, _settled) {
        group_is_rebuilt(group, old rebuilt, branch.shape, join, parts, _source, _target, _settled)
      }

      group
    }
  }
}

// Makes the fields that the branch settles decide `inner` at the target, as they do at the source.
// It relies on `inner` having all the branch's comparisons, so sending.stet has its own.
fn add_checks<Test: Owned>(
  take inner: Condition<Test>,
  branch: Branch<Test>,
  accepting: [Text],
  rejecting: [Text],
  source: Convention,
  target: Convention,
  _around: ProofOnly<List<Text>>,
) -> Condition<Test> {
  spec deciding = accepting + rejecting
  spec is_ready = settles(branch, accepting, true, source, _around)
    and settles(branch, rejecting, false, source, _around)
    and is_rebuilt(old inner, branch.shape, source, target, _around + deciding)

  claim if is_ready { is_rebuilt(result, branch.shape, source, target, _around) }

  to_accept = branch.fields_not_giving(accepting, true, target)
  to_reject = branch.fields_not_giving(rejecting, false, target)
  accepted = with_checks(:any_of, to_accept, inner)
  spec middle = accepted
  checked = with_checks(:all_of, to_reject, accepted)
  proof if is_ready {
    prove every field: Text {
      deciding.has(field)
        == (branch.shape.outcome(source, field) is not none and not _around.has(field))
    }

    prove are_differing(to_accept, true, branch, deciding, source, target)
    prove are_differing(to_reject, false, branch, deciding, source, target)
    prove every field: Text {
      (_around + deciding).has(field) == (_around.has(field) or deciding.has(field))
    }

    // If a deciding field is missing, either its check or the target gives the source's answer.
    prove every record: Record<Test> {
      is_faithful(checked, branch.shape, source, target, _around, record)
    } by {
      prove is_faithful(old inner, branch.shape, source, target, _around + deciding, record)
    }

    prove adds_no_check_of(_around + deciding, old inner, branch.shape)
    prove adds_no_check_of(_around, checked, branch.shape)
    prove has_few_checks(old inner, branch.shape, source != target, _around + deciding)
    prove has_few_checks(checked, branch.shape, source != target, _around)
    prove has_needed_checks(old inner, branch.shape, source, target, _around + deciding)
    prove every field: Text {
      if has_no_checks(branch.shape) {
        is_tight(
          checked,
          branch.shape,
          if _around.has(field) { target } else { source },
          target,
          field,
        )
      }
    } by {
      prove is_guarded(middle, :any_of, to_accept, old inner, target, field)
      prove is_guarded(checked, :all_of, to_reject, middle, target, field)
      prove branch.shape.checks_only(field)
      prove if deciding.has(field) { not checks(old inner, field) }
    }
  }

  checked
}

// Makes `a is present and inner`, or `a is missing or inner`. The checks come first, for a target
// that stops at the first part that decides. trimming.stet has the same for a Branch.
fn with_checks<Test: Owned>(
  join: Join,
  fields: [Text],
  take inner: Condition<Test>,
) -> Condition<Test> {
  claim selects_with_checks(result, join, fields, old inner)
  claim has_leaves_with_checks(result, fields, old inner)
  claim every convention: Convention {
    every field: Text {
      is_guarded(result, join, fields, old inner, convention, field)
    }
  }

  if fields.is_empty() { return inner }
  var parts = fields.map(field => presence_check<Test>(field, not join.deciding))
  spec added = parts
  parts.push(inner)
  group = joined(join, parts)
  proof group_has_checks(group, join, fields, added, old inner)
  group
}

fn presence_check<Test: Owned>(field: Str, wanted: Bool) -> Condition<Test> {
  if wanted { :present(field) } else { :missing(field) }
}

// A rebuilt branch gives the source's answer. If a settled field is missing, it may instead give
// the answer that the target would have given with no checks at all.
spec fn is_faithful<Test: Owned>(
  rebuilt: Condition<Test>,
  shape: Shape<Test>,
  source: Convention,
  target: Convention,
  settled: [Text],
  record: Record<Test>,
) -> Bool {
  selected = selects(rebuilt, target, record)
  selected == shape.holds(source, record)
    or (not record.has_all(settled) and selected == shape.holds(target, record))
}

// All that's claimed of the condition that's rebuilt from a branch.
pub spec fn is_rebuilt<Test: Owned>(
  rebuilt: Condition<Test>,
  shape: Shape<Test>,
  source: Convention,
  target: Convention,
  settled: [Text],
) -> Bool {
  opaque

  (every record: Record<Test> { is_faithful(rebuilt, shape, source, target, settled, record) })
    and adds_no_check_of(settled, rebuilt, shape)
    and identical(comparisons(rebuilt), shape.comparisons())
    and has_few_checks(rebuilt, shape, source != target, settled)
    and has_needed_checks(rebuilt, shape, source, target, settled)
}

spec fn adds_no_check_of<Test: Owned>(
  fields: [Text],
  rebuilt: Condition<Test>,
  shape: Shape<Test>,
) -> Bool {
  every field: Text {
    if fields.has(field) and checks(rebuilt, field) { shape.checks(field) }
  }
}

spec fn has_few_checks<Test: Owned>(
  rebuilt: Condition<Test>,
  shape: Shape<Test>,
  may_add: Bool,
  settled: [Text],
) -> Bool {
  every field: Text {
    check_count(rebuilt, field)
      <= shape.check_count(field)
        + if may_add and not settled.has(field) { shape.negated_count(field) } else { 0 }
  }
}

pub spec fn has_no_checks<Test: Owned>(shape: Shape<Test>) -> Bool {
  every field: Text { not shape.checks(field) }
}

spec fn has_needed_checks<Test: Owned>(
  rebuilt: Condition<Test>,
  shape: Shape<Test>,
  source: Convention,
  target: Convention,
  settled: [Text],
) -> Bool {
  every field: Text {
    if has_no_checks(shape) {
      is_tight(rebuilt, shape, if settled.has(field) { target } else { source }, target, field)
    }
  }
}

// Without the field, the rebuilt condition can do at the target just what the branch can under
// this convention, and it needs all its checks of the field for that.
spec fn is_tight<Test: Owned>(
  rebuilt: Condition<Test>,
  shape: Shape<Test>,
  convention: Convention,
  target: Convention,
  field: Text,
) -> Bool {
  needs_checks(rebuilt, target, field)
    and can_select(rebuilt, true, target, field) == shape.can_give(true, convention, field)
    and can_select(rebuilt, false, target, field) == shape.can_give(false, convention, field)
}

// They're the deciding fields that have this outcome at the source, and not at the target.
spec fn are_differing<Test: Owned>(
  fields: [Text],
  outcome: Bool,
  branch: Branch<Test>,
  deciding: [Text],
  source: Convention,
  target: Convention,
) -> Bool {
  every field: Text {
    fields.count_of(field) <= 1
      and fields.has(field)
        == (deciding.has(field)
          and branch.shape.outcome(source, field) == outcome
          and branch.shape.outcome(target, field) != outcome)
  }
}

spec fn selects_with_checks<Test: Owned>(
  whole: Condition<Test>,
  join: Join,
  fields: [Text],
  inner: Condition<Test>,
) -> Bool {
  every convention: Convention {
    every record: Record<Test> {
      selects(whole, convention, record) == match join {
        :all_of => record.has_all(fields) and selects(inner, convention, record)
        :any_of => not record.has_all(fields) or selects(inner, convention, record)
      }
    }
  }
}

spec fn has_leaves_with_checks<Test: Owned>(
  whole: Condition<Test>,
  fields: [Text],
  inner: Condition<Test>,
) -> Bool {
  identical(comparisons(whole), comparisons(inner)) and every field: Text {
    check_count(whole, field) == check_count(inner, field) + fields.count_of(field)
      and (not checks(whole, field) or fields.has(field) or checks(inner, field))
  }
}

// What the checks of `fields` around `inner` do for a record that lacks just this field.
spec fn is_guarded<Test: Owned>(
  whole: Condition<Test>,
  join: Join,
  fields: [Text],
  inner: Condition<Test>,
  convention: Convention,
  field: Text,
) -> Bool {
  if not fields.has(field) {
    return can_select(whole, true, convention, field) == can_select(inner, true, convention, field)
      and can_select(whole, false, convention, field) == can_select(inner, false, convention, field)
      and (needs_checks(whole, convention, field) or not needs_checks(inner, convention, field))
  }

  can_select(whole, join.deciding, convention, field)
    and not can_select(whole, not join.deciding, convention, field)
    and if fields.count_of(field) <= 1
        and not checks(inner, field)
        and can_select(inner, not join.deciding, convention, field) {
          needs_checks(whole, convention, field)
        } else {
          true
        }
}

spec fn are_rebuilt<Test: Owned>(
  rebuilt: [Condition<Test>],
  parts: [Branch<Test>],
  source: Convention,
  target: Convention,
  settled: [Text],
) -> Bool {
  rebuilt.size == parts.size
    and every at, part in parts { is_rebuilt(rebuilt[at], part.shape, source, target, settled) }
}
