// Works out what to send to a target that can't run every comparison.

import ./branches { Branch, Join }
import ./conditions { Comparison, Convention }
import ./settling { Descent, Visit }

// Returns a branch without the held-back comparisons. It holds at the target just when the root
// would hold at the source if each of them went the record's way.
//
// A held-back comparison's fields are settled by the time that it's reached, so inside the branches
// that settle them it can simply be true.
pub fn branch_to_send<Test: Owned + Copy>(
  root: Branch<Test>,
  source: Convention,
  target: Convention,
  can_run: fn(Comparison<Test>) -> Bool,
  always_present: [Text],
) -> Branch<Test> {
  claim terminates

  var descent = Descent<Test, Branch<Test>>.new(root, source, always_present)
  loop {
    decreases descent.steps_left()

    if descent.enter_part() { continue }
    parts = descent.take_values()
    inner = without_held_back(descent.current.branch, parts, can_run)
    if descent.leave(add_checks(inner, descent.current, target)) is some(whole) {
      return without_repeats(whole)
    }
  }
}

fn without_held_back<Test: Owned + Copy>(
  branch: Branch<Test>,
  take parts: List<Branch<Test>>,
  can_run: fn(Comparison<Test>) -> Bool,
) -> Branch<Test> {
  match branch.shape {
    :group(join, _) => group(join, parts)
    :compare(comparison, _) if not can_run(comparison) => branches.constant(true)
    else => branch
  }
}

// Makes the fields that the visit settles decide `inner` at the target, as they do at the source.
fn add_checks<Test: Owned>(
  take inner: Branch<Test>,
  visit: Visit<Test, Branch<Test>>,
  target: Convention,
) -> Branch<Test> {
  // A field that made the original hold at the target still does, so that can be asked in place of
  // `inner`. Asking `inner` would take quadratic time where an `or` grows as each `and` in it goes.
  to_accept = visit.branch.fields_not_giving(visit.accepting, true, target)

  // A field may have made the original fail only through a comparison that's now gone.
  to_reject = inner.fields_not_giving(visit.rejecting, false, target)
  with_checks(:all_of, to_reject, with_checks(:any_of, to_accept, inner))
}

// Makes `a is present and inner`, or `a is missing or inner`.
fn with_checks<Test: Owned>(join: Join, fields: [Text], take inner: Branch<Test>) -> Branch<Test> {
  if fields.is_empty() { return inner }
  var parts = fields.map(field => branches.added_check<Test>(field, not join.deciding))
  parts.push(inner)
  group(join, parts)
}

// An `or` is complete once it's one of several parts of an `and`. Until then it may yet be merged
// into another, and looking for repeats at each level of a chain would take quadratic time.
fn group<Test: Owned>(join: Join, take parts: List<Branch<Test>>) -> Branch<Test> {
  if join == :any_of or parts.count(part => not part.is_constant(true)) <= 1 {
    return branches.group(join, parts)
  }

  var complete = List<Branch<Test>>()
  for part in take parts { complete.push(without_repeats(part)) }
  branches.group(join, complete)
}

// If the branch is an `or`, takes out each added check that it already has. The user's own all
// stay.
fn without_repeats<Test: Owned>(take branch: Branch<Test>) -> Branch<Test> {
  if branch.shape is not :group(:any_of, _) { return branch }
  members = branch.into_members(:any_of)
  var seen = Set<(Text, Bool)>(), left = List<Branch<Test>>()
  for member in members {
    if member.shape is :presence(field, wanted, false) { seen.add((field, wanted)) }
  }

  for member in take members {
    if member.shape is :presence(field, wanted, true) and not seen.add((field, wanted)) { continue }
    left.push(member)
  }

  branches.group(:any_of, left)
}
