// Works out what to send to a target that can't run every comparison.

import ./branches { Branch, Join }
import ./conditions { Comparison, Convention }
import ./settling { Descent, Visit }

// Returns a branch without the held-back comparisons. It holds at the target just when the root
// would hold at the source if each of them went the record's way.
//
// A held-back comparison's fields are settled by the time that it's reached, so inside the branches
// that settle them it can simply be true.
pub fn branch_to_send<Test: Owned + Copy>(
  root: Branch<Test>,
  source: Convention,
  target: Convention,
  can_run: fn(Comparison<Test>) -> Bool,
  always_present: [Text],
) -> Branch<Test> {
  claim terminates

  var descent = Descent<Test, Branch<Test>>.new(root, source, always_present)
  loop {
    decreases descent.steps_left()

    if descent.enter_part() { continue }
    parts = descent.take_values()
    inner = without_held_back(descent.current.branch, parts, can_run)
    if descent.leave(add_checks(inner, descent.current, target)) is some(whole) { return whole }
  }
}

fn without_held_back<Test: Owned + Copy>(
  branch: Branch<Test>,
  take parts: List<Branch<Test>>,
  can_run: fn(Comparison<Test>) -> Bool,
) -> Branch<Test> {
  match branch.shape {
    :group(join, _) => branches.group(join, parts)
    :compare(comparison, _) if not can_run(comparison) => branches.constant(true)
    else => branch
  }
}

// Makes the fields that the visit settles decide `inner` at the target, as they do at the source.
fn add_checks<Test: Owned>(
  take inner: Branch<Test>,
  visit: Visit<Test, Branch<Test>>,
  target: Convention,
) -> Branch<Test> {
  // A field that made the original hold at the target still does, so that can be asked in place of
  // `inner`. Asking `inner` would take quadratic time where an `or` grows as each `and` in it goes.
  to_accept = visit.branch.fields_not_giving(visit.accepting, true, target)

  // A field may have made the original fail only through a comparison that's now gone.
  to_reject = inner.fields_not_giving(visit.rejecting, false, target)
  with_checks(:all_of, to_reject, with_checks(:any_of, to_accept, inner))
}

// Makes `a is present and inner`, or `a is missing or inner`.
fn with_checks<Test: Owned>(join: Join, fields: [Text], take inner: Branch<Test>) -> Branch<Test> {
  if fields.is_empty() { return inner }
  var parts = fields.map(field => branches.added_check<Test>(field, not join.deciding))
  parts.push(inner)
  branches.group(join, parts)
}
