// Drops each `is missing` that the target can't make and that can't be true, since it's inside a
// branch that rules out a record without its field. The comparisons beside it can then be sent.

part proofs/dropping

import ./branches { Branch, Leeway, Shape }
import ./conditions { Convention }
import ./looseness { adds_only_doubt, are_looser, is_looser }
import ./meaning { Record }
import ./settling { Descent, Visit, parts_of }
import ./trimming { is_trimmed_group }

// Makes each such check of a listed field false. A record without one of the `implied` fields is
// taken to be ruled out from the start.
pub fn without_impossible_checks<Test: Owned + Copy>(
  root: Branch<Test>,
  listed: Set<Text>,
  source: Convention,
  implied: [Text],
) -> Branch<Test> {
  claim terminates
  claim is_pruned(result.shape, root.shape, source, implied)

  var descent = Descent<Test, Branch<Test>>.new(root, source, implied, :rejecting)
  loop {
    decreases descent.steps_left()
    invariant descent.is_sound(
      root,
      source,
      implied,
      (branch, around, pruned) => is_pruned(pruned.shape, branch.shape, source, around),
      :rejecting,
    )

    if descent.enter_part() { continue }
    parts = descent.take_values()
    spec pruned_parts = parts
    pruned = finish(descent.current.branch, parts, listed, descent.settled)
    proof visit_is_pruned(pruned.shape, pruned_parts, descent.current, source, descent.settled)
    if descent.leave(pruned) is some(whole) { return whole }
  }
}

fn finish<Test: Owned + Copy>(
  branch: Branch<Test>,
  take parts: List<Branch<Test>>,
  listed: Set<Text>,
  ruled_out: Set<Text>,
) -> Branch<Test> {
  claim is_finished(result.shape, old parts, branch.shape, ruled_out)

  match branch.shape {
    // The user's nested `or`s aren't merged yet, since each may share a check among its parts.
    :group(join, _) => branches.group(join, parts)
    :presence(field, false, _) if listed.has(field) and ruled_out.has(field) =>
      branches.constant(false)
    else => branch
  }
}

// It loses no record that has the settled fields, and lets in no new one, whatever is in doubt.
pub spec fn is_pruned<Test: Owned>(
  pruned: Shape<Test>,
  shape: Shape<Test>,
  source: Convention,
  settled: [Text],
) -> Bool {
  opaque

  is_looser(pruned, shape, source, settled)
    and every leeway: Leeway<Test> { adds_only_doubt(pruned, shape, source, leeway) }
}
