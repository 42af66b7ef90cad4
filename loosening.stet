// Takes the checks that the target can't make out of what's sent to it.

import ./branches { Branch }
import ./conditions { Convention }
import ./sending
import ./settling { Descent, Visit }

// What one pass over a branch does with the checks of the fields that the target can't check.
type Pass =
  // Makes each `is present` true.
  | waive_present
  // Makes each `is missing` true.
  | waive_missing

// Returns a branch with no check of these fields, which holds wherever the sent one does. It may
// hold for more records, on account of the fields that are added to `in_doubt`. Only the records
// that have the `assured` fields matter.
pub fn without_checks<Test: Owned + Copy>(
  sent: Branch<Test>,
  fields: Set<Text>,
  target: Convention,
  assured: [Text],
  edit in_doubt: Set<Text>,
) -> Branch<Test> {
  looser = rewrite(sent, :waive_present, fields, target, assured, edit in_doubt)
  rewrite(looser, :waive_missing, fields, target, assured, edit in_doubt)
}

fn rewrite<Test: Owned + Copy>(
  root: Branch<Test>,
  pass: Pass,
  fields: Set<Text>,
  convention: Convention,
  assured: [Text],
  edit in_doubt: Set<Text>,
) -> Branch<Test> {
  claim terminates

  var descent = Descent<Test, Branch<Test>>.new(root, convention, assured, :rejecting)
  loop {
    decreases descent.steps_left()

    if descent.enter_part() { continue }
    parts = descent.take_values()
    rewritten = if descent.current.branch.shape is :group(join, _) {
      sending.group(join, parts)
    } else {
      rewrite_leaf(descent.current.branch, pass, fields, edit in_doubt)
    }

    // Waiving `is present` loses nothing if what's left of the branch still rules the field out.
    if pass == :waive_present {
      waived = descent.current.rejecting.filter(field => fields.has(field))
      in_doubt.extend(rewritten.fields_not_giving(waived, false, convention))
    }

    if descent.leave(rewritten) is some(whole) { return sending.without_repeats(whole) }
  }
}

fn rewrite_leaf<Test: Owned + Copy>(
  leaf: Branch<Test>,
  pass: Pass,
  fields: Set<Text>,
  edit in_doubt: Set<Text>,
) -> Branch<Test> {
  if leaf.shape is :presence(field, wanted, _) and fields.has(field) {
    if pass == :waive_present and wanted { return branches.constant(true) }
    if pass == :waive_missing and not wanted {
      in_doubt.add(field)
      return branches.constant(true)
    }
  }

  copy leaf
}
