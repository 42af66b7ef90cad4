// Takes the checks that the target can't make out of what's sent to it.

import ./branches { Branch, Join }
import ./conditions { Convention }
import ./sending
import ./settling { Descent }

// What one pass over a branch does with the checks of the fields that the target can't check.
// A check that's made true takes its whole `or` with it, so those that can be false go first.
type Pass =
  // Makes `is missing` false inside a branch that rules out a record without the field.
  | drop_impossible
  // Makes each `is present` true.
  | waive_present
  // Takes `is missing` out of an `or` whose other parts take a record without the field.
  | drop_covered
  // Makes each `is missing` true.
  | waive_missing

// Returns a branch that holds for the same records, without those checks of these fields that no
// match can pass. That can leave more fields ruled out, so it's done before any checks are added.
pub fn without_impossible_checks<Test: Owned + Copy>(
  branch: Branch<Test>,
  fields: Set<Text>,
  source: Convention,
) -> Branch<Test> {
  var in_doubt = Set<Text>()
  rewrite(branch, :drop_impossible, fields, source, [], edit in_doubt)
}

// Returns a branch with no check of these fields, which holds wherever the sent one does. It may
// hold for more records, on account of the fields that are added to `in_doubt`. Only the records
// that have the `assured` fields matter.
pub fn without_checks<Test: Owned + Copy>(
  sent: Branch<Test>,
  fields: Set<Text>,
  target: Convention,
  assured: [Text],
  edit in_doubt: Set<Text>,
) -> Branch<Test> {
  looser = rewrite(sent, :waive_present, fields, target, assured, edit in_doubt)
  shorter =
    rewrite(sending.without_repeats(looser), :drop_covered, fields, target, assured, edit in_doubt)
  sending.without_repeats(rewrite(shorter, :waive_missing, fields, target, assured, edit in_doubt))
}

fn rewrite<Test: Owned + Copy>(
  root: Branch<Test>,
  pass: Pass,
  fields: Set<Text>,
  convention: Convention,
  assured: [Text],
  edit in_doubt: Set<Text>,
) -> Branch<Test> {
  claim terminates

  var descent = Descent<Test, Branch<Test>>.new(root, convention, assured, :rejecting)
  loop {
    decreases descent.steps_left()

    if descent.enter_part() { continue }
    parts = descent.take_values()
    rewritten = if descent.current.branch.shape is :group(join, _) {
      rewrite_group(join, parts, pass, fields, convention)
    } else {
      rewrite_leaf(descent.current.branch, pass, fields, descent.settled, edit in_doubt)
    }

    // Waiving `is present` loses nothing if what's left of the branch still rules the field out.
    if pass == :waive_present {
      waived = descent.current.rejecting.filter(field => fields.has(field))
      in_doubt.extend(rewritten.fields_not_giving(waived, false, convention))
    }

    if descent.leave(rewritten) is some(whole) { return whole }
  }
}

fn rewrite_group<Test: Owned>(
  join: Join,
  take parts: List<Branch<Test>>,
  pass: Pass,
  fields: Set<Text>,
  convention: Convention,
) -> Branch<Test> {
  // The user's nested `or`s aren't merged yet, since each may share a check among its parts.
  if pass == :drop_impossible { return branches.group(join, parts) }
  if pass == :drop_covered and join == :any_of {
    covered = fields_accepted(parts, convention)
    parts.retain(
      part => not (part.shape is :presence(field, false, _)
        and fields.has(field)
        and covered.has(field))
    )
  }

  sending.group(join, parts)
}

// Returns the fields whose absence makes one of the parts hold, other than a part that's a check.
fn fields_accepted<Test: Owned>(parts: [Branch<Test>], convention: Convention) -> Set<Text> {
  var accepted = Set<Text>()
  for part in parts {
    if part.shape is not :presence(_, _, _) {
      accepted.add_all(part.fields_giving(true, convention))
    }
  }

  accepted
}

fn rewrite_leaf<Test: Owned + Copy>(
  leaf: Branch<Test>,
  pass: Pass,
  fields: Set<Text>,
  ruled_out: Set<Text>,
  edit in_doubt: Set<Text>,
) -> Branch<Test> {
  if leaf.shape is :presence(field, wanted, _) and fields.has(field) {
    match pass {
      :drop_impossible if not wanted and ruled_out.has(field) => return branches.constant(false)
      :waive_present if wanted => return branches.constant(true)
      :waive_missing if not wanted => {
        in_doubt.add(field)
        return branches.constant(true)
      }
      else => {}
    }
  }

  copy leaf
}
