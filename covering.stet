// Takes out each `is missing` that the target can't make. One is covered if it's directly in an
// `or` whose other parts, as they're sent, take a record without its field. It can then be false,
// and any other has to be true.

import ./branches { Branch, Join, Leeway, Shape }
import ./conditions { Convention }
import ./loosening { has_doubts, is_looser }
import ./meaning { Record }
import ./sending
import ./settling { Descent, parts_of }
import ./subsequences

// What's sent for a branch, with the fields whose absence makes it hold. They're passed up, since
// finding them again at each level would take quadratic time where an `or` grows as each `and` in
// it goes.
type Sent<Test: Owned> { branch: Branch<Test>, accepted: Set<Text> }

// Returns a branch with no check of these fields. One that's made true puts its field in doubt.
pub fn without_missing_checks<Test: Owned + Copy>(
  root: Branch<Test>,
  fields: Set<Text>,
  target: Convention,
  edit in_doubt: Set<Text>,
) -> Branch<Test> {
  claim terminates

  var descent = Descent<Test, Sent<Test>>.new(root, target, [], :rejecting)
  loop {
    decreases descent.steps_left()

    if descent.enter_part() { continue }
    parts = descent.take_values()
    sent = finish(descent.current.branch, parts, fields, target, edit in_doubt)

    // The root may be a check, so it's treated as the one part of an `and`.
    if descent.leave(sent) is some(whole) {
      return join_parts(:all_of, [whole], fields, edit in_doubt).branch
    }
  }
}

// A check is left for the group around it to take out.
fn finish<Test: Owned + Copy>(
  branch: Branch<Test>,
  take parts: List<Sent<Test>>,
  fields: Set<Text>,
  target: Convention,
  edit in_doubt: Set<Text>,
) -> Sent<Test> {
  if branch.shape is :group(join, _) { return join_parts(join, parts, fields, edit in_doubt) }
  Sent { branch, accepted: branch.fields_giving(true, target) }
}

fn join_parts<Test: Owned>(
  join: Join,
  take parts: List<Sent<Test>>,
  fields: Set<Text>,
  edit in_doubt: Set<Text>,
) -> Sent<Test> {
  var members = List<Branch<Test>>(), so_far: Set<Text>? = none
  for part in take parts {
    Sent { branch, accepted } = take part
    if not is_check_of(fields, branch) and not branch.is_constant(true) {
      so_far = if take so_far is some(earlier) { joined(join, earlier, accepted) } else { accepted }
    }

    members.push(branch)
  }

  accepted = so_far else Set<Text>()
  accepts_all = members.any(member => member.is_constant(true))
  for edit member in members {
    if member.shape is :presence(field, wanted, _) and fields.has(field) {
      is_covered = join == :any_of and not wanted and (accepts_all or accepted.has(field))
      if not is_covered { in_doubt.add(field) }
      member = branches.constant(not is_covered)
    }
  }

  Sent { branch: sending.group(join, members), accepted }
}

fn is_check_of<Test: Owned>(fields: Set<Text>, branch: Branch<Test>) -> Bool {
  branch.shape is :presence(field, _, _) and fields.has(field)
}

// Only the smaller set is visited, so that a chain doesn't copy a large one at each level.
fn joined(join: Join, take larger: Set<Text>, take smaller: Set<Text>) -> Set<Text> {
  if larger.size < smaller.size { swap(edit larger, edit smaller) }
  match join {
    :all_of => smaller.filter(field => larger.has(field))
    :any_of => larger.union(smaller)
  }
}
