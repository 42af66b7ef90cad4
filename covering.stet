// Takes out each `is missing` that the target can't make. One is covered if it's directly in an
// `or` whose other parts, as they're sent, take a record without its field. It can then be false,
// and any other has to be true.

part proofs/covering

import ./branches { Branch, Join, Leeway, Shape }
import ./conditions { Convention }
import ./looseness { adds_only_doubt, has_doubts, is_looser }
import ./meaning { Record }
import ./settling { Descent, parts_of }
import ./subsequences
import ./trimming { is_trimmed_group }

// What's sent for a branch, with the fields whose absence makes it hold. They're passed up, since
// finding them again at each level would take quadratic time where an `or` grows as each `and` in
// it goes.
type Sent<Test: Owned> { branch: Branch<Test>, accepted: Set<Text> }

// Returns a branch with no check of a listed field. One that's made true puts its field in doubt.
pub fn without_missing_checks<Test: Owned + Copy>(
  root: Branch<Test>,
  listed: Set<Text>,
  target: Convention,
  edit in_doubt: Set<Text>,
) -> Branch<Test> {
  claim terminates
  claim is_looser(result.shape, root.shape, target, [])
  claim every field in listed { not result.shape.checks(field) }
  claim every leeway: Leeway<Test> {
    if has_doubts(leeway, in_doubt) { adds_only_doubt(result.shape, root.shape, target, leeway) }
  }

  if root.shape is :presence(field, _, _) and listed.has(field) {
    in_doubt.add(field)
    return branches.constant(true)
  }

  var descent = Descent<Test, Sent<Test>>.new(root, target, [], :rejecting)
  loop {
    decreases descent.steps_left()
    invariant descent.is_sound(
      root,
      target,
      [],
      (branch, _, sent) => sent.stands_for(branch.shape, listed, target),
      :rejecting,
    )
    invariant every leeway: Leeway<Test> {
      if has_doubts(leeway, in_doubt) {
        descent.is_sound(
          root,
          target,
          [],
          (branch, _, sent) => adds_only_doubt(sent.branch.shape, branch.shape, target, leeway),
          :rejecting,
        )
      }
    }

    if descent.enter_part() { continue }
    parts = descent.take_values()
    sent = finish(descent.current.branch, parts, listed, target, edit in_doubt)
    if descent.leave(sent) is some(whole) {
      spec repeating = whole.branch.shape
      complete = trimming.without_repeats(whole.branch)
      proof looseness.trimmed_is_looser(complete.shape, repeating, root.shape, target, [])
      return complete
    }
  }
}

// A check is left for the group around it to take out.
fn finish<Test: Owned + Copy>(
  branch: Branch<Test>,
  take parts: List<Sent<Test>>,
  listed: Set<Text>,
  target: Convention,
  edit in_doubt: Set<Text>,
) -> Sent<Test> {
  spec is_ready = stand_for(old parts, parts_of(branch.shape), listed, target)

  claim every field in old in_doubt { in_doubt.has(field) }
  claim if is_ready { result.stands_for(branch.shape, listed, target) }
  claim every leeway: Leeway<Test> {
    if has_doubts(leeway, in_doubt)
        and add_only_doubt(old parts, parts_of(branch.shape), target, leeway) {
      adds_only_doubt(result.branch.shape, branch.shape, target, leeway)
    }
  }

  :group(join, _) = branch.shape
    else return Sent { branch, accepted: branch.fields_giving(true, target) }
  (members, accepted) = separated(join, parts, listed)
  spec before = members
  replaced = with_constants(join, members, listed, accepted, edit in_doubt)
  spec after = replaced
  sent = Sent { branch: trimming.group(join, replaced), accepted }
  proof if is_ready {
    group_stands_for(sent, after, before, old parts, branch.shape, join, listed, target, in_doubt)
  }

  prove every leeway: Leeway<Test> {
    if has_doubts(leeway, in_doubt)
        and add_only_doubt(old parts, parts_of(branch.shape), target, leeway) {
      adds_only_doubt(sent.branch.shape, branch.shape, target, leeway)
    }
  } by {
    constants_add_only_doubt(
      sent,
      after,
      before,
      old parts,
      branch.shape,
      join,
      listed,
      target,
      in_doubt,
      leeway,
    )
  }

  sent
}

// Returns the parts' branches, and the fields that their group accepts without its listed checks.
fn separated<Test: Owned>(
  join: Join,
  take parts: List<Sent<Test>>,
  listed: Set<Text>,
) -> (List<Branch<Test>>, Set<Text>) {
  claim are_branches_of(result.0, old parts)
  claim every field in result.1 { is_accepted(field, join, old parts, listed) }

  var members = List<Branch<Test>>(), so_far: Set<Text>? = none
  for at, part in take parts {
    invariant are_branches_of(members, (old parts)[..at])
    invariant if so_far is some(found) {
      every field in found { is_accepted(field, join, (old parts)[..at], listed) }
    } else {
      every earlier in (old parts)[..at] { is_gone(earlier.branch, listed) }
    }

    Sent { branch, accepted } = take part
    if not is_gone(branch, listed) {
      so_far = if take so_far is some(earlier) { joined(join, earlier, accepted) } else { accepted }
    }

    members.push(branch)
  }

  (members, so_far else Set<Text>())
}

// Whether nothing of the branch will be sent.
fn is_gone<Test: Owned>(branch: Branch<Test>, listed: Set<Text>) -> Bool {
  branch.is_constant(true) or (branch.shape is :presence(field, _, _) and listed.has(field))
}

// Only the smaller set is visited, so that a chain doesn't copy a large one at each level.
fn joined(join: Join, take larger: Set<Text>, take smaller: Set<Text>) -> Set<Text> {
  claim every field in result {
    match join {
      :all_of => (old larger).has(field) and (old smaller).has(field)
      :any_of => (old larger).has(field) or (old smaller).has(field)
    }
  }

  if larger.size < smaller.size { swap(edit larger, edit smaller) }
  match join {
    :all_of => smaller.filter(field => larger.has(field))
    :any_of => larger.union(smaller)
  }
}

// Replaces each member that's a listed check, with false if it's covered and otherwise with true.
fn with_constants<Test: Owned>(
  join: Join,
  take members: List<Branch<Test>>,
  listed: Set<Text>,
  accepted: Set<Text>,
  edit in_doubt: Set<Text>,
) -> List<Branch<Test>> {
  claim every field in old in_doubt { in_doubt.has(field) }
  claim are_replaced(result, old members, join, listed, accepted, in_doubt)

  accepts_all = members.any(member => member.is_constant(true))
  for at in 0..members.size {
    invariant every field in old in_doubt { in_doubt.has(field) }
    invariant every later in at..members.size { identical(members[later], (old members)[later]) }
    invariant every done in 0..at {
      replaces(
        members[done].shape,
        (old members)[done].shape,
        join,
        listed,
        accepted,
        accepts_all,
        in_doubt,
      )
    }

    if members[at].shape is :presence(field, wanted, _) and listed.has(field) {
      is_covered = join == :any_of and not wanted and (accepts_all or accepted.has(field))
      if not is_covered { in_doubt.add(field) }
      members[at] = branches.constant(not is_covered)
    }
  }

  members
}
