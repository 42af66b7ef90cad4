// Builds the groups of what's sent. An `or` is trimmed of each added check that it already has.

part proofs/trimming

import ./branches { Branch, Join, Leeway, Shape }
import ./conditions { Convention }
import ./meaning { Record }
import ./subsequences { is_subsequence }

// Makes `a is present and inner`, or `a is missing or inner`. rebuilding.stet has the same for a
// finished Condition. This makes a Branch, whose checks are marked as added and may yet be taken
// out.
pub fn with_checks<Test: Owned>(
  join: Join,
  fields: [Text],
  take inner: Branch<Test>,
) -> Branch<Test> {
  claim is_checked(result.shape, join, fields, (old inner).shape)
  claim is_loosely_checked(result.shape, join, fields, (old inner).shape)

  if fields.is_empty() { return inner }
  var parts = fields.map(field => branches.added_check<Test>(field, not join.deciding))
  spec added = parts
  parts.push(inner)
  checked = group(join, parts)
  proof group_is_checked(checked.shape, join, fields, added, old inner)
  proof group_is_loosely_checked(checked.shape, join, fields, added, old inner)
  checked
}

// An `or` is complete once it's one of several parts of an `and`. Until then it may yet be merged
// into another, and looking for repeats at each level of a chain would take quadratic time.
pub fn group<Test: Owned>(join: Join, take parts: List<Branch<Test>>) -> Branch<Test> {
  claim is_trimmed_group(result.shape, join, old parts)

  if join == :any_of or parts.count(part => not part.is_constant(true)) <= 1 {
    return branches.group(join, parts)
  }

  var complete = List<Branch<Test>>()
  for at, part in take parts {
    invariant complete.size == at
    invariant every done in 0..at { is_trimmed(complete[done].shape, (old parts)[done].shape) }

    complete.push(without_repeats(part))
  }

  spec trimmed = complete
  whole = branches.group(join, complete)
  proof group_of_trimmed(whole.shape, join, trimmed, old parts)
  whole
}

// If the branch is an `or`, takes out each added check that it already has. The user's own all
// stay.
pub fn without_repeats<Test: Owned>(take branch: Branch<Test>) -> Branch<Test> {
  claim is_trimmed(result.shape, (old branch).shape)

  if branch.shape is not :group(:any_of, _) { return branch }
  members = branch.into_members(:any_of)
  var seen = Set<(Text, Bool)>(), left = List<Branch<Test>>()
  for member in members {
    invariant every check in seen { has_check(members, false, check.0, check.1) }

    if member.shape is :presence(field, wanted, false) { seen.add((field, wanted)) }
  }

  spec all = members
  for at, member in take members {
    invariant every check in seen {
      has_check(all, false, check.0, check.1) or has_check(left, true, check.0, check.1)
    }

    invariant every kept in left {
      any earlier in all[..at] { identical(earlier, kept) }
    }

    invariant every earlier in all[..at] { is_accounted_for(earlier, left, all) }
    invariant identical(
      left.flat_map(part => part.shape.comparisons()),
      all[..at].flat_map(part => part.shape.comparisons()),
    )

    if member.shape is :presence(field, wanted, true) and not seen.add((field, wanted)) { continue }
    left.push(member)
  }

  spec remaining = left
  whole = branches.group(:any_of, left)
  proof repeats_are_spare(whole.shape, remaining, (old branch).shape, all)
  whole
}

// It holds just when the other does, and has no check or comparison that the other doesn't.
pub spec fn is_trimmed<Test: Owned>(shape: Shape<Test>, other: Shape<Test>) -> Bool {
  opaque

  (every convention: Convention {
    every record: Record<Test> {
      shape.holds(convention, record) == other.holds(convention, record)
    }
  })
    and (every convention: Convention {
      every leeway: Leeway<Test> {
        every record: Record<Test> {
          shape.may_hold(convention, leeway, record) == other.may_hold(convention, leeway, record)
        }
      }
    })
    and (every field: Text { not shape.checks(field) or other.checks(field) })
    and is_subsequence(shape.comparisons(), other.comparisons())
}

// The same, for a group of these parts.
pub spec fn is_trimmed_group<Test: Owned>(
  shape: Shape<Test>,
  join: Join,
  parts: [Branch<Test>],
) -> Bool {
  opaque

  shape.holds_as_group(join, parts)
    and shape.may_hold_as_group(join, parts)
    and (every field: Text {
      not shape.checks(field) or any part in parts { part.shape.checks(field) }
    })
    and is_subsequence(shape.comparisons(), parts.flat_map(part => part.shape.comparisons()))
}

pub spec fn is_checked<Test: Owned>(
  whole: Shape<Test>,
  join: Join,
  fields: [Text],
  inner: Shape<Test>,
) -> Bool {
  (every convention: Convention {
    every record: Record<Test> {
      whole.holds(convention, record)
        == if record.has_all(fields) { inner.holds(convention, record) } else { join.deciding }
    }
  })
    and (every field: Text {
      not whole.checks(field) or fields.has(field) or inner.checks(field)
    })
    and is_subsequence(whole.comparisons(), inner.comparisons())
}

// The same checks, where one of a field that's in doubt is true.
pub spec fn is_loosely_checked<Test: Owned>(
  whole: Shape<Test>,
  join: Join,
  fields: [Text],
  inner: Shape<Test>,
) -> Bool {
  opaque

  every convention: Convention {
    every leeway: Leeway<Test> {
      every record: Record<Test> {
        whole.may_hold(convention, leeway, record)
          == may_hold_checked(join, fields, inner, convention, leeway, record)
      }
    }
  }
}

spec fn may_hold_checked<Test: Owned>(
  join: Join,
  fields: [Text],
  inner: Shape<Test>,
  convention: Convention,
  leeway: Leeway<Test>,
  record: Record<Test>,
) -> Bool {
  if may_pass(join, fields, leeway, record) == join.deciding { return join.deciding }
  inner.may_hold(convention, leeway, record)
}

// Whether the checks that are added to a group of this kind may hold by themselves.
pub spec fn may_pass<Test: Owned>(
  join: Join,
  fields: [Text],
  leeway: Leeway<Test>,
  record: Record<Test>,
) -> Bool {
  match join {
    :all_of => leeway.allows(fields, record)
    :any_of => any field in fields { not record.fields.has(field) or leeway.fields.has(field) }
  }
}
