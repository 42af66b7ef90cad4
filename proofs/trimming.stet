// Shows that a repeated check is spare, and what the checks that are added around a branch do.

part of trimming

proof fn group_is_checked<Test: Owned>(
  group: Shape<Test>,
  join: Join,
  fields: [Text],
  added: [Branch<Test>],
  inner: Branch<Test>,
) {
  require is_trimmed_group(group, join, added + [inner]), added.size == fields.size
  require every at, check in added {
    check.shape is :presence(field, wanted, _) and field == fields[at] and wanted != join.deciding
  }

  claim is_checked(group, join, fields, inner.shape)

  prove every convention: Convention {
    every record: Record<Test> {
      group.holds(convention, record)
        == if record.has_all(fields) {
          inner.shape.holds(convention, record)
        } else {
          join.deciding
        }
    }
  } by {
    prove group.holds(convention, record) == join.holds(added + [inner], convention, record)
  }
}

proof fn group_is_loosely_checked<Test: Owned>(
  group: Shape<Test>,
  join: Join,
  fields: [Text],
  added: [Branch<Test>],
  inner: Branch<Test>,
) {
  require is_trimmed_group(group, join, added + [inner]), added.size == fields.size
  require every at, check in added {
    check.shape is :presence(field, wanted, _) and field == fields[at] and wanted != join.deciding
  }

  claim is_loosely_checked(group, join, fields, inner.shape)

  prove every convention: Convention {
    every leeway: Leeway<Test> {
      every record: Record<Test> {
        group.may_hold(convention, leeway, record)
          == may_hold_checked(join, fields, inner.shape, convention, leeway, record)
      }
    }
  } by {
    prove group.may_hold(convention, leeway, record)
      == join.may_hold(added + [inner], convention, leeway, record)
    prove every at, check in added {
      check.shape.may_hold(convention, leeway, record)
        == (leeway.fields.has(fields[at]) or record.fields.has(fields[at]) != join.deciding)
    }
  }
}

proof fn group_of_trimmed<Test: Owned>(
  group: Shape<Test>,
  join: Join,
  trimmed: [Branch<Test>],
  parts: [Branch<Test>],
) {
  require group.holds_as_group(join, trimmed),
    group.may_hold_as_group(join, trimmed),
    group.has_leaves_of(trimmed),
    trimmed.size == parts.size
  require every at, part in parts { is_trimmed(trimmed[at].shape, part.shape) }

  claim is_trimmed_group(group, join, parts)

  subsequences.flat_maps(
    trimmed,
    part => part.shape.comparisons(),
    parts,
    part => part.shape.comparisons(),
  )
}

spec fn has_check<Test: Owned>(
  members: [Branch<Test>],
  is_added: Bool,
  field: Text,
  wanted: Bool,
) -> Bool {
  any member in members {
    member.shape is :presence(its_field, its_wanted, was_added)
      and its_field == field
      and its_wanted == wanted
      and was_added == is_added
  }
}

// The member is among those left, or is an added check that's there anyway.
spec fn is_accounted_for<Test: Owned>(
  member: Branch<Test>,
  left: [Branch<Test>],
  all: [Branch<Test>],
) -> Bool {
  (any kept in left { identical(kept, member) })
    or (member.shape is :presence(field, wanted, true)
      and (has_check(all, false, field, wanted) or has_check(left, true, field, wanted)))
}

proof fn repeats_are_spare<Test: Owned>(
  group: Shape<Test>,
  left: [Branch<Test>],
  shape: Shape<Test>,
  all: [Branch<Test>],
) {
  require shape.has_members(:any_of, all),
    group.holds_as_group(:any_of, left),
    group.may_hold_as_group(:any_of, left),
    group.has_leaves_of(left)
  require every kept in left {
    any member in all { identical(member, kept) }
  }

  require every member in all { is_accounted_for(member, left, all) }
  require identical(
    left.flat_map(part => part.shape.comparisons()),
    all.flat_map(part => part.shape.comparisons()),
  )

  claim is_trimmed(group, shape)

  prove every convention: Convention {
    every record: Record<Test> {
      group.holds(convention, record) == shape.holds(convention, record)
    }
  } by {
    prove every member in all {
      not member.shape.holds(convention, record) or Join.any_of.holds(left, convention, record)
    }
  }

  prove every convention: Convention {
    every leeway: Leeway<Test> {
      every record: Record<Test> {
        group.may_hold(convention, leeway, record) == shape.may_hold(convention, leeway, record)
      }
    }
  } by {
    prove every member in all {
      not member.shape.may_hold(convention, leeway, record)
        or Join.any_of.may_hold(left, convention, leeway, record)
    }
  }
}
