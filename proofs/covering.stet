// Shows that replacing a group's checks only lets in more records, and only on account of the
// fields in doubt.

part of covering

// It's looser than the shape, and has no listed check unless the shape is just that.
spec fn Sent.stands_for(self, shape: Shape<Test>, listed: Set<Text>, target: Convention) -> Bool {
  opaque

  is_looser(@branch.shape, shape, target, [])
    and @has_right_fields(target)
    and if shape is :presence(_, _, _) {
      identical(@branch.shape, shape)
    } else {
      every field in listed { not @branch.shape.checks(field) }
    }
}

spec fn Sent.has_right_fields(self, target: Convention) -> Bool {
  every record: Record<Test> {
    every field in @accepted {
      record.fields.has(field) or @branch.shape.holds(target, record)
    }
  }
}

spec fn stand_for<Test: Owned>(
  sent: [Sent<Test>],
  parts: [Branch<Test>],
  listed: Set<Text>,
  target: Convention,
) -> Bool {
  sent.size == parts.size
    and every at, part in parts { sent[at].stands_for(part.shape, listed, target) }
}

spec fn add_only_doubt<Test: Owned>(
  sent: [Sent<Test>],
  parts: [Branch<Test>],
  target: Convention,
  leeway: Leeway<Test>,
) -> Bool {
  sent.size == parts.size and every at, part in parts {
    adds_only_doubt(sent[at].branch.shape, part.shape, target, leeway)
  }
}

spec fn are_branches_of<Test: Owned>(members: [Branch<Test>], parts: [Sent<Test>]) -> Bool {
  members.size == parts.size and every at, part in parts { identical(members[at], part.branch) }
}

spec fn is_accepted<Test: Owned>(
  field: Text,
  join: Join,
  parts: [Sent<Test>],
  listed: Set<Text>,
) -> Bool {
  match join {
    :all_of => every part in parts { is_gone(part.branch, listed) or part.accepted.has(field) }
    :any_of => any part in parts {
      not is_gone(part.branch, listed) and part.accepted.has(field)
    }
  }
}

spec fn replaces<Test: Owned>(
  loose: Shape<Test>,
  shape: Shape<Test>,
  join: Join,
  listed: Set<Text>,
  accepted: Set<Text>,
  accepts_all: Bool,
  in_doubt: Set<Text>,
) -> Bool {
  if shape is :presence(field, wanted, _) and listed.has(field) {
    (loose is :constant(true) and in_doubt.has(field))
      or (loose is :constant(false)
        and join == :any_of
        and not wanted
        and (accepts_all or accepted.has(field)))
  } else {
    identical(loose, shape)
  }
}

spec fn are_replaced<Test: Owned>(
  replaced: [Branch<Test>],
  members: [Branch<Test>],
  join: Join,
  listed: Set<Text>,
  accepted: Set<Text>,
  in_doubt: Set<Text>,
) -> Bool {
  accepts_all = any member in members { member.is_constant(true) }
  replaced.size == members.size and every at, member in members {
    replaces(replaced[at].shape, member.shape, join, listed, accepted, accepts_all, in_doubt)
  }
}

proof fn group_stands_for<Test: Owned>(
  sent: Sent<Test>,
  replaced: [Branch<Test>],
  members: [Branch<Test>],
  parts: [Sent<Test>],
  shape: Shape<Test>,
  join: Join,
  listed: Set<Text>,
  target: Convention,
  in_doubt: Set<Text>,
) {
  require shape is :group(its_join, _) and its_join == join
  require stand_for(parts, parts_of(shape), listed, target), are_branches_of(members, parts)
  require every field in sent.accepted { is_accepted(field, join, parts, listed) }
  require are_replaced(replaced, members, join, listed, sent.accepted, in_doubt)
  require is_trimmed_group(sent.branch.shape, join, replaced)

  claim sent.stands_for(shape, listed, target)

  loose = sent.branch.shape
  prove every at, part in parts_of(shape) {
    is_looser(members[at].shape, part.shape, target, []) and parts[at].has_right_fields(target)
  }

  subsequences.flat_maps(
    replaced,
    part => part.shape.comparisons(),
    parts_of(shape),
    part => part.shape.comparisons(),
  )
  subsequences.is_transitive(
    loose.comparisons(),
    replaced.flat_map(part => part.shape.comparisons()),
    shape.comparisons(),
  )
  prove every field: Text {
    every at, part in replaced {
      if part.shape.checks(field) {
        parts_of(shape)[at].shape.checks(field) and not listed.has(field)
      }
    }
  }

  prove every field: Text {
    if loose.checks(field) { shape.checks(field) and not listed.has(field) }
  }

  prove every record: Record<Test> {
    every field in sent.accepted {
      record.fields.has(field) or join.holds(replaced, target, record)
    }
  } by {
    group_accepts(field, replaced, parts, join, listed, target, record)
  }

  prove sent.has_right_fields(target)
  prove every record: Record<Test> {
    if shape.holds(target, record) { join.holds(replaced, target, record) }
  } by {
    prove every at, part in parts_of(shape) {
      not part.shape.holds(target, record) or members[at].shape.holds(target, record)
    }

    covered_are_spare(replaced, members, join, listed, sent.accepted, target, in_doubt, record)
  }

  prove is_looser(loose, shape, target, [])
}

proof fn group_accepts<Test: Owned>(
  field: Text,
  replaced: [Branch<Test>],
  parts: [Sent<Test>],
  join: Join,
  listed: Set<Text>,
  target: Convention,
  record: Record<Test>,
) {
  require is_accepted(field, join, parts, listed), replaced.size == parts.size
  require every part in parts { part.has_right_fields(target) }
  require every at, part in parts {
    if is_gone(part.branch, listed) {
      join == :any_of or replaced[at].is_constant(true)
    } else {
      identical(replaced[at].shape, part.branch.shape)
    }
  }

  claim record.fields.has(field) or join.holds(replaced, target, record)
}

proof fn covered_are_spare<Test: Owned>(
  replaced: [Branch<Test>],
  members: [Branch<Test>],
  join: Join,
  listed: Set<Text>,
  accepted: Set<Text>,
  target: Convention,
  in_doubt: Set<Text>,
  record: Record<Test>,
) {
  require are_replaced(replaced, members, join, listed, accepted, in_doubt)
  require every field in accepted {
    record.fields.has(field) or join.holds(replaced, target, record)
  }

  require join.holds(members, target, record)

  claim join.holds(replaced, target, record)
}

proof fn constants_add_only_doubt<Test: Owned>(
  sent: Sent<Test>,
  replaced: [Branch<Test>],
  members: [Branch<Test>],
  parts: [Sent<Test>],
  shape: Shape<Test>,
  join: Join,
  listed: Set<Text>,
  target: Convention,
  in_doubt: Set<Text>,
  leeway: Leeway<Test>,
) {
  require shape is :group(its_join, _) and its_join == join, has_doubts(leeway, in_doubt)
  require add_only_doubt(parts, parts_of(shape), target, leeway), are_branches_of(members, parts)
  require are_replaced(replaced, members, join, listed, sent.accepted, in_doubt)
  require is_trimmed_group(sent.branch.shape, join, replaced)

  claim adds_only_doubt(sent.branch.shape, shape, target, leeway)

  prove every record: Record<Test> {
    every at, part in parts_of(shape) {
      not replaced[at].shape.may_hold(target, leeway, record)
        or part.shape.may_hold(target, leeway, record)
    }
  }
}
