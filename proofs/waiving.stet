// Shows that waiving checks only lets in more records, and only on account of unguarded fields.

part of waiving

// The branch is looser if its parts are, and is safely waived if they are.
spec fn follows_parts<Test: Owned>(
  loose: Shape<Test>,
  parts: [Branch<Test>],
  visit: Visit<Test, Branch<Test>>,
  listed: Set<Text>,
  target: Convention,
  unguarded: Set<Text>,
) -> Bool {
  if not visit.settles_fields(target, :rejecting) { return true }
  shape = visit.branch.shape
  (not are_looser(parts, parts_of(shape), target, visit.inside())
      or is_looser(loose, shape, target, visit.around))
    and every leeway: Leeway<Test> {
      every record: Record<Test> {
        if allows_all(leeway, unguarded, record)
            and are_safely_waived(parts, visit, listed, target, leeway, record) {
          is_safely_waived(loose, shape, listed, target, leeway, visit.around, record)
        }
      }
    }
}

spec fn are_safely_waived<Test: Owned>(
  loose: [Branch<Test>],
  visit: Visit<Test, Branch<Test>>,
  listed: Set<Text>,
  target: Convention,
  leeway: Leeway<Test>,
  record: Record<Test>,
) -> Bool {
  parts = parts_of(visit.branch.shape)
  loose.size == parts.size and every at, part in parts {
    is_safely_waived(loose[at].shape, part.shape, listed, target, leeway, visit.inside(), record)
  }
}

// What `finish` makes of a group from its waived parts, or of any other shape. Each listed field
// that the branch ruled out is either still ruled out, or unguarded.
spec fn is_finished<Test: Owned>(
  loose: Shape<Test>,
  parts: [Branch<Test>],
  visit: Visit<Test, Branch<Test>>,
  listed: Set<Text>,
  target: Convention,
  unguarded: Set<Text>,
) -> Bool {
  is_rewritten = match visit.branch.shape {
    :group(join, _) => is_trimmed_group(loose, join, parts)
    :presence(field, true, _) if listed.has(field) => loose is :constant(true)
    else => identical(loose, visit.branch.shape)
  }

  is_rewritten and every field in visit.rejecting {
    not listed.has(field) or unguarded.has(field) or loose.outcome(target, field) == false
  }
}

proof fn visit_follows_parts<Test: Owned>(
  loose: Shape<Test>,
  parts: [Branch<Test>],
  visit: Visit<Test, Branch<Test>>,
  listed: Set<Text>,
  target: Convention,
  unguarded: Set<Text>,
) {
  require is_finished(loose, parts, visit, listed, target, unguarded)

  claim follows_parts(loose, parts, visit, listed, target, unguarded)

  if not visit.settles_fields(target, :rejecting) { return }
  shape = visit.branch.shape
  if are_looser(parts, parts_of(shape), target, visit.inside()) {
    if shape is :group(join, _) {
      looseness.group_is_looser(loose, parts, shape, join, target, visit.inside())
    }
  }

  prove every leeway: Leeway<Test> {
    every record: Record<Test> {
      if allows_all(leeway, unguarded, record)
          and are_safely_waived(parts, visit, listed, target, leeway, record) {
        is_safely_waived(loose, shape, listed, target, leeway, visit.around, record)
      }
    }
  } by {
    visit_is_safely_waived(loose, parts, visit, listed, target, unguarded, leeway, record)
  }
}

proof fn visit_is_safely_waived<Test: Owned>(
  loose: Shape<Test>,
  parts: [Branch<Test>],
  visit: Visit<Test, Branch<Test>>,
  listed: Set<Text>,
  target: Convention,
  unguarded: Set<Text>,
  leeway: Leeway<Test>,
  record: Record<Test>,
) {
  require visit.settles_fields(target, :rejecting), allows_all(leeway, unguarded, record)
  require is_finished(loose, parts, visit, listed, target, unguarded)
  require are_safely_waived(parts, visit, listed, target, leeway, record)

  claim is_safely_waived(loose, visit.branch.shape, listed, target, leeway, visit.around, record)

  if allows_listed(leeway, visit.around, listed, record)
      and loose.may_hold(target, leeway, record) {
    prove every field: Text {
      if not record.fields.has(field) and not leeway.fields.has(field) {
        loose.outcome(target, field) != false
      }
    } by {
      branches.outcome_leaves_no_leeway(loose, target, leeway, record, field)
    }

    prove allows_listed(leeway, visit.inside(), listed, record)
    if visit.branch.shape is :presence(field, true, _) {
      prove visit.branch.shape.outcome(target, field) == false and visit.inside().has(field)
    }

    prove visit.branch.shape.may_hold(target, leeway, record)
  }
}
