// Shows that a group, or a branch with its added checks, can be sent if its parts can.

part of sending

proof fn leaf_is_sent<Test: Owned>(
  sent: Shape<Test>,
  shape: Shape<Test>,
  source: Convention,
  target: Convention,
  can_run: fn(Comparison<Test>) -> Bool,
  settled: [Text],
) {
  require shape is not :group(_, _)
  require every field: Text { shape.outcome(source, field) is none or settled.has(field) }
  require if shape is :compare(comparison, _) and not can_run(comparison) {
    sent is :constant(true)
  } else {
    identical(sent, shape)
  }

  claim is_sent(sent, shape, source, target, can_run, settled)

  if shape is :compare(comparison, _) {
    prove every field in comparison.fields {
      shape.outcome(source, field) is not none and settled.has(field)
    }
  }
}

proof fn group_is_sent<Test: Owned>(
  group: Shape<Test>,
  sent: [Branch<Test>],
  shape: Shape<Test>,
  join: Join,
  source: Convention,
  target: Convention,
  can_run: fn(Comparison<Test>) -> Bool,
  settled: [Text],
) {
  require shape is :group(its_join, _) and its_join == join
  require is_trimmed_group(group, join, sent),
    are_sent(sent, parts_of(shape), source, target, can_run, settled)

  claim is_sent(group, shape, source, target, can_run, settled)

  prove every held_back: List<Comparison<Test>> {
    if holds_back(can_run, held_back) {
      is_sendable(group, shape, source, target, held_back, settled)
    }
  } by {
    group_is_sendable(group, sent, shape, join, parts_of(shape), source, target, held_back, settled)
  }

  group_is_narrow(group, sent, shape, join, source, target, can_run, settled)
}

proof fn group_is_sendable<Test: Owned>(
  group: Shape<Test>,
  sent: [Branch<Test>],
  shape: Shape<Test>,
  join: Join,
  parts: [Branch<Test>],
  source: Convention,
  target: Convention,
  held_back: [Comparison<Test>],
  settled: [Text],
) {
  require shape is :group(its_join, its_parts) and its_join == join and identical(its_parts, parts)
  require is_trimmed_group(group, join, sent), sent.size == parts.size
  require every at, part in parts {
    is_sendable(sent[at].shape, part.shape, source, target, held_back, settled)
  }

  claim is_sendable(group, shape, source, target, held_back, settled)

  prove every record: Record<Test> {
    is_faithful(group, shape, source, target, held_back, settled, record)
  } by {
    group_is_faithful(group, sent, shape, join, parts, source, target, held_back, settled, record)
  }

  all = sent.flat_map(part => part.shape.comparisons())
  subsequences.flat_maps(
    sent,
    part => part.shape.comparisons(),
    parts,
    part => part.shape.comparisons(),
  )
  subsequences.is_transitive(group.comparisons(), all, shape.comparisons())
  subsequences.has_no_new_item(group.comparisons(), all)
  prove every part in sent { part.shape.avoids(held_back) }
}

proof fn group_is_faithful<Test: Owned>(
  group: Shape<Test>,
  sent: [Branch<Test>],
  shape: Shape<Test>,
  join: Join,
  parts: [Branch<Test>],
  source: Convention,
  target: Convention,
  held_back: [Comparison<Test>],
  settled: [Text],
  record: Record<Test>,
) {
  require shape is :group(its_join, its_parts) and its_join == join and identical(its_parts, parts)
  require sent.size == parts.size, group.holds(target, record) == join.holds(sent, target, record)
  require every at, part in parts {
    is_faithful(sent[at].shape, part.shape, source, target, held_back, settled, record)
  }

  claim is_faithful(group, shape, source, target, held_back, settled, record)
}

// Each of the fields gives the shape this outcome, and is checked unless it gives `asked` the same.
spec fn are_enough<Test: Owned>(
  checked: [Text],
  fields: [Text],
  outcome: Bool,
  shape: Shape<Test>,
  asked: Shape<Test>,
  source: Convention,
  target: Convention,
) -> Bool {
  (every field in fields {
    shape.outcome(source, field) == outcome
      and (checked.has(field) or asked.outcome(target, field) == outcome)
  })
    and every field in checked {
      fields.has(field) and asked.outcome(target, field) != outcome
    }
}

pub proof fn fewer_can_be_sent<Test: Owned>(
  fewer: Shape<Test>,
  sent: Shape<Test>,
  shape: Shape<Test>,
  held_back: [Comparison<Test>],
) {
  require is_subsequence(fewer.comparisons(), sent.comparisons())
  require sent.avoids(held_back), is_subsequence(sent.comparisons(), shape.comparisons())

  claim fewer.avoids(held_back) and is_subsequence(fewer.comparisons(), shape.comparisons())

  subsequences.is_transitive(fewer.comparisons(), sent.comparisons(), shape.comparisons())
  subsequences.has_no_new_item(fewer.comparisons(), sent.comparisons())
}

// If a deciding field is missing, either its check or `inner` gives the source's answer.
proof fn checks_decide<Test: Owned>(
  checked: Shape<Test>,
  inner: Branch<Test>,
  branch: Branch<Test>,
  accepting: [Text],
  rejecting: [Text],
  to_accept: [Text],
  to_reject: [Text],
  source: Convention,
  target: Convention,
  held_back: [Comparison<Test>],
  record: Record<Test>,
) {
  require checked.holds(target, record)
    == (record.has_all(to_reject)
      and (not record.has_all(to_accept) or inner.shape.holds(target, record)))
  require are_enough(to_accept, accepting, true, branch.shape, branch.shape, source, target)
  require are_enough(to_reject, rejecting, false, branch.shape, inner.shape, source, target)
  require still_accepts(inner.shape, branch.shape, source, target, record)
  require record.has_all(accepting)
    or not record.has_all(to_accept)
    or inner.shape.holds(target, record)

  claim still_accepts(checked, branch.shape, source, target, record)
  claim checked.holds(target, record)
    == if record.has_all(accepting) and record.has_all(rejecting) {
      inner.shape.holds(target, record)
    } else {
      branch.shape.may_hold(source, only(held_back), record)
    }

  shape = branch.shape
  leeway = only(held_back)
  branches.false_selects_more(shape)
  branches.leeway_helps(shape, source, leeway, record)
  missing_field_decides(shape, accepting, true, source, leeway, record)
  missing_field_decides(shape, rejecting, false, source, leeway, record)

  // An importer's proof needs these steps, though this package's own may not.
  prove (record.has_all(to_accept) or not record.has_all(accepting))
    and (record.has_all(to_reject) or not record.has_all(rejecting))

  // A rejecting field that isn't checked makes `inner` fail.
  if record.has_all(to_reject) and inner.shape.holds(target, record) {
    branches.leeway_helps(inner.shape, target, leeway, record)
    rejecting_are_allowed(shape, inner.shape, rejecting, to_reject, source, target, leeway, record)
  }

  // The stricter convention selects no more than the source.
  prove shape.holds(source, record) or not shape.holds(stricter(source, target), record)
}

// If one of the fields that give the shape this outcome is missing, no leeway can change that.
proof fn missing_field_decides<Test: Owned>(
  shape: Shape<Test>,
  fields: [Text],
  outcome: Bool,
  convention: Convention,
  leeway: Leeway<Test>,
  record: Record<Test>,
) {
  require every field in fields { shape.outcome(convention, field) == outcome }
  claim leeway.allows(fields, record) or shape.may_hold(convention, leeway, record) == outcome

  prove every field in fields {
    record.fields.has(field)
      or leeway.fields.has(field)
      or shape.may_hold(convention, leeway, record) == outcome
  } by {
    if not record.fields.has(field) and not leeway.fields.has(field) {
      branches.outcome_leaves_no_leeway(shape, convention, leeway, record, field)
    }
  }
}

proof fn trimmed_is_sent<Test: Owned>(
  trimmed: Shape<Test>,
  sent: Shape<Test>,
  shape: Shape<Test>,
  source: Convention,
  target: Convention,
  can_run: fn(Comparison<Test>) -> Bool,
  settled: [Text],
) {
  require is_trimmed(trimmed, sent), is_sent(sent, shape, source, target, can_run, settled)

  claim is_sent(trimmed, shape, source, target, can_run, settled)

  prove every held_back: List<Comparison<Test>> {
    if holds_back(can_run, held_back) {
      is_sendable(trimmed, shape, source, target, held_back, settled)
    }
  } by {
    fewer_can_be_sent(trimmed, sent, shape, held_back)
  }
}

proof fn group_is_narrow<Test: Owned>(
  group: Shape<Test>,
  sent: [Branch<Test>],
  shape: Shape<Test>,
  join: Join,
  source: Convention,
  target: Convention,
  can_run: fn(Comparison<Test>) -> Bool,
  settled: [Text],
) {
  require shape is :group(its_join, _) and its_join == join
  require is_trimmed_group(group, join, sent),
    are_sent(sent, parts_of(shape), source, target, can_run, settled)

  claim is_narrow(group, shape, source, target, can_run, settled)

  prove every leeway: Leeway<Test> {
    if holds_back(can_run, leeway.held_back) {
      stays_within(group, shape, source, target, leeway, settled)
    }
  } by {
    prove every at, part in parts_of(shape) {
      stays_within(sent[at].shape, part.shape, source, target, leeway, settled)
    }
  }
}

// A field that the visit settles is either in doubt, or still decides what's sent.
proof fn checks_stay_within<Test: Owned>(
  checked: Shape<Test>,
  accepted: Shape<Test>,
  inner: Shape<Test>,
  visit: Visit<Test, Branch<Test>>,
  to_accept: [Text],
  to_reject: [Text],
  source: Convention,
  target: Convention,
  leeway: Leeway<Test>,
) {
  require visit.settles_fields(source, :deciding)
  require is_loosely_checked(accepted, :any_of, to_accept, inner),
    is_loosely_checked(checked, :all_of, to_reject, accepted)
  require are_enough(
    to_accept, visit.accepting, true, visit.branch.shape, visit.branch.shape, source, target,
  )
  require are_enough(to_reject, visit.rejecting, false, visit.branch.shape, inner, source, target)
  require stays_within(inner, visit.branch.shape, source, target, leeway, visit.inside())

  claim stays_within(checked, visit.branch.shape, source, target, leeway, visit.around)

  shape = visit.branch.shape
  prove every record: Record<Test> {
    if (leeway.includes_negations or source == target)
        and leeway.allows(visit.around, record)
        and checked.may_hold(target, leeway, record) {
      shape.may_hold(source, leeway, record)
    }
  } by {
    if not shape.may_hold(source, leeway, record) {
      accepting_are_allowed(shape, visit.accepting, to_accept, source, target, leeway, record)
      rejecting_are_allowed(
        shape, inner, visit.rejecting, to_reject, source, target, leeway, record,
      )
    }
  }
}

proof fn accepting_are_allowed<Test: Owned>(
  shape: Shape<Test>,
  accepting: [Text],
  to_accept: [Text],
  source: Convention,
  target: Convention,
  leeway: Leeway<Test>,
  record: Record<Test>,
) {
  require are_enough(to_accept, accepting, true, shape, shape, source, target)
  require leeway.includes_negations or source == target, not shape.may_hold(source, leeway, record)

  claim leeway.allows(accepting, record)
  claim not may_pass(:any_of, to_accept, leeway, record)

  missing_field_decides(shape, accepting, true, source, leeway, record)
  prove every field in to_accept { record.fields.has(field) and not leeway.fields.has(field) } by {
    if leeway.fields.has(field) { branches.doubt_accepts(shape, source, leeway, record, field) }
  }
}

proof fn rejecting_are_allowed<Test: Owned>(
  shape: Shape<Test>,
  inner: Shape<Test>,
  rejecting: [Text],
  to_reject: [Text],
  source: Convention,
  target: Convention,
  leeway: Leeway<Test>,
  record: Record<Test>,
) {
  require are_enough(to_reject, rejecting, false, shape, inner, source, target)
  require leeway.allows(to_reject, record), inner.may_hold(target, leeway, record)

  claim leeway.allows(rejecting, record)

  prove every field in rejecting { record.fields.has(field) or leeway.fields.has(field) } by {
    if not record.fields.has(field) and not leeway.fields.has(field) {
      branches.outcome_leaves_no_leeway(inner, target, leeway, record, field)
    }
  }
}
