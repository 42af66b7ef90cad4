// Shows that a pass only lets in more records, and only on account of the fields in doubt.

part of loosening

// What `finish` makes of a group from its rewritten parts, or of any other shape.
spec fn is_finished<Test: Owned>(
  loose: Shape<Test>,
  parts: [Branch<Test>],
  shape: Shape<Test>,
  pass: Pass,
  fields: Set<Text>,
  ruled_out: Set<Text>,
) -> Bool {
  match shape {
    :group(join, originals) => parts.size == originals.size and is_trimmed_group(loose, join, parts)
    :presence(field, wanted, _) if fields.has(field) => identical(loose, shape)
      or (loose is :constant(false) and not wanted and ruled_out.has(field))
      or (loose is :constant(true) and pass == :waive_present and wanted)
    else => identical(loose, shape)
  }
}

proof fn visit_is_looser<Test: Owned>(
  loose: Shape<Test>,
  parts: [Branch<Test>],
  visit: Visit<Test, Branch<Test>>,
  pass: Pass,
  fields: Set<Text>,
  convention: Convention,
  ruled_out: Set<Text>,
) {
  require visit.settles_fields(convention, :rejecting),
    every field in ruled_out { visit.inside().has(field) }
  require parts.size == parts_of(visit.branch.shape).size
  require is_finished(loose, parts, visit.branch.shape, pass, fields, ruled_out)

  claim if (every at, part in parts_of(visit.branch.shape) {
    is_looser(parts[at].shape, part.shape, convention, visit.inside())
  }) {
    is_looser(loose, visit.branch.shape, convention, visit.around)
  }

  shape = visit.branch.shape
  if (every at, part in parts_of(shape) {
    is_looser(parts[at].shape, part.shape, convention, visit.inside())
  }) {
    if shape is :group(_, originals) {
      subsequences.flat_maps(
        parts,
        part => part.shape.comparisons(),
        originals,
        part => part.shape.comparisons(),
      )
      subsequences.is_transitive(
        loose.comparisons(),
        parts.flat_map(part => part.shape.comparisons()),
        shape.comparisons(),
      )
    }

    prove every record: Record<Test> {
      if record.has_all(visit.around) and shape.holds(convention, record) {
        loose.holds(convention, record)
      }
    } by {
      prove record.has_all(visit.inside())
    }
  }
}

proof fn visit_adds_only_doubt<Test: Owned>(
  loose: Shape<Test>,
  parts: [Branch<Test>],
  visit: Visit<Test, Branch<Test>>,
  pass: Pass,
  fields: Set<Text>,
  convention: Convention,
  ruled_out: Set<Text>,
  in_doubt: Set<Text>,
  leeway: Leeway<Test>,
  record: Record<Test>,
) {
  require visit.settles_fields(convention, :rejecting), allows_doubts(leeway, in_doubt, record)
  require parts.size == parts_of(visit.branch.shape).size
  require is_finished(loose, parts, visit.branch.shape, pass, fields, ruled_out)
  require pass != :waive_present or every field in visit.rejecting {
    not fields.has(field) or in_doubt.has(field) or loose.outcome(convention, field) == false
  }

  require parts_add_only_doubt(parts, visit, pass, fields, convention, leeway, record)

  claim adds_only_doubt(
    loose, visit.branch.shape, pass, fields, convention, leeway, visit.around, record,
  )

  if (pass != :waive_present or allows_listed(leeway, visit.around, fields, record))
      and loose.may_hold(convention, leeway, record) {
    prove every field: Text {
      if not record.fields.has(field) and not leeway.fields.has(field) {
        loose.outcome(convention, field) != false
      }
    } by {
      branches.outcome_leaves_no_leeway(loose, convention, leeway, record, field)
    }

    prove pass != :waive_present or allows_listed(leeway, visit.inside(), fields, record)
    if visit.branch.shape is :presence(field, true, _) {
      prove visit.branch.shape.outcome(convention, field) == false and visit.inside().has(field)
    }

    prove visit.branch.shape.may_hold(convention, leeway, record)
  }
}

proof fn looser_again<Test: Owned>(
  loosest: Shape<Test>,
  loose: Shape<Test>,
  shape: Shape<Test>,
  convention: Convention,
  settled: [Text],
) {
  require is_looser(loosest, loose, convention, settled),
    is_looser(loose, shape, convention, settled)

  claim is_looser(loosest, shape, convention, settled)

  subsequences.is_transitive(loosest.comparisons(), loose.comparisons(), shape.comparisons())
}

proof fn trimmed_is_looser<Test: Owned>(
  trimmed: Shape<Test>,
  loose: Shape<Test>,
  shape: Shape<Test>,
  convention: Convention,
  settled: [Text],
) {
  require is_trimmed(trimmed, loose), is_looser(loose, shape, convention, settled)

  claim is_looser(trimmed, shape, convention, settled)

  looser_again(trimmed, loose, shape, convention, settled)
}
