// What it means for claims that a branch lets in more records than another, as it may once checks
// are taken out of it. None of this is compiled.

import ./branches { Branch, Join, Leeway, Shape }
import ./conditions { Convention }
import ./meaning { Record }
import ./settling { parts_of }
import ./subsequences { is_subsequence }
import ./trimming { is_trimmed, is_trimmed_group }

// It holds wherever the shape does, if no settled field is missing. It has no check or comparison
// that the shape doesn't.
pub spec fn is_looser<Test: Owned>(
  loose: Shape<Test>,
  shape: Shape<Test>,
  convention: Convention,
  settled: [Text],
) -> Bool {
  opaque

  (every record: Record<Test> {
    if record.has_all(settled) and shape.holds(convention, record) {
      loose.holds(convention, record)
    }
  })
    and (every field: Text { not loose.checks(field) or shape.checks(field) })
    and is_subsequence(loose.comparisons(), shape.comparisons())
}

pub spec fn are_looser<Test: Owned>(
  loose: [Branch<Test>],
  parts: [Branch<Test>],
  convention: Convention,
  settled: [Text],
) -> Bool {
  loose.size == parts.size
    and every at, part in parts { is_looser(loose[at].shape, part.shape, convention, settled) }
}

// It may hold only where the shape may.
pub spec fn adds_only_doubt<Test: Owned>(
  loose: Shape<Test>,
  shape: Shape<Test>,
  convention: Convention,
  leeway: Leeway<Test>,
) -> Bool {
  opaque

  every record: Record<Test> {
    not loose.may_hold(convention, leeway, record) or shape.may_hold(convention, leeway, record)
  }
}

pub spec fn has_doubts<Test: Owned>(leeway: Leeway<Test>, in_doubt: Set<Text>) -> Bool {
  every field in in_doubt { leeway.fields.has(field) }
}

pub proof fn looser_again<Test: Owned>(
  loosest: Shape<Test>,
  loose: Shape<Test>,
  shape: Shape<Test>,
  convention: Convention,
  settled: [Text],
) {
  require is_looser(loosest, loose, convention, settled),
    is_looser(loose, shape, convention, settled)

  claim is_looser(loosest, shape, convention, settled)

  subsequences.is_transitive(loosest.comparisons(), loose.comparisons(), shape.comparisons())
}

pub proof fn trimmed_is_looser<Test: Owned>(
  trimmed: Shape<Test>,
  loose: Shape<Test>,
  shape: Shape<Test>,
  convention: Convention,
  settled: [Text],
) {
  require is_trimmed(trimmed, loose), is_looser(loose, shape, convention, settled)

  claim is_looser(trimmed, shape, convention, settled)

  looser_again(trimmed, loose, shape, convention, settled)
}

pub proof fn group_is_looser<Test: Owned>(
  loose: Shape<Test>,
  parts: [Branch<Test>],
  shape: Shape<Test>,
  join: Join,
  convention: Convention,
  settled: [Text],
) {
  require shape is :group(its_join, _) and its_join == join, is_trimmed_group(loose, join, parts)
  require are_looser(parts, parts_of(shape), convention, settled)

  claim is_looser(loose, shape, convention, settled)

  subsequences.flat_maps(
    parts,
    part => part.shape.comparisons(),
    parts_of(shape),
    part => part.shape.comparisons(),
  )
  subsequences.is_transitive(
    loose.comparisons(),
    parts.flat_map(part => part.shape.comparisons()),
    shape.comparisons(),
  )
  prove every record: Record<Test> {
    if record.has_all(settled) and shape.holds(convention, record) {
      loose.holds(convention, record)
    }
  } by {
    prove every at, part in parts_of(shape) {
      not part.shape.holds(convention, record) or parts[at].shape.holds(convention, record)
    }

    prove join.holds(parts, convention, record)
  }
}

pub proof fn group_adds_only_doubt<Test: Owned>(
  loose: Shape<Test>,
  parts: [Branch<Test>],
  shape: Shape<Test>,
  join: Join,
  convention: Convention,
  leeway: Leeway<Test>,
) {
  require shape is :group(its_join, _) and its_join == join, is_trimmed_group(loose, join, parts)
  require parts.size == parts_of(shape).size
  require every at, part in parts_of(shape) {
    adds_only_doubt(parts[at].shape, part.shape, convention, leeway)
  }

  claim adds_only_doubt(loose, shape, convention, leeway)

  prove every record: Record<Test> {
    every at, part in parts_of(shape) {
      not parts[at].shape.may_hold(convention, leeway, record)
        or part.shape.may_hold(convention, leeway, record)
    }
  }
}
