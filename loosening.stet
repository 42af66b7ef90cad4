// Takes the checks that the target can't make out of what's sent to it.

part proofs/loosening

import ./branches { Branch, Join, Leeway, Shape }
import ./conditions { Convention }
import ./covering
import ./implying { implied_fields }
import ./meaning { Record }
import ./settling { Descent, Visit, parts_of }
import ./subsequences { is_subsequence }
import ./trimming { is_trimmed, is_trimmed_group }

// What one pass over a branch does with the checks of the fields that the target can't check.
// A check that's made true takes its whole `or` with it, so those that can be false go first.
type Pass =
  // Makes `is missing` false inside a branch that rules out a record without the field.
  | drop_impossible
  // Makes each `is present` true.
  | waive_present

// Returns a branch that holds for the same records, without those checks of these fields that no
// match can pass. That can leave more fields ruled out, so it's done before any checks are added.
// It gains an `is present` for each of them that's implied, so that no `is missing` is added
// either.
pub fn without_impossible_checks<Test: Owned + Copy>(
  branch: Branch<Test>,
  fields: Set<Text>,
  source: Convention,
) -> Branch<Test> {
  claim every record: Record<Test> {
    if branch.shape.holds(source, record) { result.shape.holds(source, record) }
  }

  claim every field: Text {
    if result.shape.checks(field) { branch.shape.checks(field) or fields.has(field) }
  }

  claim is_subsequence(result.shape.comparisons(), branch.shape.comparisons())
  claim every leeway: Leeway<Test> {
    every record: Record<Test> {
      if result.shape.may_hold(source, leeway, record) {
        branch.shape.may_hold(source, leeway, record)
      }
    }
  }

  implied = implied_fields(branch, source).filter(field => fields.has(field)).into_list()
  var in_doubt = Set<Text>()
  possible = rewrite(branch, :drop_impossible, fields, source, implied, edit in_doubt)
  spec inner = possible.shape
  checked = trimming.with_checks(:all_of, implied, possible)
  proof subsequences.is_transitive(
    checked.shape.comparisons(),
    inner.comparisons(),
    branch.shape.comparisons(),
  )
  checked
}

// Returns a branch with no check of these fields, which holds wherever the sent one does. It may
// hold for more records, on account of the fields that are added to `in_doubt`. Only the records
// that have the `assured` fields matter.
pub fn without_checks<Test: Owned + Copy>(
  sent: Branch<Test>,
  fields: Set<Text>,
  target: Convention,
  assured: [Text],
  edit in_doubt: Set<Text>,
) -> Branch<Test> {
  claim is_looser(result.shape, sent.shape, target, assured)
  claim every field in fields { not result.shape.checks(field) }
  claim every leeway: Leeway<Test> {
    every record: Record<Test> {
      if has_doubts(leeway, in_doubt)
          and record.has_all(assured)
          and result.shape.holds(target, record) {
        sent.shape.may_hold(target, leeway, record)
      }
    }
  }

  var waived = Set<Text>()
  looser = rewrite(sent, :waive_present, fields, target, assured, edit waived)
  spec first = looser.shape
  merged = trimming.without_repeats(looser)
  loosest = covering.without_missing_checks(merged, fields, target, edit in_doubt)
  spec last = loosest.shape
  whole = trimming.without_repeats(loosest)
  spec all_waived = waived

  // Waiving `is present` loses nothing if what's sent implies the field.
  if not waived.is_empty() { waived.remove_all(implied_fields(whole, target)) }
  in_doubt.add_all(waived)
  proof trimmed_is_looser(merged.shape, first, sent.shape, target, assured)
  proof looser_again(last, merged.shape, sent.shape, target, assured)
  proof trimmed_is_looser(whole.shape, last, sent.shape, target, assured)
  prove every leeway: Leeway<Test> {
    every record: Record<Test> {
      if has_doubts(leeway, in_doubt)
          and record.has_all(assured)
          and whole.shape.holds(target, record) {
        sent.shape.may_hold(target, leeway, record)
      }
    }
  } by {
    branches.leeway_helps(whole.shape, target, leeway, record)
    prove covering.adds_only_doubt(last, merged.shape, target, leeway)
    prove first.may_hold(target, leeway, record)
    prove allows_doubts(leeway, all_waived, record)
  }

  whole
}

fn rewrite<Test: Owned + Copy>(
  root: Branch<Test>,
  pass: Pass,
  fields: Set<Text>,
  convention: Convention,
  assured: [Text],
  edit in_doubt: Set<Text>,
) -> Branch<Test> {
  claim terminates
  claim is_looser(result.shape, root.shape, convention, assured)
  claim every field in old in_doubt { in_doubt.has(field) }
  claim if pass == :drop_impossible {
    every field in in_doubt { (old in_doubt).has(field) }
  }

  claim every leeway: Leeway<Test> {
    every record: Record<Test> {
      if allows_doubts(leeway, in_doubt, record) {
        adds_only_doubt(result.shape, root.shape, pass, fields, convention, leeway, assured, record)
      }
    }
  }

  var descent = Descent<Test, Branch<Test>>.new(root, convention, assured, :rejecting)
  loop {
    decreases descent.steps_left()
    invariant every field in old in_doubt { in_doubt.has(field) }
    invariant if pass == :drop_impossible {
      every field in in_doubt { (old in_doubt).has(field) }
    }

    invariant descent.is_sound(
      root,
      convention,
      assured,
      (branch, around, value) => is_looser(value.shape, branch.shape, convention, around),
      :rejecting,
    )
    invariant every leeway: Leeway<Test> {
      every record: Record<Test> {
        if allows_doubts(leeway, in_doubt, record) {
          descent.is_sound(
            root,
            convention,
            assured,
            (branch, around, value) => adds_only_doubt(
              value.shape, branch.shape, pass, fields, convention, leeway, around, record,
            ),
            :rejecting,
          )
        }
      }
    }

    if descent.enter_part() { continue }
    parts = descent.take_values()
    rewritten =
      finish(descent.current, parts, pass, fields, convention, descent.settled, edit in_doubt)
    if descent.leave(rewritten) is some(whole) { return whole }
  }
}

fn finish<Test: Owned + Copy>(
  visit: Visit<Test, Branch<Test>>,
  take parts: List<Branch<Test>>,
  pass: Pass,
  fields: Set<Text>,
  convention: Convention,
  ruled_out: Set<Text>,
  edit in_doubt: Set<Text>,
) -> Branch<Test> {
  spec shape = visit.branch.shape
  spec is_ready = visit.settles_fields(convention, :rejecting)
    and (every field in ruled_out { visit.inside().has(field) })
    and (old parts).size == parts_of(shape).size

  claim every field in old in_doubt { in_doubt.has(field) }
  claim if pass == :drop_impossible {
    every field in in_doubt { (old in_doubt).has(field) }
  }

  claim if is_ready
      and (every at, part in parts_of(shape) {
        is_looser((old parts)[at].shape, part.shape, convention, visit.inside())
      }) {
    is_looser(result.shape, shape, convention, visit.around)
  }

  claim every leeway: Leeway<Test> {
    every record: Record<Test> {
      if is_ready
          and allows_doubts(leeway, in_doubt, record)
          and parts_add_only_doubt(old parts, visit, pass, fields, convention, leeway, record) {
        adds_only_doubt(result.shape, shape, pass, fields, convention, leeway, visit.around, record)
      }
    }
  }

  rewritten = if visit.branch.shape is :group(join, _) {
    rewrite_group(join, parts, pass)
  } else {
    rewrite_leaf(visit.branch, pass, fields, ruled_out)
  }

  // Waiving `is present` loses nothing if what's left of the branch still rules the field out.
  if pass == :waive_present {
    waived = visit.rejecting.filter(field => fields.has(field))
    in_doubt.extend(rewritten.fields_not_giving(waived, false, convention))
  }

  proof if is_ready {
    visit_is_looser(rewritten.shape, old parts, visit, pass, fields, convention, ruled_out)
    prove every leeway: Leeway<Test> {
      every record: Record<Test> {
        if allows_doubts(leeway, in_doubt, record)
            and parts_add_only_doubt(old parts, visit, pass, fields, convention, leeway, record) {
          adds_only_doubt(
            rewritten.shape, shape, pass, fields, convention, leeway, visit.around, record,
          )
        }
      }
    } by {
      visit_adds_only_doubt(
        rewritten.shape,
        old parts,
        visit,
        pass,
        fields,
        convention,
        ruled_out,
        in_doubt,
        leeway,
        record,
      )
    }
  }

  rewritten
}

fn rewrite_group<Test: Owned>(
  join: Join,
  take parts: List<Branch<Test>>,
  pass: Pass,
) -> Branch<Test> {
  claim is_trimmed_group(result.shape, join, old parts)

  // The user's nested `or`s aren't merged yet, since each may share a check among its parts.
  if pass == :drop_impossible { return branches.group(join, parts) }
  trimming.group(join, parts)
}

fn rewrite_leaf<Test: Owned + Copy>(
  leaf: Branch<Test>,
  pass: Pass,
  fields: Set<Text>,
  ruled_out: Set<Text>,
) -> Branch<Test> {
  if leaf.shape is :presence(field, wanted, _) and fields.has(field) {
    match pass {
      :drop_impossible if not wanted and ruled_out.has(field) => return branches.constant(false)
      :waive_present if wanted => return branches.constant(true)
      else => {}
    }
  }

  copy leaf
}

// It holds wherever the shape does, if no settled field is missing. It has no check or comparison
// that the shape doesn't.
pub spec fn is_looser<Test: Owned>(
  loose: Shape<Test>,
  shape: Shape<Test>,
  convention: Convention,
  settled: [Text],
) -> Bool {
  opaque

  (every record: Record<Test> {
    if record.has_all(settled) and shape.holds(convention, record) {
      loose.holds(convention, record)
    }
  })
    and (every field: Text { not loose.checks(field) or shape.checks(field) })
    and is_subsequence(loose.comparisons(), shape.comparisons())
}

pub spec fn has_doubts<Test: Owned>(leeway: Leeway<Test>, in_doubt: Set<Text>) -> Bool {
  every field in in_doubt { leeway.fields.has(field) }
}

// The same, but leaving out the fields that the record has.
spec fn allows_doubts<Test: Owned>(
  leeway: Leeway<Test>,
  in_doubt: Set<Text>,
  record: Record<Test>,
) -> Bool {
  every field in in_doubt { leeway.fields.has(field) or record.fields.has(field) }
}

// It may hold only where the shape may. A waived `is present` is made up for by the branch that
// settles its field.
spec fn adds_only_doubt<Test: Owned>(
  loose: Shape<Test>,
  shape: Shape<Test>,
  pass: Pass,
  fields: Set<Text>,
  convention: Convention,
  leeway: Leeway<Test>,
  settled: [Text],
  record: Record<Test>,
) -> Bool {
  opaque

  (pass == :waive_present and not allows_listed(leeway, settled, fields, record))
    or not loose.may_hold(convention, leeway, record)
    or shape.may_hold(convention, leeway, record)
}

spec fn parts_add_only_doubt<Test: Owned>(
  loose: [Branch<Test>],
  visit: Visit<Test, Branch<Test>>,
  pass: Pass,
  fields: Set<Text>,
  convention: Convention,
  leeway: Leeway<Test>,
  record: Record<Test>,
) -> Bool {
  parts = parts_of(visit.branch.shape)
  loose.size == parts.size and every at, part in parts {
    adds_only_doubt(
      loose[at].shape,
      part.shape,
      pass,
      fields,
      convention,
      leeway,
      visit.inside(),
      record,
    )
  }
}

spec fn allows_listed<Test: Owned>(
  leeway: Leeway<Test>,
  settled: [Text],
  fields: Set<Text>,
  record: Record<Test>,
) -> Bool {
  every field in settled {
    not fields.has(field) or record.fields.has(field) or leeway.fields.has(field)
  }
}
