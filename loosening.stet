// Takes the checks of the listed fields, which the target can't make, out of what's sent to it.
//
// Making them all true would lose no match. But a check that's true takes its whole `or` with it,
// so an `is missing` is made false wherever that's seen to be safe. That takes three passes:
//
// 1. dropping.stet makes an `is missing` false if it can't be true. That can leave more fields
//    ruled out, which then need no check, so it comes before sending.stet adds any.
// 2. waiving.stet makes each `is present` true, including those that were added.
// 3. covering.stet makes an `is missing` false if the rest of its `or` takes a record without the
//    field, and otherwise true. It comes last, since the rest may do that only once its own
//    `is present` is gone, as in `a is missing or (a is present and not (a < 1))`.

import ./branches { Branch, Leeway, Shape }
import ./conditions { Convention }
import ./covering
import ./dropping
import ./implying { implied_fields }
import ./looseness { adds_only_doubt, has_doubts, is_looser }
import ./meaning { Record }
import ./subsequences { is_subsequence, is_transitive }
import ./trimming
import ./waiving

// Runs the first pass, and adds an `is present` for each listed field that's implied, so that
// sending.stet sees that it's ruled out and adds no `is missing` for it. The branch holds for the
// same records as before.
pub fn prepared<Test: Owned + Copy>(
  branch: Branch<Test>,
  listed: Set<Text>,
  source: Convention,
) -> Branch<Test> {
  claim is_prepared(result.shape, branch.shape, source)
  claim every field: Text {
    if result.shape.checks(field) { branch.shape.checks(field) or listed.has(field) }
  }

  implied = implied_fields(branch, source).filter(field => listed.has(field)).into_list()
  pruned = dropping.without_impossible_checks(branch, listed, source, implied)
  spec left = pruned.shape.comparisons()
  guarded = trimming.with_checks(:all_of, implied, pruned)
  proof is_transitive(guarded.shape.comparisons(), left, branch.shape.comparisons())
  guarded
}

// Runs the other two passes, and returns a branch with no check of a listed field, which holds
// wherever the sent one does. It may hold for more records, on account of the fields that are added
// to `in_doubt`. Only the records that have the `assured` fields matter.
pub fn without_checks<Test: Owned + Copy>(
  sent: Branch<Test>,
  listed: Set<Text>,
  target: Convention,
  assured: [Text],
  edit in_doubt: Set<Text>,
) -> Branch<Test> {
  claim is_looser(result.shape, sent.shape, target, assured)
  claim every field in listed { not result.shape.checks(field) }
  claim is_explained_by(in_doubt, result.shape, sent.shape, target, assured)

  var unguarded = Set<Text>()
  without_present = waiving.without_present_checks(sent, listed, target, assured, edit unguarded)
  without_either = covering.without_missing_checks(without_present, listed, target, edit in_doubt)
  spec all_unguarded = unguarded

  // Waiving `is present` loses nothing if what's sent in the end implies the field.
  if not unguarded.is_empty() { unguarded.remove_all(implied_fields(without_either, target)) }
  in_doubt.add_all(unguarded)

  proof looseness.looser_again(
    without_either.shape, without_present.shape, sent.shape, target, assured,
  )
  prove every leeway: Leeway<Test> {
    every record: Record<Test> {
      if has_doubts(leeway, in_doubt)
          and record.has_all(assured)
          and without_either.shape.holds(target, record) {
        sent.shape.may_hold(target, leeway, record)
      }
    }
  } by {
    branches.leeway_helps(without_either.shape, target, leeway, record)
    prove adds_only_doubt(without_either.shape, without_present.shape, target, leeway)
    prove without_present.shape.may_hold(target, leeway, record)
    prove waiving.allows_all(leeway, all_unguarded, record)
  }

  without_either
}

// It loses no record and lets in no new one, whatever is in doubt. Its comparisons are the shape's.
pub spec fn is_prepared<Test: Owned>(
  ready: Shape<Test>,
  shape: Shape<Test>,
  source: Convention,
) -> Bool {
  (every record: Record<Test> {
    if shape.holds(source, record) { ready.holds(source, record) }
  })
    and is_subsequence(ready.comparisons(), shape.comparisons())
    and every leeway: Leeway<Test> { adds_only_doubt(ready, shape, source, leeway) }
}

// Among the records that have the assured fields, it lets in only those for which the shape may
// hold once these fields are in doubt.
pub spec fn is_explained_by<Test: Owned>(
  in_doubt: Set<Text>,
  loose: Shape<Test>,
  shape: Shape<Test>,
  target: Convention,
  assured: [Text],
) -> Bool {
  every leeway: Leeway<Test> {
    every record: Record<Test> {
      if has_doubts(leeway, in_doubt) and record.has_all(assured) and loose.holds(target, record) {
        shape.may_hold(target, leeway, record)
      }
    }
  }
}
