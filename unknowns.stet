// Rewrites a condition between systems that treat missing values differently, so that it selects
// the same records. It can also split one, for a target that can't run all of it.

pub module

// No condition can make the package panic, however deep it is.
must not panic

part planning, proofs/planning

import ./branches { Branch, Leeway, Shape, only }
import ./conditions
import ./keeping { Doubts }
import ./looseness { is_looser }
import ./loosening
import ./meaning {
  Record, at_best, can_match, can_select, check_count, checks, checks_only, comparisons,
  has_no_checks, has_no_spare_check, holds_back, is_listed, negated_count, pushes, reads, selects,
  truth_of,
}
import ./rebuilding
import ./sending
import ./subsequences { is_subsequence, is_transitive }

pub type Condition<Test: Owned> = conditions.Condition<Test>
pub type Comparison<Test: Owned> = conditions.Comparison<Test>
pub type Convention = conditions.Convention
pub type Truth = conditions.Truth

// Makes a comparison from the fields that it reads and a test of your own, which may be just text.
pub fn compare<Test: Owned>(take fields: List<Text>, take test: Test) -> Condition<Test> {
  :compare(Comparison { fields, test })
}

pub data Translation<Test: Owned> {
  // Selects the same records at the target as the original does at the source.
  condition: Condition<Test>,
  // Selects the same records at the target as the original's negation does at the source. Use this
  // in place of negating `condition`, which can select records for which the original is unknown.
  negation: Condition<Test>,
  // Every matching record has these fields. They're sorted, and include those always present.
  required_fields: List<Text>,
}

// Rewrites a condition from the source's convention to the target's. It trusts that no record lacks
// a field that's in `always_present`.
pub fn translate<Test: Owned + Copy>(
  condition: Condition<Test>,
  source: Convention,
  target: Convention,
  always_present: [Text] = [],
) -> Translation<Test> {
  claim terminates

  // The same records are selected, whichever fields are missing.
  claim every record: Record<Test> {
    if record.has_all(always_present) {
      selects(result.condition, target, record) == selects(condition, source, record)
    }
  }

  claim every record: Record<Test> {
    if record.has_all(always_present) {
      selects(result.negation, target, record) == selects(:negate(condition), source, record)
    }
  }

  // An unknown never becomes a match, whether it's negated or not.
  claim every record: Record<Test> {
    if record.has_all(always_present) and truth_of(condition, source, record) == :unknown {
      not selects(result.condition, target, record) and not selects(result.negation, target, record)
    }
  }

  // A field that's always present is never checked.
  claim every field in always_present {
    not checks(result.condition, field) and not checks(result.negation, field)
  }

  // A field gains at most one check for each negated comparison that reads it, and none if the
  // conventions are the same.
  claim every field: Text {
    check_count(result.condition, field) - check_count(condition, field)
      <= if source == target { 0 } else { negated_count(condition, false, field) }
  }

  claim every field: Text {
    check_count(result.negation, field) - check_count(condition, field)
      <= if source == target { 0 } else { negated_count(condition, true, field) }
  }

  // No added check can be removed, if the condition has none of its own.
  claim every field: Text {
    if has_no_checks(condition, always_present) {
      has_no_spare_check(result.condition, target, field)
        and has_no_spare_check(result.negation, target, field)
    }
  }

  // Comparisons keep their order, and none is changed, repeated or made up.
  claim is_subsequence(comparisons(result.condition), comparisons(condition))
  claim is_subsequence(comparisons(result.negation), comparisons(condition))

  // Skipping the records that lack a required field loses no match.
  claim every record: Record<Test> {
    if record.has_all(always_present) and selects(condition, source, record) {
      record.has_all(result.required_fields)
    }
  }

  // No required field is left out. If a field isn't listed, the best record without it matches,
  // unless no record does, or the condition has its own check of some other field.
  claim every field: Text {
    every record: Record<Test> {
      if not result.required_fields.has(field)
          and checks_only(condition, field, always_present)
          and can_match(condition, source, always_present)
          and not record.fields.has(field)
          and pushes(record, condition, true, field) {
        selects(condition, source, record)
      }
    }
  }

  // The required fields are in order with no repeats, and include those always present.
  claim is_ascending(result.required_fields)
  claim every field in always_present { result.required_fields.has(field) }

  declared = Set.of(always_present)
  when_true = branches.derive(condition, true, source, declared)
  when_false = branches.derive(condition, false, source, declared)
  prove every field: Text {
    every record: Record<Test> {
      if not record.fields.has(field) and pushes(record, condition, true, field) {
        selects(condition, source, record) == can_select(condition, true, source, field)
      }
    }
  } by {
    meaning.can_be_is_real(condition, true, true, source, field, record)
  }

  Translation {
    condition: rebuilding.rebuild(when_true, source, target, always_present),
    negation: rebuilding.rebuild(when_false, source, target, always_present),
    required_fields: required_fields(when_true, source, always_present),
  }
}

// How to find the records that match a condition, when the target can't run all of it.
pub data Plan<Test: Owned> {
  // Runs at the target, under the target's convention. It selects every match, and perhaps more.
  sent: Condition<Test>,
  // Picks the matches from the records that come back, under the source's convention. If it's
  // `true`, the target's answer is final.
  kept: Condition<Test>,
  // The fields that `kept` compares or checks, sorted.
  fields_to_fetch: List<Text>,
}

pub data Split<Test: Owned> {
  condition: Plan<Test>,
  // The plan for the original's negation. Negating a sent condition by hand loses matches.
  negation: Plan<Test>,
  // Every matching record has these fields. They're sorted, and include those always present.
  required_fields: List<Text>,
}

// Splits a condition into what the target can run and what's left to apply afterward. A comparison
// is held back if `can_run` is false for it. That may be asked more than once, and has to give the
// same answer each time. It trusts that no record lacks a field that's in `always_present`.
// The target is sent no presence check of a field that's in `cannot_check`, and the parts that
// relied on one are kept. Pass the two lists by name, since mixing them up gives wrong records.
pub fn split<Test: Owned + Copy>(
  condition: Condition<Test>,
  source: Convention,
  target: Convention,
  can_run: fn(Comparison<Test>) -> Bool,
  always_present: [Text] = [],
  cannot_check: [Text] = [],
) -> Split<Test> {
  claim terminates

  // A record matches just when both steps select it, whichever fields are missing. The claims name
  // what's held back by a list, and proved.stet shows that one can be given.
  claim every held_back: List<Comparison<Test>> {
    every record: Record<Test> {
      if holds_back(can_run, held_back) and record.has_all(always_present) {
        finds(result.condition, source, target, record) == selects(condition, source, record)
          and finds(result.negation, source, target, record)
            == selects(:negate(condition), source, record)
      }
    }
  }

  // A target that can check every field sends back just the records that could match.
  claim every held_back: List<Comparison<Test>> {
    every record: Record<Test> {
      if holds_back(can_run, held_back)
          and record.has_all(always_present)
          and cannot_check.is_empty() {
        selects(result.condition.sent, target, record)
            == at_best(condition, true, source, held_back, record)
          and selects(result.negation.sent, target, record)
            == at_best(condition, false, source, held_back, record)
      }
    }
  }

  claim every held_back: List<Comparison<Test>> {
    if holds_back(can_run, held_back) {
      is_well_formed(result.condition, condition, held_back, always_present)
        and is_well_formed(result.negation, condition, held_back, always_present)
    }
  }

  // Skipping the records that lack a required field loses no match.
  claim every record: Record<Test> {
    if record.has_all(always_present) and selects(condition, source, record) {
      record.has_all(result.required_fields)
    }
  }

  // The target is sent no check that it can't make.
  claim every field in cannot_check {
    not checks(result.condition.sent, field) and not checks(result.negation.sent, field)
  }

  // The list changes only a plan that has such a check.
  spec usual = split_with_checks(condition, source, target, can_run, always_present)

  claim has_check_of(cannot_check, usual.condition) or identical(result.condition, usual.condition)
  claim has_check_of(cannot_check, usual.negation) or identical(result.negation, usual.negation)
  claim result.required_fields == usual.required_fields

  var whole = split_with_checks(condition, source, target, can_run, always_present)
  if checks_any(whole.condition.sent, cannot_check) {
    whole.condition = plan_without_listed_checks(
      condition, true, source, target, can_run, always_present, cannot_check,
    )
  }

  if checks_any(whole.negation.sent, cannot_check) {
    whole.negation = plan_without_listed_checks(
      condition, false, source, target, can_run, always_present, cannot_check,
    )
  }

  whole
}

fn required_fields<Test: Owned>(
  branch: Branch<Test>,
  source: Convention,
  always_present: [Text],
) -> List<Text> {
  claim every field in result {
    always_present.has(field) or branch.shape.outcome(source, field) == false
  }

  claim every field in always_present { result.has(field) }
  claim every field: Text {
    if branch.shape.outcome(source, field) == false { result.has(field) }
  }

  claim is_ascending(result)

  var required = branch.fields_giving(false, source)
  required.extend(always_present)
  required.keys().sorted()
}

// Whether the target selects the record by what's sent, and the source by what's kept.
spec fn finds<Test: Owned>(
  plan: Plan<Test>,
  source: Convention,
  target: Convention,
  record: Record<Test>,
) -> Bool {
  selects(plan.sent, target, record) and selects(plan.kept, source, record)
}

// What's sent has only comparisons of the original that the target can run, in order. No field
// that's always present is checked. Just the fields that the kept condition reads are fetched, in
// order.
spec fn is_well_formed<Test: Owned>(
  plan: Plan<Test>,
  original: Condition<Test>,
  held_back: [Comparison<Test>],
  always_present: [Text],
) -> Bool {
  (every comparison in comparisons(plan.sent) { not is_listed(comparison, held_back) })
    and is_subsequence(comparisons(plan.sent), comparisons(original))
    and (every field in always_present {
      not checks(plan.sent, field) and not checks(plan.kept, field)
    })
    and (every field: Text { plan.fields_to_fetch.has(field) == reads(plan.kept, field) })
    and is_ascending(plan.fields_to_fetch)
}

spec fn has_check_of<Test: Owned>(fields: [Text], plan: Plan<Test>) -> Bool {
  any field in fields { checks(plan.sent, field) }
}

spec fn is_ascending(fields: [Text]) -> Bool {
  every at in 1..fields.size { fields[at - 1] < fields[at] }
}
