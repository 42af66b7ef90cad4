// What a condition means, as the claims use it. None of this is compiled, and it shares no code
// with what it judges.

part proofs/meaning

import ./conditions { Comparison, Condition, Convention, Truth }

// All that matters about a record: the fields that it has, and the comparisons that its values
// pass.
pub data Record<Test: Owned> { fields: List<Text>, passed: List<Comparison<Test>> }

pub spec fn Record.has_all(self, fields: [Text]) -> Bool {
  every field in fields { @fields.has(field) }
}

pub spec fn Record.has_set(self, fields: Set<Text>) -> Bool {
  every field in fields { @fields.has(field) }
}

pub spec fn Record.passes(self, comparison: Comparison<Test>) -> Bool {
  any passed in @passed { identical(passed, comparison) }
}

// Three-valued logic, as SQL has it. Under `gives_false` no unknown arises, so it's Boolean logic.
pub spec fn truth_of<Test: Owned>(
  condition: Condition<Test>,
  convention: Convention,
  record: Record<Test>,
) -> Truth {
  without_value: Truth = if convention == :gives_unknown { :unknown } else { :no }
  match condition {
    :constant(value) => if value { :yes } else { :no }
    :compare(comparison) => {
      if not record.has_all(comparison.fields) { return without_value }
      if record.passes(comparison) { :yes } else { :no }
    }
    :compare_with_null => without_value
    :present(field) => if record.fields.has(field) { :yes } else { :no }
    :missing(field) => if record.fields.has(field) { :no } else { :yes }
    :negate(inner) => match truth_of(inner, convention, record) {
      :yes => :no
      :no => :yes
      :unknown => :unknown
    }
    :all_of(parts) => {
      if every part in parts { truth_of(part, convention, record) == :yes } { return :yes }
      if any part in parts { truth_of(part, convention, record) == :no } { :no } else { :unknown }
    }
    :any_of(parts) => {
      if any part in parts { truth_of(part, convention, record) == :yes } { return :yes }
      if every part in parts { truth_of(part, convention, record) == :no } { :no } else { :unknown }
    }
  }
}

pub spec fn selects<Test: Owned>(
  condition: Condition<Test>,
  convention: Convention,
  record: Record<Test>,
) -> Bool {
  truth_of(condition, convention, record) == :yes
}

pub spec fn is_listed<Test: Owned>(comparison: Comparison<Test>, list: [Comparison<Test>]) -> Bool {
  any listed in list { identical(listed, comparison) }
}

// Whether the function holds back just these comparisons.
pub spec fn holds_back<Test: Owned>(
  can_run: fn(Comparison<Test>) -> Bool,
  held_back: [Comparison<Test>],
) -> Bool {
  every comparison: Comparison<Test> { can_run(comparison) != is_listed(comparison, held_back) }
}

// Whether the condition would have the wanted value if each held-back comparison went the
// record's way, each occurrence on its own. One with a missing field has no such freedom.
pub spec fn at_best<Test: Owned>(
  condition: Condition<Test>,
  wanted: Bool,
  convention: Convention,
  held_back: [Comparison<Test>],
  record: Record<Test>,
) -> Bool {
  match condition {
    :compare(comparison)
      if is_listed(comparison, held_back) and record.has_all(comparison.fields) => true
    :negate(inner) => at_best(inner, not wanted, convention, held_back, record)
    :all_of(parts) | :any_of(parts) => if (condition is :all_of(_)) == wanted {
      every part in parts { at_best(part, wanted, convention, held_back, record) }
    } else {
      any part in parts { at_best(part, wanted, convention, held_back, record) }
    }
    else => truth_of(condition, convention, record) == if wanted { :yes } else { :no }
  }
}

// Whether the condition has a presence check of this field, anywhere in it.
pub spec fn checks<Test: Owned>(condition: Condition<Test>, field: Text) -> Bool {
  match condition {
    :constant(_) | :compare(_) | :compare_with_null => false
    :present(checked) | :missing(checked) => checked == field
    :negate(inner) => checks(inner, field)
    :all_of(parts) | :any_of(parts) => any part in parts { checks(part, field) }
  }
}

// Whether the condition compares or checks this field, anywhere in it.
pub spec fn reads<Test: Owned>(condition: Condition<Test>, field: Text) -> Bool {
  match condition {
    :constant(_) | :compare_with_null => false
    :compare(comparison) => comparison.fields.has(field)
    :present(checked) | :missing(checked) => checked == field
    :negate(inner) => reads(inner, field)
    :all_of(parts) | :any_of(parts) => any part in parts { reads(part, field) }
  }
}

// Whether the condition has no presence checks, apart from those of fields that are always present.
pub spec fn has_no_checks<Test: Owned>(condition: Condition<Test>, always_present: [Text]) -> Bool {
  every field: Text {
    if checks(condition, field) { always_present.has(field) }
  }
}

// Whether any presence check that the condition has is of this field, or of one always present.
pub spec fn checks_only<Test: Owned>(
  condition: Condition<Test>,
  field: Text,
  always_present: [Text],
) -> Bool {
  every other: Text {
    if checks(condition, other) { other == field or always_present.has(other) }
  }
}

// Whether any record at all is selected.
pub spec fn can_match<Test: Owned>(
  condition: Condition<Test>,
  source: Convention,
  always_present: [Text],
) -> Bool {
  any record: Record<Test> {
    record.has_all(always_present) and selects(condition, source, record)
  }
}

// Whether a record that lacks just this field can be selected, or be skipped if `outcome` is false.
// Each comparison that doesn't read the field is free to pass or fail, apart from all the others.
pub spec fn can_select<Test: Owned>(
  condition: Condition<Test>,
  outcome: Bool,
  convention: Convention,
  absent: Text,
) -> Bool {
  can_be(condition, true, outcome, convention, absent)
}

// The same, where `outcome` is whether the condition has the wanted value.
pub spec fn can_be<Test: Owned>(
  condition: Condition<Test>,
  wanted: Bool,
  outcome: Bool,
  convention: Convention,
  absent: Text,
) -> Bool {
  without_value = not wanted and convention == :gives_false
  match condition {
    :constant(value) => (value == wanted) == outcome
    :compare(comparison) => not comparison.fields.has(absent) or without_value == outcome
    :compare_with_null => without_value == outcome
    :present(field) => ((field != absent) == wanted) == outcome
    :missing(field) => ((field == absent) == wanted) == outcome
    :negate(inner) => can_be(inner, not wanted, outcome, convention, absent)
    :all_of(parts) | :any_of(parts) => if (condition is :all_of(_)) == (wanted == outcome) {
      every part in parts { can_be(part, wanted, outcome, convention, absent) }
    } else {
      any part in parts { can_be(part, wanted, outcome, convention, absent) }
    }
  }
}

// Whether the record has the condition's fields, apart from the absent one, and each comparison
// that doesn't read that one pushes the condition toward `aim`. There's such a record unless some
// comparison is both negated and not, or the comparisons depend on each other.
pub spec fn pushes<Test: Owned>(
  record: Record<Test>,
  condition: Condition<Test>,
  aim: Bool,
  absent: Text,
) -> Bool {
  match condition {
    :constant(_) | :compare_with_null => true
    :compare(comparison) => comparison.fields.has(absent)
      or (record.has_all(comparison.fields) and record.passes(comparison) == aim)
    :present(field) | :missing(field) => field == absent or record.fields.has(field)
    :negate(inner) => pushes(record, inner, not aim, absent)
    :all_of(parts) | :any_of(parts) => every part in parts { pushes(record, part, aim, absent) }
  }
}

// The condition's comparisons, from left to right.
pub spec fn comparisons<Test: Owned>(condition: Condition<Test>) -> [Comparison<Test>] {
  match condition {
    :constant(_) | :compare_with_null | :present(_) | :missing(_) => []
    :compare(comparison) => [comparison]
    :negate(inner) => comparisons(inner)
    :all_of(parts) | :any_of(parts) => parts.flat_map(part => comparisons(part))
  }
}

pub spec fn check_count<Test: Owned>(condition: Condition<Test>, field: Text) -> Int {
  claim result >= 0

  match condition {
    :constant(_) | :compare(_) | :compare_with_null => 0
    :present(checked) | :missing(checked) => if checked == field { 1 } else { 0 }
    :negate(inner) => check_count(inner, field)
    :all_of(parts) | :any_of(parts) => parts.sum(part => check_count(part, field))
  }
}

// How many comparisons read the field under an odd number of negations. `is_negated` counts as one.
pub spec fn negated_count<Test: Owned>(
  condition: Condition<Test>,
  is_negated: Bool,
  field: Text,
) -> Int {
  claim result >= 0

  match condition {
    :constant(_) | :compare_with_null | :present(_) | :missing(_) => 0
    :compare(comparison) => if is_negated and comparison.fields.has(field) { 1 } else { 0 }
    :negate(inner) => negated_count(inner, not is_negated, field)
    :all_of(parts) | :any_of(parts) => parts.sum(part => negated_count(part, is_negated, field))
  }
}

// Whether each check of the field can decide the whole condition, for a record that lacks it.
pub spec fn needs_checks<Test: Owned>(
  condition: Condition<Test>,
  convention: Convention,
  field: Text,
) -> Bool {
  claim result or checks(condition, field)

  match condition {
    :all_of(parts) => group_needs_checks(parts, false, convention, field)
    :any_of(parts) => group_needs_checks(parts, true, convention, field)
    else => not checks(condition, field)
  }
}

// A part that has a check is either a check that gives the group its deciding value, or needs its
// own checks. And no other part is bound to give that value anyway.
pub spec fn group_needs_checks<Test: Owned>(
  parts: [Condition<Test>],
  deciding: Bool,
  convention: Convention,
  field: Text,
) -> Bool {
  every part in parts {
    if checks(part, field) {
      (is_deciding_check(part, deciding) or needs_checks(part, convention, field))
        and deciders(parts, deciding, convention, field)
          == deciders([part], deciding, convention, field)
    }
  }
}

pub spec fn is_deciding_check<Test: Owned>(part: Condition<Test>, deciding: Bool) -> Bool {
  if deciding { part is :missing(_) } else { part is :present(_) }
}

// How many of the parts always give the deciding value when the field is missing.
pub spec fn deciders<Test: Owned>(
  parts: [Condition<Test>],
  deciding: Bool,
  convention: Convention,
  field: Text,
) -> Int {
  parts.count(part => not can_select(part, not deciding, convention, field))
}

// Whether `path` leads to a check of the field, by a position in each group, and the record pushes
// all the other parts on the way not to decide their groups.
pub spec fn singles_out<Test: Owned>(
  record: Record<Test>,
  condition: Condition<Test>,
  path: [Int],
  field: Text,
) -> Bool {
  decreases path.size

  if path.size == 0 {
    return condition is :present(checked) | :missing(checked) and checked == field
  }

  (:all_of(parts) | :any_of(parts)) = condition else return false
  0 <= path[0] < parts.size
    and singles_out(record, parts[path[0]], path[1..], field)
    and every at, part in parts {
      at == path[0] or pushes(record, part, condition is :all_of(_), field)
    }
}

// Whether the record would be selected if the part at `path` were taken out of its group.
pub spec fn selects_without<Test: Owned>(
  condition: Condition<Test>,
  path: [Int],
  convention: Convention,
  record: Record<Test>,
) -> Bool {
  decreases path.size

  first = path.first() else return selects(condition, convention, record)
  match condition {
    :all_of(parts) => every at, part in parts {
      if at != first {
        selects(part, convention, record)
      } else {
        path.size == 1 or selects_without(part, path[1..], convention, record)
      }
    }
    :any_of(parts) => any at, part in parts {
      if at != first {
        selects(part, convention, record)
      } else {
        path.size > 1 and selects_without(part, path[1..], convention, record)
      }
    }
    else => selects(condition, convention, record)
  }
}

// Taking out any one check of the field changes the answer for each record that lacks the field and
// singles that check out.
pub spec fn has_no_spare_check<Test: Owned>(
  condition: Condition<Test>,
  convention: Convention,
  field: Text,
) -> Bool {
  every path: List<Int> {
    every record: Record<Test> {
      if not record.fields.has(field) and singles_out(record, condition, path, field) {
        selects_without(condition, path, convention, record)
          != selects(condition, convention, record)
      }
    }
  }
}
