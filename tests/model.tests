// A plain model of what a condition selects, and of its form. It's written from the spec, and uses
// only the package's types.
import unknowns { Condition, Convention }

// A record, reduced to the fields that it has and the tests that its values would pass.
pub data Row { fields: List<Text>, passed: List<Text> }

// Scores false as 0, unknown as 1 and true as 2, so that `and` is the least and `or` the greatest.
pub fn score(condition: Condition<Text>, convention: Convention, row: Row) -> Int {
  match condition {
    :constant(value) => points(value)
    :compare(comparison) => if comparison.fields.all(field => row.fields.has(field)) {
      points(row.passed.has(comparison.test))
    } else {
      if convention == :gives_unknown { 1 } else { 0 }
    }
    :compare_with_null => if convention == :gives_unknown { 1 } else { 0 }
    :present(field) => points(row.fields.has(field))
    :missing(field) => points(not row.fields.has(field))
    :negate(inner) => 2 - score(inner, convention, row)
    :all_of(parts) => parts.map(part => score(part, convention, row)).min() else 2
    :any_of(parts) => parts.map(part => score(part, convention, row)).max() else 0
  }
}

fn points(value: Bool) -> Int {
  if value { 2 } else { 0 }
}

pub fn selects(condition: Condition<Text>, convention: Convention, row: Row) -> Bool {
  score(condition, convention, row) == 2
}

pub fn has_value(
  condition: Condition<Text>,
  wanted: Bool,
  convention: Convention,
  row: Row,
) -> Bool {
  score(condition, convention, row) == points(wanted)
}

// Whether the condition would have the wanted value if each held-back comparison went the row's
// way, each occurrence on its own. One with a missing field has no such freedom.
pub fn could_be(
  condition: Condition<Text>,
  wanted: Bool,
  convention: Convention,
  held_back: [Text],
  row: Row,
) -> Bool {
  has_value(going_toward(condition, wanted, held_back, row), wanted, convention, row)
}

fn going_toward(
  condition: Condition<Text>,
  aim: Bool,
  held_back: [Text],
  row: Row,
) -> Condition<Text> {
  match condition {
    :compare(found) if held_back.has(found.test) and found.fields.all(f => row.fields.has(f)) =>
      :constant(aim)
    :negate(inner) => :negate(going_toward(inner, not aim, held_back, row))
    :all_of(parts) => :all_of(parts.map(part => going_toward(part, aim, held_back, row)))
    :any_of(parts) => :any_of(parts.map(part => going_toward(part, aim, held_back, row)))
    else => condition
  }
}

// Whether a tidy condition is selected, if the field's absence settles that by itself.
pub fn without(field: Str, condition: Condition<Text>, convention: Convention) -> Bool? {
  match condition {
    :compare(found) if found.fields.has(field) => false
    :negate(:compare(found)) if found.fields.has(field) => convention == :gives_false
    :present(checked) if checked == field => false
    :missing(checked) if checked == field => true
    :all_of(parts) | :any_of(parts) => {
      deciding = condition is :any_of(_)
      outcomes = parts.map(part => without(field, part, convention))
      if outcomes.has(deciding) { return deciding }
      if outcomes.all(outcome => outcome == not deciding) { not deciding } else { none }
    }
    else => none
  }
}

// Takes the checks of the listed fields out of what's sent without the list. Each becomes true,
// except that an `is missing` of a needed field becomes false.
pub fn widest(sent: Condition<Text>, listed: [Text], needed: [Text] = []) -> Condition<Text> {
  match sent {
    :present(field) if listed.has(field) => :constant(true)
    :missing(field) if listed.has(field) => :constant(not needed.has(field))
    :all_of(parts) => :all_of(parts.map(part => widest(part, listed, needed)))
    :any_of(parts) => :any_of(parts.map(part => widest(part, listed, needed)))
    else => sent
  }
}

// Returns the comparisons, presence checks and constants, from left to right.
pub fn leaves(condition: Condition<Text>) -> List<Condition<Text>> {
  match condition {
    :negate(inner) => leaves(inner)
    :all_of(parts) | :any_of(parts) => parts.flat_map(part => leaves(part))
    else => [condition]
  }
}

pub fn comparisons(condition: Condition<Text>) -> List<Condition<Text>> {
  leaves(condition).filter(leaf => leaf is :compare(_))
}

// Whether negations are only on comparisons, and no group has a constant, a group of its own kind
// or fewer than two parts.
pub fn is_tidy(condition: Condition<Text>) -> Bool {
  match condition {
    :constant(_) | :compare(_) | :present(_) | :missing(_) => true
    :compare_with_null => false
    :negate(inner) => inner is :compare(_)
    :all_of(parts) =>
      parts.size >= 2 and parts.all(part => part is not :constant(_) | :all_of(_) and is_tidy(part))
    :any_of(parts) =>
      parts.size >= 2 and parts.all(part => part is not :constant(_) | :any_of(_) and is_tidy(part))
  }
}

// Returns the tests that a row should pass to push the condition toward `aim`.
pub fn tests_toward(condition: Condition<Text>, aim: Bool) -> List<Text> {
  match condition {
    :compare(found) if aim => [found.test]
    :negate(inner) => tests_toward(inner, not aim)
    :all_of(parts) | :any_of(parts) => parts.flat_map(part => tests_toward(part, aim))
    else => []
  }
}

pub fn is_subsequence(few: [Condition<Text>], all: [Condition<Text>]) -> Bool {
  var found = 0
  for item in all {
    if found < few.size and few[found] == item { found += 1 }
  }

  found == few.size
}
