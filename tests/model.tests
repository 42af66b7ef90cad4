// A plain model of what a condition selects, and small conditions and records to try it on. It's
// written from the spec, and uses only the package's types.
import random
import unknowns { Comparison, Condition, Convention }

// A record, reduced to the fields that it has and the tests that its values would pass.
pub data Row { fields: List<Text>, passed: List<Text> }

// Scores false as 0, unknown as 1 and true as 2, so that `and` is the least and `or` the greatest.
pub fn score(condition: Condition<Text>, convention: Convention, row: Row) -> Int {
  match condition {
    :constant(value) => points(value)
    :compare(comparison) => if comparison.fields.all(field => row.fields.has(field)) {
      points(row.passed.has(comparison.test))
    } else {
      if convention == :gives_unknown { 1 } else { 0 }
    }
    :compare_with_null => if convention == :gives_unknown { 1 } else { 0 }
    :present(field) => points(row.fields.has(field))
    :missing(field) => points(not row.fields.has(field))
    :negate(inner) => 2 - score(inner, convention, row)
    :all_of(parts) => parts.map(part => score(part, convention, row)).min() else 2
    :any_of(parts) => parts.map(part => score(part, convention, row)).max() else 0
  }
}

fn points(value: Bool) -> Int {
  if value { 2 } else { 0 }
}

pub fn selects(condition: Condition<Text>, convention: Convention, row: Row) -> Bool {
  score(condition, convention, row) == 2
}

// Whether the condition would have the wanted value if each held-back comparison went the row's
// way, each occurrence on its own. One with a missing field has no such freedom.
pub fn could_be(
  condition: Condition<Text>,
  wanted: Bool,
  convention: Convention,
  held_back: [Text],
  row: Row,
) -> Bool {
  score(going_toward(condition, wanted, held_back, row), convention, row) == points(wanted)
}

fn going_toward(
  condition: Condition<Text>,
  aim: Bool,
  held_back: [Text],
  row: Row,
) -> Condition<Text> {
  match condition {
    :compare(found) if held_back.has(found.test) and found.fields.all(f => row.fields.has(f)) =>
      :constant(aim)
    :negate(inner) => :negate(going_toward(inner, not aim, held_back, row))
    :all_of(parts) => :all_of(parts.map(part => going_toward(part, aim, held_back, row)))
    :any_of(parts) => :any_of(parts.map(part => going_toward(part, aim, held_back, row)))
    else => condition
  }
}

// Whether a tidy condition is selected, if the field's absence settles that by itself.
pub fn without(field: Str, condition: Condition<Text>, convention: Convention) -> Bool? {
  match condition {
    :compare(found) if found.fields.has(field) => false
    :negate(:compare(found)) if found.fields.has(field) => convention == :gives_false
    :present(checked) if checked == field => false
    :missing(checked) if checked == field => true
    :all_of(parts) | :any_of(parts) => {
      deciding = condition is :any_of(_)
      outcomes = parts.map(part => without(field, part, convention))
      if outcomes.has(deciding) { return deciding }
      if outcomes.all(outcome => outcome == not deciding) { not deciding } else { none }
    }
    else => none
  }
}

// Makes a comparison from text such as "a < b". Its fields are the words that start with a letter.
pub fn comparison(text: Str) -> Condition<Text> {
  fields = text.words().filter(word => word[0].is_letter()).map(word => Text(word))
  :compare(Comparison { fields, test: text })
}

// Returns the comparisons, presence checks and constants, from left to right.
pub fn leaves(condition: Condition<Text>) -> List<Condition<Text>> {
  match condition {
    :negate(inner) => leaves(inner)
    :all_of(parts) | :any_of(parts) => parts.flat_map(part => leaves(part))
    else => [condition]
  }
}

pub fn comparisons(condition: Condition<Text>) -> List<Condition<Text>> {
  leaves(condition).filter(leaf => leaf is :compare(_))
}

// Whether negations are only on comparisons, and no group has a constant, a group of its own kind
// or fewer than two parts.
pub fn is_tidy(condition: Condition<Text>) -> Bool {
  match condition {
    :constant(_) | :compare(_) | :present(_) | :missing(_) => true
    :compare_with_null => false
    :negate(inner) => inner is :compare(_)
    :all_of(parts) =>
      parts.size >= 2 and parts.all(part => part is not :constant(_) | :all_of(_) and is_tidy(part))
    :any_of(parts) =>
      parts.size >= 2 and parts.all(part => part is not :constant(_) | :any_of(_) and is_tidy(part))
  }
}

pub const field_names: List<Text> = ["a", "b", "c"]

// Returns a row for each way that the fields can be missing and the condition's tests can turn out.
pub fn rows_for(condition: Condition<Text>, always_present: [Text] = []) -> List<Row> {
  var tests = List<Text>()
  for leaf in leaves(condition) {
    if leaf is :compare(found) { tests.push_unique(found.test) }
  }

  subsets(field_names)
    .filter(present => always_present.all(field => present.has(field)))
    .flat_map(present => subsets(tests).map(passed => Row { fields: present, passed }))
}

fn subsets(items: [Text]) -> List<List<Text>> {
  var found: List<List<Text>> = [[]]
  for item in items { found.append(found.map(subset => subset + [item])) }
  found
}

// A generated tree. It has few fields and comparisons, so that they often repeat.
pub type Sketch =
  | constant(Bool)
  | compare(Sample)
  | compare_with_null
  | present(Field)
  | missing(Field)
  | negate(Sketch)
  | all_of(List<Sketch>)
  | any_of(List<Sketch>)

pub type Field = a | b | c

pub table Sample | text: Str {
  a_low          | "a < 1"
  a_high         | "a > 9"
  b_low          | "b < 1"
  c_low          | "c < 1"
  a_and_b        | "a = b"
  neither        | "1 < 2"
}

pub fn Sketch.condition(self) -> Condition<Text> {
  match self {
    :constant(value) => :constant(value)
    :compare(sample) => comparison(sample.text)
    :compare_with_null => :compare_with_null
    :present(field) => :present(field.name)
    :missing(field) => :missing(field.name)
    :negate(inner) => :negate(inner.condition())
    :all_of(parts) => :all_of(parts.map(part => part.condition()))
    :any_of(parts) => :any_of(parts.map(part => part.condition()))
  }
}

// Grows a condition of the given size from a seed. It has no constants or presence checks, and no
// two of its comparisons are the same, though they share fields.
pub fn distinct_comparisons(seed: Int, count: Int) -> Condition<Text> {
  var rng = random.new(seed)
  grown(edit rng, 0, count)
}

fn grown(edit rng: random.Rng, first: Int, count: Int) -> Condition<Text> {
  var condition: Condition<Text> = :constant(true)
  if count == 1 {
    operands = ["a", "a", "b", "c", "a + b", "c + b"]
    condition = comparison("{operands[rng.below(operands.size)]} < {first}")
  } else {
    var parts = List<Condition<Text>>(), done = 0
    while done < count {
      size = 1 + rng.below(min(count - done, count - 1))
      parts.push(grown(edit rng, first + done, size))
      done += size
    }

    condition = if rng.below(2) == 0 { :all_of(parts) } else { :any_of(parts) }
  }

  if rng.below(2) == 0 { :negate(condition) } else { condition }
}

pub const many_fields: List<Text> = ["a", "b", "c", "d", "e", "f"]

// Grows a condition with too many comparisons to try every row. They all differ, and about a
// quarter of the leaves are the condition's own checks of `checked`, if that's given.
pub fn large_condition(seed: Int, checked: Str? = none) -> Condition<Text> {
  var rng = random.new(seed)

  // With fewer fields, one of them more often decides a whole group.
  fields = many_fields[..1 + rng.below(many_fields.size)]
  count = 1 + rng.below(40)
  grown_large(edit rng, fields, checked, 0, count)
}

fn grown_large(
  edit rng: random.Rng,
  fields: [Text],
  checked: Str?,
  first: Int,
  count: Int,
) -> Condition<Text> {
  var condition: Condition<Text> = :constant(true)
  if count > 1 or rng.below(10) == 0 {
    var parts = List<Condition<Text>>(), done = 0
    while done < count {
      size = 1 + rng.below(count - done)
      parts.push(grown_large(edit rng, fields, checked, first + done, size))
      done += size
    }

    condition = if rng.below(2) == 0 { :all_of(parts) } else { :any_of(parts) }
  } else if checked is some(field) and rng.below(4) == 0 {
    condition = if rng.below(2) == 0 { :present(field) } else { :missing(field) }
  } else {
    operands = List.filled_by(1 + rng.below(3), _ => fields[rng.below(fields.size)])
    condition = comparison("{operands.join(" + ")} < {first}")
  }

  if rng.below(2) == 0 { :negate(condition) } else { condition }
}

// Returns the tests that a row should pass to push the condition toward `aim`.
pub fn tests_toward(condition: Condition<Text>, aim: Bool) -> List<Text> {
  match condition {
    :compare(found) if aim => [found.test]
    :negate(inner) => tests_toward(inner, not aim)
    :all_of(parts) | :any_of(parts) => parts.flat_map(part => tests_toward(part, aim))
    else => []
  }
}

pub fn row_without(field: Str, passed: [Text]) -> Row {
  Row { fields: many_fields.filter(other => other != field), passed }
}

pub fn is_subsequence(few: [Condition<Text>], all: [Condition<Text>]) -> Bool {
  var found = 0
  for item in all {
    if found < few.size and few[found] == item { found += 1 }
  }

  found == few.size
}

// A condition, with the tests that the target can't run.
pub data Filter { condition: Condition<Text>, held_back: List<Text>, always_present: List<Text> }

// Grows a filter with up to `size` leaves over three fields. Generated Sketches are seldom deep
// enough for what's held back in one group to matter to another.
pub fn random_filter(seed: Int, size: Int, has_own_checks: Bool = true) -> Filter {
  var rng = random.new(seed)
  condition = grown_filter(edit rng, 1 + rng.below(size), has_own_checks)
  held_back = Sample.all.filter(_ => rng.below(2) == 0).map(sample => Text(sample.text))
  Filter { condition, held_back, always_present: field_names.filter(_ => rng.below(8) == 0) }
}

fn grown_filter(edit rng: random.Rng, count: Int, has_own_checks: Bool) -> Condition<Text> {
  var condition: Condition<Text> = :compare_with_null
  if count > 1 {
    var parts = List<Condition<Text>>(), done = 0
    while done < count {
      size = 1 + rng.below(min(count - done, count - 1))
      parts.push(grown_filter(edit rng, size, has_own_checks))
      done += size
    }

    condition = if rng.below(2) == 0 { :all_of(parts) } else { :any_of(parts) }
  } else {
    field = field_names[rng.below(field_names.size)]
    condition = match rng.below(30) {
      0 => :compare_with_null
      1 => :constant(rng.below(2) == 0)
      2..=4 if has_own_checks => :present(field)
      5..=7 if has_own_checks => :missing(field)
      else => comparison(Sample.all[rng.below(Sample.all.size)].text)
    }
  }

  if rng.below(3) == 0 { :negate(condition) } else { condition }
}
