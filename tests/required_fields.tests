import unknowns { Condition, Convention, translate }
import ./generators { Field, Sketch, comparison }
import ./model { selects }

fn required(
  condition: Condition<Text>,
  source: Convention,
  always_present: [Text] = [],
) -> List<Text> {
  translate(condition, source, :gives_false, always_present).required_fields
}

test "`and` requires the fields of any part, and `or` those of every part" {
  parts = [comparison("c = a"), comparison("a = b")]
  expect required(:all_of(parts), :gives_unknown) == ["a", "b", "c"]
  expect required(:any_of(parts), :gives_unknown) == ["a"]
}

test "a negated comparison requires its field only where it would be unknown" {
  expect required(:negate(comparison("a < 1")), :gives_unknown) == ["a"]
  expect required(:negate(comparison("a < 1")), :gives_false) == []
}

test "an `or` of two fields requires neither, and only a database's negation of it requires both" {
  target = each(Convention.all)
  either: Condition<Text> = :any_of([comparison("age < 18"), comparison("city = 'Rome'")])
  expect translate(either, :gives_unknown, target).required_fields == []
  expect translate(:negate(either), :gives_unknown, target).required_fields == ["age", "city"]
  expect translate(either, :gives_false, target).required_fields == []
  expect translate(:negate(either), :gives_false, target).required_fields == []
}

test "a presence check can require a field, or excuse it" {
  expect required(:negate(:missing("a")), :gives_false) == ["a"]
  expect required(:any_of([:missing("a"), comparison("a < 1")]), :gives_unknown) == []
}

test "fields that are always present are listed once, and can make others required" {
  condition: Condition<Text> = :any_of([:missing("c"), comparison("a = b")])
  expect required(condition, :gives_unknown) == []
  expect required(condition, :gives_unknown, ["c", "b", "c"]) == ["a", "b", "c"]
}

test "no match lacks a required field" (sketch: Sketch, source: Convention, declared: Set<Field>) {
  condition = sketch.condition()
  always_present = declared.map(field => Text(field.name))
  listed = required(condition, source, always_present)
  for row in generators.rows_for(condition, always_present) {
    if selects(condition, source, row) { expect listed.all(field => row.fields.has(field)) }
  }
}

test "a field that every match has is listed" {
  for seed in 0..300 {
    condition = generators.distinct_comparisons(seed, 1 + seed % 6)
    for source in Convention.all {
      matches = generators.rows_for(condition).filter(row => selects(condition, source, row))
      shared = generators.field_names.filter(field => matches.all(row => row.fields.has(field)))
      expect required(condition, source) == shared
    }
  }
}

test "a field of a large condition is listed unless there's a match without it" {
  for seed in 0..1000 {
    // A condition's own checks of `a` may hide another field, but not `a` itself.
    has_checks = seed % 2 == 0
    condition = generators.large_condition(seed, if has_checks { "a" } else { none })
    passed = model.tests_toward(condition, true)
    for source in Convention.all {
      listed = required(condition, source)
      for field in if has_checks { ["a"] } else { generators.many_fields } {
        expect listed.has(field)
          != selects(condition, source, generators.row_without(field, passed))
      }
    }
  }
}

test "the user's own check of one field can hide that another is required" {
  condition: Condition<Text> = :all_of([
    :any_of([:negate(comparison("b = c")), :negate(comparison("a = 1"))]),
    :any_of([:missing("b"), :negate(comparison("a = 2"))]),
  ])

  // Without a, the first part needs b to be present, and the second needs it to be missing.
  matches = generators.rows_for(condition).filter(row => selects(condition, :gives_unknown, row))
  expect not matches.is_empty() and matches.all(row => row.fields.has("a"))
  expect required(condition, :gives_unknown) == []
}

test "the list is sorted, with no repeats" (read: List<List<Text>>, always_present: List<Text>) {
  condition: Condition<Text> = :all_of(read.map(fields => unknowns.compare(fields, Text("test"))))
  var expected = (read.flat_map(fields => fields) + always_present).sorted()
  expected.dedup()
  expect required(condition, :gives_unknown, always_present) == expected
}

test "a condition that folds to false lists only the fields that are always present" {
  condition: Condition<Text> = :all_of([comparison("a < 1"), :compare_with_null])
  expect required(condition, :gives_unknown, ["c", "b"]) == ["b", "c"]
}

test "fields are told apart by their exact names" {
  expect required(comparison("age = Age"), :gives_unknown, ["age "]) == ["Age", "age", "age "]
}
