import unknowns { Condition, Convention, translate }
import ./model { Field, Sketch, comparison, selects }

fn required(
  condition: Condition<Text>,
  source: Convention,
  always_present: [Text] = [],
) -> List<Text> {
  translate(condition, source, :gives_false, always_present).required_fields
}

test "`and` requires the fields of any part, and `or` those of every part" {
  parts = [comparison("c = a"), comparison("a = b")]
  expect required(:all_of(parts), :gives_unknown) == ["a", "b", "c"]
  expect required(:any_of(parts), :gives_unknown) == ["a"]
}

test "a negated comparison requires its field only where it would be unknown" {
  expect required(:negate(comparison("a < 1")), :gives_unknown) == ["a"]
  expect required(:negate(comparison("a < 1")), :gives_false) == []
}

test "a presence check can require a field, or excuse it" {
  expect required(:negate(:missing("a")), :gives_false) == ["a"]
  expect required(:any_of([:missing("a"), comparison("a < 1")]), :gives_unknown) == []
}

test "fields that are always present are listed once, and can make others required" {
  condition: Condition<Text> = :any_of([:missing("c"), comparison("a = b")])
  expect required(condition, :gives_unknown) == []
  expect required(condition, :gives_unknown, ["c", "b", "c"]) == ["a", "b", "c"]
}

test "no match lacks a required field" (sketch: Sketch, source: Convention, declared: Set<Field>) {
  condition = sketch.condition()
  always_present = declared.map(field => Text(field.name))
  listed = required(condition, source, always_present)
  for row in model.rows_for(condition, always_present) {
    if selects(condition, source, row) { expect listed.all(field => row.fields.has(field)) }
  }
}

test "a field that every match has is listed" {
  for seed in 0..300 {
    condition = model.distinct_comparisons(seed, 1 + seed % 6)
    for source in Convention.all {
      matches = model.rows_for(condition).filter(row => selects(condition, source, row))
      shared = model.field_names.filter(field => matches.all(row => row.fields.has(field)))
      expect required(condition, source) == shared
    }
  }
}
