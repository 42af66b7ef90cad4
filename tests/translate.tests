import unknowns { Condition, Convention, translate }
import ./model { Field, Sketch, comparison, selects }

fn for_program(condition: Condition<Text>, always_present: [Text] = []) -> Text {
  "{translate(condition, :gives_unknown, :gives_false, always_present).condition}"
}

fn for_database(condition: Condition<Text>, always_present: [Text] = []) -> Text {
  "{translate(condition, :gives_false, :gives_unknown, always_present).condition}"
}

fn negated(text: Str) -> Condition<Text> { :negate(comparison(text)) }

test "a comparison needs no check unless it's negated" {
  for condition in [comparison("a < 1"), :negate(negated("a < 1"))] {
    expect for_program(condition) == "a < 1"
    expect for_database(condition) == "a < 1"
  }
}

test "a negated comparison gets a check for each field that may be missing" {
  expect for_program(negated("a = b")) == "a is present and b is present and not (a = b)"
  expect for_database(negated("a = b")) == "a is missing or b is missing or not (a = b)"
  expect for_program(negated("a = b"), ["a"]) == "b is present and not (a = b)"
  expect for_database(negated("a = b"), ["b", "a"]) == "not (a = b)"
  expect for_program(negated("1 < 2")) == "not (1 < 2)"
}

test "a negation moves down to the comparisons" {
  condition: Condition<Text> = :negate(:all_of([comparison("a < 1"), negated("b < 1")]))
  expect for_program(condition) == "(a is present and not (a < 1)) or b < 1"
  expect for_database(condition) == "a is missing or not (a < 1) or b < 1"
}

test "constants and empty groups are folded away" {
  expect for_program(:all_of([])) == "true"
  expect for_program(:negate(:any_of([]))) == "true"
  expect for_program(:all_of([negated("a < 1"), :constant(false)])) == "false"
  expect for_program(:any_of([comparison("a < 1"), :any_of([])])) == "a < 1"
}

test "the user's own check of a field that's always present is folded away too" {
  expect for_database(:any_of([:missing("a"), comparison("b < 1")]), ["a"]) == "b < 1"
}

test "the same records are selected" (sketch: Sketch, declared: Set<Field>) {
  condition = sketch.condition()
  always_present = declared.map(field => Text(field.name))
  rows = model.rows_for(condition, always_present)
  for source in Convention.all {
    for target in Convention.all {
      translated = translate(condition, source, target, always_present).condition
      expect rows.all(row => selects(translated, target, row) == selects(condition, source, row))
    }
  }
}

test "a field that's always present is never checked" (sketch: Sketch, source: Convention) {
  for target in Convention.all {
    leaves = model.leaves(translate(sketch.condition(), source, target, ["a"]).condition)
    expect not leaves.has(:present("a")) and not leaves.has(:missing("a"))
  }
}

type Rule = below(Int) | one_of(List<Text>)

test "a test can be of the caller's own type" {
  below = unknowns.compare(["age"], Rule.below(18))
  translated = translate(:negate(below), source: :gives_false, target: :gives_unknown).condition
  expect translated == :any_of([:missing("age"), :negate(below)])
}
