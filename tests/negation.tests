import unknowns { Condition, Convention, translate }
import ./generators { Sketch, comparison }
import ./model { Row, selects }

test "the negation leaves out an unknown that negating the translation would select" {
  translation = translate(comparison("a < 1"), :gives_unknown, :gives_false)
  empty = Row { fields: [], passed: [] }
  expect selects(:negate(translation.condition), :gives_false, empty)
  expect not selects(translation.negation, :gives_false, empty)
  expect "{translation.negation}" == "a is present and not (a < 1)"
}

test "the negation keeps a record that negating the translation would lose" {
  translation = translate(comparison("a < 1"), :gives_false, :gives_unknown)
  empty = Row { fields: [], passed: [] }
  expect not selects(:negate(translation.condition), :gives_unknown, empty)
  expect selects(translation.negation, :gives_unknown, empty)
}

test "negating the translation can select an unknown even between two databases" {
  in_list: Condition<Text> = :any_of([comparison("a = 1"), :compare_with_null])
  translation = translate(in_list, :gives_unknown, :gives_unknown)
  other_value = Row { fields: ["a"], passed: [] }
  expect selects(:negate(translation.condition), :gives_unknown, other_value)
  expect not selects(translation.negation, :gives_unknown, other_value)
}

test "the negation selects just the records that are false" (sketch: Sketch, source: Convention) {
  condition = sketch.condition()
  for target in Convention.all {
    negation = translate(condition, source, target).negation
    for row in generators.rows_for(condition) {
      expect selects(negation, target, row) == (model.score(condition, source, row) == 0)
    }
  }
}

test "negating before or after gives the same result" (sketch: Sketch, source: Convention) {
  condition = sketch.condition()
  for target in Convention.all {
    expect translate(:negate(condition), source, target, ["a"]).condition
      == translate(condition, source, target, ["a"]).negation
  }
}
