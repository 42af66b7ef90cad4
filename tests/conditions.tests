import unknowns { Condition, Convention, Truth, compare }
import ./generators { Sketch, comparison }
import ./model

// The record has only the field a, and passes every comparison that it's asked about.
fn with_only_a(condition: Condition<Text>, convention: Convention) -> Truth {
  condition.evaluate(convention, field => field == "a", _ => true)
}

test "the conventions disagree about a missing value, and then about its negation" {
  low = comparison("b < 1")
  expect with_only_a(low, :gives_unknown) == :unknown
  expect with_only_a(low, :gives_false) == :no
  expect with_only_a(:negate(low), :gives_unknown) == :unknown
  expect with_only_a(:negate(low), :gives_false) == :yes
}

test "a group can be decided although one of its parts is unknown" {
  unknown = comparison("b < 1")
  passing = comparison("a < 1")
  expect with_only_a(:any_of([unknown, passing]), :gives_unknown) == :yes
  expect with_only_a(:all_of([unknown, passing]), :gives_unknown) == :unknown
  expect with_only_a(:all_of([unknown, :negate(passing)]), :gives_unknown) == :no
}

test "a comparison isn't run if one of its fields is missing" {
  truth = comparison("a = b").evaluate(:gives_false, field => field == "a", _ => panic("it ran"))
  expect truth == :no
}

test "evaluating agrees with the model" (sketch: Sketch, convention: Convention) {
  condition = sketch.condition()
  for row in generators.rows_for(condition) {
    truth = condition.evaluate(convention, f => row.fields.has(f), c => row.passed.has(c.test))
    expect Int(truth) == model.score(condition, convention, row)
  }
}

test "a condition's text shows how it's grouped" {
  either: Condition<Text> = :any_of([:missing("a"), :negate(compare(["a"], "a < 1"))])
  whole: Condition<Text> = :all_of([:present("b"), either, :any_of([]), :constant(true)])
  expect "{whole}" == "b is present and (a is missing or not (a < 1)) and (false) and true"
}

fn plain_text(condition: Condition<Text>) -> Text {
  match condition {
    :constant(value) => "{value}"
    :compare(found) => found.test
    :compare_with_null => "comparison with null"
    :present(field) => "{field} is present"
    :missing(field) => "{field} is missing"
    :negate(inner) => "not ({plain_text(inner)})"
    :all_of(parts) => if parts.is_empty() { "true" } else { operands(parts).join(" and ") }
    :any_of(parts) => if parts.is_empty() { "false" } else { operands(parts).join(" or ") }
  }
}

fn operands(parts: [Condition<Text>]) -> List<Text> {
  parts.map(part => if part is :all_of(_) | :any_of(_) {
    "({plain_text(part)})"
  } else {
    plain_text(part)
  })
}

test "a condition's text agrees with a recursive version" (sketch: Sketch) {
  condition = sketch.condition()
  expect "{condition}" == plain_text(condition)
}
