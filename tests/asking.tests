// What `evaluate` asks its caller, and in which order.
import unknowns { Condition, Convention, Truth }
import ./generators { Sketch, comparison }
import ./model { Row }

// Returns the answer, and the comparisons that were asked about.
fn evaluated(condition: Condition<Text>, convention: Convention, row: Row) -> (Truth, List<Text>) {
  var asked = List<Text>()
  truth = condition.evaluate(
    convention,
    field => row.fields.has(field),
    found => {
      asked.push(found.test)
      row.passed.has(found.test)
    },
  )

  (truth, asked)
}

fn is_mean_high() -> Condition<Text> { comparison("total / count > 2") }

test "one comparison protects another from a division by zero" {
  convention = each(Convention.all)
  row = Row { fields: ["count", "total"], passed: ["count = 0"] }
  expect evaluated(:all_of([comparison("count != 0"), is_mean_high()]), convention, row)
    == (:no, ["count != 0"])
  expect evaluated(:any_of([comparison("count = 0"), is_mean_high()]), convention, row)
    == (:yes, ["count = 0"])
}

test "a group inside a negation stops early, and the one around it goes on" {
  both: Condition<Text> = :all_of([is_mean_high(), comparison("age < 18")])
  condition: Condition<Text> =
    :any_of([:negate(:any_of([comparison("count = 0"), both])), comparison("city = 'Rome'")])
  row = Row {
    fields: ["count", "total", "age", "city"],
    passed: ["count = 0", "age < 18", "city = 'Rome'"],
  }

  expect evaluated(condition, each(Convention.all), row) == (:yes, ["count = 0", "city = 'Rome'"])
}

test "an unknown part doesn't decide its group" {
  condition: Condition<Text> =
    :all_of([comparison("age < 18"), comparison("city = 'Rome'"), comparison("zip < 200")])
  in_oslo = Row { fields: ["city", "zip"], passed: ["zip < 200"] }
  in_rome = Row { fields: ["city", "zip"], passed: ["city = 'Rome'", "zip < 200"] }
  expect evaluated(condition, :gives_unknown, in_oslo) == (:no, ["city = 'Rome'"])
  expect evaluated(condition, :gives_unknown, in_rome) == (:unknown, ["city = 'Rome'", "zip < 200"])
  for row in [in_oslo, in_rome] { expect evaluated(condition, :gives_false, row) == (:no, []) }
}

test "a comparison with null decides an `and` in a program, but not in a database" {
  condition: Condition<Text> = :all_of([:compare_with_null, comparison("city = 'Rome'")])
  in_oslo = Row { fields: ["city"], passed: [] }
  in_rome = Row { fields: ["city"], passed: ["city = 'Rome'"] }
  expect evaluated(condition, :gives_unknown, in_rome) == (:unknown, ["city = 'Rome'"])
  expect evaluated(condition, :gives_unknown, in_oslo) == (:no, ["city = 'Rome'"])
  for row in [in_oslo, in_rome] { expect evaluated(condition, :gives_false, row) == (:no, []) }
}

// Returns the questions about each part up to the one that decides its group. A field's name stands
// for asking whether it's there.
fn needed_questions(condition: Condition<Text>, convention: Convention, row: Row) -> List<Text> {
  match condition {
    :constant(_) | :compare_with_null => []
    :compare(found) => match found.fields.find_where(field => not row.fields.has(field)) {
      some(at) => found.fields[..at + 1]
      none => found.fields + [found.test]
    }
    :present(field) | :missing(field) => [field]
    :negate(inner) => needed_questions(inner, convention, row)
    :all_of(parts) | :any_of(parts) => {
      deciding = if condition is :all_of(_) { 0 } else { 2 }
      last = parts.find_where(part => model.score(part, convention, row) == deciding)
      needed = if last is some(at) { parts[..at + 1] } else { parts[..] }
      needed.flat_map(part => needed_questions(part, convention, row))
    }
  }
}

fn expect_needed_questions(condition: Condition<Text>, convention: Convention) {
  for row in generators.rows_for(condition) {
    var fields = List<Text>(), tests = List<Text>()
    truth = condition.evaluate(
      convention,
      field => {
        fields.push(field)
        row.fields.has(field)
      },
      found => {
        tests.push(found.test)
        row.passed.has(found.test)
      },
    )

    needed = needed_questions(condition, convention, row)
    expect tests == needed.filter(question => not generators.field_names.has(question))
    expect fields == needed.filter(question => generators.field_names.has(question))
    expect Int(truth) == model.score(condition, convention, row)
  }
}

test "parts are asked about in order, and nothing is asked once their group is decided" {
  convention = each(Convention.all)
  for seed in 0..300 {
    expect_needed_questions(generators.random_filter(seed, 16).condition, convention)
  }
}

test "the same goes for odd shapes" (sketch: Sketch, convention: Convention) {
  expect_needed_questions(sketch.condition(), convention)
}
