// What `evaluate` asks its caller, and in which order.
import unknowns { Condition, Convention, Truth }
import ./model { Row, comparison }

// Returns the answer, and the comparisons that were asked about.
fn evaluated(condition: Condition<Text>, convention: Convention, row: Row) -> (Truth, List<Text>) {
  var asked = List<Text>()
  truth = condition.evaluate(
    convention,
    field => row.fields.has(field),
    found => {
      asked.push(found.test)
      row.passed.has(found.test)
    },
  )

  (truth, asked)
}

fn is_mean_high() -> Condition<Text> { comparison("total / count > 2") }

test "one comparison protects another from a division by zero" {
  convention = each(Convention.all)
  row = Row { fields: ["count", "total"], passed: ["count = 0"] }
  expect evaluated(:all_of([comparison("count != 0"), is_mean_high()]), convention, row)
    == (:no, ["count != 0"])
  expect evaluated(:any_of([comparison("count = 0"), is_mean_high()]), convention, row)
    == (:yes, ["count = 0"])
}

test "a group inside a negation stops early, and the one around it goes on" {
  both: Condition<Text> = :all_of([is_mean_high(), comparison("age < 18")])
  condition: Condition<Text> =
    :any_of([:negate(:any_of([comparison("count = 0"), both])), comparison("city = 'Rome'")])
  row = Row {
    fields: ["count", "total", "age", "city"],
    passed: ["count = 0", "age < 18", "city = 'Rome'"],
  }

  expect evaluated(condition, each(Convention.all), row) == (:yes, ["count = 0", "city = 'Rome'"])
}

test "an unknown part doesn't decide its group" {
  condition: Condition<Text> =
    :all_of([comparison("age < 18"), comparison("city = 'Rome'"), comparison("zip < 200")])
  in_oslo = Row { fields: ["city", "zip"], passed: ["zip < 200"] }
  in_rome = Row { fields: ["city", "zip"], passed: ["city = 'Rome'", "zip < 200"] }
  expect evaluated(condition, :gives_unknown, in_oslo) == (:no, ["city = 'Rome'"])
  expect evaluated(condition, :gives_unknown, in_rome) == (:unknown, ["city = 'Rome'", "zip < 200"])
  for row in [in_oslo, in_rome] { expect evaluated(condition, :gives_false, row) == (:no, []) }
}
