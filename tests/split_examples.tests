// Whole splits, written out. Those with `cannot_check` are in cannot_check.tests.
import unknowns { Condition, Convention, split }
import ./examples {
  adults_with_a, database, is_minor, is_roman, name_like, program, shown, without_like,
}
import ./generators { comparison }

test "from a database to a program" {
  result = without_like(adults_with_a(), database, program)
  expect shown(result.condition)
    == ["name is present and age is present and not (age < 18)", "name like 'A%'", "name"]
  expect shown(result.negation)
    == ["name is present or age < 18", "not (name like 'A%') or age < 18", "age, name"]
  expect result.required_fields == ["age", "name"]
}

test "from a program to a database" {
  result = without_like(adults_with_a(), program, database)
  expect shown(result.condition)
    == ["name is present and (age is missing or not (age < 18))", "name like 'A%'", "name"]
  expect shown(result.negation) == ["true", "not (name like 'A%') or age < 18", "age, name"]
  expect result.required_fields == ["name"]
}

test "a field that's always present isn't checked, and is fetched only if it's read" {
  result = without_like(adults_with_a(), database, program, ["name", "id"])
  expect shown(result.condition) == ["age is present and not (age < 18)", "name like 'A%'", "name"]
  expect shown(result.negation) == ["true", "not (name like 'A%') or age < 18", "age, name"]
  expect result.required_fields == ["age", "id", "name"]
}

test "a part that rules out a missing field saves its check" {
  either: Condition<Text> = :any_of([name_like("A%"), is_minor()])
  result = without_like(:all_of([either, comparison("name < 'M'")]), database, database)
  expect shown(result.condition) == ["name < 'M'", "name like 'A%' or age < 18", "age, name"]
  expect result.required_fields == ["name"]
}

test "two held-back comparisons of one field share a check" {
  result = without_like(:any_of([name_like("A%"), name_like("B%"), is_minor()]), database, program)
  expect shown(result.condition)
    == ["name is present or age < 18", "name like 'A%' or name like 'B%' or age < 18", "age, name"]
  expect shown(result.negation) == [
    "name is present and age is present and not (age < 18)",
    "not (name like 'A%') and not (name like 'B%')",
    "name",
  ]

  expect result.required_fields == []
}

test "a held-back comparison of two fields checks both" {
  young_roman: Condition<Text> = :all_of([is_minor(), is_roman()])
  like: Condition<Text> = comparison("name like pattern")
  result = without_like(:negate(:any_of([like, young_roman])), database, program)
  expect shown(result.condition) == [
    "name is present and pattern is present and ((age is present and not (age < 18))"
      + " or (city is present and not (city = 'Rome')))",
    "not (name like pattern)",
    "name, pattern",
  ]

  expect result.required_fields == ["name", "pattern"]
}

test "a comparison with null is folded away before the split" {
  condition: Condition<Text> = :negate(:any_of([name_like("A%"), :compare_with_null]))
  expect shown(without_like(condition, database, program).condition) == ["false", "true", ""]
  expect shown(without_like(condition, program, database).condition)
    == ["true", "not (name like 'A%')", "name"]
}

test "a comparison is sent without the held-back one that protects it" {
  (source, target) = (each(Convention.all), each(Convention.all))
  condition: Condition<Text> = :all_of([comparison("count != 0"), comparison("total / count > 2")])
  result = split(condition, source, target, found => found.test != "count != 0")
  expect shown(result.condition) == ["total / count > 2", "count != 0", "count"]
  expect result.required_fields == ["count", "total"]
}
