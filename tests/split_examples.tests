// Whole splits, written out. In each, the target runs all but `like`.
import unknowns { Condition, Convention, Plan, Split, compare, split }

const database: Convention = :gives_unknown
const program: Convention = :gives_false

fn without_like(
  condition: Condition<Text>,
  source: Convention,
  target: Convention,
  always_present: [Text] = [],
  cannot_check: [Text] = [],
) -> Split<Text> {
  split(
    condition,
    source,
    target,
    found => not found.test.contains(" like "),
    always_present,
    cannot_check,
  )
}

// Returns what's sent, what's kept and what's fetched.
fn shown(plan: Plan<Text>) -> List<Text> {
  ["{plan.sent}", "{plan.kept}", plan.fields_to_fetch.join(", ")]
}

fn name_like(pattern: Str) -> Condition<Text> { compare(["name"], "name like '{pattern}'") }
fn is_minor() -> Condition<Text> { compare(["age"], "age < 18") }
fn adults_with_a() -> Condition<Text> { :all_of([name_like("A%"), :negate(is_minor())]) }

test "from a database to a program" {
  result = without_like(adults_with_a(), database, program)
  expect shown(result.condition)
    == ["name is present and age is present and not (age < 18)", "name like 'A%'", "name"]
  expect shown(result.negation)
    == ["name is present or age < 18", "not (name like 'A%') or age < 18", "age, name"]
  expect result.required_fields == ["age", "name"]
}

test "from a program to a database" {
  result = without_like(adults_with_a(), program, database)
  expect shown(result.condition)
    == ["name is present and (age is missing or not (age < 18))", "name like 'A%'", "name"]
  expect shown(result.negation) == ["true", "not (name like 'A%') or age < 18", "age, name"]
  expect result.required_fields == ["name"]
}

test "a field that's always present isn't checked, and is fetched only if it's read" {
  result = without_like(adults_with_a(), database, program, ["name", "id"])
  expect shown(result.condition) == ["age is present and not (age < 18)", "name like 'A%'", "name"]
  expect shown(result.negation) == ["true", "not (name like 'A%') or age < 18", "age, name"]
  expect result.required_fields == ["age", "id", "name"]
}

test "a part that rules out a missing field saves its check" {
  either: Condition<Text> = :any_of([name_like("A%"), is_minor()])
  result = without_like(:all_of([either, compare(["name"], "name < 'M'")]), database, database)
  expect shown(result.condition) == ["name < 'M'", "name like 'A%' or age < 18", "age, name"]
  expect result.required_fields == ["name"]
}

test "two held-back comparisons of one field share a check" {
  result = without_like(:any_of([name_like("A%"), name_like("B%"), is_minor()]), database, program)
  expect shown(result.condition)
    == ["name is present or age < 18", "name like 'A%' or name like 'B%' or age < 18", "age, name"]
  expect shown(result.negation) == [
    "name is present and age is present and not (age < 18)",
    "not (name like 'A%') and not (name like 'B%')",
    "name",
  ]

  expect result.required_fields == []
}

test "a held-back comparison of two fields checks both" {
  young_roman: Condition<Text> = :all_of([is_minor(), compare(["city"], "city = 'Rome'")])
  like: Condition<Text> = compare(["name", "pattern"], "name like pattern")
  result = without_like(:negate(:any_of([like, young_roman])), database, program)
  expect shown(result.condition) == [
    "name is present and pattern is present and ((age is present and not (age < 18))"
      + " or (city is present and not (city = 'Rome')))",
    "not (name like pattern)",
    "name, pattern",
  ]

  expect result.required_fields == ["name", "pattern"]
}

test "a comparison with null is folded away before the split" {
  condition: Condition<Text> = :negate(:any_of([name_like("A%"), :compare_with_null]))
  expect shown(without_like(condition, database, program).condition) == ["false", "true", ""]
  expect shown(without_like(condition, program, database).condition)
    == ["true", "not (name like 'A%')", "name"]
}

test "a field that the target can't check isn't checked" {
  condition: Condition<Text> = :all_of([name_like("A%"), is_minor()])
  result = without_like(condition, database, program, cannot_check: ["name"])
  expect shown(result.condition) == ["age < 18", "name like 'A%'", "name"]
  expect result.required_fields == ["age", "name"]
}

test "other fields are still checked" {
  result = without_like(adults_with_a(), database, program, cannot_check: ["name"])
  expect shown(result.condition) == ["age is present and not (age < 18)", "name like 'A%'", "name"]
  expect result.required_fields == ["age", "name"]
}

test "nothing may be left to send" {
  result = without_like(name_like("A%"), database, database, cannot_check: ["name"])
  expect shown(result.condition) == ["true", "name like 'A%'", "name"]
  expect shown(result.negation) == ["true", "not (name like 'A%')", "name"]
  expect result.required_fields == ["name"]
}

test "listed names are exact, and may repeat" {
  like: Condition<Text> = compare(["name", "pattern"], "name like pattern")
  listed: List<Text> = ["pattern", "Name", "pattern"]
  result = without_like(:all_of([like, is_minor()]), program, database, cannot_check: listed)
  expect shown(result.condition)
    == ["name is present and age < 18", "name like pattern", "name, pattern"]
  expect result.required_fields == ["age", "name", "pattern"]
}

test "a listed field's comparisons are still sent" {
  condition: Condition<Text> = :all_of([name_like("A%"), compare(["name"], "name < 'M'")])
  result = without_like(condition, database, database, cannot_check: ["name"])
  expect shown(result.condition) == ["name < 'M'", "name like 'A%'", "name"]
  expect result.required_fields == ["name"]
}

test "a negation doesn't check a listed field either" {
  either: Condition<Text> = :any_of([name_like("A%"), is_minor()])
  result = without_like(either, database, database, cannot_check: ["name"])
  expect shown(result.negation) == ["not (age < 18)", "not (name like 'A%')", "name"]
}

test "listing fields that need no check changes nothing" {
  condition: Condition<Text> = :all_of([:negate(is_minor()), compare(["city"], "city = 'Rome'")])
  result = without_like(condition, database, program, ["age"], ["age", "city"])
  expect shown(result.condition) == ["not (age < 18) and city = 'Rome'", "true", ""]
  expect result.required_fields == ["age", "city"]
}

test "a part that relied on a check is kept, and its fields are fetched" {
  condition: Condition<Text> = :all_of([:negate(is_minor()), compare(["city"], "city = 'Rome'")])
  expect shown(without_like(condition, database, program, cannot_check: ["age"]).condition)
    == ["not (age < 18) and city = 'Rome'", "not (age < 18)", "age"]
  expect shown(without_like(condition, program, database, cannot_check: ["age"]).condition)
    == ["city = 'Rome'", "not (age < 18)", "age"]
}

test "the user's own check of a listed field is kept in place of being sent" {
  for check in [Condition<Text>.present("name"), :missing("name")] {
    result = without_like(:all_of([check, is_minor()]), database, database, cannot_check: ["name"])
    expect shown(result.condition) == ["age < 18", "{check}", "name"]
  }
}

test "no more is kept if another part rules out a record without the field" {
  not_al: Condition<Text> = :negate(compare(["name"], "name = 'Al'"))
  held = without_like(:all_of([name_like("A%"), not_al]), database, program, cannot_check: ["name"])
  expect shown(held.condition) == ["not (name = 'Al')", "name like 'A%'", "name"]

  guarded: Condition<Text> = :any_of([:all_of([:present("age"), is_minor()]), not_al])
  expect shown(without_like(guarded, program, program, cannot_check: ["age"]).condition)
    == ["age < 18 or not (name = 'Al')", "true", ""]
}

test "nothing is kept for an `is missing` that the target doesn't need" {
  condition: Condition<Text> = :all_of([:present("age"), is_minor()])
  result = without_like(condition, database, program, cannot_check: ["age"])
  expect shown(result.condition) == ["age < 18", "true", ""]
  expect shown(result.negation) == ["not (age < 18)", "true", ""]
}

fn is_roman() -> Condition<Text> { compare(["city"], "city = 'Rome'") }

fn missing_or(field: Str, other: Condition<Text>) -> Condition<Text> {
  :any_of([:missing(field), other])
}

// A minor has an age, so is in Rome, so has a city.
fn chained_parts() -> List<Condition<Text>> {
  [is_minor(), missing_or("age", is_roman()), missing_or("city", compare(["zip"], "zip < 200"))]
}

test "an `is missing` that can't be true rules out another, in any order" {
  (source, target) = (each(Convention.all), each(Convention.all))
  listed: List<Text> = ["age", "city"]
  forward = without_like(:all_of(chained_parts()), source, target, cannot_check: listed)
  expect shown(forward.condition) == ["age < 18 and city = 'Rome' and zip < 200", "true", ""]
  expect forward.required_fields == ["age"]

  backward = without_like(:all_of(chained_parts().reversed()), source, target, cannot_check: listed)
  expect shown(backward.condition) == ["zip < 200 and city = 'Rome' and age < 18", "true", ""]
  expect backward.required_fields == ["age"]
}

test "it does so even if its own field isn't listed" {
  (source, target) = (each(Convention.all), each(Convention.all))
  result = without_like(:all_of(chained_parts()), source, target, cannot_check: ["city"])
  expect shown(result.condition)
    == ["age < 18 and (age is missing or city = 'Rome') and zip < 200", "true", ""]
}

test "a negated comparison needs no check of a field that's ruled out that way" {
  (source, target) = (each(Convention.all), each(Convention.all))
  is_late: Condition<Text> = :negate(compare(["city"], "city < 'M'"))
  for last in [is_late, missing_or("city", is_late)] {
    condition: Condition<Text> = :all_of([is_minor(), missing_or("age", is_roman()), last])
    expect shown(without_like(condition, source, target, cannot_check: ["city"]).condition)
      == ["age < 18 and (age is missing or city = 'Rome') and not (city < 'M')", "true", ""]
  }
}

test "two that would each rule out the other can both be true" {
  (source, target) = (each(Convention.all), each(Convention.all))
  condition: Condition<Text> =
    :all_of([missing_or("age", is_roman()), missing_or("city", is_minor())])
  result = without_like(condition, source, target, cannot_check: ["age", "city"])
  expect shown(result.condition) == ["true", "{condition}", "age, city"]
}

test "whether an `or` takes a record without the field goes by what's sent for its other parts" {
  source = each(Convention.all)
  for check in [Condition<Text>.missing("zip"), :present("zip")] {
    condition = missing_or("age", :all_of([:negate(is_minor()), check]))
    expect shown(without_like(condition, source, program, cannot_check: ["age", "zip"]).condition)
      == ["not (age < 18)", "{condition}", "age, zip"]
    expect shown(without_like(condition, source, database, cannot_check: ["age", "zip"]).condition)
      == ["true", "{condition}", "age, zip"]
  }
}
