// Tries the rules for fields that the target can't check, first on random filters against the
// model, and then on examples.
import unknowns { Condition, Convention }
import ./examples {
  adults_with_a, database, is_minor, is_roman, name_like, program, sent, shown, without_like,
}
import ./generators { Field, Filter, Sample, Sketch, comparison, listed_for, negated }
import ./model { selects }
import ./plans { split_of, trials }

fn checks_any(condition: Condition<Text>, fields: [Text]) -> Bool {
  model.leaves(condition)
    .any(leaf => leaf is :present(field) | :missing(field) and fields.has(field))
}

fn expect_right_records(filter: Filter, listed: [Text]) {
  rows = generators.rows_for(filter.condition, filter.always_present)
  usual = trials(filter)
  for at, trial in trials(filter, listed) {
    trial.expect_just_the_matches(rows)
    expect not checks_any(trial.plan.sent, listed)
    limit = model.widest(usual[at].plan.sent, listed)
    for row in rows {
      expect not trial.sends_back(row) or selects(limit, trial.target, row)
    }
  }
}

test "the right records are found with no listed check, and the rest still narrows the answer" {
  for seed in 0..300 {
    expect_right_records(generators.random_filter(seed, 10), listed_for(seed))
  }
}

test "the same goes for odd shapes" (sketch: Sketch, held_back: Set<Sample>, listed: List<Field>) {
  expect_right_records(sketch.holding_back(held_back), listed.map(field => Text(field.name)))
}

test "a plan that checks no listed field stays as it is" {
  for seed in 0..1000 {
    filter = generators.random_filter(seed, 10)
    usual = trials(filter)
    for at, trial in trials(filter, listed_for(seed)) {
      expect trial.plan == usual[at].plan or checks_any(usual[at].plan.sent, listed_for(seed))
    }
  }
}

test "order, repeats, unmentioned fields and those always present don't matter" {
  for seed in 0..300 {
    filter = generators.random_filter(seed, 12)
    listed = listed_for(seed)
    padded = listed.reversed() + ["A", "z"] + filter.always_present + listed
    expect trials(filter, padded) == trials(filter, listed)
  }
}

test "the list doesn't change the required fields" (
  source: Convention,
  target: Convention,
  seed: Int,
) {
  filter = generators.random_filter(seed, 10)
  expect split_of(filter, source, target, listed_for(seed)).required_fields
    == split_of(filter, source, target).required_fields
}

fn members(condition: Condition<Text>) -> List<Condition<Text>> {
  match condition {
    :constant(true) => []
    :all_of(parts) => parts
    else => [condition]
  }
}

test "what's sent is tidy and in order, and whole parts are kept, with those held back" {
  for seed in 0..600 {
    filter = generators.random_filter(seed, 20)
    usual = trials(filter)
    for at, trial in trials(filter, listed_for(seed)) {
      trial.expect_sendable()
      expect model.is_subsequence(members(trial.plan.kept), members(trial.tidied()))
      expect model.is_subsequence(members(usual[at].plan.kept), members(trial.plan.kept))
    }
  }
}

test "a field that the target can't check isn't checked" {
  condition: Condition<Text> = :all_of([name_like("A%"), is_minor()])
  result = without_like(condition, database, program, cannot_check: ["name"])
  expect shown(result.condition) == ["age < 18", "name like 'A%'", "name"]
  expect result.required_fields == ["age", "name"]
}

test "other fields are still checked" {
  result = without_like(adults_with_a(), database, program, cannot_check: ["name"])
  expect shown(result.condition) == ["age is present and not (age < 18)", "name like 'A%'", "name"]
  expect result.required_fields == ["age", "name"]
}

test "nothing may be left to send" {
  result = without_like(name_like("A%"), database, database, cannot_check: ["name"])
  expect shown(result.condition) == ["true", "name like 'A%'", "name"]
  expect shown(result.negation) == ["true", "not (name like 'A%')", "name"]
  expect result.required_fields == ["name"]
}

test "listed names are exact, and may repeat" {
  like: Condition<Text> = comparison("name like pattern")
  listed: List<Text> = ["pattern", "Name", "pattern"]
  result = without_like(:all_of([like, is_minor()]), program, database, cannot_check: listed)
  expect shown(result.condition)
    == ["name is present and age < 18", "name like pattern", "name, pattern"]
  expect result.required_fields == ["age", "name", "pattern"]
}

test "a listed field's comparisons are still sent" {
  condition: Condition<Text> = :all_of([name_like("A%"), comparison("name < 'M'")])
  result = without_like(condition, database, database, cannot_check: ["name"])
  expect shown(result.condition) == ["name < 'M'", "name like 'A%'", "name"]
  expect result.required_fields == ["name"]
}

test "a negation doesn't check a listed field either" {
  either: Condition<Text> = :any_of([name_like("A%"), is_minor()])
  result = without_like(either, database, database, cannot_check: ["name"])
  expect shown(result.negation) == ["not (age < 18)", "not (name like 'A%')", "name"]
}

test "listing fields that need no check changes nothing" {
  condition: Condition<Text> = :all_of([:negate(is_minor()), is_roman()])
  result = without_like(condition, database, program, ["age"], ["age", "city"])
  expect shown(result.condition) == ["not (age < 18) and city = 'Rome'", "true", ""]
  expect result.required_fields == ["age", "city"]
}

test "a part that relied on a check is kept, and its fields are fetched" {
  condition: Condition<Text> = :all_of([:negate(is_minor()), is_roman()])
  expect shown(without_like(condition, database, program, cannot_check: ["age"]).condition)
    == ["not (age < 18) and city = 'Rome'", "not (age < 18)", "age"]
  expect shown(without_like(condition, program, database, cannot_check: ["age"]).condition)
    == ["city = 'Rome'", "not (age < 18)", "age"]
}

test "the user's own check of a listed field is kept in place of being sent" {
  for check in [Condition<Text>.present("name"), :missing("name")] {
    result = without_like(:all_of([check, is_minor()]), database, database, cannot_check: ["name"])
    expect shown(result.condition) == ["age < 18", "{check}", "name"]
  }
}

test "no more is kept if another part rules out a record without the field" {
  not_al: Condition<Text> = :negate(comparison("name = 'Al'"))
  held = without_like(:all_of([name_like("A%"), not_al]), database, program, cannot_check: ["name"])
  expect shown(held.condition) == ["not (name = 'Al')", "name like 'A%'", "name"]

  guarded: Condition<Text> = :any_of([:all_of([:present("age"), is_minor()]), not_al])
  expect shown(without_like(guarded, program, program, cannot_check: ["age"]).condition)
    == ["age < 18 or not (name = 'Al')", "true", ""]
}

test "nothing is kept for an `is missing` that the target doesn't need" {
  condition: Condition<Text> = :all_of([:present("age"), is_minor()])
  result = without_like(condition, database, program, cannot_check: ["age"])
  expect shown(result.condition) == ["age < 18", "true", ""]
  expect shown(result.negation) == ["not (age < 18)", "true", ""]
}

fn missing_or(field: Str, other: Condition<Text>) -> Condition<Text> {
  :any_of([:missing(field), other])
}

// A minor has an age, so is in Rome, so has a city.
fn chained_parts() -> List<Condition<Text>> {
  [is_minor(), missing_or("age", is_roman()), missing_or("city", comparison("zip < 200"))]
}

test "an `is missing` that can't be true rules out another, in any order" {
  (source, target) = (each(Convention.all), each(Convention.all))
  listed: List<Text> = ["age", "city"]
  forward = without_like(:all_of(chained_parts()), source, target, cannot_check: listed)
  expect shown(forward.condition) == ["age < 18 and city = 'Rome' and zip < 200", "true", ""]
  expect forward.required_fields == ["age"]

  backward = without_like(:all_of(chained_parts().reversed()), source, target, cannot_check: listed)
  expect shown(backward.condition) == ["zip < 200 and city = 'Rome' and age < 18", "true", ""]
  expect backward.required_fields == ["age"]
}

test "it does so even if its own field isn't listed" {
  (source, target) = (each(Convention.all), each(Convention.all))
  result = without_like(:all_of(chained_parts()), source, target, cannot_check: ["city"])
  expect shown(result.condition)
    == ["age < 18 and (age is missing or city = 'Rome') and zip < 200", "true", ""]
}

test "a negated comparison needs no check of a field that's ruled out that way" {
  (source, target) = (each(Convention.all), each(Convention.all))
  is_late: Condition<Text> = :negate(comparison("city < 'M'"))
  for last in [is_late, missing_or("city", is_late)] {
    condition: Condition<Text> = :all_of([is_minor(), missing_or("age", is_roman()), last])
    expect shown(without_like(condition, source, target, cannot_check: ["city"]).condition)
      == ["age < 18 and (age is missing or city = 'Rome') and not (city < 'M')", "true", ""]
  }
}

test "an `or` with two `is missing` needs its other field only if both are ruled out" {
  (source, target) = (each(Convention.all), each(Convention.all))
  in_rome: Condition<Text> = :any_of([:missing("age"), :missing("name"), is_roman()])
  in_center = missing_or("city", comparison("zip < 200"))
  named: Condition<Text> = :all_of([is_minor(), comparison("name < 'M'"), in_rome, in_center])
  both = without_like(named, source, target, cannot_check: ["city"])
  expect shown(both.condition) == [
    "age < 18 and name < 'M' and (age is missing or name is missing or city = 'Rome')"
      + " and zip < 200",
    "true",
    "",
  ]

  expect both.required_fields == ["age", "name"]

  unnamed: Condition<Text> = :all_of([is_minor(), in_rome, in_center])
  one = without_like(unnamed, source, target, cannot_check: ["city"])
  expect shown(one.condition) == [
    "age < 18 and (age is missing or name is missing or city = 'Rome')",
    "city is missing or zip < 200",
    "city, zip",
  ]

  expect one.required_fields == ["age"]
}

test "a chain inside an `or` is too deep to be followed" {
  (source, target) = (each(Convention.all), each(Convention.all))
  condition: Condition<Text> = :any_of([comparison("name < 'M'"), :all_of(chained_parts())])
  result = without_like(condition, source, target, cannot_check: ["age", "city"])
  expect shown(result.condition)
    == ["name < 'M' or (age < 18 and city = 'Rome')", "{condition}", "age, city, name, zip"]
  expect result.required_fields == []
}

test "a held-back comparison can start a chain" {
  (source, target) = (each(Convention.all), each(Convention.all))
  condition: Condition<Text> = :all_of([
    name_like("A%"),
    missing_or("name", is_roman()),
    missing_or("city", comparison("zip < 200")),
  ])

  result = without_like(condition, source, target, cannot_check: ["name", "city"])
  expect shown(result.condition) == ["city = 'Rome' and zip < 200", "name like 'A%'", "name"]
  expect result.required_fields == ["name"]
}

test "a field that's always present can start a chain" {
  (source, target) = (each(Convention.all), each(Convention.all))
  condition: Condition<Text> = :all_of(chained_parts()[1..])
  result = without_like(condition, source, target, always_present: ["age"], cannot_check: ["city"])
  expect shown(result.condition) == ["city = 'Rome' and zip < 200", "true", ""]
  expect result.required_fields == ["age", "city"]
}

test "a chain is followed in the plan for a negation too" {
  (source, target) = (each(Convention.all), each(Convention.all))
  condition: Condition<Text> = :negate(:all_of(chained_parts()))
  result = without_like(condition, source, target, cannot_check: ["age", "city"])
  expect shown(result.negation) == ["age < 18 and city = 'Rome' and zip < 200", "true", ""]
}

test "two that would each rule out the other can both be true" {
  (source, target) = (each(Convention.all), each(Convention.all))
  condition: Condition<Text> =
    :all_of([missing_or("age", is_roman()), missing_or("city", is_minor())])
  result = without_like(condition, source, target, cannot_check: ["age", "city"])
  expect shown(result.condition) == ["true", "{condition}", "age, city"]
}

test "whether an `or` takes a record without the field goes by what's sent for its other parts" {
  source = each(Convention.all)
  for check in [Condition<Text>.missing("zip"), :present("zip")] {
    condition = missing_or("age", :all_of([:negate(is_minor()), check]))
    expect shown(without_like(condition, source, program, cannot_check: ["age", "zip"]).condition)
      == ["not (age < 18)", "{condition}", "age, zip"]
    expect shown(without_like(condition, source, database, cannot_check: ["age", "zip"]).condition)
      == ["true", "{condition}", "age, zip"]
  }
}

test "an `is missing` that can't be sent takes its `or` with it" {
  either: Condition<Text> = :any_of([:missing("a"), comparison("a < 1")])
  expect sent(:all_of([either, negated("a = 2")]), :gives_false, cannot_check: ["a"])
    == "not (a = 2)"
  expect sent(missing_or("a", negated("a = 1")), target: database, cannot_check: ["a"]) == "true"
}

test "the rest of the `or` is sent if it takes a record without the field anyway" {
  guarded: Condition<Text> = :all_of([:present("a"), comparison("a < 1")])
  spelled_out: Condition<Text> =
    :any_of([:missing("a"), :all_of([:present("a"), negated("a < 1")])])
  for source in Convention.all {
    expect sent(:negate(guarded), source, cannot_check: ["a"]) == "not (a < 1)"
    expect sent(spelled_out, source, cannot_check: ["a"]) == "not (a < 1)"
    expect sent(:any_of([:missing("a"), negated("a = b")]), source, cannot_check: ["a", "b"])
      == "not (a = b)"
  }
}

test "the rest of the `or` is sent if an `and` around it rules the field out" {
  either: Condition<Text> = :any_of([:missing("a"), comparison("a > 5")])
  for target in Convention.all {
    expect sent(:all_of([comparison("a like 1"), either]), target: target, cannot_check: ["a"])
      == "a > 5"
    nested: Condition<Text> = :any_of([comparison("b < 1"), :all_of([comparison("a < 9"), either])])
    expect sent(nested, target: target, cannot_check: ["a"]) == "b < 1 or (a < 9 and a > 5)"
  }
}

test "a comparison that's left of an `or` saves the checks of its own field" {
  first: Condition<Text> = :any_of([:missing("a"), comparison("b < 1")])
  second: Condition<Text> = :any_of([negated("b = 2"), comparison("c < 1")])
  expect sent(:all_of([comparison("a < 5"), first, second]), cannot_check: ["a"])
    == "a < 5 and b < 1 and (not (b = 2) or c < 1)"
}

test "a check isn't repeated in an `or` that's merged once a listed check is gone" {
  inner: Condition<Text> = :any_of([comparison("b like 1"), comparison("c < 1")])
  outer: Condition<Text> =
    :any_of([comparison("b like 2"), :all_of([comparison("a like 1"), inner])])
  expect sent(outer, cannot_check: ["a"]) == "b is present or c < 1"
}
