// Tries the rules for fields that the target can't check on random filters, against the model.
import unknowns { Condition, Convention }
import ./generators { Field, Filter, Sample, Sketch, listed_for }
import ./model { selects }
import ./plans { split_of, trials }

fn checks_any(condition: Condition<Text>, fields: [Text]) -> Bool {
  model.leaves(condition)
    .any(leaf => leaf is :present(field) | :missing(field) and fields.has(field))
}

fn expect_right_records(filter: Filter, listed: [Text]) {
  rows = generators.rows_for(filter.condition, filter.always_present)
  usual = trials(filter)
  for at, trial in trials(filter, listed) {
    trial.expect_just_the_matches(rows)
    expect not checks_any(trial.plan.sent, listed)
    limit = model.widest(usual[at].plan.sent, listed)
    for row in rows {
      expect not trial.sends_back(row) or selects(limit, trial.target, row)
    }
  }
}

test "the right records are found with no listed check, and the rest still narrows the answer" {
  for seed in 0..300 {
    expect_right_records(generators.random_filter(seed, 10), listed_for(seed))
  }
}

test "the same goes for odd shapes" (sketch: Sketch, held_back: Set<Sample>, listed: List<Field>) {
  expect_right_records(sketch.holding_back(held_back), listed.map(field => Text(field.name)))
}

test "a plan that checks no listed field stays as it is" {
  for seed in 0..1000 {
    filter = generators.random_filter(seed, 10)
    usual = trials(filter)
    for at, trial in trials(filter, listed_for(seed)) {
      expect trial.plan == usual[at].plan or checks_any(usual[at].plan.sent, listed_for(seed))
    }
  }
}

test "order, repeats, unmentioned fields and those always present don't matter" {
  for seed in 0..300 {
    filter = generators.random_filter(seed, 12)
    listed = listed_for(seed)
    padded = listed.reversed() + ["A", "z"] + filter.always_present + listed
    expect trials(filter, padded) == trials(filter, listed)
  }
}

test "the list doesn't change the required fields" (
  source: Convention,
  target: Convention,
  seed: Int,
) {
  filter = generators.random_filter(seed, 10)
  expect split_of(filter, source, target, listed_for(seed)).required_fields
    == split_of(filter, source, target).required_fields
}

fn members(condition: Condition<Text>) -> List<Condition<Text>> {
  match condition {
    :constant(true) => []
    :all_of(parts) => parts
    else => [condition]
  }
}

test "what's sent is tidy and in order, and whole parts are kept, with those held back" {
  for seed in 0..600 {
    filter = generators.random_filter(seed, 20)
    usual = trials(filter)
    for at, trial in trials(filter, listed_for(seed)) {
      trial.expect_sendable()
      expect model.is_subsequence(members(trial.plan.kept), members(trial.tidied()))
      expect model.is_subsequence(members(usual[at].plan.kept), members(trial.plan.kept))
    }
  }
}
