// Tries the rules for fields that the target can't check on random filters, against the model.
import unknowns { Condition, Convention, translate }
import ./generators { Field, Filter, Sample, Sketch }
import ./model { comparisons, selects }
import ./plans { listed_for, split_of, trials }

fn checks_any(condition: Condition<Text>, fields: [Text]) -> Bool {
  model.leaves(condition)
    .any(leaf => leaf is :present(field) | :missing(field) and fields.has(field))
}

// Takes each check of these fields to be true.
fn waived(condition: Condition<Text>, fields: [Text]) -> Condition<Text> {
  match condition {
    :present(field) | :missing(field) if fields.has(field) => :constant(true)
    :all_of(parts) => :all_of(parts.map(part => waived(part, fields)))
    :any_of(parts) => :any_of(parts.map(part => waived(part, fields)))
    else => condition
  }
}

fn expect_right_records(filter: Filter, listed: [Text]) {
  rows = generators.rows_for(filter.condition, filter.always_present)
  usual = trials(filter)
  for at, trial in trials(filter, listed) {
    expect not checks_any(trial.plan.sent, listed)
    widest = waived(usual[at].plan.sent, listed)
    for row in rows {
      is_sent_back = selects(trial.plan.sent, trial.target, row)
      is_match = model.score(filter.condition, trial.source, row)
        == if trial.wanted { 2 } else { 0 }
      expect is_match == (is_sent_back and selects(trial.plan.kept, trial.source, row))
      expect not is_sent_back or selects(widest, trial.target, row)
    }
  }
}

test "the right records are found with no listed check, and the rest still narrows the answer" {
  for seed in 0..300 {
    expect_right_records(generators.random_filter(seed, 10), listed_for(seed))
  }
}

test "the same goes for odd shapes" (sketch: Sketch, held_back: Set<Sample>, listed: List<Field>) {
  texts = held_back.map(sample => Text(sample.text))
  filter = Filter { condition: sketch.condition(), held_back: texts, always_present: [] }
  expect_right_records(filter, listed.map(field => Text(field.name)))
}

test "a plan that checks no listed field stays as it is" {
  for seed in 0..1000 {
    filter = generators.random_filter(seed, 10)
    usual = trials(filter)
    for at, trial in trials(filter, listed_for(seed)) {
      expect trial.plan == usual[at].plan or checks_any(usual[at].plan.sent, listed_for(seed))
    }
  }
}

test "order, repeats, unmentioned fields and those always present don't matter" {
  for seed in 0..300 {
    filter = generators.random_filter(seed, 12)
    listed = listed_for(seed)
    padded = listed.reversed() + ["A", "z"] + filter.always_present + listed
    expect trials(filter, padded) == trials(filter, listed)
  }
}

test "the list doesn't change the required fields" (
  source: Convention,
  target: Convention,
  seed: Int,
) {
  filter = generators.random_filter(seed, 10)
  expect split_of(filter, source, target, listed_for(seed)).required_fields
    == split_of(filter, source, target).required_fields
}

fn members(condition: Condition<Text>) -> List<Condition<Text>> {
  match condition {
    :constant(true) => []
    :all_of(parts) => parts
    else => [condition]
  }
}

test "what's sent is tidy and in order, and whole parts are kept, with those held back" {
  for seed in 0..600 {
    filter = generators.random_filter(seed, 20)
    runnable = comparisons(filter.condition)
      .filter(leaf => leaf is :compare(found) and not filter.held_back.has(found.test))
    usual = trials(filter)
    for at, trial in trials(filter, listed_for(seed)) {
      expect model.is_subsequence(comparisons(trial.plan.sent), runnable)
      expect model.is_tidy(trial.plan.sent)

      tidied = translate(filter.condition, trial.source, trial.source, filter.always_present)
      whole = if trial.wanted { tidied.condition } else { tidied.negation }
      expect model.is_subsequence(members(trial.plan.kept), members(whole))
      expect model.is_subsequence(members(usual[at].plan.kept), members(trial.plan.kept))
    }
  }
}
