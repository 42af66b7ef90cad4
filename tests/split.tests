// Tries a split's rules on random filters, against the model.
import unknowns { Condition, Convention, translate }
import ./generators { Filter, Sample, Sketch, listed_for }
import ./model
import ./plans { split_of, trials }

fn expect_right_records(filter: Filter) {
  rows = generators.rows_for(filter.condition, filter.always_present)
  for trial in trials(filter) {
    trial.expect_just_the_matches(rows)
    for row in rows {
      expect trial.sends_back(row)
        == model.could_be(filter.condition, trial.wanted, trial.source, filter.held_back, row)
    }
  }
}

test "a split finds the right records" {
  for seed in 0..300 { expect_right_records(generators.random_filter(seed, 10)) }
}

test "a split finds the right records for odd shapes" (sketch: Sketch, held_back: Set<Sample>) {
  expect_right_records(sketch.holding_back(held_back))
}

test "what's sent is tidy, and has only comparisons that the target can run, in order" {
  for seed in 0..1000 {
    for trial in trials(generators.random_filter(seed, 20)) { trial.expect_sendable() }
  }
}

fn parts_to_keep(tidied: Condition<Text>, held_back: [Text]) -> Condition<Text> {
  parts: List<Condition<Text>> = if tidied is :all_of(all) { all } else { [tidied] }
  kept = parts.filter(part => {
    model.leaves(part).any(leaf => leaf is :compare(found) and held_back.has(found.test))
  })

  match kept {
    [] => :constant(true)
    [only] => only
    else => :all_of(kept)
  }
}

fn fields_of(condition: Condition<Text>) -> List<Text> {
  generators.field_names.filter(field => model.leaves(condition).any(leaf => match leaf {
    :compare(found) => found.fields.has(field)
    :present(checked) | :missing(checked) => checked == field
    else => false
  }))
}

test "the parts that have a held-back comparison are kept, and just their fields are fetched" {
  for seed in 0..1000 {
    filter = generators.random_filter(seed, 12)
    for trial in trials(filter) {
      expect trial.plan.kept == parts_to_keep(trial.tidied(), filter.held_back)
      expect trial.plan.fields_to_fetch == fields_of(trial.plan.kept)
    }
  }
}

test "a split never checks a field that's always present" {
  for seed in 0..300 {
    filter = Filter { ..generators.random_filter(seed, 10), always_present: ["a"] }
    for trial in trials(filter) + trials(filter, listed_for(seed)) {
      leaves = model.leaves(trial.plan.sent) + model.leaves(trial.plan.kept)
      expect not leaves.has(:present("a")) and not leaves.has(:missing("a"))
    }
  }
}

test "a target that runs every comparison is sent the translation, and nothing is kept" {
  for seed in 0..2000 {
    filter = Filter { ..generators.random_filter(seed, 20), held_back: [] }
    for trial in trials(filter) {
      expect trial.plan.sent == trial.translated(trial.target)
      expect trial.plan.kept == :constant(true) and trial.plan.fields_to_fetch.is_empty()
    }
  }
}

test "a split lists the required fields that a translation does" (
  source: Convention,
  target: Convention,
  seed: Int,
) {
  filter = generators.random_filter(seed, 10)
  expect split_of(filter, source, target).required_fields
    == translate(filter.condition, source, target, filter.always_present).required_fields
}
