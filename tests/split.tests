// Tries a split's rules on random filters, against the model.
import unknowns { Condition, Convention, translate }
import ./generators { Filter, Sample, Sketch }
import ./model { comparisons, selects }
import ./plans { listed_for, split_of, trials }

fn expect_right_records(filter: Filter) {
  rows = generators.rows_for(filter.condition, filter.always_present)
  for trial in trials(filter) {
    for row in rows {
      is_sent_back = selects(trial.plan.sent, trial.target, row)
      expect is_sent_back
        == model.could_be(filter.condition, trial.wanted, trial.source, filter.held_back, row)

      is_match = model.score(filter.condition, trial.source, row)
        == if trial.wanted { 2 } else { 0 }
      expect is_match == (is_sent_back and selects(trial.plan.kept, trial.source, row))
    }
  }
}

test "a split finds the right records" {
  for seed in 0..300 { expect_right_records(generators.random_filter(seed, 10)) }
}

test "a split finds the right records for odd shapes" (sketch: Sketch, held_back: Set<Sample>) {
  texts = held_back.map(sample => Text(sample.text))
  expect_right_records(Filter {
    condition: sketch.condition(),
    held_back: texts,
    always_present: [],
  })
}

test "what's sent is tidy, and has only comparisons that the target can run, in order" {
  for seed in 0..1000 {
    filter = generators.random_filter(seed, 20)
    runnable = comparisons(filter.condition)
      .filter(leaf => leaf is :compare(found) and not filter.held_back.has(found.test))
    for trial in trials(filter) {
      expect model.is_subsequence(comparisons(trial.plan.sent), runnable)
      expect model.is_tidy(trial.plan.sent)
    }
  }
}

fn parts_to_keep(tidied: Condition<Text>, held_back: [Text]) -> Condition<Text> {
  parts: List<Condition<Text>> = if tidied is :all_of(all) { all } else { [tidied] }
  kept = parts.filter(part => {
    model.leaves(part).any(leaf => leaf is :compare(found) and held_back.has(found.test))
  })

  match kept {
    [] => :constant(true)
    [only] => only
    else => :all_of(kept)
  }
}

fn fields_of(condition: Condition<Text>) -> List<Text> {
  generators.field_names.filter(field => model.leaves(condition).any(leaf => match leaf {
    :compare(found) => found.fields.has(field)
    :present(checked) | :missing(checked) => checked == field
    else => false
  }))
}

test "the parts that have a held-back comparison are kept, and just their fields are fetched" {
  for seed in 0..1000 {
    filter = generators.random_filter(seed, 12)
    for trial in trials(filter) {
      tidied = translate(filter.condition, trial.source, trial.source, filter.always_present)
      whole = if trial.wanted { tidied.condition } else { tidied.negation }
      expect trial.plan.kept == parts_to_keep(whole, filter.held_back)
      expect trial.plan.fields_to_fetch == fields_of(trial.plan.kept)
    }
  }
}

test "a split never checks a field that's always present" {
  for seed in 0..300 {
    filter = Filter { ..generators.random_filter(seed, 10), always_present: ["a"] }
    for trial in trials(filter) + trials(filter, listed_for(seed)) {
      leaves = model.leaves(trial.plan.sent) + model.leaves(trial.plan.kept)
      expect not leaves.has(:present("a")) and not leaves.has(:missing("a"))
    }
  }
}

test "a target that runs every comparison is sent the translation, and nothing is kept" {
  for seed in 0..2000 {
    filter = Filter { ..generators.random_filter(seed, 20), held_back: [] }
    for trial in trials(filter) {
      translation = translate(filter.condition, trial.source, trial.target, filter.always_present)
      expect trial.plan.sent
        == if trial.wanted { translation.condition } else { translation.negation }
      expect trial.plan.kept == :constant(true) and trial.plan.fields_to_fetch.is_empty()
    }
  }
}

test "a split lists the required fields that a translation does" (
  source: Convention,
  target: Convention,
  seed: Int,
) {
  filter = generators.random_filter(seed, 10)
  expect split_of(filter, source, target).required_fields
    == translate(filter.condition, source, target, filter.always_present).required_fields
}
