// A comparison beside an `is missing` that can't be sent still has to narrow the target's answer,
// wherever README.md says that the check is dropped. This tries that against a slow model.
import random
import unknowns { Condition, Convention }
import ./generators { Filter, comparison }
import ./model { Row, selects, without }
import ./plans { split_of, trials }

const fields: List<Text> = ["a", "b", "c", "d"]

// Returns the fields that the outermost `and` of a tidy condition needs, going over its parts until
// no more can be found.
fn needed_fields(tidy: Condition<Text>, source: Convention) -> List<Text> {
  :all_of(parts) = tidy else return []
  var needed = List<Text>()
  for _ in fields {
    possible = parts.map(part => without_missing(part, needed))
    needed = fields.filter(field => possible.any(part => without(field, part, source) == false))
  }

  needed
}

fn without_missing(part: Condition<Text>, needed: [Text]) -> Condition<Text> {
  :any_of(choices) = part else return part
  :any_of(choices.filter(choice => not (choice is :missing(field) and needed.has(field))))
}

// Returns a row for each way that the fields can be missing, 0 or 1.
fn all_rows() -> List<Row> {
  var rows: List<Row> = [Row { fields: [], passed: [] }]
  for field in fields {
    rows = rows.flat_map(row => [
      row,
      Row { fields: row.fields + [field], passed: row.passed + ["{field} < 1"] },
      Row { fields: row.fields + [field], passed: row.passed },
    ])
  }

  for edit row in rows {
    if row.passed.has("a < 1") == row.passed.has("b < 1") { row.passed.push("a = b") }
  }

  rows
}

fn any_field(edit rng: random.Rng) -> Text { fields[rng.below(fields.size)] }

// Grows a part in which most groups have an `is missing`.
fn random_part(edit rng: random.Rng, depth: Int) -> Condition<Text> {
  if depth == 0 {
    return match rng.below(10) {
      0 => :present(any_field(edit rng))
      1 => comparison("a = b")
      2 => :negate(comparison("a = b"))
      3..=5 => :negate(comparison("{any_field(edit rng)} < 1"))
      else => comparison("{any_field(edit rng)} < 1")
    }
  }

  var parts: List<Condition<Text>> = [random_part(edit rng, depth - 1)]
  for _ in 0..1 + rng.below(2) {
    other: Condition<Text> = if rng.below(4) > 0 {
      :missing(any_field(edit rng))
    } else {
      random_part(edit rng, depth - 1)
    }

    parts.insert(rng.below(parts.size + 1), other)
  }

  if rng.below(4) > 0 { :any_of(parts) } else { :all_of(parts) }
}

fn filter_for(seed: Int) -> Filter {
  var rng = random.new(seed), parts = List<Condition<Text>>()
  for depth in [0, 1, 1, 1, 2, 3] {
    if rng.below(3) > 0 { parts.push(random_part(edit rng, depth)) }
  }

  rng.shuffle(edit parts)
  held_back = fields.filter(_ => rng.below(6) == 0).map(field => "{field} < 1")
  always_present = fields.filter(_ => rng.below(12) == 0)
  Filter { condition: :all_of(parts), held_back, always_present }
}

test "an `is missing` that can be dropped lets no more records come back, and loses no match" {
  every_row = all_rows()
  for seed in 0..600 {
    filter = filter_for(seed)
    listed = fields[seed % fields.size..]
    rows = every_row.filter(row => filter.always_present.all(field => row.fields.has(field)))
    usual = trials(filter)
    for at, trial in trials(filter, listed) {
      trial.expect_just_the_matches(rows)
      needed = needed_fields(trial.tidied(), trial.source)
      limit = model.widest(usual[at].plan.sent, listed, needed)
      for row in rows {
        expect not trial.sends_back(row) or selects(limit, trial.target, row)
      }
    }
  }
}

fn sent_for(
  parts: [Condition<Text>],
  source: Convention,
  target: Convention,
  listed: [Text],
) -> Condition<Text> {
  filter = Filter { condition: :any_of(parts), held_back: ["d < 1"], always_present: [] }
  split_of(filter, source, target, listed).condition.sent
}

test "an `or` loses just its `is missing`, if what's sent for the rest takes such a record" {
  (source, target) = (each(Convention.all), each(Convention.all))
  for seed in 0..1000 {
    var rng = random.new(seed)
    rest = random_part(edit rng, rng.below(4))
    listed = fields[seed % fields.size..]
    alone = sent_for([rest], source, target, listed)
    for field in listed {
      expect sent_for([:missing(field), rest], source, target, listed)
        == if without(field, alone, target) == true { alone } else { :constant(true) }
    }
  }
}
