// Tries "only the checks needed" on large conditions, and on those with checks of their own.
import unknowns { Condition, Convention, translate }
import ./generators { comparison }
import ./model { selects }

// One leaf of a translation, with what's left if it's taken out of its group. A row that passes
// just the tests in `passed` leaves it to this leaf to decide the whole condition.
data Removal { leaf: Condition<Text>, rest: Condition<Text>, passed: List<Text> }

fn removals(condition: Condition<Text>) -> List<Removal> {
  match condition {
    :all_of(parts) => group_removals(parts, is_all_of: true)
    :any_of(parts) => group_removals(parts, is_all_of: false)
    else => []
  }
}

fn group_removals(parts: [Condition<Text>], is_all_of: Bool) -> List<Removal> {
  var found = List<Removal>()
  for at, part in parts {
    others = parts[..at] + parts[at + 1..]
    passed = others.flat_map(other => model.tests_toward(other, is_all_of))
    if part is not :all_of(_) | :any_of(_) {
      found.push(Removal { leaf: part, rest: group(others, is_all_of), passed })
    }

    for inner in removals(part) {
      rest = group(parts[..at] + [inner.rest] + parts[at + 1..], is_all_of)
      found.push(Removal { leaf: inner.leaf, rest, passed: passed + inner.passed })
    }
  }

  found
}

fn group(parts: [Condition<Text>], is_all_of: Bool) -> Condition<Text> {
  if is_all_of { :all_of(parts) } else { :any_of(parts) }
}

// Returns the translation's leaves, apart from each check of these fields whose removal is seen to
// select a wrong row. The checks of other fields are left out too.
fn leaves_not_shown_needed(
  condition: Condition<Text>,
  source: Convention,
  target: Convention,
  always_present: [Text],
  fields: [Text],
) -> List<Condition<Text>> {
  translated = translate(condition, source, target, always_present).condition
  removals(translated).filter_map(removal => {
    if removal.leaf is :present(field) | :missing(field) {
      row = generators.row_without(field, removal.passed)
      expected = selects(condition, source, row)
      expect selects(translated, target, row) == expected
      if not fields.has(field) or selects(removal.rest, target, row) != expected { return none }
    }

    model.leaves(removal.leaf).first()
  })
}

const directions: List<(Convention, Convention)> = [
  (:gives_unknown, :gives_false),
  (:gives_false, :gives_unknown),
]

test "every check that's added to a large condition is needed" {
  for seed in 0..500 {
    condition = generators.large_condition(seed)
    always_present: List<Text> = if seed % 5 == 0 { ["b"] } else { [] }
    for (source, target) in directions {
      left =
        leaves_not_shown_needed(condition, source, target, always_present, generators.many_fields)
      expect left.all(leaf => leaf is :compare(_))
    }
  }
}

test "an added check is needed even if the condition has its own checks of that field" {
  for seed in 0..500 {
    condition = generators.large_condition(seed, checked: "a")
    for (source, target) in directions {
      // Between systems of one convention nothing is added, so these checks are the user's own.
      own = model.leaves(translate(condition, source, source).condition)
      expect model.is_subsequence(
        leaves_not_shown_needed(condition, source, target, [], ["a"]),
        own,
      )
    }
  }
}

test "the user's own check is kept, even if an added one makes it spare" {
  both_missing: Condition<Text> = :all_of([:missing("a"), :missing("b")])
  condition: Condition<Text> = :negate(:any_of([comparison("a = b"), both_missing]))
  translated = translate(condition, :gives_unknown, :gives_false).condition
  expect "{translated}"
    == "a is present and b is present and not (a = b) and (a is present or b is present)"

  // The first two checks were added, and neither can go. The last two are the user's, negated.
  rows = generators.rows_for(condition)
  is_needed = removals(translated)
    .filter(removal => removal.leaf is :present(_))
    .map(removal => rows.any(row => {
      selects(removal.rest, :gives_false, row) != selects(condition, :gives_unknown, row)
    }))

  expect is_needed == [true, true, false, false]
}

test "the user's own check of one field can make an added check of another spare" {
  condition: Condition<Text> =
    :all_of([:negate(comparison("a = b")), :any_of([:missing("b"), comparison("a < 1")])])

  translated = translate(condition, :gives_unknown, :gives_false).condition
  expect "{translated}"
    == "a is present and b is present and not (a = b) and (b is missing or a < 1)"

  rest = removals(translated)[0].rest
  for row in generators.rows_for(condition) {
    expect selects(rest, :gives_false, row) == selects(condition, :gives_unknown, row)
  }
}
