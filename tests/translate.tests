import unknowns { Condition, Convention, translate }
import ./generators { Field, Sketch, comparison, negated }
import ./model { selects }

fn for_program(condition: Condition<Text>, always_present: [Text] = []) -> Text {
  "{translate(condition, :gives_unknown, :gives_false, always_present).condition}"
}

fn for_database(condition: Condition<Text>, always_present: [Text] = []) -> Text {
  "{translate(condition, :gives_false, :gives_unknown, always_present).condition}"
}

test "a comparison needs no check unless it's negated" {
  for condition in [comparison("a < 1"), :negate(negated("a < 1"))] {
    expect for_program(condition) == "a < 1"
    expect for_database(condition) == "a < 1"
  }
}

test "a negated comparison gets a check for each field that may be missing" {
  expect for_program(negated("a = b")) == "a is present and b is present and not (a = b)"
  expect for_database(negated("a = b")) == "a is missing or b is missing or not (a = b)"
  expect for_program(negated("a = b"), ["a"]) == "b is present and not (a = b)"
  expect for_database(negated("a = b"), ["b", "a"]) == "not (a = b)"
  expect for_program(negated("1 < 2")) == "not (1 < 2)"
}

test "a negation moves down to the comparisons" {
  condition: Condition<Text> = :negate(:all_of([comparison("a < 1"), negated("b < 1")]))
  expect for_program(condition) == "(a is present and not (a < 1)) or b < 1"
  expect for_database(condition) == "a is missing or not (a < 1) or b < 1"
}

test "a field that another part already decides isn't checked" {
  expect for_program(:all_of([negated("a = 5"), comparison("a > 1")])) == "not (a = 5) and a > 1"
  expect for_database(:all_of([negated("a = 5"), comparison("a > 1")])) == "not (a = 5) and a > 1"
  inner: Condition<Text> = :any_of([negated("a = 5"), comparison("b < 1")])
  expect for_program(:all_of([inner, comparison("a > 1")])) == "(not (a = 5) or b < 1) and a > 1"
}

test "the user's own check isn't repeated" {
  either: Condition<Text> = :any_of([negated("a = 5"), :missing("a")])
  both: Condition<Text> = :all_of([:present("a"), negated("a = 5")])
  for condition in [either, both] {
    expect for_program(condition) == "{condition}"
    expect for_database(condition) == "{condition}"
  }
}

test "one check serves a whole group" {
  outside: Condition<Text> = :negate(:all_of([comparison("a > 1"), comparison("a < 9")]))
  expect for_program(outside) == "a is present and (not (a > 1) or not (a < 9))"
  neither: Condition<Text> = :negate(:any_of([comparison("a = 1"), comparison("a = 2")]))
  expect for_database(neither) == "a is missing or (not (a = 1) and not (a = 2))"
  expect for_program(negated("a = a")) == "a is present and not (a = a)"
}

test "parts share a check only if they're grouped together" {
  pair = [negated("a = 1"), negated("a = 2")]
  expect for_program(:any_of([:any_of(pair), comparison("b < 1")]))
    == "(a is present and (not (a = 1) or not (a = 2))) or b < 1"
  expect for_program(:any_of(pair + [comparison("b < 1")]))
    == "(a is present and not (a = 1)) or (a is present and not (a = 2)) or b < 1"
}

test "a check in one branch doesn't serve its neighbor" {
  left: Condition<Text> = :all_of([comparison("a > 1"), comparison("b < 1")])
  expect for_program(:any_of([left, negated("a = 5"), comparison("c < 1")]))
    == "(a > 1 and b < 1) or (a is present and not (a = 5)) or c < 1"
}

// Returns each condition that's left when one presence check is taken out of its group.
fn without_one_check(condition: Condition<Text>) -> List<Condition<Text>> {
  match condition {
    :all_of(parts) => parts_without_one_check(parts).map(rest => Condition<Text>.all_of(rest))
    :any_of(parts) => parts_without_one_check(parts).map(rest => Condition<Text>.any_of(rest))
    else => []
  }
}

fn parts_without_one_check(parts: [Condition<Text>]) -> List<List<Condition<Text>>> {
  var found = List<List<Condition<Text>>>()
  for at, part in parts {
    if part is :present(_) | :missing(_) { found.push(parts[..at] + parts[at + 1..]) }
    for smaller in without_one_check(part) { found.push(parts[..at] + [smaller] + parts[at + 1..]) }
  }

  found
}

test "every check that's added is needed" {
  for seed in 0..300 {
    condition = generators.distinct_comparisons(seed, 1 + seed % 6)
    always_present: List<Text> = if seed % 5 == 0 { ["b"] } else { [] }
    rows = generators.rows_for(condition, always_present)
    for source in Convention.all {
      for target in Convention.all {
        translated = translate(condition, source, target, always_present).condition
        expect rows.all(row => selects(translated, target, row) == selects(condition, source, row))
        for smaller in without_one_check(translated) {
          expect rows.any(row => selects(smaller, target, row) != selects(condition, source, row))
        }
      }
    }
  }
}

test "no check is added between systems of one convention" (sketch: Sketch, both: Convention) {
  condition = sketch.condition()
  expect check_count(translate(condition, both, both).condition) <= check_count(condition)
}

fn check_count(condition: Condition<Text>) -> Int {
  model.leaves(condition).count(leaf => leaf is :present(_) | :missing(_))
}

test "constants and empty groups are folded away" {
  expect for_program(:all_of([])) == "true"
  expect for_program(:negate(:any_of([]))) == "true"
  expect for_program(:all_of([negated("a < 1"), :constant(false)])) == "false"
  expect for_program(:any_of([comparison("a < 1"), :any_of([])])) == "a < 1"
}

test "`a not in (1, null)` selects nothing in a database, but does in a program" {
  not_in: Condition<Text> = :negate(:any_of([comparison("a = 1"), :compare_with_null]))
  expect for_program(not_in) == "false"
  expect for_database(not_in) == "a is missing or not (a = 1)"
}

test "the user's own check of a field that's always present is folded away too" {
  expect for_database(:any_of([:missing("a"), comparison("b < 1")]), ["a"]) == "b < 1"
}

test "the same records are selected" (sketch: Sketch, declared: Set<Field>) {
  condition = sketch.condition()
  always_present = declared.map(field => Text(field.name))
  rows = generators.rows_for(condition, always_present)
  for source in Convention.all {
    for target in Convention.all {
      translated = translate(condition, source, target, always_present).condition
      expect rows.all(row => selects(translated, target, row) == selects(condition, source, row))
    }
  }
}

test "a field that's always present is never checked" (sketch: Sketch, source: Convention) {
  for target in Convention.all {
    leaves = model.leaves(translate(sketch.condition(), source, target, ["a"]).condition)
    expect not leaves.has(:present("a")) and not leaves.has(:missing("a"))
  }
}

type Rule = below(Int) | one_of(List<Text>)

test "a test can be of the caller's own type" {
  below = unknowns.compare(["age"], Rule.below(18))
  translated = translate(:negate(below), source: :gives_false, target: :gives_unknown).condition
  expect translated == :any_of([:missing("age"), :negate(below)])
}
