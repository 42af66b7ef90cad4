// Where a sent condition has its checks, and where it mustn't.
import unknowns { Condition, Convention }
import ./examples { sent }
import ./generators { comparison, listed_for, negated }
import ./model { without }
import ./plans { trials }

// Returns the checks inside an `and` whose other parts rule out their field, and all copies of one
// that an `or` has twice.
fn spare_checks(
  condition: Condition<Text>,
  convention: Convention,
  ruled_out: [Text] = [],
) -> List<Condition<Text>> {
  var found = List<Condition<Text>>()
  match condition {
    :present(field) | :missing(field) if ruled_out.has(field) => found.push(condition)
    :all_of(parts) => for at, part in parts {
      others: Condition<Text> = :all_of(parts[..at] + parts[at + 1..])
      fields = generators.field_names.filter(field => without(field, others, convention) == false)
      found.append(spare_checks(part, convention, ruled_out + fields))
    }
    :any_of(parts) => for part in parts {
      is_repeat = part is :present(_) | :missing(_) and copies(part, parts) > 1
      found.append(if is_repeat { [part] } else { spare_checks(part, convention, ruled_out) })
    }
    else => {}
  }

  found
}

fn copies(one: Condition<Text>, all: [Condition<Text>]) -> Int { all.count(other => other == one) }

test "no check is added where an `and` rules its field out, or to an `or` that has it" {
  for seed in 0..3000 {
    filter = generators.random_filter(seed, 16, has_own_checks: seed % 2 == 0)
    for trial in trials(filter) + trials(filter, listed_for(seed)) {
      own = model.leaves(trial.tidied())
      spare = spare_checks(trial.plan.sent, trial.target)
      expect spare.all(check => copies(check, spare) <= copies(check, own))
    }
  }
}

test "a held-back comparison is sent as checks, whatever the target" {
  for target in Convention.all {
    for source in Convention.all {
      expect sent(comparison("a like b"), source, target) == "a is present and b is present"
      expect sent(comparison("1 like 2"), source, target) == "true"
    }

    expect sent(negated("a like 1"), :gives_unknown, target) == "a is present"
    expect sent(negated("a like 1"), :gives_false, target) == "true"
  }
}

test "parts that each rule a field out share one check" {
  either: Condition<Text> = :any_of([comparison("a like 1"), comparison("a like 2")])
  expect sent(:all_of([either, either])) == "a is present"
  expect sent(:any_of([comparison("a like 1"), negated("a = 2")])) == "a is present"
  expect sent(:all_of([comparison("a like 1"), negated("a = 2")])) == "a is present and not (a = 2)"
}

test "a database needs no check beside a negated comparison, unless another field excuses it" {
  expect sent(:all_of([comparison("a like 1"), negated("a = 2")]), :gives_false, :gives_unknown)
    == "not (a = 2)"
  expect sent(:all_of([comparison("a like 1"), negated("a = b")]), :gives_false, :gives_unknown)
    == "a is present and (b is missing or not (a = b))"
}

test "a check isn't repeated in an `or` that's merged into another" {
  inner: Condition<Text> =
    :all_of([comparison("c like 1"), :any_of([comparison("a like 2"), negated("b = 1")])])
  outer: Condition<Text> =
    :any_of([comparison("a like 1"), inner, :all_of([comparison("c like 2"), negated("b = 2")])])
  expect sent(:all_of([comparison("c < 1"), outer]), :gives_false, :gives_unknown)
    == "c < 1 and (a is present or b is missing or not (b = 1) or not (b = 2))"
}

test "the user's own checks are all kept, and aren't added to" {
  expect sent(:any_of([comparison("a like 1"), :present("a"), comparison("b < 1"), :present("a")]))
    == "a is present or b < 1 or a is present"
  expect sent(:all_of([:present("a"), comparison("a like 1"), comparison("a < 2")]))
    == "a is present and a < 2"
}

test "an `or` that takes a record without the field needs no check that it's there" {
  expect sent(:any_of([:missing("a"), comparison("a like 1")])) == "true"
}

test "a check can be spare where the parts of an `or` overlap" {
  expect sent(:any_of([comparison("a like b"), comparison("a like 1"), comparison("c < 1")]))
    == "(a is present and b is present) or a is present or c < 1"
}

test "a check can be spare where a held-back comparison hid what a missing field does" {
  left: Condition<Text> = :all_of([negated("c like 1"), negated("a = 1")])
  right: Condition<Text> = :all_of([negated("a = 2"), comparison("b < 1")])
  expect sent(:any_of([left, right]), :gives_false, :gives_unknown)
    == "a is missing or not (a = 1) or ((a is missing or not (a = 2)) and b < 1)"
}
