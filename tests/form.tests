// The form of a translation: what's kept in order, and what's tidied away.
import unknowns { Condition, Convention, translate }
import ./model { Sketch }

fn results(condition: Condition<Text>) -> List<Condition<Text>> {
  var found = List<Condition<Text>>()
  for source in Convention.all {
    for target in Convention.all {
      translation = translate(condition, source, target, ["b"])
      found.append([translation.condition, translation.negation])
    }
  }

  found
}

fn comparisons(condition: Condition<Text>) -> List<Condition<Text>> {
  model.leaves(condition).filter(leaf => leaf is :compare(_))
}

// Whether negations are only on comparisons, and no group has a constant, a group of its own kind
// or fewer than two parts.
fn is_tidy(condition: Condition<Text>) -> Bool {
  match condition {
    :constant(_) | :compare(_) | :present(_) | :missing(_) => true
    :compare_with_null => false
    :negate(inner) => inner is :compare(_)
    :all_of(parts) =>
      parts.size >= 2 and parts.all(part => part is not :constant(_) | :all_of(_) and is_tidy(part))
    :any_of(parts) =>
      parts.size >= 2 and parts.all(part => part is not :constant(_) | :any_of(_) and is_tidy(part))
  }
}

test "a large condition is tidied, and keeps all its comparisons in order" {
  for seed in 0..300 {
    condition = model.large_condition(seed, checked: "a")
    for result in results(condition) {
      expect comparisons(result) == comparisons(condition)
      expect is_tidy(result)
    }
  }
}

test "the comparisons that constants leave are in order" (sketch: Sketch) {
  condition = sketch.condition()
  for result in results(condition) {
    expect model.is_subsequence(comparisons(result), comparisons(condition))
    expect is_tidy(result)
  }
}
