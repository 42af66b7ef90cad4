// The form of a translation: what's kept in order, and what's tidied away.
import unknowns { Condition, Convention, translate }
import ./generators { Sketch }
import ./model { comparisons, is_tidy }

fn results(condition: Condition<Text>) -> List<Condition<Text>> {
  var found = List<Condition<Text>>()
  for source in Convention.all {
    for target in Convention.all {
      translation = translate(condition, source, target, ["b"])
      found.append([translation.condition, translation.negation])
    }
  }

  found
}

test "a large condition is tidied, and keeps all its comparisons in order" {
  for seed in 0..300 {
    condition = generators.large_condition(seed, checked: "a")
    for result in results(condition) {
      expect comparisons(result) == comparisons(condition)
      expect is_tidy(result)
    }
  }
}

test "the comparisons that constants leave are in order" (sketch: Sketch) {
  condition = sketch.condition()
  for result in results(condition) {
    expect model.is_subsequence(comparisons(result), comparisons(condition))
    expect is_tidy(result)
  }
}
