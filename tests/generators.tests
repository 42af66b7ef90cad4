// Makes the conditions and rows that other tests try.
import random
import unknowns { Comparison, Condition }
import ./model { Row, leaves }

// Makes a comparison from text such as "a < b". Its fields are the words that start with a letter,
// apart from `like`.
pub fn comparison(text: Str) -> Condition<Text> {
  names = text.words().filter(word => word[0].is_letter() and word != "like")
  :compare(Comparison { fields: names.map(name => Text(name)), test: text })
}

pub fn negated(text: Str) -> Condition<Text> { :negate(comparison(text)) }

pub const field_names: List<Text> = ["a", "b", "c"]

pub const many_fields: List<Text> = ["a", "b", "c", "d", "e", "f"]

// Returns a row for each way that the fields can be missing and the condition's tests can turn out.
pub fn rows_for(condition: Condition<Text>, always_present: [Text] = []) -> List<Row> {
  var tests = List<Text>()
  for leaf in leaves(condition) {
    if leaf is :compare(found) { tests.push_unique(found.test) }
  }

  subsets(field_names)
    .filter(present => always_present.all(field => present.has(field)))
    .flat_map(present => subsets(tests).map(passed => Row { fields: present, passed }))
}

fn subsets(items: [Text]) -> List<List<Text>> {
  var found: List<List<Text>> = [[]]
  for item in items { found.append(found.map(subset => subset + [item])) }
  found
}

pub fn row_without(field: Str, passed: [Text]) -> Row {
  Row { fields: many_fields.filter(other => other != field), passed }
}

// A generated tree. It has few fields and comparisons, so that they often repeat.
pub type Sketch =
  | constant(Bool)
  | compare(Sample)
  | compare_with_null
  | present(Field)
  | missing(Field)
  | negate(Sketch)
  | all_of(List<Sketch>)
  | any_of(List<Sketch>)

pub type Field = a | b | c

pub table Sample | text: Str {
  a_low          | "a < 1"
  a_high         | "a > 9"
  b_low          | "b < 1"
  c_low          | "c < 1"
  a_and_b        | "a = b"
  neither        | "1 < 2"
}

pub fn Sketch.condition(self) -> Condition<Text> {
  match self {
    :constant(value) => :constant(value)
    :compare(sample) => comparison(sample.text)
    :compare_with_null => :compare_with_null
    :present(field) => :present(field.name)
    :missing(field) => :missing(field.name)
    :negate(inner) => :negate(inner.condition())
    :all_of(parts) => :all_of(parts.map(part => part.condition()))
    :any_of(parts) => :any_of(parts.map(part => part.condition()))
  }
}

// Grows a condition of the given size from a seed. It has no constants or presence checks, and no
// two of its comparisons are the same, though they share fields.
pub fn distinct_comparisons(seed: Int, count: Int) -> Condition<Text> {
  var rng = random.new(seed)
  grown(edit rng, :distinct, count)
}

// Grows a condition with too many comparisons to try every row. They all differ, and about a
// quarter of the leaves are the condition's own checks of `checked`, if that's given.
pub fn large_condition(seed: Int, checked: Str? = none) -> Condition<Text> {
  var rng = random.new(seed)

  // With fewer fields, one of them more often decides a whole group.
  fields = many_fields[..1 + rng.below(many_fields.size)]
  count = 1 + rng.below(40)
  grown(edit rng, :large(fields, checked), count)
}

// A condition, with the tests that the target can't run.
pub data Filter { condition: Condition<Text>, held_back: List<Text>, always_present: List<Text> }

pub fn Sketch.holding_back(self, held_back: Set<Sample>) -> Filter {
  tests = held_back.map(sample => Text(sample.text))
  Filter { condition: @condition(), held_back: tests, always_present: [] }
}

// Picks one of the seven lists of fields that aren't empty.
pub fn listed_for(seed: Int) -> List<Text> {
  lists: List<Str> = ["a", "b", "c", "a b", "a c", "b c", "a b c"]
  lists[seed.floor_mod(lists.size)].words().map(word => Text(word))
}

// Grows a filter with up to `size` leaves over three fields. Generated Sketches are seldom deep
// enough for what's held back in one group to matter to another.
pub fn random_filter(seed: Int, size: Int, has_own_checks: Bool = true) -> Filter {
  var rng = random.new(seed)
  count = 1 + rng.below(size)
  condition = grown(edit rng, :filter(has_own_checks), count)
  held_back = Sample.all.filter(_ => rng.below(2) == 0).map(sample => Text(sample.text))
  Filter { condition, held_back, always_present: field_names.filter(_ => rng.below(8) == 0) }
}

// Which of the three kinds of random condition above to grow.
type Kind = distinct | large(fields: List<Text>, checked: Text?) | filter(has_own_checks: Bool)

// Grows a condition with `count` leaves, which are numbered from `first`.
fn grown(edit rng: random.Rng, kind: Kind, count: Int, first: Int = 0) -> Condition<Text> {
  allows_group_of_one = kind is :large(_, _)
  is_group = count > 1 or (allows_group_of_one and rng.below(10) == 0)
  condition: Condition<Text> = if is_group {
    largest_part = if allows_group_of_one { count } else { count - 1 }
    var parts = List<Condition<Text>>(), done = 0
    while done < count {
      size = 1 + rng.below(min(count - done, largest_part))
      parts.push(grown(edit rng, kind, size, first + done))
      done += size
    }

    if rng.below(2) == 0 { :all_of(parts) } else { :any_of(parts) }
  } else {
    random_leaf(edit rng, kind, first)
  }

  is_negated = rng.below(if kind is :filter(_) { 3 } else { 2 }) == 0
  if is_negated { :negate(condition) } else { condition }
}

fn random_leaf(edit rng: random.Rng, kind: Kind, number: Int) -> Condition<Text> {
  match kind {
    :distinct => {
      operands = ["a", "a", "b", "c", "a + b", "c + b"]
      comparison("{operands[rng.below(operands.size)]} < {number}")
    }
    :large(fields, checked) => {
      if checked is some(field) and rng.below(4) == 0 {
        return if rng.below(2) == 0 { :present(field) } else { :missing(field) }
      }

      operands = List.filled_by(1 + rng.below(3), _ => fields[rng.below(fields.size)])
      comparison("{operands.join(" + ")} < {number}")
    }
    :filter(has_own_checks) => {
      field = field_names[rng.below(field_names.size)]
      match rng.below(30) {
        0 => :compare_with_null
        1 => :constant(rng.below(2) == 0)
        2..=4 if has_own_checks => :present(field)
        5..=7 if has_own_checks => :missing(field)
        else => comparison(Sample.all[rng.below(Sample.all.size)].text)
      }
    }
  }
}
