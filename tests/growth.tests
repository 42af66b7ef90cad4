// The time and memory of a translation or a split have to grow no faster than the condition does.
import tasks
import unknowns { Condition, Convention, compare, split, translate }

const size = 4000

// This is several times what a flat group of that size needs.
const limits = tasks.Limits { cpu: :total(2s), memory: 64 << 20 }

fn comparison(number: Int) -> Condition<Int> { compare(["field {number}"], number) }

test "a chain of `or` with a new field at each level is about as cheap as one group" {
  var chain = comparison(0)
  for number in 1..size { chain = :any_of([take chain, comparison(number)]) }
  group: Condition<Int> = :any_of(List.filled_by(size, number => comparison(number)))
  for condition in [group, chain] {
    required = tasks.isolated(limits: limits, () => {
      translate(:negate(condition), :gives_unknown, :gives_false).required_fields.size
    })

    expect required == size
  }
}

// One level of a chain: a negation, or a group of the level below and perhaps one more part.
type Level = negate | group(is_all_of: Bool, other: Part?, is_other_first: Bool)

type Part =
  | constant(Bool)
  | new_field
  | negated_new_field
  | same_field
  | missing_new_field
  | missing_innermost_field

type Pattern = List<Level> where 1 <= it.size <= 3

fn Part.condition(self, number: Int) -> Condition<Int> {
  match self {
    :constant(value) => :constant(value)
    :new_field => comparison(number)
    :negated_new_field => :negate(comparison(number))
    :same_field => comparison(0)
    :missing_new_field => :missing("field {number}")
    :missing_innermost_field => :missing("field {-number}")
  }
}

fn Level.around(self, take below: Condition<Int>, number: Int) -> Condition<Int> {
  :group(is_all_of, other, is_other_first) = self else return :negate(below)
  var parts: List<Condition<Int>> = [below]
  if other is some(part) {
    parts.insert(if is_other_first { 0 } else { 1 }, part.condition(number))
  }

  if is_all_of { :all_of(parts) } else { :any_of(parts) }
}

fn chain_of(pattern: Pattern) -> Condition<Int> {
  // The innermost comparison has many fields, which no level should keep a copy of.
  var chain = compare(List.filled_by(size, number => "field {-number}"), 0)
  for number in 1..size {
    chain = pattern[number % pattern.size].around(take chain, number)
  }

  chain
}

test "no way of nesting is costly" (pattern: Pattern, source: Convention, target: Convention) {
  chain = chain_of(pattern)
  tasks.isolated(limits: limits, () => { _ = translate(chain, source, target) })
}

// One comparison in this many is held back.
type Period = Int where 1 <= it <= 3

test "no way of nesting is costly to split" (
  pattern: Pattern,
  source: Convention,
  target: Convention,
  period: Period,
) {
  chain = chain_of(pattern)
  tasks.isolated(limits: limits, () => {
    _ = split(chain, source, target, found => found.test % period != 0)
  })
}

test "no way of nesting is costly to split for a target that can't check some fields" (
  pattern: Pattern,
  source: Convention,
  target: Convention,
  period: Period,
  listed_period: Period,
) {
  chain = chain_of(pattern)
  var listed = List<Text>()
  for number in -size..size by listed_period { listed.push("field {number}") }
  tasks.isolated(limits: limits, () => {
    _ = split(chain, source, target, found => found.test % period != 0, cannot_check: listed)
  })
}
