// Splits conditions that are far wider and deeper than people write. An odd comparison is held
// back.
import tasks
import unknowns { Condition, Convention, Split, compare, split }

// Work that grew with the square of the size would be far over these limits.
const limits = tasks.Limits { cpu: :total(10s), memory: 2 << 30 }
const size = 100_000

fn split_cheaply(
  condition: Condition<Int>,
  source: Convention,
  target: Convention,
  cannot_check: [Text] = [],
  allowed: tasks.Limits = limits,
) -> Split<Int> {
  tasks.isolated(
    limits: allowed,
    () => split(condition, source, target, found => found.test % 2 == 0, [], cannot_check),
  )
}

fn on_own_field(number: Int) -> Condition<Int> { compare(["f{number}"], number) }

// Makes `c1 or (c2 and (c3 or (c4 and …)))`.
fn alternating() -> Condition<Int> {
  var chain = on_own_field(size)
  for number in reverse 1..size {
    parts: List<Condition<Int>> = [on_own_field(number), take chain]
    chain = if number % 2 == 1 { :any_of(parts) } else { :all_of(parts) }
  }

  chain
}

fn is_alternating_split() -> Bool {
  condition = alternating()
  plan = split_cheaply(condition, :gives_unknown, :gives_false).condition
  var expected = ""
  for number in 1..size - 1 by 2 { expected.add("f{number} is present or ({number + 1} and (") }
  expected.add("f{size - 1} is present or {size}{")".repeat(size - 2)}")
  "{plan.sent}" == expected and "{plan.kept}" == "{condition}" and plan.fields_to_fetch.size == size
}

// The same chain, but each `and` has a held-back comparison of a field that's ruled out at the top.
// So the `and`s all go, and what's sent is one `or`, which grew a little at each level.
fn is_collapsing_split() -> Bool {
  var chain = on_own_field(0)
  for number in 1..size {
    below: Condition<Int> = :all_of([compare(["name"], 1), take chain])
    chain = :any_of([:negate(on_own_field(2 * number)), compare(["city"], 3), below])
  }

  condition: Condition<Int> = :all_of([compare(["name"], 2), take chain])
  plan = split_cheaply(condition, :gives_false, :gives_unknown).condition
  :all_of([:compare(_), :any_of(parts)]) = plan.sent else return false
  parts.size == 2 * size and parts.count(part => part is :present(_)) == 1
}

// Each part of a long `and` is sent or kept on its own, and half of the fields are always present.
fn is_long_and_split() -> Bool {
  var chain = on_own_field(0)
  for number in 1..size { chain = :all_of([take chain, on_own_field(number)]) }
  declared = List.filled_by(size / 2, number => "f{number}")
  plan = tasks.isolated(limits: limits, () => {
    split(chain, :gives_unknown, :gives_false, found => found.test % 2 == 0, declared).condition
  })

  (:all_of(sent), :all_of(kept)) = (plan.sent, plan.kept) else return false
  sent.size == size / 2 + size / 4 and kept.size == size / 2
}

// The target can't check the fields of the held-back comparisons, so it's sent just the others.
fn is_wide_and_split_without_checks() -> Bool {
  condition: Condition<Int> = :all_of(List.filled_by(size, number => on_own_field(number)))
  odd_fields = List.filled_by(size / 2, half => "f{2 * half + 1}")
  plan = split_cheaply(condition, :gives_unknown, :gives_false, odd_fields).condition
  plan.sent == :all_of(List.filled_by(size / 2, half => on_own_field(2 * half)))
    and plan.kept == :all_of(List.filled_by(size / 2, half => on_own_field(2 * half + 1)))
    and plan.fields_to_fetch == odd_fields.sorted()
}

// Each `and` has a check that can't be sent, so they all go. What's left is one long `or`, whose
// innermost comparison takes a record without any of the fields that it has to find missing.
fn is_collapsing_split_without_checks(check_of: fn(Text) -> Condition<Int>) -> Bool {
  fields = List.filled_by(size, number => "f{number}")
  var chain: Condition<Int> = :negate(compare(fields, 0))
  for number, field in fields {
    below: Condition<Int> = :all_of([check_of("g{number}"), take chain])
    chain = :any_of([:missing(field), compare(["age"], 2 * number), below])
  }

  listed = fields + List.filled_by(size, number => "g{number}")

  // Each level uses four fields, and the split takes about six times as long as the others.
  longer = tasks.Limits { ..limits, cpu: :total(60s) }
  plan = split_cheaply(chain, :gives_false, :gives_false, listed, longer).condition
  :any_of(parts) = plan.sent else return false
  parts.size == size + 1 and plan.fields_to_fetch.size == 2 * size + 1
}

// In `c1 and (f1 is missing or c2) and (f2 is missing or c3) and …`, each part rules out the
// `is missing` of the next.
fn is_chain_of_missing_split(is_reversed: Bool) -> Bool {
  fields = List.filled_by(size / 2, at => "f{at + 1}")
  var comparisons = List.filled_by(fields.size, at => compare([fields[at]], 2 * at))
  var parts: List<Condition<Int>> = [comparisons[0]]
  for at in 1..fields.size {
    parts.push(:any_of([:missing(fields[at - 1]), comparisons[at]]))
  }

  if is_reversed {
    parts.reverse()
    comparisons.reverse()
  }

  plan = split_cheaply(:all_of(parts), :gives_unknown, :gives_false, fields).condition
  plan.sent == :all_of(comparisons) and plan.kept == :constant(true)
}

fn main() {
  if not is_alternating_split() { panic("alternating is wrong") }
  if not is_collapsing_split() { panic("collapsing is wrong") }
  if not is_long_and_split() { panic("the long `and` is wrong") }
  if not is_wide_and_split_without_checks() { panic("the wide `and` without checks is wrong") }
  if not is_collapsing_split_without_checks(field => :present(field)) {
    panic("collapsing without `is present` is wrong")
  }

  if not is_collapsing_split_without_checks(field => :missing(field)) {
    panic("collapsing without `is missing` is wrong")
  }

  if not is_chain_of_missing_split(is_reversed: false) { panic("the chain is wrong") }
  if not is_chain_of_missing_split(is_reversed: true) { panic("the reversed chain is wrong") }
}
