// Translates conditions that are far wider and deeper than people write.
import tasks
import unknowns { Condition, compare, translate }

fn comparison(number: Int, field_count: Int) -> Condition<Int> {
  compare(["field {number % field_count}"], number)
}

// Each of these conditions is true only if all its comparisons are false, so its translation should
// be one flat group, with one check for each field.
fn is_translated_flat(condition: Condition<Int>, size: Int, field_count: Int) -> Bool {
  translation = translate(condition, :gives_unknown, :gives_false)
  :all_of(parts) = translation.condition else return false
  parts.size == size + field_count
    and parts.count(part => part is :present(_)) == field_count
    and translation.required_fields.size == field_count
}

fn wide(size: Int, field_count: Int) -> Condition<Int> {
  :negate(:any_of(List.filled_by(size, number => comparison(number, field_count))))
}

// A parser makes this shape from a long chain of `or`.
fn deep(size: Int, field_count: Int) -> Condition<Int> {
  var chain = comparison(0, field_count)
  for number in 1..size {
    chain = :any_of([take chain, comparison(number, field_count)])
  }

  :negate(chain)
}

// The same chain, nested on the right.
fn deep_on_right(size: Int, field_count: Int) -> Condition<Int> {
  var chain = comparison(0, field_count)
  for number in 1..size {
    chain = :any_of([comparison(number, field_count), take chain])
  }

  :negate(chain)
}

// An odd number of negations is as good as one.
fn negations(count: Int) -> Condition<Int> {
  var chain = comparison(0, 1)
  for _ in 0..count { chain = :negate(take chain) }
  chain
}

// Has `and` and `or` in turn, so that its translation is as deep as it is.
fn alternating(size: Int) -> Condition<Int> {
  var chain = comparison(0, 1)
  for number in 1..size {
    parts: List<Condition<Int>> = [take chain, comparison(number, 1)]
    chain = if number % 2 == 0 { :any_of(parts) } else { :all_of(parts) }
  }

  :negate(chain)
}

fn is_translated_deep(size: Int) -> Bool {
  translated = translate(alternating(size), :gives_unknown, :gives_false).condition
  text = "{translated}"
  text.count("is present") == 1
    and text.count("not (") == size
    and translated.evaluate(:gives_false, _ => true, _ => false) == :yes
    and translated.evaluate(:gives_false, _ => false, _ => false) == :no
}

// Work that grew with the depth times the number of fields would be far over these limits.
fn is_translated_cheaply(condition: Condition<Int>, size: Int) -> Bool {
  limits = tasks.Limits { cpu: :total(30s), memory: 2 << 30 }
  tasks.isolated(limits: limits, () => is_translated_flat(condition, size, size))
}

// Recursion ran out of stack at less than half of this.
const depth = 250_000

fn main() {
  if not is_translated_flat(wide(200_000, 100_000), 200_000, 100_000) { panic("wide is wrong") }
  if not is_translated_flat(deep(depth, 5), depth, 5) { panic("deep is wrong") }
  if not is_translated_flat(deep_on_right(depth, 5), depth, 5) { panic("deep_on_right is wrong") }
  if not is_translated_cheaply(deep(depth, depth), depth) { panic("deep is wrong for many fields") }
  if not is_translated_cheaply(deep_on_right(depth, depth), depth) {
    panic("deep_on_right is wrong for many fields")
  }

  if not is_translated_flat(negations(depth + 1), 1, 1) { panic("negations is wrong") }
  if not is_translated_deep(depth) { panic("alternating is wrong") }
  deepest = deep(1_000_000, 20)
  if "{deepest}".count(" or ") != 999_999 { panic("the deep condition's text is wrong") }
  truth = deepest.evaluate(:gives_unknown, field => field != "field 0", _ => false)
  if truth != :unknown { panic("the deep condition's value is wrong") }
}
