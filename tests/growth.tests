// A translation's time and memory have to grow no faster than the condition does.
import tasks
import unknowns { Condition, compare, translate }

const size = 4000

// This is several times what a flat group of that size needs.
const limits = tasks.Limits { cpu: :total(2s), memory: 64 << 20 }

fn comparison(number: Int) -> Condition<Int> { compare(["field {number}"], number) }

test "a chain of `or` with a new field at each level is about as cheap as one group" {
  var chain = comparison(0)
  for number in 1..size { chain = :any_of([take chain, comparison(number)]) }
  group: Condition<Int> = :any_of(List.filled_by(size, number => comparison(number)))
  for condition in [group, chain] {
    required = tasks.isolated(limits: limits, () => {
      translate(:negate(condition), :gives_unknown, :gives_false).required_fields.size
    })

    expect required == size
  }
}
