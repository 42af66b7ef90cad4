// Takes a database's filter, and applies it to records in memory. Copied as it is, the filter would
// let in someone whose age isn't known.
import unknowns { Condition, compare, translate }

// The package doesn't look inside a test, so this can be whatever the program already uses.
data Below { field: Text, limit: Int }

Below is Shown {
  fn text(self) -> Text { "{@field} < {@limit}" }
}

data Member { name: Text, values: Map<Text, Int> }

fn below(field: Str, limit: Int) -> Condition<Below> { compare([field], Below { field, limit }) }

fn Member.matches(self, condition: Condition<Below>) -> Bool {
  truth = condition.evaluate(
    :gives_false,
    field => @values.has(field),
    comparison => @values.get(comparison.test.field) is some(n) and n < comparison.test.limit,
  )

  truth == :yes
}

fn show(title: Str, condition: Condition<Below>, members: [Member]) {
  names = members.filter(member => member.matches(condition)).map(member => member.name)
  Console.print("{title}: {condition}")
  Console.print("  selects {names.join(", ")}")
}

fn main() {
  members = [
    Member { name: "Ada", values: Map.of_pairs([("age", 36), ("credit", 20)]) },
    Member { name: "Ben", values: Map.of_pairs([("age", 12), ("credit", 50)]) },
    Member { name: "Cy", values: Map.of_pairs([("credit", 40)]) },
    Member { name: "Dot", values: Map.of_pairs([("credit", 0)]) },
  ]

  filter: Condition<Below> = :negate(:any_of([below("age", 18), below("credit", 10)]))
  translation = translate(filter, :gives_unknown, :gives_false, ["credit"])
  show("Copied", filter, members)
  show("Translated", translation.condition, members)
  show("Negated", translation.negation, members)
  Console.print("A match must have: {translation.required_fields.join(", ")}")
}
