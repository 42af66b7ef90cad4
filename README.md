# unknowns

`not (age < 18)` skips a record with no age in a database, where the comparison is unknown, and
selects it in a program, where the comparison is false. This Stet package rewrites a condition from
one convention to the other, adding only the presence checks that keep the same records selected.

Add it with `stet add PATH/TO/THIS/FOLDER logic/unknowns`, and then:

```stet
import logic/unknowns { Condition, compare, translate }

fn main() {
  filter: Condition<Text> = :negate(:any_of([
    compare(["age"], "age < 18"),
    compare(["id"], "id = 7"),
  ]))

  translation = translate(filter, :gives_unknown, :gives_false, always_present: ["id"])
  Console.print("{translation.condition}")  // age is present and not (age < 18) and not (id = 7)
  Console.print("{translation.negation}")  // age < 18 or id = 7
  Console.print(translation.required_fields.join(", "))  // age, id
}
```

demo/main.stet has tests of its own type, and applies the result to records.

## Conditions
| Write | For |
|-|-|
| `compare(fields, test)` | A comparison, with all the fields that it reads |
| `:compare_with_null` | A comparison with a value that's always missing, as in `a = null` |
| `:present(field)`, `:missing(field)` | `is not null` and `is null` |
| `:negate(c)`, `:all_of([…])`, `:any_of([…])` | `not`, `and` and `or` |
| `:constant(true)` | `true` or `false` |

A test can be text or a type of your own, and comes back unchanged. It has to be true or false when
its fields are all present, and to follow the convention when any is missing. `<`, `like` and
`in (1, 2)` qualify. Spell out those that don't: `a between b and c` is two comparisons, and
`a in (1, null)` is `a = 1` or `:compare_with_null`. **Under `:gives_false`, `!=` is false for a
missing value too.** If yours gives true, write it as the negation of `==`.

To make a query from a condition, `match` on it. `"{condition}"` is for people, and escapes nothing.
`condition.evaluate(convention, has_field, passes)` gives `:yes`, `:no` or `:unknown` for one record.

## Translating
`translate(condition, source, target, always_present)` takes `:gives_unknown` (a database) or
`:gives_false` (a program) for each side. It returns:

- `condition`, which selects at the target what yours does at the source.
- `negation`, which does the same for the negation of yours. **Use it in place of negating
  `condition`,** which is only right about which records are selected, and not about which of the
  rest are false and which unknown. For the same reason, build the whole condition before you
  translate it.
- `required_fields`, the fields that a match must have, sorted. They include those always present.

In the result, negations are moved down to the comparisons, groups are flattened, and constants are
folded away. So are your own checks of a field that's always present.

A million comparisons in one group take about 3 s and 1.2 GB. Each level of nesting keeps its own
list of fields, so a chain 5,000 deep with a different field at each level takes 1.2 GB too. The
package recurses, and has been run 100,000 levels deep. Limit the depth of trees from strangers, since
running out of stack is a panic.

## What's proved
For every condition and each pair of conventions, and every record that has the fields declared
always present:

- The translation selects the record exactly when the original does, and so does the negation.
- If the original is unknown for the record, neither the translation nor the negation selects it.
- If the record matches, it has every required field.

It's also proved that neither result checks a field that's declared always present, and that
`translate` doesn't run forever. meaning.stet defines what a condition means in these claims. They're
checked for tests of type Text, and the code has no way to look inside a test of any type.

## What's only tested
- That no added check can be removed, and that no required field is left out. This is tested on
  random conditions whose comparisons all differ, with no presence checks of their own, and on common
  forms that do have them. It isn't true of every condition (NOTES.md says why): one that repeats or
  contradicts itself may get a spare check or a shorter list, but still selects the right records.
- That SQLite agrees about the records that are selected, on 2,000 random conditions.
- `evaluate`, a condition's text, and the form and order of the results.
