# unknowns

`not (age < 18)` skips a record with no age in a database, where the comparison is unknown, and
selects it in a program, where the comparison is false. This Stet package rewrites a condition from
one convention to the other, adding only the presence checks that keep the same records selected.

Add it with `stet add PATH/TO/THIS/FOLDER logic/unknowns`, and then:

```stet
import logic/unknowns { Condition, compare, translate }

fn main() {
  filter: Condition<Text> = :negate(:any_of([
    compare(["age"], "age < 18"),
    compare(["id"], "id = 7"),
  ]))

  translation = translate(filter, :gives_unknown, :gives_false, always_present: ["id"])
  Console.print("{translation.condition}")  // age is present and not (age < 18) and not (id = 7)
  Console.print("{translation.negation}")  // age < 18 or id = 7
  Console.print(translation.required_fields.join(", "))  // age, id
}
```

demo/main.stet has tests of its own type, and applies the result to records.

## Conditions
| Write | For |
|-|-|
| `compare(fields, test)` | A comparison, with all the fields that it reads |
| `:compare_with_null` | A comparison with a value that's always missing, as in `a = null` |
| `:present(field)`, `:missing(field)` | `is not null` and `is null` |
| `:negate(c)`, `:all_of([…])`, `:any_of([…])` | `not`, `and` and `or` |
| `:constant(true)` | `true` or `false` |

A test can be text or a type of your own, and comes back unchanged. It has to be true or false when
its fields are all present, and to follow the convention when any is missing. `<`, `like` and
`in (1, 2)` qualify. Spell out those that don't: `a between b and c` is two comparisons, and
`a in (1, null)` is `a = 1` or `:compare_with_null`. **Under `:gives_false`, `!=` is false for a
missing value too.** If yours gives true, write it as the negation of `==`.

To make a query from a condition, `match` on it. `"{condition}"` is for people, and escapes nothing.
`condition.evaluate(convention, has_field, passes)` gives `:yes`, `:no` or `:unknown` for one record.

## Translating
`translate(condition, source, target, always_present)` takes `:gives_unknown` (a database) or
`:gives_false` (a program) for each side. It returns:

- `condition`, which selects at the target what yours does at the source.
- `negation`, which does the same for the negation of yours. **Use it in place of negating
  `condition`,** which is only right about which records are selected, and not about which of the
  rest are false and which unknown. For the same reason, build the whole condition before you
  translate it.
- `required_fields`, the fields that a match must have, sorted. They include those always present.

In the result, negations are moved down to the comparisons, groups are flattened, and constants are
folded away. So are your own checks of a field that's always present. Your other checks are kept,
even if they're spare, and a negation turns `is missing` into `is present`.

### Where the result isn't the shortest
The package looks at one missing field at a time, and never inside a comparison (NOTES.md says why).
So it may add a spare check of a field, or leave the field off the required list, if the condition:

- has its own check of some *other* field. From a database,
  `not (a = b) and (b is missing or a < 1)` gets a spare `a is present`. And
  `(not (b = c) or not (a = 1)) and (b is missing or not (a = 2))` doesn't list `a`, though every
  match has it.
- repeats a comparison, or has comparisons that depend on each other, such as `b < 1` and `b > 9`.
- can never match, in which case the list may have only the fields that are always present.

The right records are still selected, and each listed field really is required.

Parts aren't regrouped to share a check. `not (a = 1) or not (a = 2) or b < 1` gets two checks of
`a` from a database, and only one if you put its first two parts in a group of their own.

### Size
Time and memory grow in step with a condition's size, however it's nested. A million comparisons
take about 1 s and 1 GB, so limit the size of trees from strangers. Nothing in the package recurses,
and test/large.stet translates four shapes 250,000 levels deep. Your own `==` on a condition does
recurse.

## What's proved
For every condition and each pair of conventions, and every record that has the fields declared
always present:

- The translation selects the record exactly when the original does, and so does the negation.
- If the original is unknown for the record, neither the translation nor the negation selects it.
- If the record matches, it has every required field.

For every condition, and for both the translation and the negation:

- No field that's declared always present is checked.
- A field gains at most one check for each negated comparison that reads it, and none if the two
  conventions are the same.
- The comparisons are the original's, unchanged and in the same order, though some may be gone.

These are proved too:

- `evaluate` gives just the value that the claims above speak of.
- The required fields are sorted, have no repeats, and include those always present.
- **No added check can be removed,** if the condition has no checks of its own, apart from those of
  fields that are always present. Without the check, the answer changes for any record that lacks
  just that field and whose other comparisons leave the decision to it.
- **No required field is left out,** if the condition can match at all, and its own checks are only
  of that field or of those always present. If a field isn't listed, a record that lacks just that
  field matches whenever the other comparisons all go its way.
- No condition makes the package panic or run forever, unless memory runs out.

### Where the proofs stop
- The two in bold don't say that there *is* such a record. There may not be, if a comparison is
  repeated or comparisons depend on each other.
- A check that can't be removed isn't proof that no other form of the condition has fewer.
- Nothing is claimed of what you get by negating a translation yourself.
- meaning.stet defines what a condition means in the claims. It takes a comparison to be true or
  false when its fields are present, which is up to you.
- The claims are checked for tests of type Text, and the code has no way to look inside a test of
  any type. They don't cover a panic or an endless loop in the functions that you give `evaluate`,
  or in the code that shows your tests.
- `stet add` says that six loops may not terminate, since it doesn't run the proofs that they do.
  `stet prove deps` runs them. A program that says `must not panic` and `must terminate` can use
  the package, and test/importer.sh releases one.

Nothing is left to a check at run time.

## What's only tested
- That the records in the two bold claims exist when the comparisons all differ. Each is built and
  tried, on random conditions with up to 40 comparisons and 6 fields.
- That an added check is needed when the condition has its own checks of that same field.
- That SQLite agrees with `evaluate`, and about the records that are selected, on 2,000 random
  conditions. The script skips itself if sqlite3 isn't installed.
- That time and memory grow in step with the size, on chains of many patterns.
- That a condition with no constants keeps all its comparisons, and that the result is tidied.
- That `evaluate` doesn't run a comparison with a missing field, a condition's text, and where an
  added check is put.
