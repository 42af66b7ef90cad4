# unknowns

`not (age < 18)` skips a record with no age in a database, where the comparison is unknown, and
selects it in a program, where the comparison is false. This Stet package rewrites a condition from
one convention to the other, adding only the presence checks that keep the same records selected.
It can also split a condition, for a target that can't run all of it.

Add it with `stet add PATH/TO/THIS/FOLDER logic/unknowns`, and then:

```stet
import logic/unknowns { Condition, compare, translate }

fn main() {
  filter: Condition<Text> = :negate(:any_of([
    compare(["age"], "age < 18"),
    compare(["id"], "id = 7"),
  ]))

  translation = translate(filter, :gives_unknown, :gives_false, always_present: ["id"])
  Console.print("{translation.condition}")  // age is present and not (age < 18) and not (id = 7)
  Console.print("{translation.negation}")  // age < 18 or id = 7
  Console.print(translation.required_fields.join(", "))  // age, id
}
```

demo/main.stet has tests of its own type, and applies the result to records.

## Conditions
| Write | For |
|-|-|
| `compare(fields, test)` | A comparison, with all the fields that it reads |
| `:compare_with_null` | A comparison with a value that's always missing, as in `a = null` |
| `:present(field)`, `:missing(field)` | `is not null` and `is null` |
| `:negate(c)`, `:all_of([…])`, `:any_of([…])` | `not`, `and` and `or` |
| `:constant(true)` | `true` or `false` |

A test can be text or a type of your own, and comes back unchanged. It has to be true or false when
its fields are all present, and to follow the convention when any is missing. `<`, `like` and
`in (1, 2)` qualify. Spell out those that don't: `a between b and c` is two comparisons, and
`a in (1, null)` is `a = 1` or `:compare_with_null`. **Under `:gives_false`, `!=` is false for a
missing value too.** If yours gives true, write it as the negation of `==`.

To make a query from a condition, `match` on it. `"{condition}"` is for people, and escapes nothing.
`condition.evaluate(convention, has_field, passes)` gives `:yes`, `:no` or `:unknown` for one
record. It takes a group's parts from left to right, and asks nothing about the rest once a false
part has decided an `and`, or a true part an `or`. So `count != 0 and total / count > 2` never
divides by zero. An unknown part decides neither.

## Translating
`translate(condition, source, target, always_present)` takes `:gives_unknown` (a database) or
`:gives_false` (a program) for each side. It returns:

- `condition`, which selects at the target what yours does at the source.
- `negation`, which does the same for the negation of yours. **Use it in place of negating
  `condition`,** even between two databases. That's only right about which records are selected,
  and not about which of the rest are false and which unknown. For the same reason, build the whole
  condition before you translate it.
- `required_fields`, the fields that a match must have, sorted. They include those always present.
  They aren't the negation's. To get those, translate `:negate(condition)` and read its list.

In the result, negations are moved down to the comparisons, groups are flattened, and constants are
folded away. So are your own checks of a field that's always present. Your other checks are kept,
even if they're spare, and a negation turns `is missing` into `is present`.

### Where the result isn't the shortest
Finding the fewest checks, or every required field, is as hard as Boolean satisfiability. So the
package looks at one missing field at a time, and never inside a comparison. It may add a spare
check of a field, or leave the field off the required list, if the condition:

- has its own check of some *other* field. From a database,
  `not (a = b) and (b is missing or a < 1)` gets a spare `a is present`. And
  `(not (b = c) or not (a = 1)) and (b is missing or not (a = 2))` doesn't list `a`, though every
  match has it.
- repeats a comparison, or has comparisons that depend on each other, such as `b < 1` and `b > 9`.
- can never match, in which case the list may have only the fields that are always present.

The right records are still selected, and each listed field really is required.

Parts aren't regrouped to share a check. `not (a = 1) or not (a = 2) or b < 1` gets two checks of
`a` from a database, and only one if you put its first two parts in a group of their own.

## Splitting
`split(condition, source, target, can_run, always_present, cannot_check)` is for a target that can't
run every comparison. One for which `can_run` is false is *held back*. You send the target what it
can run, and apply the rest to the records that come back. The two lists are optional. **Pass them
by name,** as in `cannot_check: ["age"]`. A list by itself is taken as `always_present`, so if you
meant the other, wrong records can get through though what's sent looks the same.

```stet
import logic/unknowns { Condition, compare, split }

fn main() {
  filter: Condition<Text> = :all_of([
    compare(["name"], "name like 'A%'"),
    :negate(compare(["age"], "age < 18")),
  ])

  result = split(filter, :gives_unknown, :gives_false, found => not found.test.contains(" like "))
  plan = result.condition
  Console.print("{plan.sent}")  // name is present and age is present and not (age < 18)
  Console.print("{plan.kept}")  // name like 'A%'
  Console.print(plan.fields_to_fetch.join(", "))  // name
  Console.print("{result.negation.sent}")  // name is present or age < 18
  Console.print("{result.negation.kept}")  // not (name like 'A%') or age < 18
  Console.print(result.required_fields.join(", "))  // age, name
}
```

The result's `condition` has:

- `sent`, to run at the target, under the **target's** convention. It selects the records that would
  match if each held-back comparison went their way. One with a missing field can't, so checks are
  sent even between two systems of one convention. It's tidied as a translation is. An `or` that a
  held-back comparison makes true is gone, with any comparisons and checks of yours that it had.
- `kept`, to apply to the records that come back, under the **source's** convention. It's the parts
  of your tidied condition's outermost `and` that contain a held-back comparison. If it's `true`,
  the target's answer is final.
- `fields_to_fetch`, the fields that `kept` compares or checks, sorted.

Its `negation` has the same three for the negation of yours. **Use it in place of negating `sent`,**
which loses matches. `required_fields` is as in a translation. If the target runs every comparison
and check, it's sent just the translation.

**`can_run` has to give the same answer each time,** since it may be asked about a comparison more
than once. Otherwise a comparison can be neither sent nor kept, and you get wrong records with no
warning.

**A split may send a comparison without the one that protects it.** If `count != 0` is held back,
`count != 0 and total / count > 2` sends the division alone. So hold back any comparison that needs
another to protect it.

### Fields that the target can't check
If the target has no `is present` or `is missing` for some fields, list them in `cannot_check`.

```stet
import logic/unknowns { Comparison, Condition, compare, split }

fn can_run(found: Comparison<Text>) -> Bool { not found.test.contains(" like ") }

fn main() {
  filter: Condition<Text> = :all_of([
    compare(["name"], "name like 'A%'"),
    :negate(compare(["age"], "age < 18")),
  ])

  plan = split(filter, :gives_unknown, :gives_false, can_run, cannot_check: ["name"]).condition
  Console.print("{plan.sent}")  // age is present and not (age < 18)
  Console.print("{plan.kept}")  // name like 'A%'

  both = split(filter, :gives_unknown, :gives_false, can_run, cannot_check: ["name", "age"])
  Console.print("{both.condition.sent}")  // not (age < 18)
  Console.print("{both.condition.kept}")  // name like 'A%' and not (age < 18)
  Console.print(both.condition.fields_to_fetch.join(", "))  // age, name
}
```

Neither plan then sends a check of a listed field, so the target may send back more records. The
field's comparisons are still sent, and so are the checks of other fields. A plan that had no such
check stays just as it was.

**Always apply `kept`, even if the target runs every comparison.** It also has the parts that
relied on a check that wasn't sent. Above, a program selects a record with no age by
`not (age < 18)`, so that part is kept and age is fetched. This is judged field by field, so a part
is sometimes kept that the target gets right. NOTES.md has the rule. `kept` may check a listed field.

An `or` goes whole if it needs a check that can't be sent. From a program to a database,
`not (age < 18)` is sent as `true`, since no comparison there selects a record with no age. Your own
`age is missing` is taken as `false` if it's inside an `and` that needs an age anyway, or directly
in an `or` that takes a record with no age anyway, going by what's sent for its other parts. So a
program that can't check age or zip is sent `not (age < 18)` for
`age is missing or (not (age < 18) and zip is missing)`. Anywhere else it's sent as `true`, even
where a deeper look would show that the comparisons beside it could stay.

An `and` also needs a field if that follows from another `is missing` that can't be true, whether or
not that one's field is listed. So
`age < 18 and (age is missing or city = 'Rome') and (city is missing or zip < 200)` needs a city,
and `zip < 200` is sent. This is followed as far as it leads, in any order, but only through an
`is missing` that's directly in an `or` that's a part of your tidied condition's outermost `and`. A
deeper one can still be taken as `false`, but what follows from that isn't used to drop another.

### Where a sent check can be spare
Judging one missing field at a time, no check is added anywhere inside an `and` whose other parts
rule out a record without that field, and none to an `or` that already has it. A spare one can still
arise wherever it can in a translation, and also:

- where two parts of a group overlap, since what's sent for a held-back comparison depends only on
  its fields. `a like b or a like 'A%' or c < 1` is sent as
  `(a is present and b is present) or a is present or c < 1`, whose first part adds nothing. Two
  parts that come to the same group of checks are both sent, whether in an `or` or in an `and`.
- where a comparison or check that's sent as `true` hid what a missing field does to its group.
  From a program to a database, `(not (c like 'A%') and not (a = 1)) or (not (a = 2) and b < 1)` is
  sent as `a is missing or not (a = 1) or ((a is missing or not (a = 2)) and b < 1)`.

The right records are still selected.

## Size
Time and memory grow in step with the size of the lists and of the condition, however it's nested. A
million comparisons take about 1 s and 1 GB to translate, and about 5 s and 1.5 GB to split, so
limit the size of trees from strangers. A split that has checks to take out takes two or three times
as long. Nothing in the package recurses. test/large.stet translates four shapes 250,000 levels
deep, and test/large_split.stet splits eight that are 25,000 to 100,000 deep or wide. Your own `==`
on a condition does recurse.

## What's proved
These hold for every condition and each pair of conventions. Those about records trust that no
record lacks a field that you declared always present.

For a translation, and for its `negation` too:

- It selects exactly the records that the original does. So if the original is unknown for a record,
  neither selects it.
- No field that's declared always present is checked.
- A field gains at most one check for each negated comparison that reads it, and none if the two
  conventions are the same.
- The comparisons are the original's, unchanged and in the same order, though some may be gone.
- **Each added check is needed,** if the condition has no checks of its own. Take one out, and the
  answer changes for a record that lacks just that field and whose other comparisons leave the
  decision to that check.

For a split, and for its `negation` too, whatever is held back or listed in `cannot_check`:

- A record matches exactly when the target selects it by `sent` and the source selects it by `kept`.
  So an unknown gets through neither plan.
- `sent` has no held-back comparison. Its others are the original's, unchanged and in the same
  order.
- `sent` has no check of a field in `cannot_check`. If it would have had none anyway, the list
  changes nothing in that plan.
- With no `cannot_check`, `sent` selects just the records that would match if each held-back
  comparison went their way. One whose field is missing follows the source's convention.
- Neither `sent` nor `kept` checks a field that's declared always present.
- The fields to fetch are just those that `kept` compares or checks, sorted and without repeats.

For the required fields, which are about the condition and **not its negation**:

- A record that matches has them all, whether a translation or a split lists them.
- `cannot_check` doesn't change them.
- A translation's are sorted, have no repeats, and include those always present.
- **A translation leaves none out,** if the condition can match at all and has no check of some
  other field. Where a field isn't listed, a record that lacks just that field matches whenever the
  other comparisons all go its way.

For the whole package:

- `evaluate` selects just the records that these rules speak of, and tells false from unknown.
- No condition makes the package panic or run forever, unless memory runs out.

### Where the proofs stop
- "Each added check is needed" and "leaves none out" each describe a record, but don't say that
  there *is* one. If a comparison is repeated or comparisons depend on each other, there may not be,
  and a check can be spare or a field left out. For both rules, your own checks of fields that are
  always present don't count.
- Even if each check is needed, another form of the condition may have fewer.
- The proofs don't say how little a split keeps and fetches. Where a listed check is taken out, they
  don't say how much is still sent, either. Those are only tested.
- Nothing is claimed of what you get by negating a translation yourself.
- meaning.stet defines what a condition means in the claims. It takes a comparison to be true or
  false when its fields are present, which is up to you.
- The claims are checked for tests of type Text, and the code has no way to look inside a test of
  any type. They don't cover a panic or an endless loop in the functions that you give `evaluate`
  or `split`, or in the code that shows your tests.
- A split's claims are checked for a `can_run` that looks each comparison up in a list. On any one
  condition, that covers every function that always gives the same answers.
- `stet add` says that 13 loops may not terminate, since it doesn't run the proofs that they do.
  `stet prove deps` runs them. A program that says `must not panic` and `must terminate` can use
  the package, and test/importer.sh releases one.

Nothing is left to a check at run time.

## What's only tested
- That the records for "each added check is needed" and "leaves none out" exist when the comparisons
  all differ. Each is built and tried, on random conditions with up to 40 comparisons and 6 fields.
- That an added check is needed when the condition has its own checks of that same field.
- That SQLite agrees with `evaluate`, and about the records that are selected, on 2,000 random
  conditions. The script skips itself if sqlite3 isn't installed.
- That time and memory grow in step with the size, on chains of many patterns.
- That a condition with no constants keeps all its comparisons, and that the result is tidied.
- That a split keeps just the parts described above, that `sent` is tidied, and that it has no added
  check in the two places where it mustn't. These are tried on thousands of random conditions.
- That with `cannot_check`, the target sends back no more than if each listed check were `true`, and
  that the list's order and repeats don't matter. Just which parts are kept for want of a check is
  tried only on examples.
- That an `is missing` is left out where the outermost `and` needs its field, or where what's sent
  for the rest of its `or` takes a record without it. These are tried on hundreds of random
  conditions, and one that a deeper `and` rules out is tried only on examples.
- That a split lists the same required fields as a translation, and that a target that runs every
  comparison is sent just the translation, with nothing kept.
- That `evaluate` asks nothing about the rest of a decided group, and doesn't run a comparison with
  a missing field. Its questions are compared with a model's, on hundreds of random conditions.
- A condition's text, and where an added check is put.
